// How a saved task may change. `State.rules` holds every mutation to each of these. `was` is the
// task before the change, `task` is the task after it, and `who` made it.
import ./calendar
import ./days { held_at_end_of }
import ./model { Task }

pub fn is_honest_start(task: Task, who: Str, now: Moment) -> Bool {
  [first] = task.turns else return false
  task.lead == who
    and task.is_open()
    and first.passed_by == who
    and first.at == now
    and calendar.day_in(task.zone, now) == first.day
}

pub fn is_passer_allowed(was: Task, task: Task, who: Str) -> Bool {
  task.turns.size == was.turns.size or who == was.last_turn().holder or who == was.lead
}

pub fn is_honest_pass(was: Task, task: Task, who: Str, now: Moment) -> Bool {
  if task.turns.size == was.turns.size { return true }

  // Reopening is the one pass that starts earlier, so that the days in between belong to someone.
  day = was.closing?.day else was.today(now)
  turn = task.last_turn()
  task.turns.size == was.turns.size + 1
    and task.is_open()
    and turn.passed_by == who
    and turn.at == now
    and turn.day == day
}

pub fn keeps_past(was: Task, task: Task) -> Bool {
  task.zone == was.zone
    and task.turns.starts_with(was.turns)
    and task.events.starts_with(was.events)
}

pub fn is_planner_allowed(was: Task, task: Task, who: Str) -> Bool {
  is_same_plan = task.title == was.title
    and task.notes == was.notes
    and task.due == was.due
    and task.participants == was.participants
  is_same_plan or (who == was.lead and was.is_open())
}

pub fn is_honest_closing(was: Task, task: Task, who: Str, now: Moment) -> Bool {
  match (was.closing, task.closing) {
    (none, some(closing)) => who == was.lead and closing.day == was.today(now)
    (some(_), none) =>
      who == was.lead and task.turns.size > was.turns.size and task.last_turn().holder == who
    (earlier, later) => earlier == later
  }
}

pub fn is_rightful_lead(was: Task, task: Task, who: Str, has_lead_left: Bool) -> Bool {
  task.lead == was.lead or who == was.lead or (has_lead_left and task.lead == who and was.has(who))
}

// The harm that these rules are there to prevent: no change that they allow takes a day that has
// been counted, and gives it to someone else or to nobody.
pub proof fn counted_days_stay(
  was: Task,
  task: Task,
  who: Str,
  now: Moment,
  person: Str,
  day: Int,
) {
  require keeps_past(was, task)
    and is_honest_pass(was, task, who, now)
    and is_honest_closing(was, task, who, now)
  require day < days.end_day(was, was.today(now))
  claim held_at_end_of(task, person, day) == held_at_end_of(was, person, day)
  claim day < days.end_day(task, task.today(now))
}
