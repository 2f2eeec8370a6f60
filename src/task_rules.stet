// How a saved task may change. `State.rules` holds every mutation to each of these. `was` is the
// task before the change, `task` is the task after it, and `who` made it.
import time { DayNumber }
import ./calendar
import ./days { days_used, held_at_end_of }
import ./days_off { DaysOff }
import ./model { Change, Event, Participant, Settled, Task, includes }
import ./spells { Spells }

pub fn is_honest_start(task: Task, who: Str, now: Moment) -> Bool {
  [first] = task.turns else return false
  task.lead == who
    and task.is_open()
    and task.events.is_empty()
    and task.settled == Settled {}
    and first.passed_by == who
    and first.at == now
    and calendar.day_in(task.zone, now) == first.day
}

pub fn is_passer_allowed(was: Task, task: Task, who: Str) -> Bool {
  task.turns.size == was.turns.size or who == was.last_turn().holder or who == was.lead
}

pub fn is_honest_pass(was: Task, task: Task, who: Str, now: Moment) -> Bool {
  if task.turns.size == was.turns.size { return true }

  // Reopening is the one pass that starts earlier, so that the days in between belong to someone.
  day = was.closing?.day else was.today(now)
  turn = task.last_turn()
  task.turns.size == was.turns.size + 1
    and task.is_open()
    and turn.passed_by == who
    and turn.at == now
    and turn.day == day
}

pub fn keeps_past(was: Task, task: Task) -> Bool {
  task.zone == was.zone
    and task.turns.starts_with(was.turns)
    and task.events.starts_with(was.events)
}

pub fn is_honestly_settled(was: Task, task: Task, spells: Spells, now: Moment) -> Bool {
  if task.turns.size == was.turns.size and task.closing == was.closing {
    return task.settled == was.settled
  }

  task.settled == days_off.settle(spells, was, was.today(now))
}

pub fn is_planner_allowed(was: Task, task: Task, who: Str) -> Bool {
  is_same_plan = task.title == was.title
    and task.notes == was.notes
    and task.due == was.due
    and task.week == was.week
    and task.participants == was.participants
  is_same_plan or (who == was.lead and was.is_open())
}

// A due date or an allowance can be lowered, but only as far as the days counted or used.
pub fn is_fair_plan(was: Task, task: Task, spells: Spells, now: Moment) -> Bool {
  if task.due == was.due and task.participants == was.participants { return true }

  today = was.today(now)
  task.due >= min(was.due, today) and days.shares(was, DaysOff(spells, was), today).all(share => {
    least = min(share.allowance, share.days_used)
    task.participants.all(it => it.person != share.person or it.allowance >= least)
  })
}

pub fn is_honest_closing(was: Task, task: Task, who: Str, now: Moment) -> Bool {
  match (was.closing, task.closing) {
    (none, some(closing)) => who == was.lead and closing.day == was.today(now)
    (some(_), none) =>
      who == was.lead and task.turns.size > was.turns.size and task.last_turn().holder == who
    (earlier, later) => earlier == later
  }
}

pub fn keeps_closed_lead(was: Task, task: Task) -> Bool { was.is_open() or task.lead == was.lead }

pub fn is_rightful_lead(was: Task, task: Task, who: Str, has_lead_left: Bool) -> Bool {
  task.lead == was.lead or who == was.lead or (has_lead_left and task.lead == who and was.has(who))
}

// This doesn't call plans.changes_between, or a change that was left out there would be let
// through.
pub fn is_all_recorded(was: Task, task: Task) -> Bool {
  tell_all(new_events(was, task).map(event => event.change), was, task)
}

pub fn tell_all(changes: [Change], was: Task, task: Task) -> Bool {
  if was.is_open() and task.closing is some(closing) and not changes.has(:closed(closing.outcome)) {
    return false
  }

  (task.title == was.title or changes.has(:renamed(was.title)))
    and (task.notes == was.notes or changes.has(:notes_edited))
    and (task.due == was.due or changes.has(:due_moved(was.due, task.due)))
    and (task.week == was.week or changes.has(:week_changed(was.week, task.week)))
    and (task.lead == was.lead or changes.has(:new_lead(task.lead)))
    and (task.participants == was.participants
      or tell_of_people(changes, was.participants, task.participants))
}

pub fn tell_of_people(changes: [Change], earlier: [Participant], later: [Participant]) -> Bool {
  later.all(it => tell_of(changes, earlier, it))
    and earlier.all(it => includes(later, it.person) or changes.has(:removed(it.person)))
}

pub fn tell_of(changes: [Change], earlier: [Participant], participant: Participant) -> Bool {
  Participant { person, allowance } = participant
  was = earlier.first_where(it => it.person == person)
    else return changes.has(:added(person, allowance))
  was.allowance == allowance or changes.has(:allowance_changed(person, was.allowance, allowance))
}

pub fn is_honest_record(was: Task, task: Task, who: Str, now: Moment) -> Bool {
  new_events(was, task).all(event => {
    event.by == who
      and event.at == now
      and event.turn == task.turns.size - 1
      and did_happen(event.change, was, task)
  })
}

pub fn did_happen(change: Change, was: Task, task: Task) -> Bool {
  match change {
    :renamed(title) => title == was.title and title != task.title
    :notes_edited => task.notes != was.notes
    :due_moved(earlier, due) => earlier == was.due and due == task.due and due != earlier
    :week_changed(earlier, week) => earlier == was.week and week == task.week and week != earlier
    :added(person, allowance) => not was.has(person) and allows(task, person, allowance)
    :removed(person) => was.has(person) and not task.has(person)
    :allowance_changed(person, earlier, allowance) =>
      allows(was, person, earlier) and allows(task, person, allowance) and allowance != earlier
    :new_lead(person) => person == task.lead and person != was.lead
    :closed(outcome) => was.is_open() and task.closing?.outcome == outcome
  }
}

fn new_events(was: Task, task: Task) -> [Event] {
  from task

  task.events[min(was.events.size, task.events.size)..]
}

fn allows(task: Task, person: Str, allowance: Int) -> Bool {
  task.participants.any(it => it.person == person and it.allowance == allowance)
}

// ## The harms that these rules are there to prevent

// No change that they allow takes a day that has been counted, and gives it to someone else or to
// nobody.
pub proof fn counted_days_stay(
  was: Task,
  task: Task,
  who: Str,
  now: Moment,
  person: Str,
  day: Int,
) {
  require keeps_past(was, task)
    and is_honest_pass(was, task, who, now)
    and is_honest_closing(was, task, who, now)
  require day < days.end_day(was, was.today(now))
  claim held_at_end_of(task, person, day) == held_at_end_of(was, person, day)
  claim day < days.end_day(task, task.today(now))
}

// Whatever the clock reads, at a change or at any other time, the days before a task's latest pass
// are counted, and stay with their holders.
pub proof fn settled_days_stay(
  was: Task,
  task: Task,
  who: Str,
  now: Moment,
  any_time: Moment,
  person: Str,
  day: Int,
) {
  require keeps_past(was, task)
    and is_honest_pass(was, task, who, now)
    and is_honest_closing(was, task, who, now)
  require is_settled(was, day)
  claim day < days.end_day(was, was.today(any_time))
  claim held_at_end_of(task, person, day) == held_at_end_of(was, person, day)
  claim is_settled(task, day)
}

// The day is before the task's closing, or else its latest pass. A reopening counts from when it
// was made, though its turn starts earlier.
spec fn is_settled(task: Task, day: Int) -> Bool {
  if task.closing is some(closing) { return day < closing.day }
  pass = task.turns[task.turns.size - 1]
  day < pass.day or (calendar.day_in(task.zone, pass.at) is some(made) and day < made)
}

// No change that they allow makes a counted day late or over, if it wasn't already.
pub proof fn no_blame_afterwards(
  was: Task,
  task: Task,
  spells: Spells,
  who: Str,
  now: Moment,
  person: Str,
  day: Int,
) {
  require days_off.is_allowed(was, task, spells, spells, who, now)
  require is_fair_plan(was, task, spells, now)
  require DaysOff(spells, was) returns _ and DaysOff(spells, task) returns _
  require day < days.end_day(was, was.today(now))
  claim if day >= task.due { day >= was.due }
  claim if days.is_over(task, DaysOff(spells, task), person, day) {
    days.is_over(was, DaysOff(spells, was), person, day)
  }

  (was_off, off) = (DaysOff(spells, was), DaysOff(spells, task))
  prove every it in was.turns[0].day..day + 1 {
    held_at_end_of(task, person, it) == held_at_end_of(was, person, it)
  }

  prove every it in was.turns[0].day..day + 1 { off.has(it) == was_off.has(it) } by {
    days_off.days_off_stay(was, task, spells, spells, who, now, it)
  }

  (start, today) = (was.turns[0].day, was.today(now))
  if days.is_over(task, off, person, day) {
    used = days_used(was, was_off, person, day + 1)
    prove task.turns[0].day == start and start <= day
    prove held_at_end_of(was, person, day) and not was_off.has(day)
    same_days_used(was, task, was_off, off, person, day + 1)
    prove used <= days_used(was, was_off, person, days.end_day(was, today))
    prove was.has(person) and task.has(person)
    before = was.participants[was.seat_of(person) else never].allowance
    after = task.participants[task.seat_of(person) else never].allowance
    prove after < used
    prove after >= min(before, days_used(was, was_off, person, days.end_day(was, today)))
  }
}

proof fn same_days_used(
  was: Task,
  task: Task,
  was_off: DaysOff,
  off: DaysOff,
  person: Str,
  until: Int,
) {
  require task.turns[0].day == was.turns[0].day
  require every day in was.turns[0].day..until {
    held_at_end_of(task, person, day) == held_at_end_of(was, person, day)
      and off.has(day) == was_off.has(day)
  }

  decreases until - was.turns[0].day
  claim days_used(task, off, person, until) == days_used(was, was_off, person, until)

  if until > was.turns[0].day { same_days_used(was, task, was_off, off, person, until - 1) }
}

// If a task's history has nothing new, then nobody has been made late or over, or been let off.
pub proof fn no_blame_moves_unseen(was: Task, task: Task, spells: Spells, today: DayNumber) {
  require is_all_recorded(was, task)
  require task.zone == was.zone and task.settled == was.settled
  require task.turns == was.turns and task.events == was.events and task.closing == was.closing
  require DaysOff(spells, was) returns _ and DaysOff(spells, task) returns _
  claim days.days_late(task, today) == days.days_late(was, today)
  claim every participant in was.participants { task.has(participant.person) }
  claim every earlier in days.shares(was, DaysOff(spells, was), today) {
    every later in days.shares(task, DaysOff(spells, task), today) {
      if later.person == earlier.person { later == earlier }
    }
  }

  prove task.week == was.week and task.lead == was.lead
  prove identical(DaysOff(spells, task), DaysOff(spells, was))
  prove task.due == was.due and days.end_day(task, today) == days.end_day(was, today)
  prove every it in was.participants {
    days.excused_late_days(task, it.person, days.end_day(was, today))
      == days.excused_late_days(was, it.person, days.end_day(was, today))
  }

  prove every it in was.participants {
    days.excused_days_over(task, DaysOff(spells, task), it, days.end_day(was, today))
      == days.excused_days_over(was, DaysOff(spells, was), it, days.end_day(was, today))
  }

  prove every later in task.participants {
    every earlier in was.participants {
      if later.person == earlier.person { later.allowance == earlier.allowance }
    }
  }
}

// Nothing can be recorded of a task that's just as it was.
pub proof fn no_event_without_a_change(change: Change, task: Task) {
  claim not did_happen(change, task, task)
}
