// The due dates, allowances and weeks that a task used to have, which are read from its history. If
// the clock is set back so that a day ends twice, it's late or over by the plans of both times.
import tzdata
import zone { Zone }
import ../share/weeks { Weekdays }
import ./days
import ./model { Event, Task }
import ./task_rules

pub type Term = due_date | allowance_of(Text)

// A due date or an allowance that was replaced on the day `until`, before that day ended.
pub data Former { limit: Int, until: Int }

pub data FormerWeek { week: Weekdays, until: Int }

pub fn has_any(task: Task) -> Bool {
  task.events.any(event => event.change is :due_moved(_, _) | :allowance_changed(_, _, _))
}

// Takes the task's own zone, and gives the oldest first.
pub fn list(task: Task, zone: Zone, term: Term) -> List<Former> {
  task.events.filter_map(event => replaced_by(event, task, zone, term))
}

fn replaced_by(event: Event, task: Task, zone: Zone, term: Term) -> Former? {
  limit: Int = match (event.change, term) {
    (:due_moved(was, _), :due_date) => was
    (:allowance_changed(whose, was, _), :allowance_of(person)) if whose == person => was
    else => return none
  }

  Former { limit, until: day_of(task, zone, event) }
}

pub fn weeks_of(task: Task, zone: Zone) -> List<FormerWeek> {
  claim every day: Int {
    week_on(result, task.week, day) == week_at_end_of(task, zone, day)
  }

  var formers = List<FormerWeek>()
  for done, event in task.events {
    invariant every day: Int {
      formers.first_where(it => day < it.until)?.week
        == week_replaced(task.events[..done], task, zone, day)
    }

    :week_changed(week, _) = event.change else continue
    formers.push(FormerWeek { week, until: day_of(task, zone, event) })
  }

  formers
}

// The week that was in force as the day ended.
pub fn week_on(formers: [FormerWeek], current: Weekdays, day: Int) -> Weekdays {
  formers.first_where(former => day < former.until)?.week else current
}

// Whatever the clock read, an event came after the pass that began its turn, and before the next.
fn day_of(task: Task, zone: Zone, event: Event) -> Int {
  day = task.turns[event.turn].day_at(zone, event.at)
  min(day, task.turns.get(event.turn + 1)?.day else day)
}

// No new due date makes an earlier day late, so it doesn't matter when each was set.
pub fn was_late(former_dates: [Former], day: Int) -> Bool {
  former_dates.any(due => due.limit <= day < due.until)
}

// `used` is the holder's days used by the end of that day. Each allowance only judges the days that
// ended under it, since an earlier release let one be cut afterwards.
pub fn was_over(former_allowances: [Former], day: Int, used: Int) -> Bool {
  any i, allowance in former_allowances {
    (i == 0 or former_allowances[i - 1].until <= day)
      and day < allowance.until
      and used > allowance.limit
  }
}

// ## A day is judged as it ends, and no change alters that

pub spec fn week_at_end_of(task: Task, zone: Zone, day: Int) -> Weekdays {
  week_replaced(task.events, task, zone, day) else task.week
}

// The week that was replaced by the first change to be made after this day.
spec fn week_replaced(events: [Event], task: Task, zone: Zone, day: Int) -> Weekdays? {
  claim if not events.any(event => event.change is :week_changed(_, _)) { result is none }
  claim if events.all(event => made_on(task, zone, event) <= day) { result is none }

  last = try events.last()
  if week_replaced(events[..events.size - 1], task, zone, day) is some(week) { return week }
  if last.change is :week_changed(week, _) and day < made_on(task, zone, last) {
    week
  } else {
    none
  }
}

pub proof fn week_stays(was: Task, task: Task, who: Str, now: Moment, zone: Zone, day: Int) {
  require is_recorded_after(was, task, who, now, zone, day)
  claim week_at_end_of(task, zone, day) == week_at_end_of(was, zone, day)

  added = task.events[was.events.size..]
  prove identical(task.events, was.events + added)
  old_weeks_stay(was.events, was, task, zone, day)
  new_weeks_come_later(was.events, added, task, zone, day, was.week)
  changes = added.map(event => event.change)
  prove task_rules.tell_all(changes, was, task)
  prove task.week == was.week or changes.has(:week_changed(was.week, task.week))
}

proof fn old_weeks_stay(events: [Event], was: Task, task: Task, zone: Zone, day: Int) {
  require every event in events {
    (day < made_on(task, zone, event)) == (day < made_on(was, zone, event))
  }

  claim week_replaced(events, task, zone, day) == week_replaced(events, was, zone, day)

  if events.size > 0 {
    old_weeks_stay(events[..events.size - 1], was, task, zone, day)
  }
}

proof fn new_weeks_come_later(
  kept: [Event],
  added: [Event],
  task: Task,
  zone: Zone,
  day: Int,
  week: Weekdays,
) {
  require every event in added {
    if event.change is :week_changed(was, _) { was == week and day < made_on(task, zone, event) }
  }

  spec earlier = week_replaced(kept, task, zone, day)
  spec has_change = added.any(event => event.change is :week_changed(_, _))
  claim week_replaced(kept + added, task, zone, day)
    == if earlier is none and has_change { some(week) } else { earlier }

  if added.size > 0 {
    new_weeks_come_later(kept, added[..added.size - 1], task, zone, day, week)
  }
}

// The same as `day_of`, which a recursive function can't call since it may panic.
spec fn made_on(task: Task, zone: Zone, event: Event) -> Int {
  turn = task.turns.get(event.turn) else return 0
  day = turn.day_at(zone, event.at)
  min(day, task.turns.get(event.turn + 1)?.day else day)
}

// It shows as late or as an excused late day.
spec fn ended_late(task: Task, zone: Zone, day: Int) -> Bool {
  day >= task.due or was_late(list(task, zone, :due_date), day)
}

// It shows as over or as an excused day over, since one of their allowances had run out as it
// ended.
spec fn ended_over(task: Task, zone: Zone, person: Str, day: Int, used: Int) -> Bool {
  formers = list(task, zone, :allowance_of(person))
  is_current = formers.is_empty() or formers[formers.size - 1].until <= day
  was_over(formers, day, used)
    or (is_current and any it in task.participants { it.person == person and used > it.allowance })
}

// Until something is done on a later day, a day goes by the task's plan as it stands.
pub proof fn day_ends_under_current_plan(task: Task, zone: Zone, person: Str, day: Int, used: Int) {
  require every event in task.events {
    task.turns.get(event.turn) is some(turn) and turn.day_at(zone, event.at) <= day
  }

  claim week_at_end_of(task, zone, day) == task.week
  claim ended_late(task, zone, day) == (day >= task.due)
  claim ended_over(task, zone, person, day, used)
    == any it in task.participants { it.person == person and used > it.allowance }
}

// Nothing that the store's rules allow can then hide a late day, or invent one.
pub proof fn late_days_stay(was: Task, task: Task, who: Str, now: Moment, zone: Zone, day: Int) {
  require is_allowed_after(was, task, who, now, zone, day)
  require are_listed(was, task, zone, :due_date)
  claim ended_late(task, zone, day) == ended_late(was, zone, day)

  only_adds_later(was, task, who, now, zone, day, :due_date)
  (earlier, later) = (list(was, zone, :due_date), list(task, zone, :due_date))
  prove is_in_plan(was, :due_date, was.due) and is_in_plan(task, :due_date, task.due)

  prove if was_late(earlier, day) { was_late(later, day) }
  if later.size > earlier.size {
    prove later[earlier.size].limit == was.due and day < later[earlier.size].until
  }
}

// Nor a day over. Anyone who has held a task stays on it.
pub proof fn days_over_stay(
  was: Task,
  task: Task,
  who: Str,
  now: Moment,
  zone: Zone,
  day: Int,
  person: Str,
  used: Int,
) {
  require is_allowed_after(was, task, who, now, zone, day) and was.has(person) and task.has(person)
  require are_listed(was, task, zone, :allowance_of(person))
  claim ended_over(task, zone, person, day, used) == ended_over(was, zone, person, day, used)

  only_adds_later(was, task, who, now, zone, day, :allowance_of(person))
  (earlier, later) =
    (list(was, zone, :allowance_of(person)), list(task, zone, :allowance_of(person)))
  before = was.participants[was.seat_of(person) else never].allowance
  after = task.participants[task.seat_of(person) else never].allowance
  prove is_in_plan(was, :allowance_of(person), before)
    and is_in_plan(task, :allowance_of(person), after)
  prove ended_over(was, zone, person, day, used) == is_over_under(earlier, before, day, used)
  prove ended_over(task, zone, person, day, used) == is_over_under(later, after, day, used)
  over_is_kept(earlier, later, before, after, day, used)
}

spec fn is_over_under(formers: [Former], current: Int, day: Int, used: Int) -> Bool {
  is_current = formers.is_empty() or formers[formers.size - 1].until <= day
  was_over(formers, day, used) or (is_current and used > current)
}

proof fn over_is_kept(
  earlier: [Former],
  later: [Former],
  before: Int,
  after: Int,
  day: Int,
  used: Int,
) {
  require earlier.size <= later.size and are_alike(earlier, later[..earlier.size], day)
  require every i in earlier.size..later.size { day < later[i].until and later[i].limit == before }
  require later.size > earlier.size or after == before
  claim is_over_under(later, after, day, used) == is_over_under(earlier, before, day, used)
}

// The rules allow this change, and `day` had ended by then. They keep each event in a turn.
spec fn is_allowed_after(
  was: Task,
  task: Task,
  who: Str,
  now: Moment,
  zone: Zone,
  day: Int,
) -> Bool {
  is_recorded_after(was, task, who, now, zone, day)
    and task.due >= min(was.due, was.today(now))  // as `is_fair_plan` requires
}

spec fn is_recorded_after(
  was: Task,
  task: Task,
  who: Str,
  now: Moment,
  zone: Zone,
  day: Int,
) -> Bool {
  tzdata.load(was.zone) is some(loaded)
    and identical(loaded, zone)
    and was.events.all(event => 0 <= event.turn < was.turns.size)
    and day < days.end_day(was, was.today(now))
    and task_rules.keeps_past(was, task)
    and task_rules.is_honest_pass(was, task, who, now)
    and task_rules.is_planner_allowed(was, task, who)
    and task_rules.is_all_recorded(was, task)
    and task_rules.is_honest_record(was, task, who, now)
}

// Neither call panics.
spec fn are_listed(was: Task, task: Task, zone: Zone, term: Term) -> Bool {
  list(was, zone, term) returns _ and list(task, zone, term) returns _
}

spec fn is_in_plan(task: Task, term: Term, limit: Int) -> Bool {
  match term {
    :due_date => task.due == limit
    :allowance_of(person) => any it in task.participants {
      it.person == person and it.allowance == limit
    }
  }
}

// The same limits were replaced, and on the same side of that day's end.
spec fn are_alike(these: [Former], those: [Former], day: Int) -> Bool {
  these.size == those.size and every i, it in these {
    it.limit == those[i].limit and (day < it.until) == (day < those[i].until)
  }
}

// A change keeps the former limits, and only adds the one that it replaces, as of a later day.
proof fn only_adds_later(
  was: Task,
  task: Task,
  who: Str,
  now: Moment,
  zone: Zone,
  day: Int,
  term: Term,
) {
  require is_allowed_after(was, task, who, now, zone, day)

  require are_listed(was, task, zone, term)

  spec earlier = list(was, zone, term)
  spec later = list(task, zone, term)
  claim earlier.size <= later.size and are_alike(earlier, later[..earlier.size], day)
  claim every i in earlier.size..later.size {
    day < later[i].until and is_in_plan(was, term, later[i].limit)
  }

  claim every before: Int {
    every after: Int {
      if later.size == earlier.size
          and is_in_plan(was, term, before)
          and is_in_plan(task, term, after) {
        before == after
      }
    }
  }

  added = task.events[was.events.size..]
  kept = was.events.filter_map(event => replaced_by(event, task, zone, term))
  fresh = added.filter_map(event => replaced_by(event, task, zone, term))
  prove identical(task.events, was.events + added)
  prove identical(later, kept + fresh)
  stay_alike(was.events, was, task, zone, day, term)
  prove every event in added {
    if replaced_by(event, task, zone, term) is some(it) {
      day < it.until and is_in_plan(was, term, it.limit)
    }
  }

  if fresh.is_empty() {
    changes = added.map(event => event.change)
    prove task_rules.tell_all(changes, was, task)
    match term {
      :due_date => {
        prove not changes.has(:due_moved(was.due, task.due))
        prove task.due == was.due
      }
      :allowance_of(person) => {
        prove every change in changes {
          not (change is :allowance_changed(whose, _, _) and whose == person)
        }

        prove every after in task.participants {
          every before in was.participants {
            if after.person == person and before.person == person {
              after.allowance == before.allowance
            }
          }
        } by {
          if task.participants != was.participants {
            prove task_rules.tell_of(changes, was.participants, after)
          }
        }
      }
    }
  }
}

proof fn stay_alike(events: [Event], was: Task, task: Task, zone: Zone, day: Int, term: Term) {
  require every event in events {
    (day < day_of(task, zone, event)) == (day < day_of(was, zone, event))
  }

  claim are_alike(
    events.filter_map(event => replaced_by(event, was, zone, term)),
    events.filter_map(event => replaced_by(event, task, zone, term)),
    day,
  )

  if events.size > 0 {
    stay_alike(events[..events.size - 1], was, task, zone, day, term)
  }
}
