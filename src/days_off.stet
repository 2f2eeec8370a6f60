// Which of a task's days are off. Each is settled as it ends, in the task's time zone.
//
// A spell says when it was added and removed, which tells how any day ended so long as the clock is
// right. So that a wrong one can't reach back, each pass, closing and reopening also saves in the
// task how the days before it ended, and the spells are only asked about later days.
import time { DayNumber }
import tzdata
import zone { Zone }
import ../share/weeks { Weekdays }
import ./almanac { Almanac, blank }
import ./calendar
import ./days
import ./former_plans { FormerWeek }
import ./model { Settled, Task }
import ./spans { Spans, covers }
import ./spells { Spells, is_in_spell }
import ./task_rules

// A task's days off. For a day that hasn't ended, it's how that would go if nothing changed.
pub type DaysOff { week: Weekdays, former_weeks: List<FormerWeek>, holidays: Spans, away: Spans }

// An almanac only makes this quicker.
pub fn DaysOff.new(saved: Spells, task: Task, almanac: Almanac = blank) -> DaysOff {
  claim every day: DayNumber {
    if almanac.is_of(saved)
        and tzdata.load(task.zone) is some(zone)
        and (task.is_open() or day < task.first_unsettled_day(zone)) {
      result.has(day) == is_off(saved, task, zone, day)
        and result.is_only_away(day)
          == (is_away(saved, task, zone, day) and is_workday(saved, task, zone, day))
    }
  }

  // An open task's later days are taken as if they were settled now. A closed one counts no more.
  Settled { holidays, away } = take if task.is_open() {
    settle(saved, task, Int.max_value(), almanac: almanac)
  } else {
    copy task.settled
  }

  DaysOff {
    week: task.week,
    former_weeks: former_weeks(task),
    holidays: Spans(holidays),
    away: Spans(away),
  }
}

fn former_weeks(task: Task) -> List<FormerWeek> {
  claim every day: Int {
    if tzdata.load(task.zone) is some(zone) {
      former_plans.week_on(result, task.week, day) == former_plans.week_at_end_of(task, zone, day)
    }
  }

  if not task.events.any(event => event.change is :week_changed(_, _)) { return [] }
  zone = calendar.known_zone(task.zone)
  former_plans.weeks_of(task, zone)
}

pub fn DaysOff.has(self, day: Int) -> Bool { not @is_workday(day) or @away.has(day) }

// The day is off, and wouldn't be if its holder weren't away.
pub fn DaysOff.is_only_away(self, day: Int) -> Bool { @away.has(day) and @is_workday(day) }

// If the holder is away on this day, gives the last of their days away in a row.
pub fn DaysOff.away_through(self, day: Int) -> Int? { @away.last_in_a_row(day) }

fn DaysOff.is_workday(self, day: Int) -> Bool {
  former_plans.week_on(@former_weeks, @week, day).has(day) and not @holidays.has(day)
}

// What the task has settled, with the later days before `until` added.
pub fn settle(saved: Spells, task: Task, until: Int, almanac: Almanac = blank) -> Settled {
  claim every day: Int {
    if almanac.is_of(saved) and tzdata.load(task.zone) is some(zone) {
      covers(result.holidays, day)
          == (covers(task.settled.holidays, day)
            or (day < until and is_holiday(saved, task, zone, day)))
        and covers(result.away, day)
          == (covers(task.settled.away, day) or (day < until and is_away(saved, task, zone, day)))
    }
  }

  from = task.first_unsettled_day(calendar.known_zone(task.zone))
  holidays = almanac.days_of(saved, spells.office, task, from, until)
  away = almanac.days_of(saved, task.unsettled_holder(), task, from, until)
  Settled { holidays: task.settled.holidays + holidays, away: task.settled.away + away }
}

// ## The rule as NOTES.md words it, which the code above is proved to follow

pub spec fn is_off(saved: Spells, task: Task, zone: Zone, day: Int) -> Bool {
  not is_workday(saved, task, zone, day) or is_away(saved, task, zone, day)
}

spec fn is_workday(saved: Spells, task: Task, zone: Zone, day: Int) -> Bool {
  former_plans.week_at_end_of(task, zone, day).has(day) and not is_holiday(saved, task, zone, day)
}

spec fn is_holiday(saved: Spells, task: Task, zone: Zone, day: Int) -> Bool {
  covers(task.settled.holidays, day)
    or (day >= task.first_unsettled_day(zone) and is_in_spell(saved, spells.office, zone, day))
}

spec fn is_away(saved: Spells, task: Task, zone: Zone, day: Int) -> Bool {
  covers(task.settled.away, day)
    or (day >= task.first_unsettled_day(zone)
      and is_in_spell(saved, task.unsettled_holder(), zone, day))
}

// ## Once a day has ended, nothing changes whether it was off

// The store's rules allow this change to a task, to the spells, or to both.
pub spec fn is_allowed(
  was: Task,
  task: Task,
  before: Spells,
  after: Spells,
  who: Str,
  now: Moment,
) -> Bool {
  spells.may_become(before, after, now)
    and was.events.all(event => 0 <= event.turn < was.turns.size)
    and task_rules.keeps_past(was, task)
    and task_rules.is_honest_pass(was, task, who, now)
    and task_rules.is_honest_closing(was, task, who, now)
    and task_rules.keeps_closed_lead(was, task)
    and task_rules.is_honestly_settled(was, task, before, now) returns _
    and task_rules.is_honestly_settled(was, task, before, now)
    and task_rules.is_planner_allowed(was, task, who)
    and task_rules.is_all_recorded(was, task)
    and task_rules.is_honest_record(was, task, who, now)
}

// That's every day before the task's latest pass, whatever the clock reads, and also every day that
// has ended by the clock, even while the task is closed.
pub proof fn holidays_and_time_away_stay(
  was: Task,
  task: Task,
  before: Spells,
  after: Spells,
  who: Str,
  now: Moment,
  zone: Zone,
  day: Int,
) {
  require tzdata.load(was.zone) is some(loaded) and identical(loaded, zone)
  require is_allowed(was, task, before, after, who, now)
  require day < was.first_unsettled_day(zone) or day < calendar.day_at(zone, now)
  claim is_holiday(after, task, zone, day) == is_holiday(before, was, zone, day)
  claim is_away(after, task, zone, day) == is_away(before, was, zone, day)
  claim task.first_unsettled_day(zone) >= was.first_unsettled_day(zone)

  if task.turns.size == was.turns.size and task.closing == was.closing {
    prove task.settled == was.settled
    prove task.first_unsettled_day(zone) == was.first_unsettled_day(zone)
    prove task.unsettled_holder() == was.unsettled_holder()
  } else {
    today = was.today(now)
    settled = settle(before, was, today)
    prove identical(task.settled, settled)
    prove task.first_unsettled_day(zone) >= was.first_unsettled_day(zone)
    prove day < task.first_unsettled_day(zone)
    prove covers(settled.holidays, day) == is_holiday(before, was, zone, day)
    prove covers(settled.away, day) == is_away(before, was, zone, day)
  }

  if day < calendar.day_at(zone, now) {
    spells.ended_days_stay(before, after, now, spells.office, zone, day)
    spells.ended_days_stay(before, after, now, was.unsettled_holder(), zone, day)
  }
}

// Every day that's counted stays off or stays used.
pub proof fn days_off_stay(
  was: Task,
  task: Task,
  before: Spells,
  after: Spells,
  who: Str,
  now: Moment,
  day: DayNumber,
) {
  require is_allowed(was, task, before, after, who, now)
  require day < days.end_day(was, was.today(now))
  require DaysOff(before, was) returns _ and DaysOff(after, task) returns _
  claim DaysOff(after, task).has(day) == DaysOff(before, was).has(day)
  claim DaysOff(after, task).is_only_away(day) == DaysOff(before, was).is_only_away(day)

  zone = tzdata.load(was.zone) else never
  holidays_and_time_away_stay(was, task, before, after, who, now, zone, day)
  former_plans.week_stays(was, task, who, now, zone, day)
  prove task.is_open() or day < task.first_unsettled_day(zone)
  prove is_workday(after, task, zone, day) == is_workday(before, was, zone, day)
}
