// Which of a task's days are off. Each is settled as it ends, in the task's time zone.
//
// A spell says when it was added and removed, which tells how any day ended so long as the clock is
// right. So that a wrong one can't reach back, each pass, closing and reopening also saves in the
// task how the days before it ended, and the spells are only asked about later days.
import tzdata
import ../share/weeks { Week }
import ./former_plans { FormerWeek }
import ./model { Settled, Task }
import ./spans { Spans }
import ./spells { Spells }

// A task's days off. For a day that hasn't ended, it's how that would go if nothing changed.
pub type DaysOff { week: Week, former_weeks: List<FormerWeek>, holidays: Spans, away: Spans }

pub fn DaysOff.new(saved: Spells, task: Task) -> DaysOff {
  // A closed task has settled every day that's counted.
  if not task.is_open() { return as_settled(task, task.settled) }

  (holidays, away) = lookups_for(task)
  of_open(task, look_up(saved, holidays), look_up(saved, away))
}

pub fn of_open(task: Task, holidays: Spans, away: Spans) -> DaysOff {
  as_settled(task, extended(task, holidays, away, Int.max_value()))
}

fn as_settled(task: Task, take settled: Settled) -> DaysOff {
  DaysOff {
    week: task.week,
    former_weeks: former_weeks(task),
    holidays: Spans(settled.holidays),
    away: Spans(settled.away),
  }
}

fn former_weeks(task: Task) -> List<FormerWeek> {
  if not task.events.any(event => event.change is :week_changed(_, _)) { return [] }
  zone = tzdata.load(task.zone) else panic("a task is only started in a known zone")
  former_plans.weeks_of(task, zone)
}

pub fn DaysOff.has(self, day: Int) -> Bool { not @is_workday(day) or @away.has(day) }

// The day is off, and wouldn't be if its holder weren't away.
pub fn DaysOff.is_only_away(self, day: Int) -> Bool { @away.has(day) and @is_workday(day) }

// If the holder is away on this day, gives the last of their days away in a row.
pub fn DaysOff.away_through(self, day: Int) -> Int? { @away.last_in_a_row(day) }

fn DaysOff.is_workday(self, day: Int) -> Bool {
  former_plans.week_on(@former_weeks, @week, day).has(day) and not @holidays.has(day)
}

// What the task has settled, with the later days before `until` added.
pub fn settle(saved: Spells, task: Task, until: Int) -> Settled {
  (holidays, away) = lookups_for(task)
  extended(task, look_up(saved, holidays), look_up(saved, away), until)
}

fn extended(task: Task, holidays: Spans, away: Spans, until: Int) -> Settled {
  zone = tzdata.load(task.zone) else panic("a task is only started in a known zone")
  from = task.first_unsettled_day(zone)
  Settled {
    holidays: task.settled.holidays + holidays.within(from, until),
    away: task.settled.away + away.within(from, until),
  }
}

pub data Lookup { whose: Text, zone: Text, from: Int }

// For the holidays, and for the time away. `from` is rounded down so that tasks can share them.
pub fn lookups_for(task: Task) -> (Lookup, Lookup) {
  from = task.last_turn().day - task.last_turn().day.floor_mod(256)
  (
    Lookup { whose: spells.office, zone: task.zone, from },
    Lookup { whose: task.unsettled_holder(), zone: task.zone, from },
  )
}

pub fn look_up(saved: Spells, lookup: Lookup) -> Spans {
  zone = tzdata.load(lookup.zone) else panic("a task is only started in a known zone")
  spells.days_of(saved, lookup.whose, zone, lookup.from)
}
