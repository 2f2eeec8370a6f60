// Which of a task's days are off. Each is settled as it ends, in the task's time zone.
import tzdata
import ../share/weeks { Week }
import ./former_plans { FormerWeek }
import ./model { Task }

// A task's days off. For a day that hasn't ended, it's how that would go if nothing changed.
pub type DaysOff { week: Week, former_weeks: List<FormerWeek> }

pub fn DaysOff.new(task: Task) -> DaysOff {
  if not task.events.any(event => event.change is :week_changed(_, _)) {
    return DaysOff { week: task.week, former_weeks: [] }
  }

  zone = tzdata.load(task.zone) else panic("a task is only started in a known zone")
  DaysOff { week: task.week, former_weeks: former_plans.weeks_of(task, zone) }
}

pub fn DaysOff.has(self, day: Int) -> Bool {
  not former_plans.week_on(@former_weeks, @week, day).has(day)
}
