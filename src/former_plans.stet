// The due dates and allowances that a task used to have, which are read from its history. If the
// clock is set back so that a day ends twice, it's judged by the plans of both times.
import zone { Zone }
import ./model { Event, Task }

// A due date or an allowance that was replaced on the day `until`, before that day ended.
pub data Former { limit: Int, until: Int }

pub fn has_any(task: Task) -> Bool {
  task.events.any(event => event.change is :due_moved(_, _) | :allowance_changed(_, _, _))
}

// These two take the task's own zone, and give the oldest first.
pub fn due_dates(task: Task, zone: Zone) -> List<Former> {
  task.events.filter_map(event => {
    :due_moved(was, _) = event.change else return none
    Former { limit: was, until: day_of(task, zone, event) }
  })
}

pub fn allowances(task: Task, zone: Zone, person: Str) -> List<Former> {
  task.events.filter_map(event => {
    :allowance_changed(whose, was, _) = event.change else return none
    if whose == person { Former { limit: was, until: day_of(task, zone, event) } } else { none }
  })
}

// Whatever the clock read, an event came after the pass that began its turn, and before the next.
fn day_of(task: Task, zone: Zone, event: Event) -> Int {
  day = task.turns[event.turn].day_at(zone, event.at)
  min(day, task.turns.get(event.turn + 1)?.day else day)
}

// No new due date makes an earlier day late, so it doesn't matter when each was set.
pub fn was_late(former_dates: [Former], day: Int) -> Bool {
  former_dates.any(due => due.limit <= day < due.until)
}

// `held` is the holder's count by the end of that day. Each allowance only judges the days that
// ended under it, since an earlier release let one be cut afterwards.
pub fn was_over(former_allowances: [Former], day: Int, held: Int) -> Bool {
  any i, allowance in former_allowances {
    (i == 0 or former_allowances[i - 1].until <= day)
      and day < allowance.until
      and held > allowance.limit
  }
}
