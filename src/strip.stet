// Cuts a task's days into the stretches that its strip draws.
import time { DayNumber }
import ./days
import ./model { Task }

// A run of days in one turn, which are either all within the holder's allowance or all over it.
pub data Stretch { holder: Text, first_day: DayNumber, days: Int, is_over: Bool }

// A turn that didn't last until midnight has no stretch.
pub fn stretches(task: Task, today: DayNumber) -> List<Stretch> {
  var unused =
    Map.of(task.participants, participant => (participant.person, Int(participant.allowance)))
  var found = List<Stretch>()
  for position, turn in task.turns {
    (holder, length) = (turn.holder, days.in_turn(task, position, today))
    within = min(length, unused[holder])
    unused[holder] -= within
    if within > 0 {
      found.push(Stretch { holder, first_day: turn.day, days: within, is_over: false })
    }

    if length > within {
      found.push(Stretch {
        holder,
        first_day: turn.day + within,
        days: length - within,
        is_over: true,
      })
    }
  }

  found
}
