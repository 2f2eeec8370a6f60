// Cuts a task's days into the stretches that its strip draws.
import time { DayNumber }
import ./days { held_at_end_of }
import ./days_off { DaysOff }
import ./model { Task }

// How a day stands with its holder's allowance.
pub type Mark = within | over | off

// A run of days in one turn, which all have the same mark.
pub data Stretch { holder: Text, first_day: DayNumber, days: Int, mark: Mark }

// A turn that didn't last until midnight has no stretch.
pub fn stretches(task: Task, off: DaysOff, today: DayNumber) -> List<Stretch> {
  claim is_strip_of(result, task, off, days.end_day(task, today))

  var unused = task.participants.map(participant => Int(participant.allowance))
  var found = List<Stretch>()
  for position, turn in task.turns {
    seat = task.seat_of(turn.holder) else panic("every holder is a participant")
    for day in turn.day..turn.day + days.in_turn(task, position, today) {
      mark: Mark = if off.has(day) { :off } else if unused[seat] > 0 { :within } else { :over }
      if mark is not :off { unused[seat] -= 1 }
      if day > turn.day and found[found.size - 1].mark == mark {
        found[found.size - 1].days += 1
      } else {
        found.push(Stretch { holder: turn.holder, first_day: day, days: 1, mark })
      }
    }
  }

  found
}

// ## What a strip has to show

// It has each day before `end` once, in order, under its holder and with its own mark.
pub spec fn is_strip_of(strip: [Stretch], task: Task, off: DaysOff, end: Int) -> Bool {
  are_end_to_end(strip, task.turns[0].day, end)
    and strip.all(stretch => is_true(stretch, task, off))
}

spec fn are_end_to_end(strip: [Stretch], start: Int, end: Int) -> Bool {
  strip.sum(it => it.days) == end - start and every i, stretch in strip {
    stretch.days > 0 and stretch.first_day == start + strip[..i].sum(it => it.days)
  }
}

spec fn is_true(stretch: Stretch, task: Task, off: DaysOff) -> Bool {
  every day in stretch.first_day..stretch.first_day + stretch.days {
    held_at_end_of(task, stretch.holder, day)
      and (stretch.mark is :off) == off.has(day)
      and (stretch.mark is :over) == days.is_over(task, off, stretch.holder, day)
  }
}
