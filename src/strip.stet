// Cuts a task's days into the stretches that its strip draws.
import time { DayNumber }
import ./days { held_at_end_of }
import ./days_off { DaysOff }
import ./model { Task }

// How a day stands with its holder's allowance.
pub type Mark = within | over | off

// A run of days in one turn, which all have the same mark.
pub data Stretch { holder: Text, first_day: DayNumber, days: Int, mark: Mark }

// A turn that didn't last until midnight has no stretch.
pub fn stretches(task: Task, off: DaysOff, today: DayNumber) -> List<Stretch> {
  claim is_strip_of(result, task, off, days.end_day(task, today))

  var unused = task.participants.map(participant => Int(participant.allowance))
  var found = List<Stretch>()
  for position, turn in task.turns {
    invariant is_strip_of(found, task, off, days.turn_start(task, position, today))
    invariant are_left(unused, task, off, days.turn_start(task, position, today))

    proof days.turn_is_holders(task, position, today, turn.holder)
    seat = task.seat_of(turn.holder) else panic("every holder is a participant")
    for day in turn.day..turn.day + days.in_turn(task, position, today) {
      invariant is_strip_of(found, task, off, day) and are_left(unused, task, off, day)
      invariant if day > turn.day { found.last()?.holder == turn.holder }

      prove every i, it in task.participants { held_at_end_of(task, it.person, day) == (i == seat) }
      prove every i, it in task.participants {
        days.days_used(task, off, it.person, day + 1)
          == days.days_used(task, off, it.person, day) + Int(i == seat and not off.has(day))
      }

      mark: Mark = if off.has(day) { :off } else if unused[seat] > 0 { :within } else { :over }
      if mark is not :off { unused[seat] -= 1 }
      next = Stretch { holder: turn.holder, first_day: day, days: 1, mark }
      add_day(edit found, next, day > turn.day, task, off)
    }
  }

  found
}

fn add_day(
  edit strip: List<Stretch>,
  take next: Stretch,
  is_same_turn: Bool,
  task: Task,
  off: DaysOff,
) {
  proved require is_strip_of(strip, task, off, next.first_day)
    and next.days == 1
    and has_right_holder_and_mark(next, task, off)
  proved require if is_same_turn { strip.last()?.holder == next.holder }
  claim is_strip_of(strip, task, off, next.first_day + 1) and strip.last()?.holder == next.holder

  if is_same_turn and strip[strip.size - 1].mark == next.mark {
    strip[strip.size - 1].days += 1
  } else {
    strip.push(next)
  }
}

// ## What a strip has to show

// It has each day before `end` once, in order, under its holder and with its own mark.
pub spec fn is_strip_of(strip: [Stretch], task: Task, off: DaysOff, end: Int) -> Bool {
  opaque

  are_end_to_end(strip, task.turns[0].day, end)
    and strip.all(stretch => has_right_holder_and_mark(stretch, task, off))
}

spec fn are_end_to_end(strip: [Stretch], start: Int, end: Int) -> Bool {
  strip.sum(it => it.days) == end - start and every i, stretch in strip {
    stretch.days > 0 and stretch.first_day == start + strip[..i].sum(it => it.days)
  }
}

spec fn has_right_holder_and_mark(stretch: Stretch, task: Task, off: DaysOff) -> Bool {
  every day in stretch.first_day..stretch.first_day + stretch.days {
    held_at_end_of(task, stretch.holder, day)
      and (stretch.mark is :off) == off.has(day)
      and (stretch.mark is :over) == days.is_over(task, off, stretch.holder, day)
  }
}

spec fn are_left(unused: [Int], task: Task, off: DaysOff, day: Int) -> Bool {
  unused.size == task.participants.size and every seat, it in task.participants {
    unused[seat] == it.allowance - days.days_used(task, off, it.person, day)
  }
}
