// Cuts a task's days into the stretches that its strip draws.
import time { DayNumber }
import ./days { days_held, held_at_end_of, held_before, turn_start }
import ./model { Task }

// A run of days in one turn, which are either all within the holder's allowance or all over it.
pub data Stretch { holder: Text, first_day: DayNumber, days: Int, is_over: Bool }

// A turn that didn't last until midnight has no stretch.
pub fn stretches(task: Task, today: DayNumber) -> List<Stretch> {
  claim is_strip_of(result, task, days.end_day(task, today))

  var unused =
    Map.of(task.participants, participant => (participant.person, Int(participant.allowance)))
  var found = List<Stretch>()
  for position, turn in task.turns {
    invariant are_end_to_end(found, task.turns[0].day, turn_start(task, position, today))
    invariant every stretch in found { is_holders(stretch, task) }
    invariant every stretch in found {
      if stretch.is_over { unused.get(stretch.holder) == 0 }
    }

    invariant stays_over(found)
    invariant every it in task.participants {
      unused.get(it.person) is some(left)
        and left == max(0, it.allowance - held_before(task, it.person, position, today))
    }

    invariant every it in task.participants {
      drawn(found, it.person) == held_before(task, it.person, position, today)
    }

    invariant every it in task.participants {
      drawn_over(found, it.person)
        == max(0, held_before(task, it.person, position, today) - it.allowance)
    }

    prove every it in task.participants {
      held_before(task, it.person, position + 1, today)
        == held_before(task, it.person, position, today)
          + if turn.holder == it.person { days.in_turn(task, position, today) } else { 0 }
    } by {
      days.turn_is_holders(task, position, today, it.person)
    }

    proof days.turn_is_holders(task, position, today, turn.holder)

    (holder, length) = (turn.holder, days.in_turn(task, position, today))
    within = min(length, unused[holder])
    unused[holder] -= within
    if within > 0 {
      found.push(Stretch { holder, first_day: turn.day, days: within, is_over: false })
    }

    if length > within {
      found.push(Stretch {
        holder,
        first_day: turn.day + within,
        days: length - within,
        is_over: true,
      })
    }
  }

  found
}

// ## What a strip has to show

// It has each day before `end` once, in order and under its holder, and as many of each person's
// are marked over as exceed their allowance.
pub spec fn is_strip_of(strip: [Stretch], task: Task, end: Int) -> Bool {
  are_end_to_end(strip, task.turns[0].day, end)
    and strip.all(stretch => is_holders(stretch, task))
    and stays_over(strip)
    and every it in task.participants {
      held = days_held(task, it.person, task.turns[0].day, end)
      drawn(strip, it.person) == held
        and drawn_over(strip, it.person) == max(0, held - it.allowance)
    }
}

spec fn are_end_to_end(strip: [Stretch], start: Int, end: Int) -> Bool {
  strip.sum(it => it.days) == end - start and every i, stretch in strip {
    stretch.days > 0 and stretch.first_day == start + strip[..i].sum(it => it.days)
  }
}

spec fn is_holders(stretch: Stretch, task: Task) -> Bool {
  every day in stretch.first_day..stretch.first_day + stretch.days {
    held_at_end_of(task, stretch.holder, day)
  }
}

// It's someone's last days that are over, and not their first.
spec fn stays_over(strip: [Stretch]) -> Bool {
  every later, stretch in strip {
    every earlier in 0..later {
      if strip[earlier].holder == stretch.holder and strip[earlier].is_over { stretch.is_over }
    }
  }
}

spec fn drawn(strip: [Stretch], person: Str) -> Int {
  strip.sum(it => if it.holder == person { it.days } else { 0 })
}

spec fn drawn_over(strip: [Stretch], person: Str) -> Int {
  strip.sum(it => if it.holder == person and it.is_over { it.days } else { 0 })
}
