// Whose days they were. Nothing here is saved: every figure is counted afresh from the turns and
// the history.
import time { DayNumber }
import tzdata
import ./calendar
import ./days_off { DaysOff }
import ./former_plans { was_late, was_over }
import ./model { Participant, Task }

// One participant's part in a task. `days` includes all the others, and each of them is either used
// or off. An excused day was over or late as it ended, and isn't by the current plan.
pub data Share {
  person: Text,
  allowance: Int,
  days: Int,
  days_used: Int,
  days_off: Int,
  days_away: Int,  // those that were only off because they were away
  days_over: Int,
  late_days: Int,
  excused_days_over: Int,
  excused_late_days: Int,
}

const last_day = 2_932_896  // December 31, 9999

// The first day that isn't counted. That's today, or else the day on which the task was closed.
pub fn end_day(task: Task, today: DayNumber) -> DayNumber {
  // A server's clock can be set back to before the last pass.
  task.closing?.day else max(today, task.last_turn().day)
}

// The number of days that have ended since the task began.
pub fn age(task: Task, today: DayNumber) -> Int {
  claim result >= 0
  claim if task.closing is some(closed) { result == closed.day - task.turns[0].day }
  claim if task.closing is none and every turn in task.turns { turn.day <= today } {
    result == today - task.turns[0].day
  }

  end_day(task, today) - task.first_day()
}

pub fn days_late(task: Task, today: DayNumber) -> Int {
  claim result == max(0, task.turns[0].day + age(task, today) - task.due)

  max(0, end_day(task, today) - task.due)
}

// How many days ended during the turn at this position.
pub fn in_turn(task: Task, position: Size, today: DayNumber) -> Int {
  require position < task.turns.size
  claim result >= 0 and task.turns[position].day + result == turn_start(task, position + 1, today)

  (task.turns.get(position + 1)?.day else end_day(task, today)) - task.turns[position].day
}

// Returns a share for each participant, in the task's order.
pub fn shares(task: Task, off: DaysOff, today: DayNumber) -> List<Share> {
  claim result.sum(share => share.days) == age(task, today)
  claim result.sum(share => share.late_days) == days_late(task, today)
  claim result.size == task.participants.size
  claim every seat, share in result {
    share.person == task.participants[seat].person
      and share.allowance == task.participants[seat].allowance
      and share.days == days_held(task, share.person, task.turns[0].day, end_day(task, today))
      and share.late_days == days_held(task, share.person, task.due, end_day(task, today))
  }

  // A day off uses no allowance.
  claim every seat, share in result {
    share.days_used == days_used(task, off, share.person, end_day(task, today))
      and share.days_off == share.days - share.days_used
      and share.days_away == days_away(task, off, share.person, end_day(task, today))
      and share.days_over == max(0, share.days_used - task.participants[seat].allowance)
  }

  claim every seat, share in result {
    share.excused_days_over
        == excused_days_over(task, off, task.participants[seat], end_day(task, today))
      and share.excused_late_days == excused_late_days(task, share.person, end_day(task, today))
  }

  // Nobody is blamed for a task that they never held.
  claim every share in result {
    if every turn in task.turns { turn.holder != share.person } {
      share.days == 0
        and share.days_used == 0
        and share.days_over == 0
        and share.late_days == 0
        and share.excused_days_over == 0
        and share.excused_late_days == 0
    }
  }

  end = end_day(task, today)
  (days, late_days) =
    (count_by_seat(task, task.first_day(), end), count_by_seat(task, task.due, end))
  (off_days, away_days) = off_by_seat(task, off, end)
  (excused_over, excused_late) = excused_by_seat(task, off, end)
  var counted = List<Share>()
  for seat, participant in task.participants {
    used = days[seat] - off_days[seat]
    counted.push(Share {
      person: participant.person,
      allowance: participant.allowance,
      days: days[seat],
      days_used: used,
      days_off: off_days[seat],
      days_away: away_days[seat],
      days_over: max(0, used - participant.allowance),
      late_days: late_days[seat],
      excused_days_over: excused_over[seat],
      excused_late_days: excused_late[seat],
    })
  }

  counted
}

// The first day from today on that would be over if the holder still had the task at its end. It's
// none if they're already over, or the task is closed.
pub fn pass_by(task: Task, off: DaysOff, today: DayNumber, holders: Share) -> DayNumber? {
  proved require is_share_of_holder(holders, task, off, end_day(task, today))
  claim is_date_to_pass_by(result, task, off, end_day(task, today))

  if not task.is_open() or holders.days_over > 0 { return none }

  var left = holders.allowance - holders.days_used
  for day in end_day(task, today)..=last_day {
    invariant left >= 0
      and left == holders.allowance - days_used(task, off, task.last_turn().holder, day)
    invariant every earlier in end_day(task, today)..day {
      not is_over(task, off, task.last_turn().holder, earlier)
    }

    prove held_at_end_of(task, task.last_turn().holder, day)
    prove days_used(task, off, task.last_turn().holder, day + 1)
      == days_used(task, off, task.last_turn().holder, day) + Int(not off.has(day))
    if off.has(day) { continue }
    if left == 0 { return day }
    left -= 1
  }

  none
}

// Gives out the days in `from..until`. A seat is a position among the task's participants.
fn count_by_seat(task: Task, from: DayNumber, until: DayNumber) -> List<Int> {
  proved require task.first_day() <= from
  claim result.size == task.participants.size and result.sum() == max(0, until - from)
  claim every seat, count in result {
    count == days_held(task, task.participants[seat].person, from, until)
  }

  var counts = List.filled(task.participants.size, 0)
  for day in from..until { counts[seat_at_end_of(task, day)] += 1 }

  counts
}

// Gives the days off, and those of them that were only off because their holder was away.
fn off_by_seat(task: Task, off: DaysOff, until: DayNumber) -> (List<Int>, List<Int>) {
  claim result.0.size == task.participants.size and result.1.size == task.participants.size
  claim every seat, it in task.participants {
    result.0[seat]
      == days_held(task, it.person, task.turns[0].day, until)
        - days_used(task, off, it.person, until)
  }

  claim every seat, it in task.participants {
    result.1[seat] == days_away(task, off, it.person, until)
  }

  var all = List.filled(task.participants.size, 0), away = copy all
  for day in task.first_day()..until {
    if not off.has(day) { continue }
    seat = seat_at_end_of(task, day)
    all[seat] += 1
    if off.is_only_away(day) { away[seat] += 1 }
  }

  (all, away)
}

// Gives the excused days over, and the excused late days.
fn excused_by_seat(task: Task, off: DaysOff, until: DayNumber) -> (List<Int>, List<Int>) {
  claim result.0.size == task.participants.size and result.1.size == task.participants.size
  claim every seat, it in task.participants {
    result.0[seat] == excused_days_over(task, off, it, until)
  }

  claim every seat, it in task.participants {
    result.1[seat] == excused_late_days(task, it.person, until)
  }

  var used = List.filled(task.participants.size, 0), over = copy used, late = copy used
  if not former_plans.has_any(task) {
    prove every it in task.participants { excused_late_days(task, it.person, until) == 0 }
    prove every it in task.participants { excused_days_over(task, off, it, until) == 0 } by {
      if tzdata.load(task.zone) is some(zone) {
        prove former_plans.list(task, zone, :allowance_of(it.person)).is_empty()
      }
    }

    return (over, late)
  }

  zone = calendar.known_zone(task.zone)
  due_dates = former_plans.list(task, zone, :due_date)
  allowances = task.participants.map(it => former_plans.list(task, zone, :allowance_of(it.person)))
  for day in task.first_day()..until {
    invariant every i, it in task.participants { used[i] == days_used(task, off, it.person, day) }

    invariant every i, it in task.participants { over[i] == excused_days_over(task, off, it, day) }
    invariant every i, it in task.participants {
      late[i] == excused_late_days(task, it.person, day)
    }

    seat = seat_at_end_of(task, day)
    prove every i, it in task.participants {
      days_used(task, off, it.person, day + 1) == used[i] + Int(i == seat and not off.has(day))
    }

    if day < task.due and was_late(due_dates, day) { late[seat] += 1 }
    if off.has(day) { continue }

    used[seat] += 1
    prove used[seat] == days_used(task, off, task.participants[seat].person, day + 1)
    is_within = used[seat] <= task.participants[seat].allowance
    if is_within and was_over(allowances[seat], day, used[seat]) { over[seat] += 1 }
  }

  (over, late)
}

fn seat_at_end_of(task: Task, day: Int) -> Size {
  proved require task.first_day() <= day
  claim result < task.participants.size
  claim every seat, participant in task.participants {
    held_at_end_of(task, participant.person, day) == (seat == result)
  }

  turn = task.turns.find_last_where(turn => turn.day <= day) else panic("the task had begun")
  task.seat_of(task.turns[turn].holder) else panic("every holder is a participant")
}

// ## The rule as SPEC.md words it, which the code above is proved to follow

pub spec fn days_held(task: Task, person: Str, from: Int, until: Int) -> Int {
  range_list(from, until).count(day => held_at_end_of(task, person, day))
}

// They had been given the task by the end of that day, and hadn't yet passed it on.
pub spec fn held_at_end_of(task: Task, person: Str, day: Int) -> Bool {
  any i, turn in task.turns {
    turn.holder == person
      and turn.day <= day
      and (i + 1 == task.turns.size or day < task.turns[i + 1].day)
  }
}

pub spec fn days_used(task: Task, off: DaysOff, person: Str, until: Int) -> Int {
  range_list(task.turns[0].day, until)
    .count(day => held_at_end_of(task, person, day) and not off.has(day))
}

pub spec fn days_away(task: Task, off: DaysOff, person: Str, until: Int) -> Int {
  range_list(task.turns[0].day, until)
    .count(day => held_at_end_of(task, person, day) and off.is_only_away(day))
}

// It was their day, it wasn't off, and they had no allowance left for it.
pub spec fn is_over(task: Task, off: DaysOff, person: Str, day: Int) -> Bool {
  held_at_end_of(task, person, day) and not off.has(day) and any it in task.participants {
    it.person == person and days_used(task, off, person, day + 1) > it.allowance
  }
}

pub spec fn is_date_to_pass_by(date: DayNumber?, task: Task, off: DaysOff, today: Int) -> Bool {
  opaque

  holder = task.last_turn().holder
  is_already_over = any it in task.participants {
    it.person == holder and days_used(task, off, holder, today) > it.allowance
  }

  if not task.is_open() or is_already_over { return date is none }
  if date is some(day) and not (today <= day and is_over(task, off, holder, day)) { return false }
  every earlier in today..(date else last_day + 1) { not is_over(task, off, holder, earlier) }
}

spec fn is_share_of_holder(share: Share, task: Task, off: DaysOff, today: Int) -> Bool {
  holder = task.last_turn().holder
  share.days_used == days_used(task, off, holder, today)
    and share.days_over == max(0, share.days_used - share.allowance)
    and any it in task.participants { it.person == holder and it.allowance == share.allowance }
}

// Someone's days over are just the days that the strip marks as over, so none of them is a day off.
pub proof fn days_over_add_up(task: Task, off: DaysOff, seat: Size, until: Int) {
  require seat < task.participants.size
  decreases until - task.turns[0].day

  spec it = task.participants[seat]
  claim range_list(task.turns[0].day, until).count(day => is_over(task, off, it.person, day))
    == max(0, days_used(task, off, it.person, until) - it.allowance)

  if until > task.turns[0].day { days_over_add_up(task, off, seat, until - 1) }
}

// ## What a new plan has excused

pub spec fn excused_days_over(
  task: Task,
  off: DaysOff,
  participant: Participant,
  until: Int,
) -> Int {
  Participant { person, allowance } = participant
  zone = tzdata.load(task.zone) else return 0
  range_list(task.turns[0].day, until).count(day => {
    used = days_used(task, off, person, day + 1)
    held_at_end_of(task, person, day)
      and not off.has(day)
      and used <= allowance
      and was_over(former_plans.list(task, zone, :allowance_of(person)), day, used)
  })
}

pub spec fn excused_late_days(task: Task, person: Str, until: Int) -> Int {
  zone = tzdata.load(task.zone) else return 0
  range_list(task.turns[0].day, until).count(day => {
    held_at_end_of(task, person, day)
      and day < task.due
      and was_late(former_plans.list(task, zone, :due_date), day)
  })
}

// ## Counting turn by turn, as the strip and the history do, comes to the same

// The turn after the last one would start on the first day that isn't counted.
pub spec fn turn_start(task: Task, position: Int, today: DayNumber) -> Int {
  task.turns.get(position)?.day else end_day(task, today)
}

// A person's days in the turns before this position.
pub spec fn held_before(task: Task, person: Str, position: Int, today: DayNumber) -> Int {
  days_held(task, person, task.turns[0].day, turn_start(task, position, today))
}

// Each of a turn's days is its holder's, and nobody else's.
pub proof fn turn_is_holders(task: Task, position: Size, today: DayNumber, person: Str) {
  require position < task.turns.size
  claim every day in task.turns[position].day..turn_start(task, position + 1, today) {
    held_at_end_of(task, person, day) == (task.turns[position].holder == person)
  }

  claim held_before(task, person, position + 1, today)
    == held_before(task, person, position, today)
      + if task.turns[position].holder == person { in_turn(task, position, today) } else { 0 }
}
