// Each person's days, added up over the recent tasks that they share with the user.
import time { DayNumber }
import unicode
import server/backend { Now, User }
import ../share/periods { recent_days }
import ./access
import ./almanac { Almanac }
import ./days { Share }
import ./days_off { DaysOff }
import ./faces { Face }
import ./model { Task }
import ./state { State }

// `days_over` is added up task by task, so being quick on one doesn't excuse being slow on another.
pub data Total {
  person: Face,
  tasks: Int,
  holding: Int,
  days: Int,
  days_off: Int,
  days_away: Int,
  days_over: Int,
  late_days: Int,
  excused_days_over: Int,
  excused_late_days: Int,
}

// One person's part in one task.
data Row { share: Share, is_holding: Bool }

export query by_person(user: User, db: State, now: Now) -> List<Total> {
  claim succeeds and are_totals_of(result, recent_rows(db, user, now))

  rows = recent_rows(db, user, now)
  groups = group(rows)
  people = faces.side_by_side(db, user, groups.map(it => it.0))
  totals = List.filled_by(groups.size, i => add_up(people[i], groups[i].1))
  prove are_totals_of(totals, rows)
  most_days_first(totals)
}

// The claim on `by_person` calls these two as well, so they need their own.
fn recent_rows(db: State, user: User, now: Moment) -> List<Row> {
  claim succeeds and identical(result, rows_by_task(db, user, now).flat_map(rows => rows))

  rows_by_task(db, user, now).flat_map(rows => rows)
}

fn rows_by_task(db: State, user: User, now: Moment) -> List<List<Row>> {
  claim succeeds and result.size == access.all_ids(db, user).size
  claim succeeds
    and every i, id in access.all_ids(db, user) { are_rows_for(result[i], db, id, now) }

  almanac = Almanac(db, user)
  access.all_ids(db, user).map(id => rows_for(db, user, almanac, id, now))
}

fn rows_for(db: State, user: User, almanac: Almanac, id: Str, now: Moment) -> List<Row> {
  claim if almanac.is_of(db.spells) and access.own_task(db, user.id, id) is not none {
    succeeds and are_rows_for(result, db, id, now)
  }

  task = access.task(db, user, id)
  rows_of(task, almanac.days_off(db.spells, task), task.today(now))
}

spec fn are_rows_for(rows: [Row], db: State, id: Str, now: Moment) -> Bool {
  opaque

  db.task(id) is some(saved)
    and DaysOff(db.spells, saved) returns _
    and identical(rows, rows_of(saved, DaysOff(db.spells, saved), saved.today(now)))
}

fn rows_of(task: Task, off: DaysOff, today: DayNumber) -> List<Row> {
  spec is_old = task.closing is some(closed) and today - closed.day > recent_days
  claim if is_old {
    result.is_empty()
  } else {
    result.map(row => row.share) == days.shares(task, off, today)
  }

  claim every row in result {
    row.is_holding == (task.closing is none and task.turns.last()?.holder == row.share.person)
  }

  if today - days.end_day(task, today) > recent_days { return [] }
  days.shares(task, off, today).map(share => Row {
    share,
    is_holding: task.is_open() and task.last_turn().holder == share.person,
  })
}

fn group(rows: [Row]) -> List<(Text, List<Row>)> {
  claim every row in rows { result.any(it => it.0 == row.share.person) }
  claim every later, it in result {
    every earlier in 0..later { result[earlier].0 != it.0 }
  }

  claim every it in result { rows.any(row => row.share.person == it.0) }
  claim every it in result {
    identical(it.1, rows.filter(row => row.share.person == it.0))
  }

  rows.group_by(row => row.share.person).map((person, theirs) => (person, theirs))
}

fn add_up(person: Face, rows: [Row]) -> Total {
  Total {
    person,
    tasks: rows.size,
    holding: rows.count(row => row.is_holding),
    days: rows.sum(row => row.share.days),
    days_off: rows.sum(row => row.share.days_off),
    days_away: rows.sum(row => row.share.days_away),
    days_over: rows.sum(row => row.share.days_over),
    late_days: rows.sum(row => row.share.late_days),
    excused_days_over: rows.sum(row => row.share.excused_days_over),
    excused_late_days: rows.sum(row => row.share.excused_late_days),
  }
}

fn most_days_first(totals: [Total]) -> List<Total> {
  claim is_permutation(result, totals)

  totals.sorted_by(total => (-total.days, unicode.name_key(total.person.name)))
}

// Everyone who has a row has one total, which is the sum of their own rows. Nobody else has any.
spec fn are_totals_of(totals: [Total], rows: [Row]) -> Bool {
  opaque  // The proof of privacy doesn't need to look inside this.

  rows.all(row => totals.any(total => total.person.id == row.share.person))
    and (every later, total in totals {
      every earlier in 0..later { totals[earlier].person.id != total.person.id }
    })
    and every total in totals {
      theirs = rows.filter(row => row.share.person == total.person.id)
      total.tasks == theirs.size
        and total.tasks > 0
        and total.holding == theirs.count(row => row.is_holding)
        and total.days == theirs.sum(row => row.share.days)
        and total.days_off == theirs.sum(row => row.share.days_off)
        and total.days_away == theirs.sum(row => row.share.days_away)
        and total.days_over == theirs.sum(row => row.share.days_over)
        and total.late_days == theirs.sum(row => row.share.late_days)
        and total.excused_days_over == theirs.sum(row => row.share.excused_days_over)
        and total.excused_late_days == theirs.sum(row => row.share.excused_late_days)
    }
}
