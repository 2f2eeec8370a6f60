// Each person's days, added up over the recent tasks that they share with the user.
import time { DayNumber }
import unicode
import server/backend { Now, User }
import ../share/periods { recent_days }
import ./access
import ./almanac { Almanac }
import ./days { Share }
import ./days_off { DaysOff }
import ./faces { Face }
import ./model { Task }
import ./spells { Spells }
import ./state { State }

// `days_over` is added up task by task, so being quick on one doesn't excuse being slow on another.
pub data Total {
  person: Face,
  tasks: Int,
  holding: Int,
  days: Int,
  days_off: Int,
  days_away: Int,
  days_over: Int,
  late_days: Int,
  excused_days_over: Int,
  excused_late_days: Int,
}

// One person's part in one task.
data Row { share: Share, is_holding: Bool }

// One person's rows so far, added up.
pub data Sums {
  tasks: Int = 0,
  holding: Int = 0,
  days: Int = 0,
  days_off: Int = 0,
  days_away: Int = 0,
  days_over: Int = 0,
  late_days: Int = 0,
  excused_days_over: Int = 0,
  excused_late_days: Int = 0,
}

export query by_person(user: User, db: State, now: Now) -> List<Total> {
  claim succeeds and are_totals_of(result, recent_rows(db, user, now))

  tally = add_up(db, user, now)
  people = faces.side_by_side(db, user, tally.keys())
  totals = people.map(person => total_of(person, tally[person.id]))
  spec rows = recent_rows(db, user, now)
  prove every i, total in totals { total.person.id == tally.keys()[i] }
  prove every row in rows { tally.keys().has(row.share.person) }
  prove every total in totals {
    are_sums_of(tally[total.person.id], rows.filter(row => row.share.person == total.person.id))
  }

  prove are_totals_of(totals, rows)
  most_days_first(totals)
}

// Keeps nothing of a task once it's added, since anyone can put the user on any number of them.
pub fn add_up(db: State, user: User, now: Moment) -> Map<Text, Sums> {
  claim succeeds and is_tally_of(result, recent_rows(db, user, now))

  (almanac, ids) = (Almanac(db, user), access.all_ids(db, user))
  var tally = Map<Text, Sums>()
  spec saved = tasks_of(db, user)
  spec var counted: [Row] = []
  for done, id in ids {
    invariant identical(counted, saved[..done].flat_map(it => rows_at(it, db.spells, now)))
      and is_tally_of(tally, counted)

    rows = rows_for(db, user, almanac, id, now)
    spec earlier = counted
    for added, row in rows {
      invariant identical(counted, earlier + rows[..added]) and is_tally_of(tally, counted)

      spec before = tally
      tally[row.share.person] = (tally.get(row.share.person) else Sums {}).plus(row)
      proof tally_grows(before, tally, counted, row)
      spec counted = counted + [row]
    }
  }

  tally
}

fn rows_for(db: State, user: User, almanac: Almanac, id: Str, now: Moment) -> List<Row> {
  claim if almanac.is_of(db.spells) and access.own_task(db, user.id, id) is not none {
    succeeds and identical(result, rows_at(db.task(id), db.spells, now))
  }

  task = access.task(db, user, id)
  rows_of(task, almanac.days_off(db.spells, task), task.today(now))
}

// The claim on `by_person` calls this as well, so it needs its own.
fn rows_of(task: Task, off: DaysOff, today: DayNumber) -> List<Row> {
  spec is_old = task.closing is some(closed) and today - closed.day > recent_days
  claim if is_old {
    result.is_empty()
  } else {
    result.map(row => row.share) == days.shares(task, off, today)
  }

  claim every row in result {
    row.is_holding == (task.closing is none and task.turns.last()?.holder == row.share.person)
  }

  if today - days.end_day(task, today) > recent_days { return [] }
  days.shares(task, off, today).map(share => Row {
    share,
    is_holding: task.is_open() and task.last_turn().holder == share.person,
  })
}

fn Sums.plus(self, row: Row) -> Sums {
  Sums {
    tasks: @tasks + 1,
    holding: @holding + Int(row.is_holding),
    days: @days + row.share.days,
    days_off: @days_off + row.share.days_off,
    days_away: @days_away + row.share.days_away,
    days_over: @days_over + row.share.days_over,
    late_days: @late_days + row.share.late_days,
    excused_days_over: @excused_days_over + row.share.excused_days_over,
    excused_late_days: @excused_late_days + row.share.excused_late_days,
  }
}

fn total_of(person: Face, sums: Sums) -> Total {
  Total {
    person,
    tasks: sums.tasks,
    holding: sums.holding,
    days: sums.days,
    days_off: sums.days_off,
    days_away: sums.days_away,
    days_over: sums.days_over,
    late_days: sums.late_days,
    excused_days_over: sums.excused_days_over,
    excused_late_days: sums.excused_late_days,
  }
}

fn most_days_first(totals: [Total]) -> List<Total> {
  claim is_permutation(result, totals)

  totals.sorted_by(total => (-total.days, unicode.name_key(total.person.name)))
}

// ## What Days has to show

spec fn recent_rows(db: State, user: User, now: Moment) -> [Row] {
  tasks_of(db, user).flat_map(task => rows_at(task, db.spells, now))
}

pub spec fn tasks_of(db: State, user: User) -> [Task?] {
  access.all_ids(db, user).map(id => db.task(id))
}

// None of these calls panics, unless the code does too.
spec fn rows_at(task: Task?, spells: Spells, now: Moment) -> [Row] {
  opaque

  saved = task else return []
  if not (DaysOff(spells, saved) returns _ and saved.today(now) returns _) { return [] }
  (off, today) = (DaysOff(spells, saved), saved.today(now))
  if rows_of(saved, off, today) returns _ { rows_of(saved, off, today) } else { [] }
}

// Everyone who has a row has one total, which is the sum of their own rows. Nobody else has any.
spec fn are_totals_of(totals: [Total], rows: [Row]) -> Bool {
  opaque  // The proof of privacy doesn't need to look inside this.

  rows.all(row => totals.any(total => total.person.id == row.share.person))
    and (every later, total in totals {
      every earlier in 0..later { totals[earlier].person.id != total.person.id }
    })
    and every total in totals {
      theirs = rows.filter(row => row.share.person == total.person.id)
      total.tasks == theirs.size
        and total.tasks > 0
        and total.holding == theirs.count(row => row.is_holding)
        and total.days == theirs.sum(row => row.share.days)
        and total.days_off == theirs.sum(row => row.share.days_off)
        and total.days_away == theirs.sum(row => row.share.days_away)
        and total.days_over == theirs.sum(row => row.share.days_over)
        and total.late_days == theirs.sum(row => row.share.late_days)
        and total.excused_days_over == theirs.sum(row => row.share.excused_days_over)
        and total.excused_late_days == theirs.sum(row => row.share.excused_late_days)
    }
}

// ## The steps of the proof

spec fn is_tally_of(tally: Map<Text, Sums>, rows: [Row]) -> Bool {
  opaque

  identical(tally.keys(), people_in(rows)) and every person: Text {
    are_sums_of(tally.get(person) else Sums {}, rows.filter(row => row.share.person == person))
  }
}

spec fn are_sums_of(sums: Sums, theirs: [Row]) -> Bool {
  opaque

  sums.tasks == theirs.size
    and sums.holding == theirs.count(row => row.is_holding)
    and sums.days == theirs.sum(row => row.share.days)
    and sums.days_off == theirs.sum(row => row.share.days_off)
    and sums.days_away == theirs.sum(row => row.share.days_away)
    and sums.days_over == theirs.sum(row => row.share.days_over)
    and sums.late_days == theirs.sum(row => row.share.late_days)
    and sums.excused_days_over == theirs.sum(row => row.share.excused_days_over)
    and sums.excused_late_days == theirs.sum(row => row.share.excused_late_days)
}

// Each is there once, in the order of their first rows.
spec fn people_in(rows: [Row]) -> [Text] {
  claim every person: Text {
    result.has(person) == rows.any(row => row.share.person == person)
  }

  last = rows.last() else return []
  earlier = people_in(rows[..rows.size - 1])
  if earlier.has(last.share.person) { earlier } else { earlier + [last.share.person] }
}

proof fn tally_grows(before: Map<Text, Sums>, after: Map<Text, Sums>, rows: [Row], next: Row) {
  spec who = next.share.person
  spec sums = before.get(who) else Sums {}

  require is_tally_of(before, rows)
  require sums.plus(next) returns _ and after.get(who) == sums.plus(next)
  require every other: Text { other == who or after.get(other) == before.get(other) }
  require identical(
    after.keys(),
    if before.has(who) { before.keys() } else { before.keys() + [who] },
  )

  claim is_tally_of(after, rows + [next])

  theirs = rows.filter(row => row.share.person == who)
  prove are_sums_of(sums, theirs)
  prove are_sums_of(sums.plus(next), theirs + [next])
  prove identical(after.keys(), people_in(rows + [next]))
  prove every person: Text {
    are_sums_of(
      after.get(person) else Sums {},
      (rows + [next]).filter(row => row.share.person == person),
    )
  } by {
    cases person == who
  }
}

// For the proof of privacy. It's written as code so that the claim on `add_up` is known in it.
pub fn tallies_agree(db: State, other: State, user: User, now: Moment) {
  claim succeeds
  claim if identical(tasks_of(db, user), tasks_of(other, user))
      and identical(db.spells, other.spells) {
    identical(add_up(db, user, now), add_up(other, user, now))
  }

  (tally, others) = (add_up(db, user, now), add_up(other, user, now))
  proof same_rows_same_tally(tally, others, recent_rows(db, user, now))
}

proof fn same_rows_same_tally(these: Map<Text, Sums>, those: Map<Text, Sums>, rows: [Row]) {
  claim if is_tally_of(these, rows) and is_tally_of(those, rows) { identical(these, those) }

  maps_go_by_entries()
  if is_tally_of(these, rows) and is_tally_of(those, rows) {
    prove identical(these.keys(), those.keys())
    prove every person: Text {
      (these.get(person) else Sums {}) == (those.get(person) else Sums {})
    }

    prove every i, entry in these.entry_list() { identical(entry, those.entry_list()[i]) }
    prove identical(these.entry_list(), those.entry_list())
  }
}
