// Each person's days, added up over the recent tasks that they share with the user.
import time { DayNumber }
import unicode
import server/backend { Now, User }
import ../share/periods { recent_days }
import ./access
import ./almanac { Almanac }
import ./days { Share }
import ./days_off { DaysOff }
import ./faces { Face, face_of }
import ./model { Task }
import ./spells { Spells }
import ./state { State }

// `days_over` is added up task by task, so being quick on one doesn't excuse being slow on another.
pub data Total {
  person: Face,
  tasks: Int = 0,
  holding: Int = 0,
  days: Int = 0,
  days_off: Int = 0,
  days_away: Int = 0,
  days_over: Int = 0,
  late_days: Int = 0,
  excused_days_over: Int = 0,
  excused_late_days: Int = 0,
}

// One person's part in one task.
pub data Row { share: Share, is_holding: Bool }

export query by_person(user: User, db: State, now: Now) -> List<Total> {
  claim succeeds and are_totals_of(result, all_expected_rows(db, user, now))

  tally = add_up(db, user, now)

  // Now that everyone is known, they can be given colors that tell them apart.
  people = faces.side_by_side(db, user, tally.keys())
  totals = people.map(person => Total { ..tally[person.id], person })
  spec rows = all_expected_rows(db, user, now)
  prove every i, total in totals { total.person.id == tally.keys()[i] }
  prove every row in rows { tally.keys().has(row.share.person) }
  prove every total in totals {
    is_sum_of(tally[total.person.id], rows_about(total.person.id, rows))
  }

  prove are_totals_of(totals, rows)
  most_days_first(totals)
}

// Gives each person's total by their id. Keeps nothing of a task once it's added, since anyone can
// put the user on any number of them.
pub fn add_up(db: State, user: User, now: Moment) -> Map<Text, Total> {
  claim succeeds and is_tally_of(result, all_expected_rows(db, user, now), db, user)

  (almanac, ids) = (Almanac(db, user), access.all_ids(db, user))
  var tally = Map<Text, Total>()
  spec saved = tasks_of(db, user)
  spec var counted: [Row] = []
  for done, id in ids {
    invariant identical(counted, saved[..done].flat_map(it => expected_rows(it, db.spells, now)))
      and is_tally_of(tally, counted, db, user)

    rows = read_rows(db, user, almanac, id, now)
    spec earlier = counted
    for added, row in rows {
      invariant identical(counted, earlier + rows[..added])
        and is_tally_of(tally, counted, db, user)

      spec before = tally
      who = row.share.person
      if not tally.has(who) { tally[who] = Total { person: face_of(db, user, who) } }
      edit total = tally[who]
      total = total.plus(row)
      proof tally_grows(before, tally, counted, row, db, user)
      spec counted = counted + [row]
    }
  }

  tally
}

// Reads the task with this id from the store, and gives its rows.
fn read_rows(db: State, user: User, almanac: Almanac, id: Str, now: Moment) -> List<Row> {
  claim if almanac.is_of(db.spells) and access.own_task(db, user.id, id) is not none {
    succeeds and identical(result, expected_rows(db.task(id), db.spells, now))
  }

  task = access.task(db, user, id)
  rows_if_recent(task, almanac.days_off(db.spells, task), task.today(now))
}

// Gives a row for each participant, or none if the task was closed too long ago. The claim on
// `by_person` calls this as well, so it needs its own.
fn rows_if_recent(task: Task, off: DaysOff, today: DayNumber) -> List<Row> {
  spec is_old = task.closing is some(closed) and today - closed.day > recent_days
  claim if is_old {
    result.is_empty()
  } else {
    result.map(row => row.share) == days.shares(task, off, today)
  }

  claim every row in result {
    row.is_holding == (task.closing is none and task.turns.last()?.holder == row.share.person)
  }

  if today - days.end_day(task, today) > recent_days { return [] }
  days.shares(task, off, today).map(share => Row {
    share,
    is_holding: task.is_open() and task.last_turn().holder == share.person,
  })
}

fn Total.plus(take self, row: Row) -> Total {
  @tasks += 1
  @holding += Int(row.is_holding)
  @days += row.share.days
  @days_off += row.share.days_off
  @days_away += row.share.days_away
  @days_over += row.share.days_over
  @late_days += row.share.late_days
  @excused_days_over += row.share.excused_days_over
  @excused_late_days += row.share.excused_late_days
  self
}

fn most_days_first(totals: [Total]) -> List<Total> {
  claim is_permutation(result, totals)

  totals.sorted_by(total => (-total.days, unicode.name_key(total.person.name)))
}

// ## What Days has to show

// Everyone who has a row has one total, which is the sum of their own rows. Nobody else has any.
spec fn are_totals_of(totals: [Total], rows: [Row]) -> Bool {
  opaque  // The proof of privacy doesn't need to look inside this.

  rows.all(row => totals.any(total => total.person.id == row.share.person))
    and (every later, total in totals {
      every earlier in 0..later { totals[earlier].person.id != total.person.id }
    })
    and every total in totals {
      total.tasks > 0 and is_sum_of(total, rows_about(total.person.id, rows))
    }
}

spec fn is_sum_of(total: Total, theirs: [Row]) -> Bool {
  opaque

  total.tasks == theirs.size
    and total.holding == theirs.count(row => row.is_holding)
    and total.days == theirs.sum(row => row.share.days)
    and total.days_off == theirs.sum(row => row.share.days_off)
    and total.days_away == theirs.sum(row => row.share.days_away)
    and total.days_over == theirs.sum(row => row.share.days_over)
    and total.late_days == theirs.sum(row => row.share.late_days)
    and total.excused_days_over == theirs.sum(row => row.share.excused_days_over)
    and total.excused_late_days == theirs.sum(row => row.share.excused_late_days)
}

spec fn rows_about(person: Str, rows: [Row]) -> [Row] {
  rows.filter(row => row.share.person == person)
}

pub spec fn all_expected_rows(db: State, user: User, now: Moment) -> [Row] {
  tasks_of(db, user).flat_map(task => expected_rows(task, db.spells, now))
}

pub spec fn tasks_of(db: State, user: User) -> [Task?] {
  access.all_ids(db, user).map(id => db.task(id))
}

// What `read_rows` has to give, worked out with no almanac. None of these calls panics, unless the
// code does too.
spec fn expected_rows(task: Task?, spells: Spells, now: Moment) -> [Row] {
  opaque

  saved = task else return []
  if not (DaysOff(spells, saved) returns _ and saved.today(now) returns _) { return [] }
  (off, today) = (DaysOff(spells, saved), saved.today(now))
  if rows_if_recent(saved, off, today) returns _ { rows_if_recent(saved, off, today) } else { [] }
}

// ## The steps of the proof

pub spec fn is_tally_of(tally: Map<Text, Total>, rows: [Row], db: State, user: User) -> Bool {
  opaque

  identical(tally.keys(), people_in(rows)) and every person, total in tally {
    total.person == face_of(db, user, person) and is_sum_of(total, rows_about(person, rows))
  }
}

// Each is there once, in the order of their first rows.
spec fn people_in(rows: [Row]) -> [Text] {
  claim every person: Text {
    result.has(person) == rows.any(row => row.share.person == person)
  }

  last = rows.last() else return []
  earlier = people_in(rows[..rows.size - 1])
  if earlier.has(last.share.person) { earlier } else { earlier + [last.share.person] }
}

proof fn tally_grows(
  before: Map<Text, Total>,
  after: Map<Text, Total>,
  rows: [Row],
  next: Row,
  db: State,
  user: User,
) {
  spec who = next.share.person
  spec so_far = before.get(who) else Total { person: face_of(db, user, who) }

  require is_tally_of(before, rows, db, user)
  require so_far.plus(next) returns _ and after.get(who) == so_far.plus(next)
  require every other: Text { other == who or after.get(other) == before.get(other) }
  require identical(
    after.keys(),
    if before.has(who) { before.keys() } else { before.keys() + [who] },
  )

  claim is_tally_of(after, rows + [next], db, user)

  prove if not before.has(who) { rows_about(who, rows).is_empty() }
  prove is_sum_of(so_far, rows_about(who, rows))
  prove is_sum_of(so_far.plus(next), rows_about(who, rows) + [next])
  prove identical(after.keys(), people_in(rows + [next]))
  prove every person, total in after { is_sum_of(total, rows_about(person, rows + [next])) } by {
    cases person == who
  }
}
