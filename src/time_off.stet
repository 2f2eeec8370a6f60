// Listing, adding and removing office holidays and time away. `zone` is that of the user's device.
import calls
import time { Date, DayNumber }
import unicode
import server/backend { Now, Staff, Tx, User }
import ./access
import ./calendar
import ./faces { Face }
import ./spells { Spell, office, yearly_limit }
import ./state { State }

const max_days_ahead = 730

pub data Holiday { key id: Text, date: Date }

// A spell of time away, as Time off shows it.
pub data ListedSpell { key id: Text, person: Face, first: Date, last: Date }

// Each list has the earliest first. Open tabs read the spells by the name `absences`, so it stays.
pub data Coming { holidays: List<Holiday>, absences: List<ListedSpell> }

export query coming(user: User, db: State, now: Now, zone: Text) -> Coming {
  // Disabling someone takes whatever they've added off everyone's screen, and nobody else's.
  claim if succeeds {
    every it in result.absences { not db.departed.has(it.person.id) }
  }

  claim if succeeds {
    calendar.day_in(zone, now) is some(day) and every person: Text {
      if db.names.has(person) and not db.departed.has(person) {
        has_all_of(result.absences, person, db, day)
      }
    }
  }

  today = calendar.on_device(zone, now)
  holidays = spells.listed(db.spells, office, today)
    .map(((id, spell)) => Holiday { id, date: Date.from_day_number(spell.first) })
  var away = List<ListedSpell>()
  people = db.names.all().keys()
  for done, person in people {
    invariant every it in away { not db.departed.has(it.person.id) }
    invariant every earlier in people[..done] {
      db.departed.has(earlier) or has_all_of(away, earlier, db, today)
    }

    if not db.departed.has(person) { away += spells_of(db, user, person, today) }
  }

  away.sort_by(it => (it.first.day_number(), unicode.name_key(it.person.name)))
  Coming { holidays, absences: away }
}

fn spells_of(db: State, user: User, person: Str, today: DayNumber) -> List<ListedSpell> {
  claim has_all_of(result, person, db, today) and every it in result { it.person.id == person }

  spells.listed(db.spells, person, today).map(((id, spell)) => ListedSpell {
    id,
    person: faces.face_of(db, user, person),
    first: Date.from_day_number(spell.first),
    last: Date.from_day_number(spell.last),
  })
}

spec fn has_all_of(away: [ListedSpell], person: Str, db: State, today: Int) -> Bool {
  every id: Text {
    if db.spells.row(id) is some(spell) and spell.is_listed(person, today) {
      away.any(it => it.id == id and it.person.id == person)
    }
  }
}

pub data Away { key person: Text, through: Date }
pub data WhoIsAway { today: Date, people: List<Away> }

// For picking a holder, so `zone` is the task's.
export query away_today(_user: User, db: State, now: Now, zone: Text) -> WhoIsAway {
  loaded = calendar.device_zone(zone)
  today = calendar.day_at(loaded, now)
  people = db.names.all().keys().filter_map(person => {
    away = spells.days_of(db.spells, person, loaded, today)
    Away { person, through: Date.from_day_number(try away.last_in_a_row(today)) }
  })

  WhoIsAway { today: Date.from_day_number(today), people }
}

// The holidays of a task in this zone that starts on `first`, including those that have passed.
export query holidays_from(_user: User, db: State, zone: Text, first: Date) -> List<Int> {
  found = spells.days_of(db.spells, office, calendar.device_zone(zone), first.day_number())
  found.runs.flat_map(run => List.filled_by(run.until - run.from, i => run.from + i))
}

export mutation add_away(
  _user: User,
  edit db: State,
  edit tx: Tx,
  zone: Text,
  first: Date,
  last: Date,
) {
  claim succeeds
    == (calendar.day_in(zone, (old tx).now) is some(day)
      and day <= first.day_number() <= last.day_number() <= day + 730
      and spells.added_after((old db).spells, tx.user_id, (old tx).now - 24h * 365) < 300)
  claim if succeeds {
    any id: Text {
      db.spells.differs_only_at((old db).spells, id)
        and db.spells.row(id) is some(saved)
        and saved.whose == tx.user_id
        and saved.first == first.day_number()
        and saved.last == last.day_number()
    }
  }

  claim identical(db.tasks, (old db).tasks)

  today = calendar.on_device(zone, tx.now)
  check_date(first, today, field: "first")
  if last.day_number() < first.day_number() {
    fail calls.invalid("The last day can't be before the first.", field: "last")
  }

  check_date(last, today, field: "last")
  if spells.added_in_last_year(db.spells, tx.user_id, tx.now) >= yearly_limit {
    fail calls.invalid(
      "You can add time away up to {yearly_limit} times in 365 days, counting any that you've removed."
    )
  }

  db.spells.insert(tx.new_id(), Spell {
    whose: tx.user_id,
    first: first.day_number(),
    last: last.day_number(),
    added: tx.now,
  })
}

export mutation remove_away(_user: User, edit db: State, edit tx: Tx, id: Text) {
  claim succeeds == ((old db).spells.row(id)?.whose == tx.user_id)
  claim if succeeds { db.spells.row(id)?.removed is not none }
  claim db.spells.differs_only_at((old db).spells, id) and identical(db.tasks, (old db).tasks)

  remove(edit db, id, access.own_spell(db, tx.user_id, id), tx.now)
}

export mutation add_holiday(_staff: Staff, edit db: State, edit tx: Tx, zone: Text, date: Date) {
  claim succeeds
    == (calendar.day_in(zone, (old tx).now) is some(today)
      and today <= date.day_number() <= today + 730)
  claim if succeeds {
    any id: Text {
      db.spells.differs_only_at((old db).spells, id)
        and db.spells.row(id) is some(saved)
        and saved.whose == office
        and saved.first == date.day_number()
        and saved.removed is none
    }
  }

  claim identical(db.tasks, (old db).tasks)

  check_date(date, calendar.on_device(zone, tx.now), field: "date")

  // If a date were listed twice, removing it once would leave it a holiday.
  day = date.day_number()
  if spells.listed(db.spells, office, day).any(row => row.1.first == day) { return }
  db.spells.insert(tx.new_id(), Spell { whose: office, first: day, last: day, added: tx.now })
}

export mutation remove_holiday(_staff: Staff, edit db: State, edit tx: Tx, id: Text) {
  claim succeeds == ((old db).spells.row(id)?.whose == office)
  claim if succeeds { db.spells.row(id)?.removed is not none }
  claim db.spells.differs_only_at((old db).spells, id) and identical(db.tasks, (old db).tasks)

  remove(edit db, id, access.holiday(db, id), tx.now)
}

// Removing a spell again mustn't bring back the days in between.
fn remove(edit db: State, id: Str, spell: Spell, now: Moment) {
  if spell.removed is none { db.spells.put(id, Spell { ..spell, removed: now }) }
}

fn check_date(date: Date, today: DayNumber, field: Str) {
  if date.day_number() < today {
    fail calls.invalid("That date has already passed.", field: field)
  }

  if date.day_number() - today > max_days_ahead {
    fail calls.invalid("That date is over {max_days_ahead} days ahead.", field: field)
  }
}
