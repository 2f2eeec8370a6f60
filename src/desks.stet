// What someone still holds when they go away. Only the tasks that the reader is on are listed or
// counted, since nobody may learn anything about any other.
import time { Date, DayNumber }
import unicode
import server/backend { Now, User }
import ./access { own_task }
import ./account
import ./calendar
import ./spans { Span, Spans, covers }
import ./spells { Spell, Spells }
import ./state { State }

const days_of_notice = 7
const max_shown = 5

// `lead` is a name.
pub data Line { key id: Text, title: Text, lead: Text, due: Date, is_due_before_back: Bool }

// One person's list. `spell` is the id of the spell that it goes under.
pub data Desk { key spell: Text, count: Int, lines: List<Line>, more: Int }

// Someone's earliest listed spell, if it has begun or soon will. `through` is the last day of that
// spell and of those that join it.
data NextSpell { person: Text, id: Text, through: Int }

// All that's kept of a task while they're sorted.
data Held { id: Text, holder: Text, title: Text, lead: Text, due: DayNumber }

// Gives the tasks that are still held by each person who is away, or soon will be. `zone` is that
// of the user's device. This name is part of the address that open tabs call, so it stays.
export query left_behind(user: User, db: State, now: Now, zone: Text) -> List<Desk> {
  claim succeeds == (calendar.day_in(zone, now) is not none)
  claim if succeeds {
    calendar.day_in(zone, now) is some(day) and are_desks(result, db, user, day)
  }

  today = calendar.on_device(zone, now)
  upcoming = next_spells(db, today)
  if upcoming.is_empty() { return [] }

  held = access.open_ids(db, user).map(id => held_for(db, user, id))
  all = upcoming.map(next => desk_for(next, held))
  prove every i, desk in all { is_desk_of(desk, db, user, today) } by {
    drawn_is_desk(desk, upcoming[i], held, db, user, today)
  }

  prove every i, desk in all { whose(desk, db) == upcoming[i].person }
  prove are_for_different_people(all, db)
  prove are_for_different_people(all.filter(desk => desk.count > 0), db)
  all.filter(desk => desk.count > 0)
}

fn next_spells(db: State, today: DayNumber) -> List<NextSpell> {
  claim every next in result {
    is_next_spell(next, db.spells, today) and not db.departed.has(next.person)
  }

  claim every later, next in result {
    every earlier in 0..later { result[earlier].person != next.person }
  }

  claim every person: Text {
    if db.names.has(person) and not db.departed.has(person) and is_going(person, db.spells, today) {
      result.any(next => next.person == person)
    }
  }

  db.names.all().keys().filter_map(person => {
    if db.departed.has(person) { none } else { next_spell_of(db.spells, person, today) }
  })
}

fn next_spell_of(saved: Spells, person: Str, today: DayNumber) -> NextSpell? {
  claim (result is not none) == is_going(person, saved, today)
  claim if result is some(next) { next.person == person and is_next_spell(next, saved, today) }

  listed = spells.listed(saved, person, today)
  (id, earliest) = try listed.min_by(row => row.1.first)
  if earliest.first - today > days_of_notice { return none }

  away = Spans(listed.map(row => Span { from: row.1.first, until: row.1.last + 1 }))
  prove every day: Int { covers(away.runs, day) == is_away(person, day, saved, today) }
  through = away.last_in_a_row(earliest.first) else panic("a spell includes its first day")
  NextSpell { person, id, through }
}

fn held_for(db: State, user: User, id: Str) -> Held {
  claim if own_task(db, user.id, id) is not none {
    succeeds and result.id == id and is_from_saved_task(result, db, user.id)
  }

  task = access.task(db, user, id)
  Held {
    id,
    holder: task.last_turn().holder,
    title: task.title,
    lead: account.name_of(db, task.lead),
    due: task.due,
  }
}

fn desk_for(next: NextSpell, held: [Held]) -> Desk {
  claim is_drawn_from(result, next, held)

  var theirs = held.filter(it => it.holder == next.person)
  theirs.sort_by(it => (it.due, unicode.name_key(it.title)))
  lines = theirs[..min(theirs.size, max_shown)].map(it => Line {
    id: it.id,
    title: it.title,
    lead: it.lead,
    due: Date.from_day_number(it.due),
    is_due_before_back: it.due <= next.through,
  })

  Desk { spell: next.id, count: theirs.size, lines, more: theirs.size - lines.size }
}

// ## What Time off has to show

// Everyone who is going away and holds something has one true list, unless they've been disabled.
// There are no others.
spec fn are_desks(desks: [Desk], db: State, user: User, today: Int) -> Bool {
  has_no_wrong_list = every desk in desks { desk.count > 0 and is_desk_of(desk, db, user, today) }
  misses_none = every person: Text {
    if db.names.has(person)
        and not db.departed.has(person)
        and is_going(person, db.spells, today)
        and count_with(person, db, user) > 0 {
      desks.any(desk => whose(desk, db) == person)
    }
  }

  none_is_disabled = every desk in desks {
    whose(desk, db) is some(person) and not db.departed.has(person)
  }

  has_no_wrong_list and are_for_different_people(desks, db) and misses_none and none_is_disabled
}

// A task has one holder, so none is then on two lists.
spec fn are_for_different_people(desks: [Desk], db: State) -> Bool {
  every later, desk in desks {
    every earlier in 0..later { whose(desks[earlier], db) != whose(desk, db) }
  }
}

spec fn whose(desk: Desk, db: State) -> Text? { db.spells.row(desk.spell)?.whose }

spec fn is_desk_of(desk: Desk, db: State, user: User, today: Int) -> Bool {
  opaque

  spell = db.spells.row(desk.spell) else return false
  are_theirs = every line in desk.lines {
    is_with(spell.whose, line.id, db, user)
      and db.task(line.id) is some(task)
      and line.title == task.title
      and line.due == Date.from_day_number(task.due)
      and line.is_due_before_back
        == every day in spell.first..=task.due { is_away(spell.whose, day, db.spells, today) }
  }

  none_twice = every later, line in desk.lines {
    every earlier in 0..later { desk.lines[earlier].id != line.id }
  }

  is_earliest_and_near(spell, db.spells, today)
    and are_theirs
    and none_twice
    and desk.count == count_with(spell.whose, db, user)
    and desk.count == desk.lines.size + desk.more
    and desk.lines.size == min(desk.count, 5)
}

// The task is open, the user is on it, and the person holds it.
spec fn is_with(person: Str, id: Str, db: State, user: User) -> Bool {
  own_task(db, user.id, id) is some(task)
    and task.closing is none
    and task.turns.last()?.holder == person
}

spec fn count_with(person: Str, db: State, user: User) -> Int {
  access.open_ids(db, user).count(id => is_with(person, id, db, user))
}

spec fn is_going(person: Str, saved: Spells, today: Int) -> Bool {
  any id: Text {
    saved.row(id) is some(spell) and spell.is_listed(person, today) and spell.first <= today + 7
  }
}

spec fn is_away(person: Str, day: Int, saved: Spells, today: Int) -> Bool {
  opaque

  any id: Text {
    saved.row(id) is some(spell)
      and spell.is_listed(person, today)
      and spell.first <= day <= spell.last
  }
}

spec fn is_earliest_and_near(spell: Spell, saved: Spells, today: Int) -> Bool {
  spell.is_listed(spell.whose, today) and spell.first <= today + 7 and every id: Text {
    if saved.row(id) is some(other) and other.is_listed(spell.whose, today) {
      spell.first <= other.first
    }
  }
}

// ## The steps of the proof

spec fn is_next_spell(next: NextSpell, saved: Spells, today: Int) -> Bool {
  saved.row(next.id) is some(spell)
    and spell.whose == next.person
    and is_earliest_and_near(spell, saved, today)
    and spell.first <= next.through
    and not is_away(next.person, next.through + 1, saved, today)
    and every day in spell.first..=next.through { is_away(next.person, day, saved, today) }
}

spec fn is_from_saved_task(held: Held, db: State, reader: Str) -> Bool {
  own_task(db, reader, held.id) is some(task)
    and task.turns.last()?.holder == held.holder
    and held.title == task.title
    and held.due == task.due
}

spec fn is_drawn_from(desk: Desk, next: NextSpell, held: [Held]) -> Bool {
  are_theirs = every line in desk.lines {
    any it in held {
      it.holder == next.person
        and line.id == it.id
        and line.title == it.title
        and line.due == Date.from_day_number(it.due)
        and line.is_due_before_back == (it.due <= next.through)
    }
  }

  are_distinct = every later, it in held {
    every earlier in 0..later { held[earlier].id != it.id }
  }

  none_twice = every later, line in desk.lines {
    every earlier in 0..later { desk.lines[earlier].id != line.id }
  }

  desk.spell == next.id
    and are_theirs
    and (if are_distinct { none_twice })
    and desk.count == held.count(it => it.holder == next.person)
    and desk.count == desk.lines.size + desk.more
    and desk.lines.size == min(desk.count, 5)
}

proof fn drawn_is_desk(
  desk: Desk,
  next: NextSpell,
  held: [Held],
  db: State,
  user: User,
  today: Int,
) {
  require is_next_spell(next, db.spells, today) and is_drawn_from(desk, next, held)
  require held.size == access.open_ids(db, user).size
  require every i, it in held {
    it.id == access.open_ids(db, user)[i] and is_from_saved_task(it, db, user.id)
  }

  claim is_desk_of(desk, db, user, today)
}
