// Reads the holidays and each holder's time away once for a whole list, and not for every task.
import server/backend { User }
import ./access
import ./calendar
import ./days_off { DaysOff, Lookup, look_up, lookups_for }
import ./model { Task }
import ./spans { Spans }
import ./spells { Spell, Spells }
import ./state { State }

pub type Almanac { found: Map<Lookup, Spans> }

// Has all that the user's open tasks need. A closed task needs nothing.
pub fn Almanac.new(db: State, user: User) -> Almanac {
  claim succeeds and result.is_of(db.spells)

  look_up_each(
    db.spells,
    access.open_ids(db, user).map(id => lookups_for(access.task(db, user, id))),
  )
}

fn look_up_each(saved: Spells, lookups: [(Lookup, Lookup)]) -> Almanac {
  claim result.is_of(saved)

  // Tasks in different time zones still share the reading of the spells.
  var found = Map<Lookup, Spans>(), lists = Map<(Text, Int), List<Spell>>()
  for lookup in lookups.flat_map(((holidays, away)) => [holidays, away]) {
    invariant every key, theirs in lists {
      spells.lasting_until(saved, key.0, key.1) returns _
        and identical(theirs, spells.lasting_until(saved, key.0, key.1))
    }

    if found.has(lookup) { continue }
    key = (copy lookup.whose, lookup.from)
    if not lists.has(key) {
      lists[key] = spells.lasting_until(saved, lookup.whose, lookup.from)
    }

    found[lookup] = spells.days_in_any(lists[key], calendar.known_zone(lookup.zone), lookup.from)
  }

  Almanac { found }
}

pub fn Almanac.days_off(self, saved: Spells, task: Task) -> DaysOff {
  claim if @is_of(saved) {
    DaysOff(saved, task) returns _ and identical(result, DaysOff(saved, task))
  }

  lookups = lookups_for(task)
  if task.is_open()
      and @found.get(lookups.0) is some(holidays)
      and @found.get(lookups.1) is some(away) {
    return days_off.of_open(task, holidays, away)
  }

  DaysOff(saved, task)
}

pub spec fn Almanac.is_of(self, saved: Spells) -> Bool {
  opaque

  every lookup, spans in @found {
    look_up(saved, lookup) returns _ and identical(spans, look_up(saved, lookup))
  }
}
