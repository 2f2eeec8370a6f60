// Reads the holidays and each holder's time away once for a whole list, and not for every task.
import server/backend { User }
import ./access
import ./days_off { DaysOff, Lookup, look_up }
import ./model { Task }
import ./spans { Spans }
import ./spells { Spells }
import ./state { State }

pub type Almanac { found: Map<Lookup, Spans> }

pub fn Almanac.new(db: State, user: User, ids: [Text]) -> Almanac {
  var found = Map<Lookup, Spans>()
  for lookup in ids.flat_map(id => lookups_for(access.task(db, user, id))) {
    if not found.has(lookup) { found[lookup] = look_up(db.spells, lookup) }
  }

  Almanac { found }
}

fn lookups_for(task: Task) -> List<Lookup> {
  (holidays, away) = days_off.lookups_for(task)
  if task.is_open() { [holidays, away] } else { [] }
}

pub fn Almanac.days_off(self, saved: Spells, task: Task) -> DaysOff {
  lookups = days_off.lookups_for(task)
  if task.is_open()
      and @found.get(lookups.0) is some(holidays)
      and @found.get(lookups.1) is some(away) {
    return days_off.of_open(task, holidays, away)
  }

  DaysOff(saved, task)
}
