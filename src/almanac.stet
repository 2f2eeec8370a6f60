// Says which days were holidays, or someone's time away, in a task's time zone. A list makes one
// almanac for all of its tasks, which has the answers ready. A blank one works each out as it's
// asked, and is proved to give the same.
import tzdata
import server/backend { User }
import ./access
import ./calendar { known_zone }
import ./days_off { DaysOff }
import ./model { Task }
import ./spans { Span, Spans, covers }
import ./spells { Spells, is_in_spell }
import ./state { State }

// Tasks that were last passed in the same run of this many days share their answers. Any number
// would be right: a larger one shares more, and a smaller one reads fewer spells that are over.
const days_per_page = 256

// The days that were in one person's spells, or in the office's, from the day `from` on.
data Page { whose: Text, from: Int }

// Each page has its days by the name of a time zone.
pub type Almanac { pages: Map<Page, Map<Text, Spans>> }

pub const blank = Almanac { pages: Map() }

// Has all that the user's open tasks need. A closed task needs nothing.
pub fn Almanac.new(db: State, user: User) -> Almanac {
  claim succeeds and result.is_of(db.spells)

  var needed = Map<Page, Set<Text>>()
  for id in access.open_ids(db, user) {
    task = access.task(db, user, id)
    for whose in [spells.office, task.unsettled_holder()] {
      needed.get_or_insert(page_for(whose, task), Set()).add(task.zone)
    }
  }

  var pages = Map<Page, Map<Text, Spans>>()
  for page, zones in needed {
    pages[page] = spells.days_by_zone(db.spells, page.whose, zones, page.from)
  }

  Almanac { pages }
}

// Rounding down is safe, since it only adds earlier days, which `days_of` then cuts off.
fn page_for(whose: Str, task: Task) -> Page {
  passed = task.last_turn().day
  Page { whose, from: passed - passed.floor_mod(days_per_page) }
}

// The days in `from..until` that were in a spell of theirs as they ended in the task's time zone,
// or will be. It can't be asked about those before the task's latest pass.
pub fn Almanac.days_of(
  self,
  saved: Spells,
  whose: Str,
  task: Task,
  from: Int,
  until: Int,
) -> List<Span> {
  proved require task.last_turn().day <= from
  claim every day: Int {
    if @is_of(saved) and tzdata.load(task.zone) is some(zone) {
      covers(result, day) == (from <= day < until and is_in_spell(saved, whose, zone, day))
    }
  }

  claim if @is_of(saved) {
    worked_out(saved, whose, task) returns _
      and identical(result, worked_out(saved, whose, task).within(from, until))
  }

  if @pages.get(page_for(whose, task))?.get(task.zone) is some(ready) {
    return ready.within(from, until)
  }

  worked_out(saved, whose, task).within(from, until)
}

fn worked_out(saved: Spells, whose: Str, task: Task) -> Spans {
  spells.days_of(saved, whose, known_zone(task.zone), page_for(whose, task).from)
}

pub fn Almanac.days_off(self, saved: Spells, task: Task) -> DaysOff {
  claim if @is_of(saved) {
    DaysOff(saved, task) returns _ and identical(result, DaysOff(saved, task))
  }

  DaysOff(saved, task, almanac: self)
}

// Each answer that it has ready is what these spells give.
pub spec fn Almanac.is_of(self, saved: Spells) -> Bool {
  every page, by_zone in @pages { spells.are_days_of(by_zone, saved, page.whose, page.from) }
}
