// Office holidays and people's time away, as they're saved. A spell is one run of either, from a
// first day to a last.
import time { DayNumber }
import tzdata
import zone { Zone }
import server/store
import ./calendar
import ./spans { Span, Spans, covers }

// A holiday is a spell of one day that has this in place of a person's id.
pub const office = "office"

// A spell that's removed is kept, since the days that ended in the meantime were off.
pub data Spell {
  whose: Text,
  first: DayNumber,
  last: DayNumber,
  added: Moment,
  removed: Moment? = none,
} where first <= last

// Everyone's screens read a person's spells, so nobody may add more than this in 365 days.
pub const yearly_limit = 300

// `ending` is by owner and last day, so that a screen never reads the spells of years gone by.
pub data SpellIndexes { ending: store.Index<(Text, Int)>, owner: store.Index<Text> }

pub SpellIndexes is store.Indexes<Text, Spell> {
  fn add_keys(edit self, _id: Text, spell: Spell) {
    @ending.add((spell.whose, spell.last))
    @owner.add(spell.whose)
  }
}

pub type Spells = store.Table<Text, Spell, store.InMemory, SpellIndexes>

// The spells of theirs that haven't been removed, and last until `day` or later, with their ids.
pub fn listed(spells: Spells, whose: Str, day: DayNumber) -> List<(Text, Spell)> {
  claim every (id, spell) in result {
    spells.row(id) == spell and spell.whose == whose and spell.removed is none and day <= spell.last
  }

  claim every id: Text {
    if spells.row(id) is some(spell) and spell.is_listed(whose, day) { result.has((id, spell)) }
  }

  rows = spells.all_by(it => it.ending).under(whose).from((whose, day)).to_list()
  prove every (id, spell) in rows { spells.row(id) == spell and spell.whose == whose }
  prove every (_, spell) in rows { day <= spell.last }
  prove every id: Text {
    if spells.row(id) is some(spell) and spell.is_listed(whose, day) { rows.has((id, spell)) }
  }

  rows.filter(row => row.1.removed is none)
}

// The days from `from` on that were in a spell of theirs as they ended in this zone, or will be.
pub fn days_of(spells: Spells, whose: Str, zone: Zone, from: Int) -> Spans {
  claim every day: Int {
    covers(result.runs, day) == (from <= day and is_in_spell(spells, whose, zone, day))
  }

  days_in_any(lasting_until(spells, whose, from), zone, from)
}

// Gives `days_of` for each of the zones that are named, and only reads the spells once.
pub fn days_by_zone(spells: Spells, whose: Str, zones: Set<Text>, from: Int) -> Map<Text, Spans> {
  claim are_days_of(result, spells, whose, from)

  theirs = lasting_until(spells, whose, from)
  var by_zone = Map<Text, Spans>()
  for name in zones {
    by_zone[name] = days_in_any(theirs, calendar.known_zone(name), from)
  }

  by_zone
}

// Their spells that last until `day` or later, even if they've been removed. The earliest is first,
// and then the longest, so that `days_in_any` can skip the most.
fn lasting_until(spells: Spells, whose: Str, day: Int) -> List<Spell> {
  claim every spell in result {
    spell.whose == whose and any id: Text { spells.row(id) == spell }
  }

  claim every id: Text {
    if spells.row(id) is some(spell) and spell.whose == whose and spell.last >= day {
      result.has(spell)
    }
  }

  theirs = spells.all_by(it => it.ending).under(whose).from((whose, day)).values()
  prove every spell in theirs {
    spell.whose == whose and any id: Text { spells.row(id) == spell }
  }

  prove every id: Text {
    if spells.row(id) is some(spell) and spell.whose == whose and spell.last >= day {
      theirs.has(spell)
    }
  }

  theirs.sorted_by(spell => (spell.first, -spell.last))
}

fn days_in_any(theirs: [Spell], zone: Zone, from: Int) -> Spans {
  claim every day: Int {
    covers(result.runs, day) == (from <= day and any spell in theirs { spell.has(zone, day) })
  }

  var spans = List<Span>()
  for done, spell in theirs {
    invariant every day: Int {
      covers(spans, day) == (from <= day and any it in theirs[..done] { it.has(zone, day) })
    }

    // Finding a spell's days in a zone is slow, and an earlier release saved any number of them.
    is_covered =
      spans.last() is some(span) and span.from <= max(from, spell.first) and spell.last < span.until
    if not is_covered { spans.push(spell.days_in(zone, from)) }
  }

  Spans(spans)
}

fn Spell.days_in(self, zone: Zone, from: Int) -> Span {
  claim every day: Int {
    (result.from <= day < result.until) == (from <= day and @has(zone, day))
  }

  end: Int = @last + 1
  Span {
    from: max(from, max(@first, calendar.day_at(zone, @added))),
    until: if @removed is some(at) { min(end, calendar.day_at(zone, at)) } else { end },
  }
}

// Counts those that they've removed too, and any that a clock which was set back puts after `now`.
pub fn added_in_last_year(spells: Spells, whose: Str, now: Moment) -> Int {
  claim result == added_after(spells, whose, now - 24h * 365)

  theirs = spells.all_with_key(it => it.owner, whose).to_list()
  proof same_members_sorted(
    theirs,
    spells.entries().filter(row => row.1.whose == whose),
    (a, b) => a.0 < b.0,
  )
  theirs.count(row => now - 24h * 365 < row.1.added)
}

// The only changes that the store allows are to add a spell and to remove it, as of now.
pub fn is_honest_change(was: Spell?, spell: Spell?, now: Moment) -> Bool {
  match (was, spell) {
    (_, none) => false
    (none, some(added)) => added.added == now and added.removed is none
    (some(kept), some(removed)) => kept.removed is none
      and removed == Spell { ..kept, removed: now }
  }
}

// ## For claims

pub spec fn Spell.is_listed(self, whose: Str, today: Int) -> Bool {
  @whose == whose and @removed is none and today <= @last
}

pub spec fn are_days_of(by_zone: Map<Text, Spans>, spells: Spells, whose: Str, from: Int) -> Bool {
  opaque

  every name, days in by_zone {
    tzdata.load(name) is some(zone)
      and days_of(spells, whose, zone, from) returns _
      and identical(days, days_of(spells, whose, zone, from))
  }
}

pub spec fn added_after(spells: Spells, whose: Str, start: Moment) -> Int {
  spells.entries().count(row => row.1.whose == whose and start < row.1.added)
}

pub spec fn is_in_spell(spells: Spells, whose: Str, zone: Zone, day: Int) -> Bool {
  opaque

  any id: Text {
    spells.row(id) is some(spell) and spell.whose == whose and spell.has(zone, day)
  }
}

// It includes the day, and had been added and not yet removed as that ended.
spec fn Spell.has(self, zone: Zone, day: Int) -> Bool {
  @first <= day <= @last
    and calendar.day_at(zone, @added) <= day
    and not (@removed is some(at) and calendar.day_at(zone, at) <= day)
}

// The store's rules allow one change to turn `before` into `after`.
pub spec fn may_become(before: Spells, after: Spells, now: Moment) -> Bool {
  every id: Text {
    before.row(id) == after.row(id) or is_honest_change(before.row(id), after.row(id), now)
  }
}

pub proof fn ended_days_stay(
  before: Spells,
  after: Spells,
  now: Moment,
  whose: Str,
  zone: Zone,
  day: Int,
) {
  require may_become(before, after, now) and day < calendar.day_at(zone, now)
  claim is_in_spell(after, whose, zone, day) == is_in_spell(before, whose, zone, day)
}
