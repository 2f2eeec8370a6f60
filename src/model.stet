// A task as it's saved. What's true of every task is written on its type, and state.stet says how
// one may change.
import time { DayNumber }
import zone { Zone }
import ../share/asks { Ask }
import ../share/weeks { Week }
import ./calendar
import ./spans { Span }

// A form shows the message that follows each `where`.
pub type Title = Text
  where not it.is_blank() and it.char_count() <= 120, "Enter a title of up to 120 characters."

pub type Notes = Text where it.char_count() <= 4_000, "Keep the notes to 4,000 characters."

pub type Need = Text
  where not it.is_blank() and it.char_count() <= 1_000,
    "Say what you need, in up to 1,000 characters."

pub type Allowance = Int where 0 <= it <= 999, "Enter from 0 to 999 days."

pub data Participant { key person: Text, allowance: Allowance }

// A turn begins with a pass, and lasts until the next one. `day` is in the task's time zone.
pub data Turn { holder: Text, passed_by: Text, ask: Ask, need: Need, at: Moment, day: DayNumber }

pub type Outcome = finished | called_off
pub data Closing { outcome: Outcome, day: DayNumber }

// Anything but a pass that's done to a task. Everyone on it is shown these, so that a lead can't
// quietly change what counts as late or over.
pub type Change =
  | renamed(was: Text)
  | notes_edited
  | due_moved(was: DayNumber, due: DayNumber)
  | added(person: Text, allowance: Int)
  | removed(person: Text)
  | allowance_changed(person: Text, was: Int, allowance: Int)
  | new_lead(person: Text)
  | closed(Outcome)
  | week_changed(was: Week, week: Week)

// `turn` is the position of the turn that it happened in.
pub data Event { change: Change, by: Text, at: Moment, turn: Int }

// Among the days before a task's latest pass or its closing, the holidays and those on which its
// holder was away.
pub data Settled { holidays: List<Span> = [], away: List<Span> = [] }

// The holder isn't a field. It's whoever has the last turn, so there's always exactly one.
pub data Task {
  title: Title,
  notes: Notes,
  lead: Text,
  zone: Text,
  due: DayNumber,
  participants: List<Participant>,
  turns: List<Turn>,
  events: List<Event> = [],
  closing: Closing? = none,
  revision: Int = 1,  // Every change raises this, which is how an outdated screen is known.
  week: Week = weeks.every_day,
  settled: Settled = Settled {},
}
  where turns.size > 0
    and are_in_order(turns)
    and turns[0].day <= due
    and (if closing is some(closed) { turns[turns.size - 1].day <= closed.day } else { true })
    and are_distinct(participants)
    and includes(participants, lead)
    and turns.all(turn => includes(participants, turn.holder))

fn are_in_order(turns: [Turn]) -> Bool {
  every later in 0..turns.size {
    every earlier in 0..later { turns[earlier].day <= turns[later].day }
  }
}

pub fn are_distinct(participants: [Participant]) -> Bool {
  every i in 0..participants.size {
    every j in 0..i { participants[i].person != participants[j].person }
  }
}

pub fn includes(participants: [Participant], person: Str) -> Bool {
  participants.any(participant => participant.person == person)
}

// The store's rules and other claims call `has`, `last_turn` and `today` as the code does. Each has
// a claim of its own, or a slip in it would change both sides alike.
pub fn Task.has(self, person: Str) -> Bool {
  claim result == any participant in @participants { participant.person == person }

  includes(@participants, person)
}

pub fn Task.last_turn(self) -> read Turn {
  claim @turns.last() == result

  @turns[@turns.size - 1]
}

pub fn Task.is_open(self) -> Bool { @closing is none }
pub fn Task.first_day(self) -> DayNumber { @turns[0].day }

pub fn Task.seat_of(self, person: Str) -> Size? {
  @participants.find_where(participant => participant.person == person)
}

// The day in the task's time zone. It's never before the last pass, even if the clock is set back.
pub fn Task.today(self, now: Moment) -> DayNumber {
  claim calendar.day_in(@zone, now) is some(local)
    and calendar.day_in(@zone, @last_turn().at) is some(passed)
    and result == max(local, max(passed, @last_turn().day))
  claim result >= @turns[@turns.size - 1].day

  @last_turn().day_at(calendar.known_zone(@zone), now)
}

// The day that `today` gave at this moment, while this turn was the last.
pub fn Turn.day_at(self, zone: Zone, moment: Moment) -> DayNumber {
  // A reopening is made after the day on which its turn starts.
  max(calendar.day_at(zone, moment), max(calendar.day_at(zone, @at), @day))
}

// No clock can change the days before this. Takes the task's own zone.
pub fn Task.first_unsettled_day(self, zone: Zone) -> DayNumber {
  @closing?.day else @last_turn().day_at(zone, @last_turn().at)
}

// Whose the days from then on are. A closed task's become its lead's if it's reopened.
pub fn Task.unsettled_holder(self) -> Str {
  if @is_open() { @last_turn().holder } else { @lead }
}

// Whoever starts a task makes its first pass.
pub fn Task.was_held_or_passed_by(self, person: Str) -> Bool {
  @turns.any(turn => turn.holder == person or turn.passed_by == person)
}

// Only a reopening can follow a turn in which the task was closed.
pub fn Task.is_reopening(self, position: Size) -> Bool {
  @events.any(event => event.turn == position - 1 and event.change is :closed(_))
}

pub fn Task.record(edit self, changes: [Change], by: Str, at: Moment) {
  turn = @turns.size - 1
  @events += changes.map(change => Event { change, by, at, turn })
}
