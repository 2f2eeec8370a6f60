// A task's story: its passes, and whatever else its lead has done to it.
import time { Date, DayNumber }
import zone
import server/backend { Now, User }
import ./access
import ./account { name_of }
import ./days
import ./faces { Face, face_of, faces_on }
import ./model { Event, Task }
import ./state { State }

// `deed` follows the name of whoever did it. Only a pass has a `need`, and the `days` of its turn
// with the name of their `holder`.
pub data Entry {
  by: Face,
  at: Moment,
  deed: Text,
  need: Text? = none,
  days: Int? = none,
  holder: Text? = none,
}

// Gives the oldest entry first.
export query of_task(user: User, db: State, now: Now, id: Text) -> List<Entry> {
  claim succeeds == (access.own_task(db, user.id, id) is not none)
  claim if succeeds {
    db.task(id) is some(saved)
      and has_turns_of(result, db, saved, saved.today(now))
      and has_events_of(result, db, saved, saved.turns.size)
  }

  task = access.task(db, user, id)
  story(db, user, task, task.today(now))
}

fn story(db: State, user: User, task: Task, today: DayNumber) -> List<Entry> {
  claim has_turns_of(result, db, task, today)
  claim has_events_of(result, db, task, task.turns.size)

  people = Map.of(faces_on(db, user, task), face => (face.id, face))
  var entries = List<Entry>()
  for position, turn in task.turns {
    invariant passes(entries).size == position
    invariant every i, entry in passes(entries) { shows_turn(entry, db, task, i, today) }
    invariant entries.sum(it => it.days else 0)
      == days.turn_start(task, position, today) - task.turns[0].day
    invariant has_events_of(entries, db, task, position)

    entries.push(Entry {
      by: people.get(turn.passed_by) else face_of(db, user, turn.passed_by),
      at: turn.at,
      deed: describe_pass(db, task, position),
      need: turn.need,
      days: days.in_turn(task, position, today),
      holder: name_of(db, turn.holder),
    })

    spec earlier = entries
    for seen, event in task.events {
      invariant identical(passes(entries), passes(earlier))
      invariant entries.sum(it => it.days else 0) == earlier.sum(it => it.days else 0)
      invariant has_events_of(entries, db, task, position)
      invariant every it in task.events[..seen] {
        if it.turn == position { shows_event(entries, db, it) }
      }

      if event.turn != position { continue }
      by = people.get(event.by) else face_of(db, user, event.by)
      entries.push(Entry { by, at: event.at, deed: describe_event(db, event) })
    }
  }

  entries
}

fn describe_pass(db: State, task: Task, position: Size) -> Text {
  turn = task.turns[position]
  (holder, is_own) = (name_of(db, turn.holder), turn.holder == turn.passed_by)
  if position == 0 {
    return if is_own { "started it" } else { "started it with {holder}, for {turn.ask.phrase}" }
  }

  if task.is_reopening(position) { return "reopened it" }

  previous = task.turns[position - 1].holder
  if is_own {
    has_held = task.turns[..position].any(earlier => earlier.holder == turn.holder)
    return if has_held { "took it back" } else { "took it from {name_of(db, previous)}" }
  }

  if turn.passed_by == previous { return "passed it to {holder}, for {turn.ask.phrase}" }
  "moved it from {name_of(db, previous)} to {holder}, for {turn.ask.phrase}"
}

fn describe_event(db: State, event: Event) -> Text {
  match event.change {
    :renamed(was) => "changed the title from “{was}”"
    :notes_edited => "edited the notes"
    :due_moved(was, due) => "moved the due date from {date_text(was)} to {date_text(due)}"
    :week_changed(was, week) =>
      "changed the working week from “{was.describe()}” to “{week.describe()}”"
    :added(person, allowance) => "added {name_of(db, person)}, with {day_count(allowance)}"
    :removed(person) => "took {name_of(db, person)} off the task"
    :allowance_changed(person, was, allowance) =>
      "changed {name_of(db, person)}'s allowance from {was} to {day_count(allowance)}"
    :new_lead(person) if person == event.by => "took over as lead"
    :new_lead(person) => "made {name_of(db, person)} the lead"
    :closed(:finished) => "finished it"
    :closed(:called_off) => "called it off"
  }
}

fn day_count(count: Int) -> Text { count.with_noun("day", "days") }

fn date_text(day: DayNumber) -> Text {
  zone.format("%b %-d, %Y", Date.from_day_number(day).start_of_day())
}

// ## What the page has to be sent

// Every pass is there, in order, and their days add up to the task's age.
spec fn has_turns_of(entries: [Entry], db: State, task: Task, today: DayNumber) -> Bool {
  passes(entries).size == task.turns.size
    and entries.sum(it => it.days else 0) == days.age(task, today)
    and every position, entry in passes(entries) { shows_turn(entry, db, task, position, today) }
}

spec fn passes(entries: [Entry]) -> [Entry] { entries.filter(it => it.days is not none) }

// days.turn_is_holders shows that these are just the days that the turn adds to its holder's share.
spec fn shows_turn(entry: Entry, db: State, task: Task, position: Int, today: DayNumber) -> Bool {
  turn = task.turns.get(position) else return false
  entry.by.id == turn.passed_by
    and entry.at == turn.at
    and entry.need == turn.need
    and entry.holder == name_of(db, turn.holder)
    and entry.days is some(count)
    and count == days.turn_start(task, position + 1, today) - turn.day
}

// Every event in this many turns is there. `State.rules` puts each event in one of the task's
// turns.
spec fn has_events_of(entries: [Entry], db: State, task: Task, turns: Int) -> Bool {
  every event in task.events {
    if 0 <= event.turn < turns { shows_event(entries, db, event) }
  }
}

spec fn shows_event(entries: [Entry], db: State, event: Event) -> Bool {
  any entry in entries {
    entry.by.id == event.by and entry.at == event.at and entry.deed == describe_event(db, event)
  }
}
