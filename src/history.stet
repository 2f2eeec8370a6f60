// A task's story: its passes, and whatever else its lead has done to it.
import time { Date, DayNumber }
import zone
import server/backend { Now, User }
import ./access
import ./account { name_of }
import ./days
import ./faces { Face, face_of, faces_on }
import ./model { Event, Task }
import ./state { State }

// `deed` follows the name of whoever did it. Only a pass has a `need` and the `days` of its turn.
pub data Entry { by: Face, at: Moment, deed: Text, need: Text? = none, days: Int? = none }

// Gives the oldest entry first.
export query of_task(user: User, db: State, now: Now, id: Text) -> List<Entry> {
  task = access.task(db, user, id)
  (today, people) = (task.today(now), Map.of(faces_on(db, user, task), face => (face.id, face)))
  var entries = List<Entry>()
  for position, turn in task.turns {
    entries.push(Entry {
      by: people.get(turn.passed_by) else face_of(db, user, turn.passed_by),
      at: turn.at,
      deed: describe_pass(db, task, position),
      need: turn.need,
      days: days.in_turn(task, position, today),
    })

    for event in task.events.filter(event => event.turn == position) {
      by = people.get(event.by) else face_of(db, user, event.by)
      entries.push(Entry { by, at: event.at, deed: describe_event(db, event) })
    }
  }

  entries
}

fn describe_pass(db: State, task: Task, position: Size) -> Text {
  turn = task.turns[position]
  (holder, is_own) = (name_of(db, turn.holder), turn.holder == turn.passed_by)
  if position == 0 {
    return if is_own { "started it" } else { "started it with {holder}, for {turn.ask.phrase}" }
  }

  previous = task.turns[position - 1].holder
  if is_own { return "took it back" }
  if turn.passed_by == previous { return "passed it to {holder}, for {turn.ask.phrase}" }
  "moved it from {name_of(db, previous)} to {holder}, for {turn.ask.phrase}"
}

fn describe_event(db: State, event: Event) -> Text {
  match event.change {
    :renamed(was) => "changed the title from “{was}”"
    :notes_edited => "edited the notes"
    :due_moved(was, due) => "moved the due date from {date_text(was)} to {date_text(due)}"
    :added(person, allowance) => "added {name_of(db, person)}, with {day_count(allowance)}"
    :removed(person) => "took {name_of(db, person)} off the task"
    :allowance_changed(person, was, allowance) =>
      "changed {name_of(db, person)}'s allowance from {was} to {day_count(allowance)}"
    :new_lead(person) if person == event.by => "took over as lead"
    :new_lead(person) => "made {name_of(db, person)} the lead"
    :closed(:finished) => "finished it"
    :closed(:called_off) => "called it off"
  }
}

fn day_count(count: Int) -> Text { count.with_noun("day", "days") }

fn date_text(day: DayNumber) -> Text {
  zone.format("%b %-d, %Y", Date.from_day_number(day).start_of_day())
}
