// A task as one of its participants sees it, with every figure worked out.
import time { Date }
import server/backend { Now, User }
import ../share/asks { Ask }
import ./access { Action, Version }
import ./days { Share }
import ./faces { Face, face_of, faces_on }
import ./model { Outcome, Task }
import ./state { State }
import ./strip { Stretch }

// The latest turn. `days` is how many it has had so far.
pub data Move { holder: Face, passed_by: Face, ask: Ask, need: Text, days: Int }

pub data Part { person: Face, turns: Int, share: Share }
pub data Segment { holder: Face, stretch: Stretch }

// `end` is today, or the day on which the task was closed.
pub data Summary {
  key id: Text,
  version: Version,
  actions: List<Action>,
  title: Text,
  notes: Text,
  lead: Face,
  move: Move,
  outcome: Outcome?,
  zone: Text,
  start: Date,
  due: Date,
  end: Date,
  age: Int,
  days_late: Int,
  parts: List<Part>,
  segments: List<Segment>,
}

export query one(user: User, db: State, now: Now, id: Text) -> Summary {
  summarize(db, user, id, access.task(db, user, id), now)
}

pub fn summarize(db: State, user: User, id: Str, task: Task, now: Moment) -> Summary {
  (today, people, turn) = (task.today(now), faces_on(db, user, task), task.last_turn())
  Summary {
    id,
    version: Version { id, revision: task.revision },
    actions: access.actions(db, user, task),
    title: task.title,
    notes: task.notes,
    lead: among(people, task.lead),
    move: Move {
      holder: among(people, turn.holder),
      passed_by: face_of(db, user, turn.passed_by),
      ask: turn.ask,
      need: turn.need,
      days: days.in_turn(task, task.turns.size - 1, today),
    },
    outcome: task.closing?.outcome,
    zone: task.zone,
    start: Date.from_day_number(task.first_day()),
    due: Date.from_day_number(task.due),
    end: Date.from_day_number(days.end_day(task, today)),
    age: days.age(task, today),
    days_late: days.days_late(task, today),
    parts: days.shares(task, today).map(share => Part {
      person: among(people, share.person),
      turns: task.turns.count(held => held.holder == share.person),
      share,
    }),
    segments: strip.stretches(task, today)
      .map(stretch => Segment { holder: among(people, stretch.holder), stretch }),
  }
}

fn among(people: [Face], id: Str) -> Face {
  people.first_where(person => person.id == id) else panic("leads and holders are participants")
}
