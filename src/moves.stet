// Passing a task from one holder to the next.
import calls { Seen }
import time { DayNumber }
import server/backend { Tx, User }
import ../share/asks { Ask }
import ./access { Version }
import ./account
import ./model { Need, Participant, Task, Turn }
import ./move_mail
import ./state { State }

pub data Pass { to: Text, ask: Ask, need: Need }

export mutation pass(user: User, edit db: State, edit tx: Tx, seen: Seen<Version>, next: Pass) {
  // A pass from an outdated screen is refused, and any other is saved as it was asked for.
  claim if succeeds {
    (old db).task(seen.value.id)?.revision == seen.value.revision
  }

  claim if succeeds {
    db.task(seen.value.id) is some(saved)
      and saved.last_turn().holder == next.to
      and saved.last_turn().need == next.need
  }

  task = access.task_as_seen(db, user, seen, :pass)
  if next.to == task.last_turn().holder {
    fail calls.invalid("{account.name_of(db, next.to)} already has this task.", field: "to")
  }

  turn = begin_turn(db, tx, task.participants, next, task.today(tx.now))
  move_mail.announce(db, edit tx, seen.value.id, task.title, turn)
  db.save(seen.value.id, Task { ..task, turns: task.turns + [turn] })
}

pub fn begin_turn(
  db: State,
  tx: Tx,
  participants: [Participant],
  next: Pass,
  day: DayNumber,
) -> Turn {
  if not model.includes(participants, next.to) {
    fail calls.invalid("Choose someone who is on this task.", field: "to")
  }

  account.check_is_active(db, tx, next.to)
  Turn { holder: next.to, passed_by: tx.user_id, ask: next.ask, need: next.need, at: tx.now, day }
}
