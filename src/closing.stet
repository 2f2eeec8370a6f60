// Closing a task, which stops its count of days, and reopening it.
import calls { Seen }
import server/backend { Tx, User }
import ./access { Version }
import ./days_off
import ./model { Closing, Outcome, Task, Turn }
import ./state { State }

export mutation close(
  user: User,
  edit db: State,
  edit tx: Tx,
  seen: Seen<Version>,
  outcome: Outcome,
) {
  claim succeeds
    == (access.as_shown(old db, seen.value) is some(was)
      and was.lead == user.id
      and was.closing is none)
  claim if succeeds { db.task(seen.value.id)?.closing?.outcome == outcome }
  claim if succeeds { db.only_adds(old db, seen.value.id, turns: 0, events: 1) }

  var task = access.task_as_seen(db, user, seen, :close)
  today = task.today(tx.now)
  task.settled = days_off.settle(db.spells, task, today)
  task.closing = Closing { outcome, day: today }
  task.record([:closed(outcome)], tx.user_id, tx.now)
  db.save(seen.value.id, task)
}

// It was the lead who called the task closed, so the days since then become theirs.
export mutation reopen(user: User, edit db: State, edit tx: Tx, seen: Seen<Version>) {
  claim succeeds
    == (access.as_shown(old db, seen.value) is some(was)
      and was.lead == user.id
      and was.closing is not none)
  claim if succeeds {
    db.task(seen.value.id) is some(saved) and saved.closing is none
  }

  claim if succeeds { db.only_adds(old db, seen.value.id, turns: 1, events: 0) }

  task = access.task_as_seen(db, user, seen, :reopen)
  closing = task.closing else panic("only a closed task may be reopened")
  turn = Turn {
    holder: task.lead,
    passed_by: task.lead,
    ask: :next_step,
    need: "Reopened, to decide what's left to do.",
    at: tx.now,
    day: closing.day,
  }

  settled = days_off.settle(db.spells, task, task.today(tx.now))
  db.save(seen.value.id, Task { ..task, turns: task.turns + [turn], closing: none, settled })
}
