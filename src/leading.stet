// Giving a task a new lead.
import calls { Seen }
import server/backend { Tx, User }
import ./access { Version }
import ./account
import ./model { Task }
import ./state { State }

export mutation hand_over(user: User, edit db: State, edit tx: Tx, seen: Seen<Version>, to: Text) {
  claim succeeds
    == (access.as_shown(old db, seen.value) is some(was)
      and was.lead == user.id
      and was.closing is none
      and to != user.id
      and was.has(to)
      and account.is_active(old tx, to))
  claim if succeeds { db.task(seen.value.id)?.lead == to }
  claim if succeeds { db.only_adds(old db, seen.value.id, turns: 0, events: 1) }

  task = access.task_as_seen(db, user, seen, :hand_over)
  if to == task.lead or not task.has(to) {
    fail calls.invalid("Choose someone else who is on this task.")
  }

  account.check_is_active(db, tx, to)
  db.save(seen.value.id, led_by(task, to, tx))
}

// Without this, nobody could ever close a task whose lead has left.
export mutation take_over(user: User, edit db: State, edit tx: Tx, seen: Seen<Version>) {
  claim succeeds
    == (access.as_shown(old db, seen.value) is some(was)
      and was.has(user.id)
      and was.lead != user.id
      and was.closing is none
      and (old db).departed.has(was.lead))
  claim if succeeds { db.task(seen.value.id)?.lead == tx.user_id }
  claim if succeeds { db.only_adds(old db, seen.value.id, turns: 0, events: 1) }

  task = access.task_as_seen(db, user, seen, :take_over)
  db.save(seen.value.id, led_by(task, tx.user_id, tx))
}

fn led_by(take task: Task, lead: Str, tx: Tx) -> Task {
  task.lead = lead
  task.record([:new_lead(lead)], tx.user_id, tx.now)
  task
}
