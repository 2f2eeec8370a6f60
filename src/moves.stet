// Passing a task from one holder to the next.
import calls { Seen }
import time { DayNumber }
import server/backend { Tx, User }
import ../share/asks { Ask }
import ./access { Version }
import ./account
import ./calendar
import ./days_off
import ./model { Need, Participant, Task, Turn }
import ./move_mail
import ./state { State }

pub data Pass { to: Text, ask: Ask, need: Need }

export mutation pass(user: User, edit db: State, edit tx: Tx, seen: Seen<Version>, next: Pass) {
  claim succeeds == is_valid_pass(old db, old tx, user.id, seen.value, next.to)

  // A pass from an outdated screen is refused, and any other is saved as it was asked for.
  claim if succeeds {
    (old db).task(seen.value.id)?.revision == seen.value.revision
  }

  claim if succeeds {
    db.task(seen.value.id) is some(saved)
      and saved.last_turn().holder == next.to
      and saved.last_turn().ask == next.ask
      and saved.last_turn().need == next.need
  }

  claim if succeeds { db.only_adds(old db, seen.value.id, turns: 1, events: 0) }
  claim if tx.saves_nothing() { (old tx).saves_nothing() }

  // Nor is a valid pass lost to a panic, short of a time zone that's no longer known, the last
  // revision that an Int can hold, or a damaged store under the spells or the queue of mail.
  claim never panics except [
    calendar.known_zone,
    state.State.save,
    bytes.slipped,
    snap.check_all_applied,
    snap.Leaf.check_counts,
    store.panic_index_is_not_built,
    store.panic_row_is_left_out,
    store.panic_key_has_wrong_type,
    store.panic_missing_row,
    store.panic_no_open_store,
    store.panic_too_many_rows,
    store.stop_on_bad_row,
  ]

  task = access.task_as_seen(db, user, seen, :pass)
  if next.to == task.last_turn().holder {
    fail calls.invalid("{account.name_of(db, next.to)} already has this task.", field: "to")
  }

  turn = begin_turn(db, tx, task.participants, next, task.today(tx.now))
  move_mail.announce(db, edit tx, seen.value.id, task.title, turn)
  settled = days_off.settle(db.spells, task, turn.day)
  db.save(seen.value.id, Task { ..task, turns: task.turns + [turn], settled })
}

// The holder or the lead of an open task, on an up-to-date screen, has chosen another participant
// who can sign in.
spec fn is_valid_pass(db: State, tx: Tx, who: Str, seen: Version, to: Str) -> Bool {
  task = access.as_shown(db, seen) else return false
  holder = task.turns[task.turns.size - 1].holder
  (who == holder or who == task.lead)
    and task.closing is none
    and to != holder
    and task.has(to)
    and account.is_active(tx, to)
}

pub fn begin_turn(
  db: State,
  tx: Tx,
  participants: [Participant],
  next: Pass,
  day: DayNumber,
) -> Turn {
  if not model.includes(participants, next.to) {
    fail calls.invalid("Choose someone who is on this task.", field: "to")
  }

  account.check_is_active(db, tx, next.to)
  Turn { holder: next.to, passed_by: tx.user_id, ask: next.ask, need: next.need, at: tx.now, day }
}
