// Proves that no reply depends on a task that its caller isn't on. Each query is called on two
// states that differ only in such tasks, and the replies or refusals are compared. Nothing calls
// this code. Add each new export that reads a task.
import calls { CallError, Edit, Seen }
import extra/data_table { Query }
import server/backend { Now, Tx, User }
import ./access { Version, own_task }
import ./archive
import ./board
import ./closing
import ./desks
import ./history
import ./leading
import ./model { Outcome }
import ./moves { Pass }
import ./plans { Plan }
import ./state { State }
import ./summaries
import ./totals { Row, Total, add_up, is_tally_of, tasks_of }

// Any number of tasks may be different, or be in just one of the two, if the person isn't on them.
spec fn look_alike(db: State, other: State, person: Str) -> Bool {
  identical(db.names, other.names)
    and identical(db.wants_mail, other.wants_mail)
    and identical(db.departed, other.departed)
    and identical(db.spells, other.spells)
    and every id: Text {
      identical(own_task(db, person, id), own_task(other, person, id))
    }
}

type Reply<T, E> = sent(T) | refused(E)

fn reply_to<T, E>(call: fn() -> T fails E) -> Reply<T, E> {
  :sent(call() catch refusal { return :refused(refusal) })
}

// ## Queries

pub fn plan_tells_nothing(db: State, other: State, user: User, id: Text) -> ProofOnly<Bool>
    fails nothing {
  claim result

  sent = reply_to(() => plans.one(user, db, id))
  otherwise = reply_to(() => plans.one(user, other, id))
  proof_only(if look_alike(db, other, user.id) { identical(sent, otherwise) })
}

pub fn summary_tells_nothing(
  db: State,
  other: State,
  user: User,
  now: Now,
  id: Text,
) -> ProofOnly<Bool> fails nothing {
  claim result

  sent = reply_to(() => summaries.one(user, db, now, id))
  otherwise = reply_to(() => summaries.one(user, other, now, id))
  proof_only(if look_alike(db, other, user.id) { identical(sent, otherwise) })
}

pub fn history_tells_nothing(
  db: State,
  other: State,
  user: User,
  now: Now,
  id: Text,
) -> ProofOnly<Bool> fails nothing {
  claim result

  sent = reply_to(() => history.of_task(user, db, now, id))
  otherwise = reply_to(() => history.of_task(user, other, now, id))
  proof_only(if look_alike(db, other, user.id) { identical(sent, otherwise) })
}

pub fn board_tells_nothing(db: State, other: State, user: User, now: Now) -> ProofOnly<Bool>
    fails nothing {
  claim result

  lists_agree(db, other, user)
  sent = reply_to(() => board.mine(user, db, now))
  otherwise = reply_to(() => board.mine(user, other, now))
  proof_only(if look_alike(db, other, user.id) { identical(sent, otherwise) })
}

pub fn count_tells_nothing(db: State, other: State, user: User) -> ProofOnly<Bool> fails nothing {
  claim result

  lists_agree(db, other, user)
  sent = reply_to(() => board.holding_count(user, db))
  otherwise = reply_to(() => board.holding_count(user, other))
  proof_only(if look_alike(db, other, user.id) { identical(sent, otherwise) })
}

pub fn total_tells_nothing(db: State, other: State, user: User, now: Now) -> ProofOnly<Bool>
    fails nothing {
  claim result

  lists_agree(db, other, user)
  prove if look_alike(db, other, user.id) { identical(tasks_of(db, user), tasks_of(other, user)) }

  tallies_agree(db, other, user, now) catch _ { never }
  sent = reply_to(() => totals.by_person(user, db, now))
  otherwise = reply_to(() => totals.by_person(user, other, now))
  proof_only(if look_alike(db, other, user.id) { identical(sent, otherwise) })
}

pub fn search_tells_nothing(
  db: State,
  other: State,
  user: User,
  now: Now,
  query: Query,
) -> ProofOnly<Bool> fails nothing {
  claim result

  lists_agree(db, other, user)
  sent = reply_to(() => archive.search(user, db, now, query))
  otherwise = reply_to(() => archive.search(user, other, now, query))
  proof_only(if look_alike(db, other, user.id) { identical(sent, otherwise) })
}

pub fn desks_tell_nothing(
  db: State,
  other: State,
  user: User,
  now: Now,
  zone: Text,
) -> ProofOnly<Bool> fails nothing {
  claim result

  lists_agree(db, other, user)
  sent = reply_to(() => desks.left_behind(user, db, now, zone))
  otherwise = reply_to(() => desks.left_behind(user, other, now, zone))
  proof_only(if look_alike(db, other, user.id) { identical(sent, otherwise) })
}

// ## The steps of those proofs

// A lemma, which is written as code so that the claims on these two lists are known in it.
fn lists_agree(db: State, other: State, user: User) {
  claim if look_alike(db, other, user.id) {
    identical(access.all_ids(db, user), access.all_ids(other, user))
  }

  claim if look_alike(db, other, user.id) {
    identical(access.open_ids(db, user), access.open_ids(other, user))
  }

  (all, other_all) = (access.all_ids(db, user), access.all_ids(other, user))
  (open, other_open) = (access.open_ids(db, user), access.open_ids(other, user))
  proof same_ids_same_list(all, other_all)
  proof same_ids_same_list(open, other_open)
}

pub proof fn same_ids_same_list(these: [Text], those: [Text]) {
  require access.are_ascending(these) and access.are_ascending(those)

  spec are_alike = these.all(id => those.has(id)) and those.all(id => these.has(id))
  claim if are_alike { identical(these, those) }

  if are_alike { same_members_sorted(these, those, (a, b) => a < b) }
}

// A lemma, which is written as code so that the claim on `add_up` is known in it.
fn tallies_agree(db: State, other: State, user: User, now: Moment) {
  claim succeeds
  claim if look_alike(db, other, user.id) and identical(tasks_of(db, user), tasks_of(other, user)) {
    identical(add_up(db, user, now), add_up(other, user, now))
  }

  (tally, others) = (add_up(db, user, now), add_up(other, user, now))
  proof same_rows_same_tally(
    tally,
    others,
    totals.all_expected_rows(db, user, now),
    db,
    other,
    user,
  )
}

proof fn same_rows_same_tally(
  these: Map<Text, Total>,
  those: Map<Text, Total>,
  rows: [Row],
  db: State,
  other: State,
  user: User,
) {
  spec are_alike = look_alike(db, other, user.id)
    and is_tally_of(these, rows, db, user)
    and is_tally_of(those, rows, other, user)
  claim if are_alike { identical(these, those) }

  maps_go_by_entries()
  if are_alike {
    prove identical(these.keys(), those.keys())
    prove every person: Text { these.get(person) == those.get(person) }
    prove every i, entry in these.entry_list() { identical(entry, those.entry_list()[i]) }
    prove identical(these.entry_list(), those.entry_list())
  }
}

// ## Mutations

// Each mutation that names a task, with its arguments.
pub type Request =
  | pass(Seen<Version>, Pass)
  | close(Seen<Version>, Outcome)
  | reopen(Seen<Version>)
  | hand_over(Seen<Version>, Text)
  | take_over(Seen<Version>)
  | replan(Text, Edit<Plan>)

// Someone who tries to change a task that they aren't on is refused, and in the same words whether
// or not it exists.
pub fn outsider_is_refused(
  edit db: State,
  edit tx: Tx,
  user: User,
  request: Request,
) -> ProofOnly<Bool> fails nothing {
  claim result

  spec is_outsider = own_task(db, user.id, task_id(request)) is none
  send(request, user, edit db, edit tx) catch refusal {
    is_plain = refusal is CallError(sent)
      and sent == calls.not_found("There's no such task, or you aren't on it.")
    return proof_only(if is_outsider { is_plain })
  }

  proof_only(not is_outsider)
}

fn send(request: Request, user: User, edit db: State, edit tx: Tx) {
  match request {
    :pass(seen, next) => moves.pass(user, edit db, edit tx, seen, next)
    :close(seen, outcome) => closing.close(user, edit db, edit tx, seen, outcome)
    :reopen(seen) => closing.reopen(user, edit db, edit tx, seen)
    :hand_over(seen, to) => leading.hand_over(user, edit db, edit tx, seen, to)
    :take_over(seen) => leading.take_over(user, edit db, edit tx, seen)
    :replan(id, change) => _ = plans.update(user, edit db, edit tx, id, change)
  }
}

spec fn task_id(request: Request) -> Str {
  match request {
    :pass(seen, _) | :close(seen, _) | :reopen(seen) | :hand_over(seen, _) | :take_over(seen) =>
      seen.value.id
    :replan(id, _) => id
  }
}
