// Who may see and do what. Queries and mutations get their tasks from these functions, and don't
// test the user themselves.
import calls { Seen }
import server/backend { User }
import server/private_rows { Private }
import ./account
import ./model { Task }
import ./spells { Spell }
import ./state { State }

pub type Action = pass | replan | close | reopen | hand_over | take_over

// Names a task as a screen showed it.
pub data Version { id: Text, revision: Int }

// Says why an action is refused. The first row that matches wins.
table refusal_for(action: Action, is_open: Bool, is_lead: Bool, is_holder: Bool) -> Str? {
  :reopen | true  | _     | _     => "This task is already open."
  :reopen | false | true  | _     => none
  :reopen | false | false | _     => "Only the task's lead can do that."
  _       | false | _     | _     => "This task is closed."
  _       | true  | true  | _     => none
  :pass   | true  | false | true  => none
  :pass   | true  | false | false => "Only the task's holder or its lead can pass it."
  _       | true  | false | _     => "Only the task's lead can do that."
}

fn refusal(db: State, user: User, task: Task, action: Action) -> Str? {
  claim if action is :pass {
    (result is none)
      == (task.closing is none and (user.id == task.lead or task.turns.last()?.holder == user.id))
  }

  if action is :take_over and task.is_open() {
    has_left = db.departed.has(task.lead) and user.id != task.lead
    return if has_left { none } else { "This task still has its lead." }
  }

  refusal_for(action, task.is_open(), user.id == task.lead, user.id == task.last_turn().holder)
}

// The page offers just these, so it never tests who the user is.
pub fn actions(db: State, user: User, task: Task) -> List<Action> {
  Action.all.filter(action => refusal(db, user, task, action) is none)
}

fn permit(db: State, user: User, task: Task, action: Action) {
  if refusal(db, user, task, action) is some(reason) { fail calls.forbidden(reason) }
}

// Returns none unless the user is on the task.
pub fn look_inside(user: User, row: Private<Task>) -> read Task? {
  from row
  claim if result is some(task) {
    any participant in task.participants { participant.person == user.id }
  }

  task = try row.read(private_rows.read_as(row.owner))
  if task.has(user.id) { task } else { none }
}

// These two give ids, so that a list reads one task at a time. Anyone can put the user on a task,
// so theirs may not all fit in a request's memory.
pub fn open_ids(db: State, user: User) -> List<Text> {
  claim are_ascending(result)
  claim every id: Text {
    result.has(id) == (own_task(db, user.id, id) is some(own) and own.closing is none)
  }

  db.tasks.all_with_key(it => it.open, user.id).keys()
}

pub fn all_ids(db: State, user: User) -> List<Text> {
  claim are_ascending(result)
  claim every id: Text { result.has(id) == (own_task(db, user.id, id) is not none) }

  db.tasks.all_with_key(it => it.all, user.id).keys()
}

// Someone who isn't on a task can't tell it from one that doesn't exist.
pub fn task(db: State, user: User, id: Str) -> Task {
  claim succeeds == (own_task(db, user.id, id) is not none)
  claim if succeeds { db.task(id) is some(saved) and identical(saved, result) }
  claim if succeeds {
    any participant in result.participants { participant.person == user.id }
  }

  if db.tasks.get(id) is some(row) and look_inside(user, row) is some(found) { return found }
  fail calls.not_found("There's no such task, or you aren't on it.")
}

pub fn task_to_replan(db: State, user: User, id: Str) -> Task {
  found = task(db, user, id)
  permit(db, user, found, :replan)
  found
}

// Returns the task if it's still as the user saw it, and they may do `action` to it. An outdated
// screen is reported first, since that's why a former holder would be trying.
pub fn task_as_seen(db: State, user: User, seen: Seen<Version>, action: Action) -> Task {
  found = task(db, user, seen.value.id)
  seen.check_unchanged(
    Version { id: seen.value.id, revision: found.revision },
    message: "This task has changed since you saw it, so nothing was done. {whereabouts(db, user, found)}",
  )
  permit(db, user, found, action)
  found
}

fn whereabouts(db: State, user: User, task: Task) -> Text {
  holder = task.last_turn().holder
  if not task.is_open() { return "It's now closed." }
  if holder == user.id { "It's your move." } else { "It's {account.name_of(db, holder)}'s move." }
}

pub fn own_spell(db: State, person: Str, id: Str) -> Spell {
  if db.spells.get(id) is some(spell) and spell.whose == person { return spell }
  fail calls.not_found("There's no such time away, or it isn't yours.")
}

// Staff may remove these, and nobody's time away.
pub fn holiday(db: State, id: Str) -> Spell {
  if db.spells.get(id) is some(spell) and spell.whose == spells.office { return spell }
  fail calls.not_found("There's no such holiday.")
}

// ## For claims

// The saved task with this id, if the person is on it.
pub spec fn own_task(db: State, person: Str, id: Str) -> Task? {
  saved = try db.task(id)
  if any participant in saved.participants { participant.person == person } { saved } else { none }
}

// The saved task, if it hasn't changed since a screen showed this version.
pub spec fn as_shown(db: State, version: Version) -> Task? {
  saved = try db.task(version.id)
  if saved.revision == version.revision { saved } else { none }
}

// So none is there twice.
pub spec fn are_ascending(ids: [Text]) -> Bool {
  every later, id in ids {
    every earlier in 0..later { ids[earlier] < id }
  }
}
