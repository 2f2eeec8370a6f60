// What the server saves, and the rules that it follows. Rows are held in memory, and each change is
// synced to a log on disk before the reply is sent.
import server/members
import server/private_rows { Private }
import server/saved_state
import server/store
import ./model { Task }
import ./names { as_read, is_allowed_name }
import ./roles { Role }
import ./spells { Spells, added_in_last_year, is_honest_change, office, yearly_limit }
import ./task_rules

// A form shows the message that follows each `where`.
pub type UserName = Text
  where not it.is_blank() and it.char_count() <= 100, "Enter a name of up to 100 characters."

// A rule below keeps these apart. With a unique index, the server wouldn't start if an earlier
// release had saved two names that read the same.
pub data NameIndexes { spelling: store.Index<Text> }

pub NameIndexes is store.Indexes<Text, UserName> {
  fn add_keys(edit self, _id: Text, name: UserName) { @spelling.add(as_read(name)) }
}

// Both are by participant. The board only reads `open`, so it doesn't slow down over the years.
pub data TaskIndexes { open: store.Index<Text>, all: store.Index<Text> }

pub TaskIndexes is store.Indexes<Text, Private<Task>> {
  fn add_keys(edit self, _id: Text, row: Private<Task>) {
    claim every person: Text {
      @all.has(person) == ((old @all).has(person) or contents(row).has(person))
    }

    claim every person: Text {
      @open.has(person)
        == ((old @open).has(person) or (contents(row).has(person) and contents(row).is_open()))
    }

    task = row.read_for_index(@all)
    for seat, participant in task.participants {
      invariant every person: Text {
        is_added = model.includes(task.participants[..seat], person)
        @all.has(person) == ((old @all).has(person) or is_added)
          and @open.has(person) == ((old @open).has(person) or (is_added and task.is_open()))
      }

      @all.add(participant.person)
      if task.is_open() { @open.add(participant.person) }
    }
  }
}

pub type State {
  // By user id. Show these to others, and not email addresses.
  pub names: store.Table<Text, UserName, store.InMemory, NameIndexes> = store.Table(),

  // Whether to mail someone when it's their move, by user id. It's yes if they haven't said.
  pub wants_mail: store.Table<Text, Bool> = store.Table(),

  // When each disabled account was disabled, by user id.
  pub departed: store.Table<Text, Moment> = store.Table(),

  // By id. Only access.stet and the rules below can look inside one.
  pub tasks: store.Table<Text, Private<Task>, store.InMemory, TaskIndexes> = store.Table(),

  // Holidays and time away, by id.
  pub spells: Spells = store.Table(),
}

// A task is shared by its participants, so its row is owned by the task itself.
pub fn State.add(edit self, id: Str, take task: Task) { @tasks.insert(id, Private(id, task)) }

// Saves a changed task as its next revision.
pub fn State.save(edit self, id: Str, take task: Task) {
  claim @task(id) is some(saved) and identical(saved, Task { ..old task, revision: saved.revision })
  claim @task(id)?.revision == old task.revision + 1
  claim @tasks.differs_only_at(old @tasks, id)

  task.revision += 1
  @tasks.put(id, Private(id, task))
}

// Only claims can call this.
pub spec fn State.task(self, id: Str) -> Task? { contents(try @tasks.row(id)) }

// The task has this many more turns and events, and no other has changed. The rules below allow no
// change without one of those, so this says that nothing else was done.
pub spec fn State.only_adds(self, before: State, id: Str, turns: Int, events: Int) -> Bool {
  before.task(id) is some(was)
    and @task(id) is some(saved)
    and saved.turns.size == was.turns.size + turns
    and saved.events.size == was.events.size + events
    and @tasks.differs_only_at(before.tasks, id)
}

pub State is store.Tables

pub const database = saved_state.Database<State>.new()

// Users sign in with an email address that they've shown is theirs. Their session is in a cookie.
pub const store_options: saved_state.Options = saved_state.Options {
  members: members.Options {
    token_transport: :cookie,
    names: :confirmed_emails,
    // So that an admin who leaves can be removed by another. Any admin can then demote or disable
    // the rest.
    top_role: Role.admin.rank(),
  },
}

pub State is saved_state.Stored {
  keeps_members = true
  keeps_jobs = true
  staff_role = Role.staff.rank()  // The lowest rank for an export that takes `Staff`.

  // This runs after every change, whichever mutation, job or sign-up made it. If a rule is broken,
  // nothing is saved.
  //
  // Every rule is checked then. A `keeps_rule` is also proved, so no release can have code that
  // breaks it. That's done for all the rules on tasks and time away, which people's days depend on.
  // A `guard_rule` is only checked, and its section says why. The sections can't be functions of
  // their own, since a rule is only proved of every change if it's written here.
  fn rules(before: State, after: State, edit tx: saved_state.Tx) {
    State { names, wants_mail, departed, tasks, spells } = after
    (who, now) = (copy tx.user_id, tx.now)

    // ## Who may change an account
    // These only test who is calling, and no count of days rests on them, so they have no proof.

    only_own_name = names.all_changes(before.names, (member_id, _, _) => member_id == tx.user_id)
    tx.guard_rule(
      "only staff can set someone else's name",
      only_own_name or tx.role >= Role.staff.rank(),
    )

    only_own_mail = wants_mail.all_changes(before.wants_mail, (id, _, _) => id == tx.user_id)
    tx.guard_rule("nobody can turn someone else's mail on or off", only_own_mail)

    nobody_left = departed.all_changes(before.departed, (_, _, _) => false)
    tx.guard_rule("only staff can say who has left", nobody_left or tx.role >= Role.staff.rank())

    // ## What a name may be
    // These go by Unicode's tables, in names.stet, which are tested and not proved.

    are_allowed = names.all_new_values(before.names, name => name, name => is_allowed_name(name))
    tx.guard_rule(
      "a new name has a letter or a digit, and no symbol or invisible character",
      are_allowed,
    )

    are_distinct = names.all_new_values(
      before.names,
      name => name,
      name => names.count_by(it => it.spelling, as_read(name)) == 1,
    )
    tx.guard_rule("nobody is given a name that reads as someone else's", are_distinct)

    // ## Starting and passing a task

    kept_start = tx.keeps_rule(
      "a task begins today, led by whoever started it",
      all_new_tasks(before, after, task => task_rules.is_honest_start(task, who, now)),
    )
    proved require kept_start

    kept_passer = tx.keeps_rule(
      "only the holder or the lead can pass a task",
      all_edits(before, after, (was, task) => task_rules.is_passer_allowed(was, task, who)),
    )
    proved require kept_passer

    kept_pass = tx.keeps_rule(
      "a pass has today's date and its maker's name",
      all_edits(before, after, (was, task) => task_rules.is_honest_pass(was, task, who, now)),
    )
    proved require kept_pass

    kept_past = tx.keeps_rule(
      "a task's past is never rewritten",
      all_edits(before, after, (was, task) => task_rules.keeps_past(was, task)),
    )
    proved require kept_past

    kept_settled = tx.keeps_rule(
      "a pass or a closing saves the holidays and time away before it, and nothing else does",
      all_edits(
        before,
        after,
        (was, task) => task_rules.is_honestly_settled(was, task, before.spells, now),
      ),
    )
    proved require kept_settled

    // ## A task's plan, its closing and its lead

    kept_plan = tx.keeps_rule(
      "only the lead changes the plan, and only while the task is open",
      all_edits(before, after, (was, task) => task_rules.is_planner_allowed(was, task, who)),
    )
    proved require kept_plan

    kept_fair = tx.keeps_rule(
      "no change of plan makes a counted day late or over",
      all_edits(
        before,
        after,
        (was, task) => task_rules.is_fair_plan(was, task, before.spells, now),
      ),
    )
    proved require kept_fair

    kept_closing = tx.keeps_rule(
      "only the lead closes or reopens a task, and no day is lost by it",
      all_edits(before, after, (was, task) => task_rules.is_honest_closing(was, task, who, now)),
    )
    proved require kept_closing

    kept_lead = tx.keeps_rule(
      "only the lead hands over the lead, unless they have left",
      all_edits(
        before,
        after,
        (was, task) => task_rules.is_rightful_lead(was, task, who, before.departed.has(was.lead)),
      ),
    )
    proved require kept_lead

    kept_closed_lead = tx.keeps_rule(
      "a closed task's lead never changes",
      all_edits(before, after, (was, task) => task_rules.keeps_closed_lead(was, task)),
    )
    proved require kept_closed_lead

    // ## Any change to a task

    none_deleted = tasks.all_changes(before.tasks, (_, _, row) => row is not none)
    kept_tasks = tx.keeps_rule("no task is deleted", none_deleted)
    proved require kept_tasks

    kept_recorded = tx.keeps_rule(
      "every change of plan or lead, and every closing, is recorded in the history",
      all_edits(before, after, (was, task) => task_rules.is_all_recorded(was, task)),
    )
    proved require kept_recorded

    kept_record = tx.keeps_rule(
      "the history only says what happened, when, and who did it",
      all_edits(before, after, (was, task) => task_rules.is_honest_record(was, task, who, now)),
    )
    proved require kept_record

    kept_outsiders = tx.keeps_rule(
      "only someone who is on a task can change it",
      all_edits(before, after, (was, _) => was.has(who)),
    )
    proved require kept_outsiders

    kept_revision = tx.keeps_rule(
      "every change outdates the screens that showed the task",
      all_edits(before, after, (was, task) => task.revision > was.revision),
    )
    proved require kept_revision

    // ## Holidays and time away
    // The first has no proof, since a proof doesn't know that no account's id is "office".

    no_holidays = spells.all_changes(before.spells, (_, _, spell) => spell?.whose != office)
    tx.guard_rule("only staff can change the holidays", no_holidays or tx.role >= Role.staff.rank())

    kept_own_spells = tx.keeps_rule(
      "nobody can change someone else's time away",
      spells.all_changes(before.spells, (_, was, spell) => {
        (was?.whose else spell?.whose) is some(whose) and (whose == who or whose == office)
      }),
    )
    proved require kept_own_spells

    kept_spells = tx.keeps_rule(
      "a holiday or time away is only added or removed, and as of now",
      spells.all_changes(before.spells, (_, was, spell) => is_honest_change(was, spell, now)),
    )
    proved require kept_spells

    kept_limit = tx.keeps_rule(
      "nobody adds more than 300 spells in 365 days",
      spells.all_new_values(
        before.spells,
        spell => spell.whose,
        whose => whose == office or added_in_last_year(spells, whose, now) <= yearly_limit,
      ),
    )
    proved require kept_limit
  }
}

fn all_new_tasks(before: State, after: State, is_allowed: fn(Task) -> Bool) -> Bool {
  after.tasks.all_changes(before.tasks, (_, old_row, new_row) => {
    (none, some(row)) = (old_row, new_row) else return true
    is_allowed(contents(row))
  })
}

// Tests each task that was edited, as it was and as it is.
fn all_edits(before: State, after: State, is_allowed: fn(Task, Task) -> Bool) -> Bool {
  after.tasks.all_changes(before.tasks, (_, old_row, new_row) => {
    (some(was), some(row)) = (old_row, new_row) else return true
    is_allowed(contents(was), contents(row))
  })
}

fn contents(row: Private<Task>) -> read Task {
  row.read(private_rows.read_as(row.owner)) else panic("a row's owner can read it")
}
