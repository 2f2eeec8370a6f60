// Starting a task, and changing its plan: its due date, its working week, who takes part, and their
// allowances.
import calls { Edit }
import time { Date, DayNumber }
import server/backend { Tx, User }
import ../share/weeks { Week }
import ./access
import ./account
import ./calendar
import ./days
import ./days_off { DaysOff }
import ./model { Change, Notes, Participant, Task, Title }
import ./move_mail
import ./moves { Pass }
import ./state { State }
import ./task_rules

pub data Plan {
  title: Title,
  notes: Notes,
  due: Date,
  participants: List<Participant>,
  week: Week = weeks.every_day,
}

// A strip has a color for each participant, and more than this can't be told apart.
const max_participants = 12

// Whoever starts a task leads it, and its days end at midnight in `zone`. Returns the task's id.
export mutation start(
  _user: User,
  edit db: State,
  edit tx: Tx,
  zone: Text,
  plan: Plan,
  first: Pass,
) -> Text {
  claim succeeds == is_valid_start(old tx, zone, plan, first.to)
  claim if succeeds {
    db.task(result) is some(saved)
      and has_plan(saved, plan)
      and saved.zone == zone
      and saved.last_turn().holder == first.to
      and saved.last_turn().ask == first.ask
      and saved.last_turn().need == first.need
      and db.tasks.differs_only_at((old db).tasks, result)
  }

  lead = copy tx.user_id
  today = calendar.on_device(zone, tx.now)
  check_due(plan.due, today)
  check_participants(plan.participants, lead)
  for participant in plan.participants { account.check_is_active(db, tx, participant.person) }

  Plan { title, notes, due, participants, week } = plan
  turn = moves.begin_turn(db, tx, participants, first, today)
  id = tx.new_id()
  move_mail.announce(db, edit tx, id, title, turn)
  db.add(id, Task {
    title,
    notes,
    lead,
    zone,
    due: due.day_number(),
    participants,
    week,
    turns: [turn],
  })

  id
}

export query one(user: User, db: State, id: Text) -> Plan {
  plan_of(access.task_to_replan(db, user, id))
}

export mutation update(
  user: User,
  edit db: State,
  edit tx: Tx,
  id: Text,
  change: Edit<Plan>,
) -> Plan {
  claim succeeds
    == ((old db).task(id) is some(was)
      and was.lead == user.id
      and was.closing is none
      and change.over(plan_of(was)) returns plan
      and is_valid_replan(old tx, was, DaysOff((old db).spells, was), plan))
  claim if succeeds {
    (old db).task(id) is some(was)
      and db.task(id) is some(saved)
      and has_plan(saved, change.over(plan_of(was)))
  }

  claim if succeeds {
    (old db).task(id) is some(was)
      and db.task(id) is some(saved)
      and saved.turns == was.turns
      and saved.lead == was.lead
      and saved.closing is none
      and db.tasks.differs_only_at((old db).tasks, id)
  }

  task = access.task_to_replan(db, user, id)
  plan = change.over(plan_of(task))
  Plan { title, notes, due, participants, week } = plan
  if due.day_number() != task.due { check_due(due, task.today(tx.now)) }
  check_participants(participants, task.lead)
  check_holders_stay(db, task, participants)
  check_cuts(db, task, DaysOff(db.spells, task), participants, task.today(tx.now))
  for participant in participants {
    if not task.has(participant.person) { account.check_is_active(db, tx, participant.person) }
  }

  var replanned = Task { ..task, title, notes, due: due.day_number(), participants, week }
  changes = changes_between(task, replanned)

  // Saving the form as it was, or with its people in another order, mustn't outdate other screens.
  if changes.is_empty() { return plan_of(task) }

  replanned.record(changes, tx.user_id, tx.now)
  db.save(id, replanned)
  plan
}

fn plan_of(task: Task) -> Plan {
  claim has_plan(task, result)

  Task { title, notes, due, participants, week, .. } = task
  Plan { title, notes, due: Date.from_day_number(due), participants, week }
}

pub fn changes_between(was: Task, task: Task) -> List<Change> {
  claim task.title == was.title or result.has(:renamed(was.title))
  claim task.notes == was.notes or result.has(:notes_edited)
  claim task.due == was.due or result.has(:due_moved(was.due, task.due))
  claim task.week == was.week or result.has(:week_changed(was.week, task.week))
  claim task_rules.tell_of_people(result, was.participants, task.participants)
  claim if result.is_empty() { are_same_people(was.participants, task.participants) }
  claim every change in result { task_rules.did_happen(change, was, task) }

  var changes = List<Change>()
  if task.title != was.title { changes.push(:renamed(was.title)) }
  if task.notes != was.notes { changes.push(:notes_edited) }
  if task.due != was.due { changes.push(:due_moved(was.due, task.due)) }
  if task.week != was.week { changes.push(:week_changed(was.week, task.week)) }
  for seat, Participant { person, allowance } in task.participants {
    invariant every done in task.participants[..seat] {
      task_rules.tell_of(changes, was.participants, done)
    }

    match was.participants.first_where(it => it.person == person)?.allowance {
      none => changes.push(:added(person, allowance))
      some(earlier) if earlier != allowance =>
        changes.push(:allowance_changed(person, earlier, allowance))
      some(_) => {}
    }
  }

  changes
    + was.participants.filter(it => not task.has(it.person)).map(it => Change.removed(it.person))
}

// Without one of its holders, a task's days wouldn't add up.
fn check_holders_stay(db: State, task: Task, participants: [Participant]) {
  claim succeeds == task.turns.all(turn => model.includes(participants, turn.holder))

  for turn in task.turns {
    if not model.includes(participants, turn.holder) {
      fail calls.invalid(
        "{account.name_of(db, turn.holder)} has held this task, so has to stay on it."
      )
    }
  }
}

// Otherwise a lead could put someone over for days on which they had kept to their allowance.
fn check_cuts(db: State, task: Task, off: DaysOff, participants: [Participant], today: DayNumber) {
  claim succeeds == participants.all(it => not is_cut_too_far(task, off, it, today))

  shares = days.shares(task, off, today)
  for done, Participant { person, allowance } in participants {
    invariant every it in participants[..done] { not is_cut_too_far(task, off, it, today) }

    seat = task.seat_of(person) else continue
    share = shares[seat]
    if allowance < share.allowance and allowance < share.days_used {
      (name, used) = (account.name_of(db, person), share.days_used.with_noun("day", "days"))
      fail calls.invalid(
        "{name} has already used {used}, so their allowance can't be cut to {allowance}."
      )
    }
  }
}

fn check_due(due: Date, today: DayNumber) {
  if due.day_number() < today {
    fail calls.invalid("That date has already passed.", field: "due")
  }
}

fn check_participants(participants: [Participant], lead: Str) {
  if participants.size > max_participants {
    fail calls.invalid("A task can have up to {max_participants} people on it.")
  }

  if not model.are_distinct(participants) { fail calls.invalid("Someone is listed twice.") }
  if not model.includes(participants, lead) {
    fail calls.invalid("The lead has to be on the task.")
  }
}

// ## For claims

spec fn is_valid_start(tx: Tx, zone: Str, plan: Plan, first_holder: Str) -> Bool {
  calendar.day_in(zone, tx.now) is some(today)
    and today <= plan.due.day_number()
    and is_team(plan.participants, tx.user_id)
    and model.includes(plan.participants, first_holder)
    and plan.participants.all(it => account.is_active(tx, it.person))
}

// A due date that has passed can stay, and so can someone who has since been disabled.
spec fn is_valid_replan(tx: Tx, was: Task, off: DaysOff, plan: Plan) -> Bool {
  (plan.due.day_number() == was.due or was.today(tx.now) <= plan.due.day_number())
    and is_team(plan.participants, was.lead)
    and was.turns.all(turn => model.includes(plan.participants, turn.holder))
    and plan.participants.all(it => was.has(it.person) or account.is_active(tx, it.person))
    and plan.participants.all(it => not is_cut_too_far(was, off, it, was.today(tx.now)))
}

// Their allowance would be lowered, and to less than the days that they've used so far.
spec fn is_cut_too_far(was: Task, off: DaysOff, planned: Participant, today: DayNumber) -> Bool {
  used = days.days_used(was, off, planned.person, days.end_day(was, today))
  planned.allowance < used and any it in was.participants {
    it.person == planned.person and planned.allowance < it.allowance
  }
}

spec fn is_team(participants: [Participant], lead: Str) -> Bool {
  participants.size <= 12
    and model.are_distinct(participants)
    and model.includes(participants, lead)
}

spec fn has_plan(task: Task, plan: Plan) -> Bool {
  task.title == plan.title
    and task.notes == plan.notes
    and task.due == plan.due.day_number()
    and task.week == plan.week
    and are_same_people(task.participants, plan.participants)
}

// With the same allowances, in any order.
spec fn are_same_people(these: [Participant], those: [Participant]) -> Bool {
  these == those or (these.all(it => those.has(it)) and those.all(it => these.has(it)))
}
