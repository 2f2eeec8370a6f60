// Starting a task with a plan: its due date, who takes part, and their allowances.
import calls
import time { Date, DayNumber }
import server/backend { Tx, User }
import ./account
import ./calendar
import ./model { Notes, Participant, Task, Title }
import ./moves { Pass }
import ./state { State }

pub data Plan { title: Title, notes: Notes, due: Date, participants: List<Participant> }

// A strip has a color for each participant, and more than this can't be told apart.
const max_participants = 12

// Whoever starts a task leads it, and its days end at midnight in `zone`. Returns the task's id.
export mutation start(
  _user: User,
  edit db: State,
  edit tx: Tx,
  zone: Text,
  plan: Plan,
  first: Pass,
) -> Text {
  lead = copy tx.user_id
  today = calendar.day_in(zone, tx.now)
    else fail calls.invalid("Your device's time zone isn't one that we know.")
  check_due(plan.due, today)
  check_participants(plan.participants, lead)
  for participant in plan.participants { account.check_is_active(db, tx, participant.id) }

  Plan { title, notes, due, participants } = plan
  turn = moves.begin_turn(db, tx, participants, first, today)
  id = tx.new_id()
  db.add(id, Task { title, notes, lead, zone, due: due.day_number(), participants, turns: [turn] })
  id
}

fn check_due(due: Date, today: DayNumber) {
  if due.day_number() < today {
    fail calls.invalid("That date has already passed.", field: "due")
  }
}

fn check_participants(participants: [Participant], lead: Str) {
  if participants.size > max_participants {
    fail calls.invalid("A task can have up to {max_participants} people on it.")
  }

  if not model.are_distinct(participants) { fail calls.invalid("Someone is listed twice.") }
  if not model.includes(participants, lead) {
    fail calls.invalid("The lead has to be on the task.")
  }
}
