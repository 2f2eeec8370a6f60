// What someone holds now, and what they're waiting to get back.
import server/backend { Now, User }
import ./access
import ./state { State }
import ./summaries { Summary, summarize }

// Each of the user's open tasks is in just one of these, with the earliest due date first.
pub data Board {
  holding: List<Summary> = [],
  waiting: List<Summary> = [],
  upcoming: List<Summary> = [],
}

export query mine(user: User, db: State, now: Now) -> Board {
  var board = Board {}
  for (id, task) in access.open_tasks(db, user).sorted_by(((_, task)) => task.due) {
    summary = summarize(db, user, id, task, now)
    if task.last_turn().holder == user.id {
      board.holding.push(summary)
    } else if task.lead == user.id or task.was_held_by(user.id) {
      board.waiting.push(summary)
    } else {
      board.upcoming.push(summary)
    }
  }

  board
}

export query holding_count(user: User, db: State) -> Int {
  access.open_tasks(db, user).count(((_, task)) => task.last_turn().holder == user.id)
}
