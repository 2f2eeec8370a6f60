// Who may see and do what. Queries and mutations get their tasks from these functions, and don't
// test the user themselves.
import calls
import server/backend { User }
import server/private_rows { Private }
import ./model { Task }
import ./state { State }

// Returns none unless the user is on the task.
pub fn open(user: User, row: Private<Task>) -> read Task? {
  from row
  claim if result is some(task) {
    any participant in task.participants { participant.id == user.id }
  }

  task = try row.read(private_rows.read_as(row.owner))
  if task.has(user.id) { task } else { none }
}

// Someone who isn't on a task can't tell it from one that doesn't exist.
pub fn task(db: State, user: User, id: Str) -> Task {
  if db.tasks.get(id) is some(row) and open(user, row) is some(found) { return found }
  fail calls.not_found("There's no such task, or you aren't on it.")
}
