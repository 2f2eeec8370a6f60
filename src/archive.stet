// Every task that someone is on, open or closed, a page at a time.
import text_search
import unicode
import extra/data_table { Query, ServerPage }
import server/backend { Now, User }
import ../share/statuses { Status }
import ./access
import ./account
import ./days
import ./model { Task }
import ./state { State }
import ./summaries { Summary, summarize }

export query search(user: User, db: State, now: Now, query: Query) -> ServerPage<Summary> {
  search_among(access.all_tasks(db, user), db, user, query, now)
}

fn search_among(
  take found: List<(Text, Task)>,
  db: State,
  user: User,
  query: Query,
  now: Moment,
) -> ServerPage<Summary> {
  (words, statuses) = (query.search_words(), query.filter_values("outcome"))
  found.retain(((_, task)) => statuses.is_empty() or statuses.has(status_of(task, now).name))
  found.retain(((_, task)) => words.all(word => mentions(db, task, word)))

  order = query.order("-due")
  match order.field {
    "title" => found.sort_by(((_, task)) => unicode.name_key(task.title))
    "age" => found.sort_by(((_, task)) => days.age(task, task.today(now)))
    else => found.sort_by(((_, task)) => task.due)
  }

  if order.is_descending { found.reverse() }

  page = query.page_of(found)
  rows = page.rows.map(((id, task)) => summarize(db, user, id, task, now))
  ServerPage { rows, total: page.total, query: page.query }
}

fn mentions(db: State, task: Task, word: Str) -> Bool {
  text_search.contains(task.title, word)
    or task.participants.any(
      participant => text_search.contains(account.name_of(db, participant.person), word)
    )
}

fn status_of(task: Task, now: Moment) -> Status {
  status_for(task.closing?.outcome, is_late: days.days_late(task, task.today(now)) > 0)
}

table status_for(outcome: model.Outcome?, is_late: Bool) -> Status {
  none              | false => :on_time
  none              | true  => :late
  some(:finished)   | false => :finished_on_time
  some(:finished)   | true  => :finished_late
  some(:called_off) | _     => :called_off
}
