// Every task that someone is on, open or closed, a page at a time.
import calls
import text_search
import unicode
import extra/data_table { Query, ServerPage }
import server/backend { Now, User }
import ../share/statuses { Status }
import ./access
import ./account
import ./almanac { Almanac }
import ./days
import ./days_off { DaysOff }
import ./model { Task }
import ./state { State }
import ./summaries { Summary, summarize }

// Each word is looked for in each task, so there has to be a limit.
const max_words = 100

// All that's kept of a matching task while the matches are sorted.
data Match { id: Text, title: Text, age: Int, due: Int }

export query search(user: User, db: State, now: Now, query: Query) -> ServerPage<Summary> {
  claim succeeds == (query.search_words().size <= max_words)

  almanac = Almanac(db, user)
  page = query.page_of(matching_ids(db, user, query, now))
  rows = page.rows.map(id => row_for(db, user, almanac, id, now))
  ServerPage { rows, total: page.total, query: page.query }
}

fn row_for(db: State, user: User, almanac: Almanac, id: Str, now: Moment) -> Summary {
  claim succeeds == (access.own_task(db, user.id, id) is not none)
  claim if succeeds and almanac.is_of(db.spells) {
    db.task(id) is some(saved)
      and identical(result, summarize(db, user, id, saved, DaysOff(db.spells, saved), now))
  }

  task = access.task(db, user, id)
  summarize(db, user, id, task, almanac.days_off(db.spells, task), now)
}

fn matching_ids(db: State, user: User, query: Query, now: Moment) -> List<Text> {
  claim if succeeds {
    every id in result { access.own_task(db, user.id, id) is not none }
  }

  (words, chosen) = (query.search_words(), query.filter_values("outcome"))
  if words.size > max_words { fail calls.invalid("Search for up to {max_words} words.") }

  statuses = Status.all.filter(status => chosen.is_empty() or chosen.has(status.name))
  tried = access.all_ids(db, user)
    .map(id => as_match(db, id, access.task(db, user, id), words, statuses, now))
  in_order(tried.filter_map(it => it), query).map(it => it.id)
}

fn as_match(
  db: State,
  id: Str,
  task: Task,
  words: [Text],
  statuses: [Status],
  now: Moment,
) -> Match? {
  claim if result is some(it) { it.id == id }

  if not statuses.has(status_of(task, now)) { return none }
  if not has_words(text_of(db, task), words) { return none }
  Match { id, title: task.title, age: days.age(task, task.today(now)), due: task.due }
}

// `search_words` has folded the words already.
fn has_words(text: Str, words: [Text]) -> Bool {
  folded = text_search.fold(text)
  words.all(word => folded.contains(word))
}

// What a search looks in.
fn text_of(db: State, task: Task) -> Text {
  var text: Text = copy task.title
  for participant in task.participants { text += " {account.name_of(db, participant.person)}" }
  text
}

fn in_order(take found: List<Match>, query: Query) -> List<Match> {
  claim is_permutation(result, old found)

  order = query.order("-due")
  match order.field {
    "title" => found.sort_by(it => unicode.name_key(it.title))
    "age" => found.sort_by(it => it.age)
    else => found.sort_by(it => it.due)
  }

  if order.is_descending { found.reverse() }
  found
}

fn status_of(task: Task, now: Moment) -> Status {
  status_for(task.closing?.outcome, is_late: days.days_late(task, task.today(now)) > 0)
}

table status_for(outcome: model.Outcome?, is_late: Bool) -> Status {
  none              | false => :on_time
  none              | true  => :late
  some(:finished)   | false => :finished_on_time
  some(:finished)   | true  => :finished_late
  some(:called_off) | _     => :called_off
}
