// What someone still holds when they go away. Only the tasks that the reader is on are listed or
// counted, since nobody may learn anything about any other.
import time { Date, DayNumber }
import unicode
import server/backend { Now, User }
import ./access
import ./account
import ./calendar
import ./spans { Span, Spans }
import ./spells { Spells }
import ./state { State }

const days_of_notice = 7
const max_shown = 5

// `lead` is a name.
pub data Line { key id: Text, title: Text, lead: Text, due: Date, is_due_before_back: Bool }

// `spell` is the id of the time away that it goes under.
pub data Desk { key spell: Text, count: Int, lines: List<Line>, more: Int }

// `through` is the last day of that spell and of those that join it.
data Leave { person: Text, spell: Text, through: Int }

// All that's kept of a task while they're sorted.
data Held { id: Text, holder: Text, title: Text, lead: Text, due: DayNumber }

// `zone` is that of the user's device.
export query left_behind(user: User, db: State, now: Now, zone: Text) -> List<Desk> {
  today = calendar.on_device(zone, now)
  leaves = db.names.all().keys().filter_map(person => leave_of(db.spells, person, today))
  if leaves.is_empty() { return [] }

  held = access.open_ids(db, user).map(id => held_for(db, user, id))
  leaves.map(leave => desk_for(leave, held)).filter(desk => desk.count > 0)
}

// It's none unless their earliest listed spell has begun, or soon will.
fn leave_of(saved: Spells, person: Str, today: DayNumber) -> Leave? {
  listed = spells.standing(saved, person, today)
  (id, earliest) = try listed.min_by(row => row.1.first)
  if earliest.first - today > days_of_notice { return none }

  away = Spans(listed.map(row => Span { from: row.1.first, until: row.1.last + 1 }))
  through = away.last_in_a_row(earliest.first) else panic("a spell includes its first day")
  Leave { person, spell: id, through }
}

fn held_for(db: State, user: User, id: Str) -> Held {
  task = access.task(db, user, id)
  Held {
    id,
    holder: task.last_turn().holder,
    title: task.title,
    lead: account.name_of(db, task.lead),
    due: task.due,
  }
}

fn desk_for(leave: Leave, held: [Held]) -> Desk {
  var theirs = held.filter(it => it.holder == leave.person)
  theirs.sort_by(it => (it.due, unicode.name_key(it.title)))
  lines = theirs[..min(theirs.size, max_shown)].map(it => Line {
    id: it.id,
    title: it.title,
    lead: it.lead,
    due: Date.from_day_number(it.due),
    is_due_before_back: it.due <= leave.through,
  })

  Desk { spell: leave.spell, count: theirs.size, lines, more: theirs.size - lines.size }
}
