// The phrases that several screens use.
import locale
import time { Date }
import ../../src/days { Share }
import ../../src/faces { Face }
import ../../src/summaries { Move, Summary }
import ../../src/time_off { WhoIsAway }

pub fn days(count: Int) -> Text { count.with_noun("day", "days") }

// The year is left out if it's the same as that of `near`.
pub fn date(day: Date, near: Date) -> Text {
  locale.date(day, if day.year == near.year { :month_and_day } else { :medium })
}

// For the middle of a sentence.
pub fn name_or_you(person: Face) -> Text {
  if person.is_me { "you" } else { person.name }
}

// Where a move came from, as in "From Ann, 2 days ago".
pub fn origin(move: Move) -> Text {
  when: Text = match move.days {
    0 => "today"
    1 => "yesterday"
    else => "{days(move.days)} ago"
  }

  if move.is_reopening { return "Reopened, after being closed {when}" }
  if move.passed_by.id == move.holder.id { return "Picked up {when}" }
  "From {name_or_you(move.passed_by)}, {when}"
}

pub fn allowance(share: Share) -> Text {
  if share.days_over > 0 { return "{days(share.days_over)} over allowance" }
  "{share.days_used} of {days(share.allowance)} used"
}

pub fn when_due(summary: Summary) -> Text {
  due = date(summary.due, summary.end)
  if summary.days_late > 0 { "it was due on {due}" } else { "it's due on {due}" }
}

fn away_through(last: Date, today: Date) -> Text { "Away through {date(last, today)}" }

// These two are none unless the person is away today.
pub fn holder_away(summary: Summary) -> Text? {
  away_through(try summary.move.away_through, summary.end)
}

pub fn away(who: WhoIsAway?, person: Face) -> Text? {
  WhoIsAway { today, people } = try who
  away_through((try people.first_where(it => it.person == person.id)).through, today)
}

pub fn whereabouts(move: Move) -> Text {
  "It's with {name_or_you(move.holder)}, for {move.ask.phrase}."
}
