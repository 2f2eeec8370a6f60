// A task as one of its participants sees it, with every figure worked out.
import time { Date, DayNumber }
import server/backend { Now, User }
import ../share/asks { Ask }
import ../share/weeks { Week }
import ./access { Action, Version }
import ./days { Share, days_held }
import ./days_off { DaysOff }
import ./faces { Face, face_of, faces_on }
import ./model { Outcome, Participant, Task }
import ./state { State }
import ./strip { Stretch }

// The latest turn. `days` is how many it has had so far, and `pass_by` is the last day on which
// its holder can pass it and keep within their allowance. They have `away_through` if they're away
// today.
pub data Move {
  holder: Face,
  passed_by: Face,
  ask: Ask,
  need: Text,
  days: Int,
  is_reopening: Bool,
  pass_by: Date?,
  away_through: Date?,
}

pub data Part { person: Face, turns: Int, share: Share }
pub data Segment { holder: Face, stretch: Stretch }

// `end` is today, or the day on which the task was closed.
pub data Summary {
  key id: Text,
  version: Version,
  actions: List<Action>,
  title: Text,
  notes: Text,
  lead: Face,
  move: Move,
  outcome: Outcome?,
  zone: Text,
  week: Week,
  start: Date,
  due: Date,
  end: Date,
  age: Int,
  days_late: Int,
  parts: List<Part>,
  segments: List<Segment>,
}

export query one(user: User, db: State, now: Now, id: Text) -> Summary {
  claim succeeds == (access.own_task(db, user.id, id) is not none)
  claim if succeeds {
    db.task(id) is some(saved) and is_summary_of(result, id, saved, DaysOff(db.spells, saved), now)
  }

  task = access.task(db, user, id)
  summarize(db, user, id, task, DaysOff(db.spells, task), now)
}

pub fn summarize(db: State, user: User, id: Str, task: Task, off: DaysOff, now: Moment) -> Summary {
  claim result.id == id
  claim is_summary_of(result, id, task, off, now)

  (today, people, turn) = (task.today(now), faces_on(db, user, task), task.last_turn())
  shares = days.shares(task, off, today)
  holders = shares[task.seat_of(turn.holder) else panic("every holder is a participant")]
  stretches = strip.stretches(task, off, today)
  summary = Summary {
    id,
    version: Version { id, revision: task.revision },
    actions: access.actions(db, user, task),
    title: task.title,
    notes: task.notes,
    lead: among(people, task.lead),
    move: Move {
      holder: among(people, turn.holder),
      passed_by: face_of(db, user, turn.passed_by),
      ask: turn.ask,
      need: turn.need,
      days: days.in_turn(task, task.turns.size - 1, today),
      is_reopening: task.is_reopening(task.turns.size - 1),
      pass_by: days.pass_by(task, off, today, holders).map(day => Date.from_day_number(day)),
      away_through: off.away_through(today).map(day => Date.from_day_number(day)),
    },
    outcome: task.closing?.outcome,
    zone: task.zone,
    week: task.week,
    start: Date.from_day_number(task.first_day()),
    due: Date.from_day_number(task.due),
    end: Date.from_day_number(days.end_day(task, today)),
    age: days.age(task, today),
    days_late: days.days_late(task, today),
    parts: shares.map(share => Part {
      person: among(people, share.person),
      turns: task.turns.count(held => held.holder == share.person),
      share,
    }),
    segments: stretches.map(stretch => Segment { holder: among(people, stretch.holder), stretch }),
  }

  spec end = days.end_day(task, today)
  prove has_standing_of(summary, task) and has_dates_of(summary, task, end)
  prove has_parts_of(summary, task, off, end)
  prove days.is_date_to_pass_by(summary.move.pass_by?.day_number(), task, off, end)
  prove identical(summary.segments.map(it => it.stretch), stretches)
  prove strip.is_strip_of(summary.segments.map(it => it.stretch), task, off, end)
  prove is_summary_of(summary, id, task, off, now) by {
    unfold is_summary_of(summary, id, task, off, now)
  }

  summary
}

fn among(people: [Face], id: Str) -> Face {
  claim result.id == id

  people.first_where(person => person.id == id) else panic("leads and holders are participants")
}

// ## What the page has to be sent

pub spec fn is_summary_of(
  summary: Summary,
  id: Str,
  task: Task,
  off: DaysOff,
  now: Moment,
) -> Bool {
  opaque

  today = task.today(now)
  summary.id == id
    and summary.version == Version { id, revision: task.revision }
    and has_standing_of(summary, task)
    and has_dates_of(summary, task, days.end_day(task, today))
    and has_parts_of(summary, task, off, days.end_day(task, today))
    and days.is_date_to_pass_by(
      summary.move.pass_by?.day_number(),
      task,
      off,
      days.end_day(task, today),
    )
    and strip.is_strip_of(
      summary.segments.map(it => it.stretch),
      task,
      off,
      days.end_day(task, today),
    )
    and summary.segments.all(it => it.holder.id == it.stretch.holder)
}

spec fn has_standing_of(summary: Summary, task: Task) -> Bool {
  (move, turn) = (summary.move, task.last_turn())
  summary.title == task.title
    and summary.notes == task.notes
    and summary.week == task.week
    and summary.lead.id == task.lead
    and summary.outcome == task.closing?.outcome
    and move.holder.id == turn.holder
    and move.passed_by.id == turn.passed_by
    and move.ask == turn.ask
    and move.need == turn.need
}

spec fn has_dates_of(summary: Summary, task: Task, end: DayNumber) -> Bool {
  summary.start == Date.from_day_number(task.turns[0].day)
    and summary.due == Date.from_day_number(task.due)
    and summary.end == Date.from_day_number(end)
    and summary.age == end - task.turns[0].day
    and summary.days_late == max(0, end - task.due)
    and summary.move.days == end - task.last_turn().day
}

spec fn has_parts_of(summary: Summary, task: Task, off: DaysOff, end: DayNumber) -> Bool {
  summary.parts.sum(part => part.share.days) == summary.age
    and summary.parts.sum(part => part.share.late_days) == summary.days_late
    and summary.parts.size == task.participants.size
    and every seat, part in summary.parts {
      Participant { person, allowance } = task.participants[seat]
      part.person.id == person
        and part.turns == task.turns.count(turn => turn.holder == person)
        and part.share.allowance == allowance
        and part.share.days == days_held(task, person, task.turns[0].day, end)
        and part.share.late_days == days_held(task, person, task.due, end)
        and part.share.days_used == days.days_used(task, off, person, end)
        and part.share.days_off == part.share.days - part.share.days_used
        and part.share.days_away == days.days_away(task, off, person, end)
        and part.share.days_over == max(0, part.share.days_used - allowance)
        and part.share.excused_days_over
          == days.excused_days_over(task, off, task.participants[seat], end)
        and part.share.excused_late_days == days.excused_late_days(task, person, end)
    }
}
