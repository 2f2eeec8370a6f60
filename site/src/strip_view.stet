// Draws a task's holders along a line of days, from its start to its due date or its end.
import time { Date }
import ../../src/summaries { Segment, Summary }
import ./badges { Portrait }
import ./wording

// Both are numbers of days from the strip's start.
data Scale { due: Int, length: Int }

// A due date that's far away is drawn nearer, so that it doesn't squeeze the turns into a sliver.
fn Scale.new(summary: Summary) -> Scale {
  due = min(time.days_between(summary.start, summary.due), max(30, 3 * summary.age))
  Scale { due, length: max(1, max(due, summary.age)) }
}

fn Scale.percent(self, days: Int) -> F64 { 100.0 * F64(days) / F64(@length) }

pub view Strip(summary: Summary, is_large: Bool = false) {
  scale = Scale(summary)
  (due, end) = (scale.percent(scale.due), scale.percent(summary.age))

  <div class="strip" class.large={is_large}>
    if is_large {
      <div class="labels">
        <Label percent={due} text="Due {wording.date(summary.due, summary.end)}"/>
      </div>
    }
    <div
      class="track"
      class.dense={summary.segments.size > 24}
      role="img"
      aria-label={describe_all(summary)}
    >
      for segment in summary.segments key segment.stretch.first_day {
        <div
          class="segment color-{segment.holder.color}"
          class.over={segment.stretch.mark is :over}
          class.off={segment.stretch.mark is :off}
          style.width="{scale.percent(segment.stretch.days)}%"
          data-initial={segment.holder.name.trim().first_chars(1)}
          data-tip={describe(segment, summary.end)}
        >
          <span>{caption(segment)}</span>
        </div>
      }
      if summary.days_late > 0 { <div class="late-days" style.left="{due}%"></div> }
      <div class="due-line" style.left="{due}%"></div>
      if summary.outcome is none {
        <div class="token" style.left="{end}%"><Portrait person={summary.move.holder}/></div>
      }
    </div>
    if is_large { <EndLabels summary={summary} end={end}/> }
  </div>
}

view EndLabels(summary: Summary, end: F64) {
  <div class="labels">
    // Any closer, and the two would overlap on a phone.
    if end >= 35.0 {
      <Label percent={0.0} text={wording.date(summary.start, summary.end)}/>
    }
    if summary.outcome is none {
      <Label percent={end} text="Today"/>
    } else {
      <Label percent={end} text={wording.date(summary.end, summary.end)}/>
    }
  </div>
}

// A label slides from starting at its point to ending at it, so it never leaves the strip.
view Label(percent: F64, text: Str) {
  <span style.left="{percent}%" style.translate="{-percent}%">{text}</span>
}

pub view Legend() {
  <ul class="legend">
    <li><i class="over"></i>"Over allowance"</li>
    <li><i class="off"></i>"Days off"</li>
    <li><i class="due-key"></i>"Due date"</li>
    <li><i class="late-key"></i>"Late days"</li>
  </ul>
}

fn caption(segment: Segment) -> Text {
  match segment.stretch.mark {
    :within => "{segment.holder.name.trim().cut(' ').0} {segment.stretch.days}"
    :over => "+{segment.stretch.days}"
    :off => "{segment.stretch.days} off"
  }
}

fn describe(segment: Segment, near: Date) -> Text {
  Segment { holder, stretch } = segment
  since = wording.date(Date.from_day_number(stretch.first_day), near)
  kind = match stretch.mark {
    :within => ""
    :over => " over allowance"
    :off => " off"
  }

  "{holder.name}: {wording.days(stretch.days)}{kind} from {since}"
}

fn describe_all(summary: Summary) -> Text {
  if summary.segments.is_empty() { return "No days have been counted." }
  summary.segments.map(segment => describe(segment, summary.end)).join(". ")
}
