// The small signs that say who has a task, what's asked of them and how it stands.
import avatar { Avatar }
import icons { Icon }
import time
import ../../share/asks { Ask }
import ../../src/faces { Face }
import ../../src/summaries { Summary }
import ./wording

pub view Portrait(person: Face) {
  <Avatar name={person.name} class="face color-{person.color}" aria-hidden="true"/>
}

pub view Named(person: Face) {
  <span class="named"><Portrait person={person}/><span class="name">{person.name}</span></span>
}

pub view AskIcon(ask: Ask) {
  match ask {
    :draft => <Icon name={icons.file_pen_line}/>
    :answer => <Icon name={icons.message_circle}/>
    :review => <Icon name={icons.eye}/>
    :signature => <Icon name={icons.signature}/>
    :next_step => <Icon name={icons.footprints}/>
  }
}

pub view AskBadge(ask: Ask) {
  <span class="badge ask"><AskIcon ask={ask}/>{ask.label}</span>
}

pub view AwayBadge(text: Text?) {
  if text is some(words) { <span class="badge away">{words}</span> }
}

pub view PassBy(summary: Summary) {
  day = summary.move.pass_by else return
  (holder, date) = (summary.move.holder, wording.date(day, summary.end))

  // By itself, a date after the due date would sound like leave to be late.
  caveat = if day > summary.due { ", but {wording.when_due(summary)}" } else { "" }

  <span class="pass-by" class.warning={day == summary.end}>
    if holder.is_me {
      "Pass it by {date} to keep within your allowance{caveat}"
    } else {
      "{holder.name} has to pass it by {date} to keep within their allowance{caveat}"
    }
  </span>
}

pub view Standing(summary: Summary) {
  excused = summary.parts.sum(part => part.share.excused_late_days)

  <span class="standings">
    <ByCurrentPlan summary={summary}/>
    if excused > 0 {
      <span class="badge standing warning">
        "{excused.with_noun("late day", "late days")} excused"
      </span>
    }
  </span>
}

view ByCurrentPlan(summary: Summary) {
  (is_late, late) = (summary.days_late > 0, "{wording.days(summary.days_late)} late")

  match summary.outcome {
    some(:called_off) => <span class="badge standing">"Called off"</span>
    some(:finished) if is_late => <span class="badge standing warning">"Finished {late}"</span>
    some(:finished) => <span class="badge standing success">"Finished on time"</span>
    none if is_late => <span class="badge standing danger">{late}</span>
    none => match time.days_between(summary.end, summary.due) {
      0 => <span class="badge standing warning">"Due today"</span>
      1 => <span class="badge standing warning">"Due tomorrow"</span>
      left => <span class="badge standing">"Due in {wording.days(left)}"</span>
    }
  }
}
