// What a task's lead can do to it, besides passing it.
import calls { Seen }
import icons { Icon }
import widgets/dialog
import widgets/menus { Menu, MenuItem }
import ../../src/access { Version }
import ../../src/closing
import ../../src/faces { Face }
import ../../src/leading
import ../../src/model { Outcome }
import ../../src/summaries { Summary }
import ./wording

pub view LeadButtons(summary: Summary) {
  // Gives the task as it was when the question was put, or none if the answer is no.
  fn confirm(question: Str, detail: Str, accept: Str) -> Seen<Version>? {
    // allow(unchecked-edit): The question is worded from this same version.
    seen = Seen.of(summary.version)
    if await dialog.confirm(question, detail: detail, accept: accept) { seen } else { none }
  }

  fn close(outcome: Outcome, verb: Str) {
    detail = "{wording.whereabouts(summary.move)} No more days will be counted."
    seen = await confirm("{verb} “{summary.title}”?", detail, "{verb} the task") else return
    await Server.closing.close(seen, outcome)
  }

  fn reopen() {
    detail = "It will be your move, and the days since it was closed will count as yours."
    seen = await confirm("Reopen “{summary.title}”?", detail, "Reopen the task") else return
    await Server.closing.reopen(seen)
  }

  fn hand_over(heir: Face) {
    detail = "You'll stay on the task, but only they will be able to change its plan or close it."
    seen = await confirm("Make {heir.name} the lead?", detail, "Hand over") else return
    await Server.leading.hand_over(seen, heir.id)
  }

  <div class="row lead-buttons">
    if summary.actions.has(:replan) {
      <a class="button" href="/tasks/{summary.id}/plan">
        <Icon name={icons.pencil}/>"Edit the plan"
      </a>
    }
    if summary.actions.has(:reopen) {
      <button on.click={await reopen()}><Icon name={icons.rotate_ccw}/>"Reopen"</button>
    }
    if summary.actions.has(:close) {
      <button on.click={await close(:finished, "Finish")}><Icon name={icons.flag}/>"Finish"</button>
      <Menu aria-label="More" class="icon">
        view label() { <Icon name={icons.ellipsis}/> }
        for heir in summary.parts.map(part => part.person) if not heir.is_me and not heir.has_left {
          <MenuItem on.click={await hand_over(heir)}>"Make {heir.name} the lead"</MenuItem>
        }
        <MenuItem on.click={await close(:called_off, "Call off")}>"Call it off"</MenuItem>
      </Menu>
    }
  </div>
}

pub view TakeOverOffer(summary: Summary) {
  live decision = calls.deciding_on(summary.version)

  <div class="alert warning row">
    "{summary.lead.name} leads this task, but their account has been disabled."
    <button class="end" on.click={await Server.leading.take_over(@decision.seen)}>
      "Take over as lead"
    </button>
  </div>
}
