// What a task's lead can do to it, besides passing it.
import calls
import icons { Icon }
import widgets/dialog
import widgets/menus { Menu, MenuItem }
import ../../src/closing
import ../../src/model { Outcome }
import ../../src/summaries { Summary }
import ./wording

pub view LeadButtons(summary: Summary) {
  // Each of these acts on the task as its question described it, and is refused if that has
  // changed.
  action close(outcome: Outcome, verb: Text) {
    skip if running

    // allow(unchecked-edit): The question is worded from this same version.
    (seen, move) = (calls.Seen.of(summary.version), copy summary.move)
    detail = "It's with {wording.name_or_you(move.holder)}, for {move.ask.phrase}. No more days will be counted."
    if await dialog.confirm(
      "{verb} “{summary.title}”?",
      detail: detail,
      accept: "{verb} the task",
    ) {
      await Server.closing.close(seen, outcome)
    }
  }

  action reopen() {
    skip if running

    // allow(unchecked-edit): The question is worded from this same version.
    seen = calls.Seen.of(summary.version)
    detail = "It will be your move, and the days since it was closed will count as yours."
    if await dialog.confirm(
      "Reopen “{summary.title}”?",
      detail: detail,
      accept: "Reopen the task",
    ) {
      await Server.closing.reopen(seen)
    }
  }

  <div class="row lead-buttons">
    if summary.actions.has(:replan) {
      <a class="button" href="/tasks/{summary.id}/plan">
        <Icon name={icons.pencil}/>"Edit the plan"
      </a>
    }
    if summary.actions.has(:reopen) {
      <button on.click={reopen()}><Icon name={icons.rotate_ccw}/>"Reopen"</button>
    }
    if summary.actions.has(:close) {
      <button on.click={close(:finished, "Finish")}><Icon name={icons.flag}/>"Finish"</button>
      <Menu aria-label="More" class="ghost icon">
        view label() { <Icon name={icons.ellipsis}/> }
        <MenuItem on.click={close(:called_off, "Call off")}>"Call it off"</MenuItem>
      </Menu>
    }
  </div>
}
