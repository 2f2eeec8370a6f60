// The button and the dialog that pass a task.
import calls
import form_state
import icons { Icon }
import widgets/dialog
import widgets/toasts
import ../../share/asks { Ask }
import ../../src/moves
import ../../src/summaries { Move, Part, Summary }
import ../../src/time_off
import ./badges { AskIcon, AwayBadge, Named }
import ./wording

pub view PassButton(summary: Summary, is_primary: Bool = false) {
  var is_passing = false

  if summary.actions.has(:pass) {
    <button
      class.primary={is_primary}
      aria-label="Pass {summary.title}"
      on.click={@is_passing = true}
    >
      "Pass" <Icon name={icons.arrow_right}/>
    </button>
  }

  // This stays open if someone else moves the task, so that what was typed isn't snatched away.
  if @is_passing {
    <PassDialog key={summary.id} summary={summary} on.close={@is_passing = false}/>
  }
}

view PassDialog(summary: Summary, on.close) {
  // The dialog shows where the task is, so it's only outdated by a change after it has opened.
  live decision = calls.deciding_on(summary.version)
  live receivers = summary.parts.filter(
    part => part.person.id != summary.move.holder.id and not part.person.has_left
  )

  live away = Server.time_off.away_today(summary.zone)

  // Whom it opens with. After that only its user chooses, even if this person comes back.
  var suggested = first_choice(@receivers, summary.move)
  task forget_suggestion {
    restart on @receivers

    if not @receivers.any(part => part.person.id == @suggested) { @suggested = none }
  }

  // Unlike Cancel, Escape or a click beside the dialog may be a slip.
  fn dismiss() {
    if form_state.is_dirty("pass") {
      is_meant = await dialog.confirm(
        "Discard this pass?",
        accept: "Discard",
        decline: "Keep writing",
        is_destructive: true,
      )
      if not is_meant { return }
    }

    await on.close()
  }

  <dialog.Dialog aria-label="Pass this task" class="roomy" on.close={await dismiss()}>
    <form
      id="pass"
      on.submit={
        await Server.moves.pass(@decision.seen, form)
        toasts.show("The task has been passed.", kind: :success)
        on.close()
      }
    >
      <hgroup>
        <h2>"Pass “{summary.title}”"</h2>
        <p>{wording.whereabouts(summary.move)}</p>
      </hgroup>
      <fieldset name="to" class="receivers">
        <legend>"To"</legend>
        for part in @receivers key part.person.id {
          <Receiver
            part={part}
            away={wording.away(@away, part.person)}
            is_default={part.person.id == @suggested}
          />
        }
        if @receivers.is_empty() {
          <p class="muted">
            "There's nobody else to pass it to. The lead can add someone to the plan."
          </p>
        }
      </fieldset>
      <NeedFields/>
      <footer>
        <button type="button" on.click={on.close()}>"Cancel"</button>
        <button class="primary" disabled={@receivers.is_empty()}>"Pass it"</button>
      </footer>
    </form>
  </dialog.Dialog>
}

fn first_choice(receivers: [Part], move: Move) -> Text? {
  receivers.first_where(it => receivers.size == 1 or it.person.id == move.passed_by.id)?.person.id
}

view Receiver(part: Part, away: Text?, is_default: Bool) {
  <label class="choice">
    <input
      type="radio"
      name="to"
      value={part.person.id}
      checked={is_default}
      required
      aria-label="To {part.person.name}"
      aria-description={away}
    />
    <Named person={part.person}/>
    <AwayBadge text={away}/>
    <small class="end" class.danger={part.share.days_over > 0}>
      {wording.allowance(part.share)}
    </small>
  </label>
}

// What a pass asks for. A new task's form has these too.
pub view NeedFields() {
  <fieldset name="ask" class="asks">
    <legend>"For"</legend>
    for ask in Ask.all {
      <label class="choice">
        <input type="radio" name="ask" value={ask.name} required/>
        <AskIcon ask={ask}/>
        {ask.label}
      </label>
    }
  </fieldset>
  <div>
    <label>
      "What do you need?"
      <textarea
        name="need"
        required
        placeholder="Check the figures on page 2, and tell me if we can sign."
      ></textarea>
    </label>
  </div>
}
