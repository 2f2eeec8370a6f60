// One task: whose move it is, and where its days went.
import locale
import ../../src/days { Share }
import ../../src/history
import ../../src/summaries { Summary }
import ./badges { AskBadge, AwayBadge, PassBy, Portrait, Standing }
import ./history_list { HistoryList }
import ./layout { Shell }
import ./lead_buttons { LeadButtons, TakeOverOffer }
import ./pass_form { PassButton }
import ./shares_table { SharesTable }
import ./strip_view { Legend, Strip }
import ./wording

view TaskScreen(id: Text) at "/tasks/{id}" in Shell {
  live summary = await Server.summaries.one(id)
  live entries = await Server.history.of_task(id)

  <title>{@summary.title}</title>
  <main class="flow">
    <header>
      <hgroup>
        <h1>{@summary.title}</h1>
        <p class="row">
          <Standing summary={@summary}/>
          <span>
            "Led by {wording.name_or_you(@summary.lead)} · Due {locale.date(@summary.due)}"
          </span>
        </p>
      </hgroup>
      <LeadButtons summary={@summary}/>
    </header>
    if @summary.actions.has(:take_over) { <TakeOverOffer summary={@summary}/> }
    if @summary.outcome is none { <CurrentMove summary={@summary}/> }
    <div class="sides">
      <Days summary={@summary}/>
      <div class="stack">
        if not @summary.notes.is_blank() {
          <h2>"Notes"</h2>
          <p class="notes written">{@summary.notes}</p>
        }
        <h2>"History"</h2>
        <HistoryList entries={@entries} zone={@summary.zone}/>
      </div>
    </div>
  </main>
}

view CurrentMove(summary: Summary) {
  move = summary.move

  <div class="card move color-{move.holder.color}">
    <Portrait person={move.holder}/>
    <div class="stack">
      <div class="row">
        <h2>
          if move.holder.is_me { "Your move" } else { "{move.holder.name}'s move" }
        </h2>
        <AskBadge ask={move.ask}/>
        if move.holder.has_left { <span class="badge danger">"Account disabled"</span> }
        <AwayBadge text={wording.holder_away(summary)}/>
      </div>
      <p class="need written">{move.need}</p>
      <small class="muted">{wording.origin(move)}</small>
      <PassBy summary={summary}/>
    </div>
    <PassButton summary={summary} is_primary={move.holder.is_me}/>
  </div>
}

view Days(summary: Summary) {
  <div class="card stack days">
    <div class="row"><h2>"Where the days went"</h2><div class="end"><Legend/></div></div>
    <Strip summary={summary} is_large={true}/>
    <Verdict summary={summary}/>
    <SharesTable summary={summary}/>
    <small class="muted">
      "Each day belongs to whoever holds the task at midnight, {summary.zone.replace("_", " ")} time."
      " The working week is {summary.week.describe()}. Days off use no allowance, and days away were only off because their holder was away."
    </small>
  </div>
}

view Verdict(summary: Summary) {
  days_over = summary.parts.sum(part => part.share.days_over)

  <dl class="stats">
    <div>
      <dt>
        if summary.outcome is none { "Age" } else { "It took" }
      </dt>
      <dd>{wording.days(summary.age)}</dd>
      <dd>"Started {locale.date(summary.start)}"</dd>
    </div>
    <div>
      <dt>"Over allowance"</dt>
      <dd class.danger={days_over > 0}>{wording.days(days_over)}</dd>
      <Whose
        counted={split(summary, share => share.days_over)}
        excused={split(summary, share => share.excused_days_over)}
        otherwise="Nobody has gone over"
      />
    </div>
    <div>
      <dt>"Late by"</dt>
      <dd class.danger={summary.days_late > 0}>{wording.days(summary.days_late)}</dd>
      <Whose
        counted={split(summary, share => share.late_days)}
        excused={split(summary, share => share.excused_late_days)}
        otherwise="No days past its due date"
      />
    </div>
  </dl>
}

view Whose(counted: Text?, excused: Text?, otherwise: Str) {
  if counted is some(people) { <dd>{people}</dd> }
  if excused is some(people) { <dd>"Excused: {people}"</dd> }
  if counted is none and excused is none { <dd>{otherwise}</dd> }
}

// Splits a figure by person, most first, as in "Bo 3 · Cy 1". It's none if they're all zero.
fn split(summary: Summary, figure: fn(Share) -> Int) -> Text? {
  parts =
    summary.parts.filter(part => figure(part.share) > 0).sorted_by(part => -figure(part.share))
  if parts.is_empty() { return none }
  parts.map(part => "{part.person.name} {figure(part.share)}").join(" · ")
}
