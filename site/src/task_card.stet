// An open task, as the board shows it.
import ../../src/summaries { Summary }
import ./badges { AskBadge, PassBy, Standing }
import ./pass_form { PassButton }
import ./strip_view { Strip }
import ./wording

pub view TaskCard(summary: Summary) {
  move = summary.move

  <article class="card stack" class.mine={move.holder.is_me}>
    <div class="heading">
      <h3><a href="/tasks/{summary.id}">{summary.title}</a></h3>
      <Standing summary={summary}/>
    </div>
    <p class="need"><AskBadge ask={move.ask}/> " {move.need}"</p>
    <Strip summary={summary}/>
    <div class="foot">
      <div>
        <p class="whose">
          if not move.holder.is_me { <strong>"{move.holder.name}'s move"</strong> " · " }
          if move.holder.has_left { <span class="danger">"Account disabled"</span> " · " }
          if wording.holder_away(summary) is some(away) { <span class="away">{away}</span> " · " }
          {wording.origin(move)}
        </p>
        <Allowances summary={summary}/>
        <PassBy summary={summary}/>
      </div>
      if move.holder.is_me { <PassButton summary={summary}/> }
    </div>
  </article>
}

// How the holder's allowance stands, and anyone else's that has been overrun.
view Allowances(summary: Summary) {
  <p class="allowances">
    for part in summary.parts
        if part.person.id == summary.move.holder.id or part.share.days_over > 0
        key part.person.id {
      <span class.danger={part.share.days_over > 0}>
        if part.person.is_me { "You" } else { {part.person.name} }
        ": {wording.allowance(part.share)}"
      </span>
    }
  </p>
}
