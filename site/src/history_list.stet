// A task's story, with the newest entry first.
import locale
import ../../src/history { Entry }
import ./badges { Portrait }
import ./wording

// Times are in the task's `zone`, so that they agree with the days that it counts.
pub view HistoryList(entries: [Entry], zone: Str) {
  <ol class="history">
    for position, entry in entries.reversed() key entries.size - position {
      <li>
        <Portrait person={entry.by}/>
        <div>
          <p class="deed"><strong>{entry.by.name}</strong> " {entry.deed}"</p>
          if entry.need is some(need) { <p class="quote written">{need}</p> }
          <small class="muted">
            {locale.date_time(entry.at, zone: zone)}
            if entry.days is some(days) and entry.holder is some(holder) {
              " · {wording.days(days)} in {holder}'s turn"
            }
          </small>
        </div>
      </li>
    }
  </ol>
}
