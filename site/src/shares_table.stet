// Each participant's days, against their allowance.
import fields
import extra/data_table { column }
import ../../src/summaries { Summary }
import ./badges { Named }

data ShareRow {
  seat: Int,
  name: Text,
  turns: Int,
  days: Int,
  days_off: Int,
  allowance: Int,
  days_over: Int,
  late_days: Int,
}

ShareRow is fields.Fields

fn share_rows(summary: Summary) -> List<ShareRow> {
  List.filled_by(summary.parts.size, seat => {
    (part, share) = (summary.parts[seat], summary.parts[seat].share)
    ShareRow {
      seat,
      name: part.person.name,
      turns: part.turns,
      days: share.days,
      days_off: share.days_off,
      allowance: share.allowance,
      days_over: share.days_over,
      late_days: share.late_days,
    }
  })
}

pub view SharesTable(summary: Summary) {
  live columns = [
    column("name", "Person", sortable: false),
    column("turns", "Turns", sortable: false),
    column("days", "Held", sortable: false),
    column("days_off", "Off", sortable: false),
    column("allowance", "Allowed", sortable: false),
    column("days_over", "Over", sortable: false),
    column("late_days", "Late", sortable: false),
  ]
  live rows = share_rows(summary)
  live table = data_table.table(@rows, row => "{row.seat}", @columns)

  <data_table.Table table={@table} label="Days by person" class="shares" cards={false}>
    view cell(row, field) {
      part = summary.parts.get(row.seat) else return
      match field {
        "name" => <Named person={part.person}/>
        "days_off" => <OffCount days={row.days_off} away={part.share.days_away}/>
        "days_over" => <Excess days={row.days_over} excused={part.share.excused_days_over}/>
        "late_days" => <Excess days={row.late_days} excused={part.share.excused_late_days}/>
        else => "{@table.cell_text(row, field)}"
      }
    }
  </data_table.Table>
}

// Someone's days off, and how many of those were only off because they were away.
pub view OffCount(days: Int, away: Int) {
  "{days}"
  if away > 0 { <small class="muted">" incl. {away} away"</small> }
}

// A figure that ought to be zero, and the days that a new plan took out of it.
pub view Excess(days: Int, excused: Int) {
  if days > 0 { <strong class="danger">"{days}"</strong> } else { <span class="muted">"0"</span> }
  if excused > 0 { <small class="warning">" plus {excused} excused"</small> }
}
