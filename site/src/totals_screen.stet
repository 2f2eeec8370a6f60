// Where the days go, across the user's tasks.
import fields
import extra/data_table { column }
import ../../share/periods { recent_days }
import ../../src/totals { Total }
import ./badges { Named }
import ./layout { Shell }
import ./shares_table { Excess, OffCount }

data TotalRow {
  id: Text,
  name: Text,
  days: Int,
  days_off: Int,
  days_over: Int,
  late_days: Int,
  holding: Int,
  tasks: Int,
}

TotalRow is fields.Fields

fn TotalRow.new(total: Total) -> TotalRow {
  Total { person, days, days_off, days_over, late_days, holding, tasks, .. } = total
  TotalRow {
    id: person.id,
    name: person.name,
    days,
    days_off,
    days_over,
    late_days,
    holding,
    tasks,
  }
}

view TotalsScreen() at "/days" in Shell {
  live everyone = await Server.totals.by_person()
  live most_days = @everyone.map(total => total.days).max() else 0
  live columns = [
    column("name", "Person"),
    column("days", "Days held"),
    column("days_off", "Days off", numeric: true),
    column("days_over", "Over by", numeric: true),
    column("late_days", "Late days", numeric: true),
    column("holding", "Holding now", numeric: true),
    column("tasks", "Tasks", numeric: true),
  ]
  live rows = @everyone.map(total => TotalRow(total))
  live table = data_table.table(@rows, row => row.id, @columns)

  <title>"Where the days go"</title>
  <main class="flow">
    <hgroup>
      <h1>"Where the days go"</h1>
      <p>"Across your open tasks, and those that were closed in the last {recent_days} days."</p>
    </hgroup>
    <div class="card stack">
      <data_table.Table
        table={@table}
        label="Days by person"
        class="totals"
        empty="There's nothing to add up yet."
      >
        view cell(row, field) {
          total = @everyone.first_where(it => it.person.id == row.id) else return
          match field {
            "name" => <Named person={total.person}/>
            "days" => <Bar total={total} most_days={@most_days}/>
            "days_off" => <OffCount days={row.days_off} away={total.days_away}/>
            "days_over" => <Excess days={row.days_over} excused={total.excused_days_over}/>
            "late_days" => <Excess days={row.late_days} excused={total.excused_late_days}/>
            else => "{@table.cell_text(row, field)}"
          }
        }
      </data_table.Table>
      if @table.page_count > 1 { <data_table.Footer table={@table}/> }
      <small class="muted">
        "Hatched days were over an allowance, and dotted ones were days off, which use none. Days away were only off because that person was away. Late days were held after a due date, even if the task arrived late."
        if @everyone.any(total => total.excused_days_over + total.excused_late_days > 0) {
          " Excused days were over or late until a lead gave more time."
        }
      </small>
    </div>
  </main>
}

view Bar(total: Total, most_days: Int) {
  percent_per_day = 100.0 / F64(max(1, most_days))

  <div class="figure">
    <span>"{total.days}"</span>
    <div class="bar color-{total.person.color}">
      <div style.width="{F64(total.days - total.days_over - total.days_off) * percent_per_day}%"></div>
      <div class="over" style.width="{F64(total.days_over) * percent_per_day}%"></div>
      <div class="off" style.width="{F64(total.days_off) * percent_per_day}%"></div>
    </div>
  </div>
}
