// Every task that the user is on. The search, the filter and the order are kept in the address.
import fields
import locale
import extra/data_table { DataTable, FilterOption, Query, column }
import ../../share/statuses { Status }
import ../../src/archive
import ../../src/summaries { Summary }
import ./badges { Standing }
import ./layout { Shell }
import ./new_task_screen { NewTaskLink }
import ./strip_view { Strip }
import ./wording

// The server sorts and searches, so the table only has to tell its rows apart.
data TaskRow { id: Text, title: Text }

TaskRow is fields.Fields

view ArchiveScreen(
  edit search: Text = "",
  edit filter: Text = "",
  edit sort: Text = "",
  edit page: Int = 1,
  edit page_size: Int = 25,
) at "/tasks" in Shell {
  live found = await Server.archive.search(Query {
    search: @search,
    filter: @filter,
    sort: @sort,
    page: @page,
    page_size: @page_size,
  })

  live query = Query {
    search: @search,
    filter: @filter,
    sort: @sort,
    page: @page,
    page_size: @page_size,
  }

  live statuses = Status.all.map(status => FilterOption { value: status.name, label: status.label })
  live columns = [
    column("title", "Task"),
    column("segments", "Holders", sortable: false),
    column("age", "Age", numeric: true),
    column("due", "Due"),
    column("outcome", "Status", sortable: false, filter: true, options: @statuses),
  ]
  live rows = @found.rows.map(summary => TaskRow { id: summary.id, title: summary.title })
  live table = data_table.table(
    @rows,
    row => row.id,
    @columns,
    @query,
    default_sort: "-due",
    server_total: @found.total,
    is_loading: @found.query != @query,
    on.query: (@search, @filter, @sort, @page, @page_size) = value.parts(),
  )

  <title>"All tasks"</title>
  <main class="flow">
    <header><h1>"All your tasks"</h1><NewTaskLink/></header>
    <DataTable table={@table} label="Tasks" empty="You aren't on any tasks yet.">
      view cell(row, field) {
        if @found.rows.first_where(it => it.id == row.id) is some(summary) {
          <Cell summary={summary} field={field}/>
        }
      }
    </DataTable>
  </main>
}

view Cell(summary: Summary, field: Str) {
  match field {
    "title" => <div class="title">
      <a href="/tasks/{summary.id}">{summary.title}</a>
      <small class="muted">
        if summary.outcome is none { "With {wording.name_or_you(summary.move.holder)} · " }
        if wording.holder_away(summary) is some(away) { <span class="away">{away}</span> " · " }
        "Led by {wording.name_or_you(summary.lead)}"
      </small>
    </div>
    "segments" => <div class="holders"><Strip summary={summary}/></div>
    "age" => "{wording.days(summary.age)}"
    "due" => "{locale.date(summary.due)}"
    else => <Standing summary={summary}/>
  }
}
