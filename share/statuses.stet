// What the list of all tasks can be filtered by. Each task has just one.
pub table Status   | label: Str {
  on_time          | "Open, on time"
  late             | "Open, late"
  finished_on_time | "Finished on time"
  finished_late    | "Finished late"
  called_off       | "Called off"
}
