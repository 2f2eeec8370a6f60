import ./model { Closing, task_with, turn }

// The figures below are Ann's, Bo's and Cy's, whose allowances are 1, 3 and 2. It's due on day 6.
fn days_each(task: Task, today: Int) -> List<Int> { shares(task, today).map(share => share.days) }

fn finished(task: Task, day: Int) -> Task {
  Task { ..task, closing: Closing { outcome: :finished, day } }
}

test "today isn't counted until it ends" {
  task = task_with([turn("bo", 2)])
  expect age(task, 2) == 0 and days_each(task, 2) == [0, 0, 0]
  expect age(task, 3) == 1 and days_each(task, 3) == [0, 1, 0]
}

test "a day with several passes goes to its last holder" {
  expect days_each(task_with([turn("ann", 0), turn("bo", 1), turn("cy", 1)]), 2) == [1, 0, 1]
}

test "an allowance covers all of someone's turns, and can be used to its last day" {
  task = task_with([turn("bo", 0), turn("cy", 2), turn("bo", 4)])
  expect days_each(task, 6) == [0, 4, 2]
  expect shares(task, 6).map(share => share.days_over) == [0, 1, 0]
}

test "finishing on the due date is on time, and the count then stops" {
  task = finished(task_with([turn("bo", 0)]), 6)
  expect days_late(task, 100) == 0 and days_each(task, 100) == [0, 6, 0]
}

test "a late finish is split by who held it from the end of the due date" {
  task = finished(task_with([turn("bo", 0), turn("cy", 7), turn("ann", 9)]), 9)
  expect days_late(task, 20) == 3
  expect shares(task, 20).map(share => share.late_days) == [0, 1, 2]
}

test "a clock that's set back doesn't undo a turn that has ended" {
  expect days_each(task_with([turn("ann", 0), turn("bo", 4)]), 1) == [4, 0, 0]
}
