import time { Date }

test "a week has just its own days, before 1970 and after" (weekdays: Weekdays, date: Date) {
  Weekdays { monday, tuesday, wednesday, thursday, friday, saturday, sunday } = weekdays
  expect weekdays.has(date.day_number())
    == [monday, tuesday, wednesday, thursday, friday, saturday, sunday][date.weekday() - 1]
}

test "a week is described by its days" {
  expect every_day.describe() == "every day" and monday_to_friday.describe() == "Monday to Friday"
  gapped = Weekdays { ..monday_to_friday, tuesday: false, thursday: false }
  expect gapped.describe() == "Monday, Wednesday and Friday"
  expect Weekdays { ..gapped, monday: false, friday: false }.describe() == "Wednesday"
}
