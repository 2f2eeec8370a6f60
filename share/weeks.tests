import time { Date }

test "a week has just its own days, before 1970 and after" (weekdays: Weekdays, date: Date) {
  Weekdays { monday, tuesday, wednesday, thursday, friday, saturday, sunday } = weekdays
  expect weekdays.has(date.day_number())
    == [monday, tuesday, wednesday, thursday, friday, saturday, sunday][date.weekday() - 1]
}

test "a week is described by its days" {
  expect every_day.describe() == "every day" and monday_to_friday.describe() == "Monday to Friday"
  gapped = Weekdays { ..monday_to_friday, tuesday: false, thursday: false }
  expect gapped.describe() == "Monday, Wednesday and Friday"
  expect Weekdays { ..gapped, monday: false, friday: false }.describe() == "Wednesday"
}

type Near = Int where -30 <= it <= 30

test "working days are counted as if one by one" (
  week: Week,
  ends: (Near, Near),
  days: List<Near>,
) {
  (from, until) = (min(ends.0, ends.1), max(ends.0, ends.1))
  all = List.filled_by(61, i => i - 30)
  holidays = all.filter(day => days.any(it => it == day))
  expect week.count_working(from, until, holidays)
    == all.count(day => from <= day < until and week.has(day) and not holidays.has(day))
}
