// The days of the week on which a task is worked on.

pub data Weekdays {
  monday: Bool,
  tuesday: Bool,
  wednesday: Bool,
  thursday: Bool,
  friday: Bool,
  saturday: Bool,
  sunday: Bool,
}

pub type Week = Weekdays where it.size() > 0, "Choose at least one working day."

pub const monday_to_friday: Week = Weekdays {
  monday: true,
  tuesday: true,
  wednesday: true,
  thursday: true,
  friday: true,
  saturday: false,
  sunday: false,
}

pub const every_day: Week = Weekdays { ..monday_to_friday, saturday: true, sunday: true }

const names: [Str; 7] = [
  "Monday", "Tuesday", "Wednesday", "Thursday", "Friday", "Saturday", "Sunday",
]

fn Weekdays.from_monday(self) -> [Bool; 7] {
  [@monday, @tuesday, @wednesday, @thursday, @friday, @saturday, @sunday]
}

pub fn Weekdays.size(self) -> Int { @from_monday().count(is_worked => is_worked) }

// Day 0 was a Thursday.
pub fn Weekdays.has(self, day: Int) -> Bool { @from_monday()[(day + 3).floor_mod(7)] }

// How many of the days in `from..until` it has, other than the holidays, which are all different.
pub fn Weekdays.count_working(self, from: Int, until: Int, holidays: [Int]) -> Int {
  require from <= until

  whole_weeks = (until - from) / 7
  var count = whole_weeks * @size()
  for day in from + 7 * whole_weeks..until {
    if @has(day) { count += 1 }
  }

  count - holidays.count(day => from <= day < until and @has(day))
}

// As in "Monday to Friday" or "Monday, Wednesday and Friday".
pub fn Weekdays.describe(self) -> Text {
  if @size() == 7 { return "every day" }

  worked = [0, 1, 2, 3, 4, 5, 6].filter(i => @from_monday()[i])
  [.., last] = worked else return "no day"
  if worked.size == 1 { return names[last] }
  if worked.size > 2 and last - worked[0] == worked.size - 1 {
    return "{names[worked[0]]} to {names[last]}"
  }

  "{worked[..worked.size - 1].map(i => names[i]).join(", ")} and {names[last]}"
}
