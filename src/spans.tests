type Day = Int where 0 <= it <= 20

test "spans in any order, even empty ones, are joined where they touch" (ends: List<(Day, Day)>) {
  joined = Spans(ends.map(((from, until)) => Span { from, until }))
  is_in = List.filled_by(22, day => ends.any(((from, until)) => from <= day < until))
  for day in 0..21 {
    in_a_row = is_in[day..].find(false) else never
    expect joined.last_in_a_row(day) == if in_a_row > 0 { some(day + in_a_row - 1) } else { none }
  }
}
