// A closed task counts toward people's totals for this many days.
pub const recent_days = 90
