import time { DayNumber }
import tzdata

// The day on which `moment` falls in a time zone, or none if there's no such zone.
pub fn day_in(zone: Str, moment: Moment) -> DayNumber? {
  (try tzdata.load(zone)).to_local(moment).date.day_number()
}
