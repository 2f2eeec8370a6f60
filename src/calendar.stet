import time { DayNumber }
import tzdata
import zone { Zone }

// The day on which `moment` falls in a time zone, or none if there's no such zone.
pub fn day_in(zone: Str, moment: Moment) -> DayNumber? { day_at(try tzdata.load(zone), moment) }

// Loading a zone takes far longer than this, so load it once for several moments.
pub fn day_at(zone: Zone, moment: Moment) -> DayNumber { zone.to_local(moment).date.day_number() }
