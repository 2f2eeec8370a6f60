import calls
import time { DayNumber }
import tzdata
import zone { Zone }

// The day on which `moment` falls in a time zone, or none if there's no such zone.
pub fn day_in(zone: Str, moment: Moment) -> DayNumber? { day_at(try tzdata.load(zone), moment) }

// The zone that a saved task was started in.
pub fn known_zone(name: Str) -> Zone {
  tzdata.load(name) else panic("a task is only started in a known zone")
}

// The zone that a user's device says that it's in.
pub fn device_zone(name: Str) -> Zone {
  tzdata.load(name) else fail calls.invalid("Your device's time zone isn't one that we know.")
}

pub fn on_device(zone: Str, moment: Moment) -> DayNumber {
  claim if succeeds { day_in(zone, moment) == result } else { day_in(zone, moment) is none }

  day_at(device_zone(zone), moment)
}

// Loading a zone takes far longer than this, so load it once for several moments.
pub fn day_at(zone: Zone, moment: Moment) -> DayNumber { zone.to_local(moment).date.day_number() }
