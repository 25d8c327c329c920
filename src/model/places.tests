// Where and when the generated banks are.
import time { Date }
import ../calendars { Weekday }
import ../policies { Name }

// Minutes and days are counted from 1970. The search covers twelve days around a month's end.
pub const first_day = Date { year: 2027, month: 3, day: 25 }.day_number()
pub const first_minute = first_day * 1440
pub const searched_minutes = 12 * 1440
pub const last_minute = first_minute + searched_minutes
pub const first_local = first_minute - 1440  // No place is a day away from UTC.

// Most of these clocks change during the search, at `changes_at` in UTC. They go forward and back,
// by an hour or half of one, and from or to a midnight. The offsets before and after are in
// minutes.
pub table Place | zone: Str             | before: Int | after: Int | changes_at: Str    | weekend: [Weekday; 2] {
  kathmandu     | "Asia/Kathmandu"      | 345         | 345        | "2027-01-01 00:00" | [:sat, :sun]
  riyadh        | "Asia/Riyadh"         | 180         | 180        | "2027-01-01 00:00" | [:fri, :sat]
  hawaii        | "Pacific/Honolulu"    | -600        | -600       | "2027-01-01 00:00" | [:sat, :sun]
  london        | "Europe/London"       | 0           | 60         | "2027-03-28 01:00" | [:sat, :sun]
  beirut        | "Asia/Beirut"         | 120         | 180        | "2027-03-27 22:00" | [:fri, :sat]
  nuuk          | "America/Nuuk"        | -120        | -60        | "2027-03-28 01:00" | [:sat, :sun]
  santiago      | "America/Santiago"    | -180        | -240       | "2027-04-04 03:00" | [:sat, :sun]
  lord_howe     | "Australia/Lord_Howe" | 660         | 630        | "2027-04-03 15:00" | [:sat, :sun]
}

pub fn Place.change_minute(self) -> Int {
  moment = time.parse("{@changes_at.replace(" ", "T")}:00Z") else panic("not a time")
  moment.seconds() / 60
}

// A place has one calendar under its own name, and may have a second.
pub fn second_calendar(place: Place) -> Name { "{place.name}-2" }

pub fn place_of(calendar: Str) -> Place {
  Place.from_name(calendar.trim_suffix("-2")) else panic("calendars are named for places")
}
