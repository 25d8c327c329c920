// Converts between what clocks show and minutes since the start of 1970 in UTC.
import time
import zone { LocalTime, Zone }
import ./spans { Span }

pub const minutes_per_day = 24 * 60
pub const last_minute = time.max_millis / 60_000

// A minute in the years 0 to 9999.
pub type Minute = Int where time.min_millis / 60_000 <= it <= last_minute

// A minute as it's written, such as 2027-01-09T22:00Z or 2027-01-09T17:00-05:00.
pub data Instant { minute: Minute }

pub Instant is Shown, FromText {
  misfit = "must be a whole minute with its offset, such as 2027-01-09T22:00Z"

  fn text(self) -> Text { zone.format("%FT%RZ", moment_of(@minute)) }

  fn read(text: Str) -> Instant? {
    moment = try zone.parse_iso8601(text)?.moment()
    minute = minute_of(moment)
    if moment_of(minute) != moment { return none }
    Instant { minute: try Minute.of(minute) }
  }
}

pub fn moment_of(minute: Int) -> Moment { Moment.from_ms(minute * 60_000) }

// Returns the minute that `moment` is in.
pub fn minute_of(moment: Moment) -> Int { moment.ms().floor_div(60_000) }

// Returns the first minute that doesn't begin before `moment`.
pub fn minute_from(moment: Moment) -> Int { moment.micros().ceil_div(60_000_000) }

// How to take a span whose start or end is a time that the clocks show twice, or skip.
pub type Reading = longest | shortest

// Converts a span of minutes since the zone's clocks showed 1970-01-01 00:00.
pub fn to_utc(region: Zone, local: Span, reading: Reading) -> Span {
  (start, end) = (doubt(region, local.start), doubt(region, local.end))
  match reading {
    :longest => Span { start: start.earliest, end: end.latest }
    :shortest => Span { start: start.latest, end: end.earliest }
  }
}

data Doubt { earliest: Int, latest: Int }

// Returns the range of minutes that a local time could mean. Some old offsets have seconds too.
fn doubt(region: Zone, local: Int) -> Doubt {
  shown = moment_of(local)
  wall = LocalTime { date: time.date(shown), time: time.time_of_day(shown) }
  (earliest, latest) = match region.to_moment(wall) {
    :unique(moment) => (moment, moment)
    :ambiguous(first, last) | :skipped(first, last) => (first, last)
  }

  Doubt { earliest: minute_of(earliest), latest: minute_from(latest) }
}
