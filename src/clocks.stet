// Converts between what clocks show and minutes since the start of 1970 in UTC.
import time
import zone { LocalTime, Zone }
import ./spans { Span }

pub const minutes_per_day = 24 * 60
pub const first_minute = time.min_millis / 60_000
pub const last_minute = time.max_millis / 60_000

// No zone's clocks are this far from UTC. See `zone.OffsetSeconds`.
pub const beyond_any_offset = 8 * minutes_per_day

// A minute in the years 0 to 9999.
pub type Minute = Int where first_minute <= it <= last_minute

// A schedule's ends may be as far from a date as any two dates are from each other.
const longest_reach = last_minute + 1 - first_minute

// So no schedule has a minute outside these.
pub const earliest_local = first_minute - longest_reach
pub const latest_local = last_minute + longest_reach

type LocalMinute = Int where earliest_local <= it <= latest_local

const minutes_in_400_years = 146_097 * minutes_per_day

// A minute as it's written, such as 2027-01-09T22:00Z or 2027-01-09T17:00-05:00.
pub data Instant { minute: Minute }

pub Instant is Shown, FromText {
  misfit = "must be a whole minute with its offset, such as 2027-01-09T22:00Z"

  fn text(self) -> Text { zone.format("%FT%RZ", moment_of(@minute)) }

  fn read(text: Str) -> Instant? {
    moment = try zone.parse_iso8601(text)?.moment()
    minute = minute_rounded_down(moment)
    if moment_of(minute) != moment { return none }
    Instant { minute: try Minute.of(minute) }
  }
}

pub fn moment_of(minute: Int) -> Moment { Moment.from_ms(minute * 60_000) }

// Returns the minute that `moment` is in.
pub fn minute_rounded_down(moment: Moment) -> Int { moment.ms().floor_div(60_000) }

// Returns the first minute that doesn't begin before `moment`.
pub fn minute_rounded_up(moment: Moment) -> Int { moment.micros().ceil_div(60_000_000) }

// How to take a span whose start or end is a time that the clocks show twice, or skip.
pub type Reading =
  | longest
  | shortest
  | as_shown  // This is the shortest, except that a skipped time means the moment of the jump.

// The minute in UTC at which a span of local time starts, and the one at which it ends.
pub spec fn start_of(region: Zone, local: Int, reading: Reading) -> Int {
  claim local - beyond_any_offset < result < local + beyond_any_offset

  (earliest, latest) = could_mean(region, local, reading)
  if reading is :longest { earliest } else { latest }
}

pub spec fn end_of(region: Zone, local: Int, reading: Reading) -> Int {
  claim local - beyond_any_offset < result < local + beyond_any_offset

  (earliest, latest) = could_mean(region, local, reading)
  if reading is :longest { latest } else { earliest }
}

// The earliest and the latest minutes in UTC that a local time could mean.
//
// A spec function needs a value for every input, even a time that no schedule could have, or a zone
// that contradicts itself. `local` is only a placeholder for those, which keeps the claims above
// true. It's never an answer: `to_utc` panics there, since a guess could offer a frozen minute.
spec fn could_mean(region: Zone, local: Int, reading: Reading) -> (Int, Int) {
  if LocalMinute.of(local) is some(minute) and doubt(region, minute, reading) is some(range) {
    (range.earliest, range.latest)
  } else {
    (local, local)
  }
}

// Converts a span of minutes since the zone's clocks showed 1970-01-01 00:00.
pub fn to_utc(region: Zone, local: Span, reading: Reading) -> Span {
  claim result.start == start_of(region, local.start, reading)
  claim result.end == end_of(region, local.end, reading)

  (some(start), some(end)) = (
    doubt(region, local.start, reading),
    doubt(region, local.end, reading),
  ) else panic("the clocks jump between the two readings of a time that they skip")
  match reading {
    :longest => Span { start: start.earliest, end: end.latest }
    :shortest | :as_shown => Span { start: start.latest, end: end.earliest }
  }
}

data Doubt { earliest: Int, latest: Int }

// Returns the range of minutes that a local time could mean. Some old offsets have seconds too.
// It's none only if the zone contradicts itself, by skipping a time without a jump.
fn doubt(region: Zone, local: LocalMinute, reading: Reading) -> Doubt? {
  claim if result is some(range) {
    local - beyond_any_offset < range.earliest < local + beyond_any_offset
      and local - beyond_any_offset < range.latest < local + beyond_any_offset
  }

  shift = cycles_beyond_the_dates(local) * minutes_in_400_years
  (earliest, latest) = match region.to_moment(wall_time(local - shift)) {
    :unique(moment) => (moment, moment)
    :skipped(before, after) if reading is :as_shown => {
      jump = try region.next_change(before)
      if jump > after { return none }
      (jump, jump)
    }
    :ambiguous(first, last) | :skipped(first, last) => (first, last)
  }

  Doubt {
    earliest: minute_rounded_down(earliest) + shift,
    latest: minute_rounded_up(latest) + shift,
  }
}

// Dates and weekdays repeat every 400 years, and so do a zone's first and last rules. So a time
// outside the years 0 to 9999 is read as the one that's this many cycles earlier, inside them.
fn cycles_beyond_the_dates(local: LocalMinute) -> Int {
  if local > last_minute { return (local - last_minute).ceil_div(minutes_in_400_years) }
  if local < first_minute {
    return (local - first_minute).floor_div(minutes_in_400_years)
  }

  0
}

fn wall_time(local: Minute) -> LocalTime {
  shown = moment_of(local)
  LocalTime { date: time.date(shown), time: time.time_of_day(shown) }
}

// At this moment, the zone's clocks show the start of this local minute.
pub spec fn shows(region: Zone, moment: Moment, local: Int) -> Bool {
  moment.micros() + region.offset_at(moment).seconds * 1_000_000 == local * 60_000_000
}

// If the clocks show a time twice, the longest reading of a span that starts or ends then has both
// of those moments, and the others have nothing between them.
pub proof fn readings_allow_for_repeats(region: Zone, local: Minute, moment: Moment) {
  require 0 < time.date(moment_of(local)).year < 9999, shows(region, moment, local)
  claim start_of(region, local, :longest) * 60_000_000 <= moment.micros()
  claim end_of(region, local, :longest) * 60_000_000 >= moment.micros()
  claim start_of(region, local, :shortest) * 60_000_000 >= moment.micros()
  claim end_of(region, local, :shortest) * 60_000_000 <= moment.micros()
  claim start_of(region, local, :as_shown) == start_of(region, local, :shortest)
  claim end_of(region, local, :as_shown) == end_of(region, local, :shortest)
}

pub proof fn time_shown_once_is_exact(
  region: Zone,
  local: Minute,
  minute: Minute,
  reading: Reading,
) {
  require 0 < time.date(moment_of(local)).year < 9999
  require every moment: Moment {
    shows(region, moment, local) == (moment.micros() == minute * 60_000_000)
  }

  claim start_of(region, local, reading) == minute and end_of(region, local, reading) == minute

  prove region.shows(moment_of(minute), wall_time(local))
}
