import tzdata
import ./helpers { at, between }

fn named(name: Str) -> Zone { tzdata.load(name) else panic("no such zone") }

test "an instant needs an offset and a whole minute" {
  expect Instant.read("1970-01-01T00:01Z") == Instant { minute: 1 }
  expect Instant.read("1969-12-31T18:59:00-05:00") == Instant { minute: -1 }
  expect Instant.read(each("2027-01-09T22:00", "2027-01-09", "2027-01-09T22:00:01Z", "")) is none
  expect Instant.read("2027-01-09T22:00:00.000001Z") is none
}

test "an instant reads back" (instant: Instant) { expect Instant.read("{instant}") == instant }

test "a time that's shown twice is read both ways" {
  local = between("2027-10-30 22:00", "2027-10-31 01:30")
  london = named("Europe/London")
  expect to_utc(london, local, :shortest) == between("2027-10-30 21:00", "2027-10-31 00:30")
  expect to_utc(london, local, :longest) == between("2027-10-30 21:00", "2027-10-31 01:30")
}

test "a span that the clocks skip isn't lost by the longest reading" {
  local = between("2027-03-14 02:15", "2027-03-14 02:45")
  expect to_utc(named("America/New_York"), local, :longest)
    == between("2027-03-14 06:15", "2027-03-14 07:45")
}

test "as it's shown, a span starts or ends at the jump over a time that the clocks skip" {
  (new_york, jump) = (named("America/New_York"), at("2027-03-14 07:00"))
  skipped = at("2027-03-14 {each("02:00", "02:01", "02:59")}")
  expect to_utc(new_york, Span { start: skipped - 120, end: skipped }, :as_shown).end == jump
  expect to_utc(new_york, Span { start: skipped, end: skipped + 120 }, :as_shown).start == jump
}

test "a time outside the years 0 to 9999 has the offset that the zone's rules would give it" {
  (new_york, summer) = (named("America/New_York"), last_minute + 180 * minutes_per_day)
  expect to_utc(new_york, Span { start: last_minute + 1, end: summer }, each(Reading.all))
    == Span { start: last_minute + 1 + 5 * 60, end: summer + 4 * 60 }

  furthest = Span { start: first_minute - longest_reach, end: last_minute + longest_reach }
  expect to_utc(named("Etc/GMT-5"), furthest, :longest)
    == Span { start: furthest.start - 5 * 60, end: furthest.end - 5 * 60 }
}

test "every zone can convert the times at and just past the ends of those years" {
  for name in tzdata.names() {
    for last_inside in [first_minute, last_minute] {
      found = to_utc(named(name), Span { start: last_inside - 1, end: last_inside + 1 }, :longest)
      expect 2 <= found.end - found.start <= 3  // An offset with seconds adds a minute.
    }
  }
}

// This has the jumps of a whole day, and those that aren't on a whole minute.
test "the jump is found for each time that any zone has skipped, or will by 2040" {
  var jumps = 0
  for name in tzdata.names() {
    region = named(name)
    var moment = moment_of(at("0001-01-01 00:00"))
    while region.next_change(moment) is some(jump) and jump < moment_of(at("2040-01-01 00:00")) {
      from = minute_rounded_up(jump + Duration.from_seconds(region.offset_at(moment).seconds))
      to = minute_rounded_up(jump + Duration.from_seconds(region.offset_at(jump).seconds))
      if from < to {
        expect to_utc(region, Span { start: from, end: to - 1 }, :as_shown)
          == Span { start: minute_rounded_up(jump), end: minute_rounded_down(jump) }
        expect to_utc(region, Span { start: to - 1, end: from }, :as_shown)
          == Span { start: minute_rounded_up(jump), end: minute_rounded_down(jump) }
        jumps += 1
      }

      moment = jump
    }
  }

  expect jumps > 10_000
}

fn shown_at(region: Zone, minute: Int) -> Int {
  minute + region.offset_at(moment_of(minute)).seconds / 60
}

// `shown` has the minutes in UTC to try, each with the local time that the clocks show then.
fn expect_safe_readings(region: Zone, local: Span, shown: [(Int, Int)]) {
  longest = to_utc(region, local, :longest)
  shortest = to_utc(region, local, :shortest)
  as_shown = to_utc(region, local, :as_shown)
  for (minute, on_the_clock) in shown {
    if local.start <= on_the_clock < local.end {
      expect longest.start <= minute < longest.end
    } else {
      expect not shortest.start <= minute < shortest.end
      expect not as_shown.start <= minute < as_shown.end
    }
  }
}

// Clocks that change by an hour, by half an hour, at midnight and by a whole day.
test "the longest reading has each minute that the clocks show in a span, and the others no other" {
  (name, day) = each(
    ("Europe/London", "2027-03-28"),
    ("Europe/London", "2027-10-31"),
    ("Australia/Lord_Howe", "2027-04-04"),
    ("America/Santiago", "2027-04-04"),
    ("America/Santiago", "2027-09-05"),
    ("Pacific/Apia", "2011-12-30"),
  )
  region = named(name)
  midnight = at("{day} 00:00")
  minutes = List.filled_by(240, n => midnight - 1800 + 15 * n)
  shown = minutes.map(minute => (minute, shown_at(region, minute)))
  for start in midnight - 120..midnight + 240 by 30 {
    for end in start + 30..midnight + 270 by 30 {
      expect_safe_readings(region, Span { start, end }, shown)
    }
  }
}

// Tries the spans whose ends are at or next to the times that the clocks jump from and to.
fn expect_safe_around(region: Zone, change: Int) {
  (from, to) = (shown_at(region, change - 1) + 1, shown_at(region, change))
  edges = [from - 1, from, from + 1, (from + to) / 2, to - 1, to, to + 1]
  minutes = List.filled_by(300, n => change - 150 + n)
  shown = minutes.map(minute => (minute, shown_at(region, minute)))
  for start in edges {
    for end in edges.filter(edge => edge > start) {
      expect_safe_readings(region, Span { start, end }, shown)
    }
  }
}

test "the same holds to the minute in every zone, at each of its next four clock changes" {
  var changes = 0
  for name in tzdata.names() {
    region = named(name)
    var moment = moment_of(at("2027-01-01 00:00"))
    for _ in 0..4 {
      moment = region.next_change(moment) else break
      expect_safe_around(region, minute_rounded_down(moment))
      changes += 1
    }
  }

  expect changes > 500
}
