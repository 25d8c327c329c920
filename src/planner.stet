// The library's calls, with the claims on them. change_windows.stet offers them to other
// projects. Times are minutes since the start of 1970 in UTC, and clocks.stet converts them.
import json
import ./changes { Change }
import ./clocks { Minute }
import ./costs
import ./dependencies { reached_by }
import ./objections { Objection }
import ./policies { Ban, Policy, UsedException }
import ./spans { Span, covers }
import ./timetables { Window, offers }

pub type Count = Int where it >= 1

// A system that the policy doesn't have has no freezes either, so every time would seem to suit.
pub data UnknownSystem { name: Text }

pub UnknownSystem is Shown {
  fn text(self) -> Text { "there is no system named {json.quote(@name)}" }
}

pub data RetiredSystem { name: Text }

pub RetiredSystem is Shown {
  fn text(self) -> Text { "system {json.quote(@name)} is retired" }
}

// `short_calendars` names the calendars that lack a year which the search needed, so there may be
// more windows, or longer ones, once it's added.
pub data Search { windows: List<Window>, short_calendars: List<Text> }

pub type Advice =
  | go_ahead(start: Minute)                           // Nothing needs lifting.
  | ask_for(start: Minute, freezes: List<Objection>)  // These are what `check` says of that start.
  | no_help(longest_opening: Span?)                   // No opening is long enough.

// `short_calendars` names the calendars that lack a year which some of the period needs.
pub data Inquiry { advice: Advice, short_calendars: List<Text> }

// Returns the first `count` windows between `from` and `until`. One that runs past either is cut
// short there.
pub fn next_windows(
  policy: Policy,
  change: Change,
  from: Minute,
  until: Minute,
  count: Count,
  change_name: Text?,
) -> Search fails UnknownSystem | RetiredSystem {
  claim succeeds == policy.can_change(change.systems)
  claim if fails UnknownSystem(e) { policy.refuses_as_unknown(change.systems, e.name) }
  claim if fails RetiredSystem(e) { policy.refuses_as_retired(change.systems, e.name) }

  // A start is offered exactly when it suits, unless it comes after `count` other windows.
  claim if succeeds {
    result.windows.size <= count and every start: Int {
      offers(result.windows, start)
        == (from <= start
          and start + change.length() <= until
          and policy.suits(change, start, change_name)
          and not (result.windows.size == count and start > result.windows[count - 1].closes))
    }
  }

  claim if succeeds { timetables.are_windows_for(result.windows, change) }

  check_systems(policy, change)
  timetable = policy.timetable(Span { start: from, end: until }, change_name)
  var windows = timetable.windows(change)
  proof policies.same_starts_suit(policy, timetable, change, change_name)
  if windows.size > count { windows.truncate(count) }

  // The search needed the minute after its last window too, to see that it had closed.
  var searched = Span { start: from, end: until }
  if windows.size == count and windows.last() is some(last) {
    searched.end = min(last.closes + 1, until)
  }

  Search { windows, short_calendars: timetable.short_calendars(change, searched) }
}

// Returns all that's in the way of starting the change at `start`. If that's nothing, it may go
// ahead.
pub fn check(policy: Policy, change: Change, start: Minute, change_name: Text?) -> List<Objection>
    fails UnknownSystem | RetiredSystem {
  claim succeeds == policy.can_change(change.systems)
  claim if fails UnknownSystem(e) { policy.refuses_as_unknown(change.systems, e.name) }
  claim if fails RetiredSystem(e) { policy.refuses_as_retired(change.systems, e.name) }
  claim if succeeds {
    result.is_empty() == policy.suits(change, start, change_name)
  }

  // Every objection is true, and none is left out.
  claim if succeeds {
    every objection in result {
      policy.bears_out(objection, change.systems, start, start + change.length(), change_name)
    }
  }

  claim if succeeds {
    every ban: Ban {
      if start <= ban.minute < start + change.length()
          and policy.reaches(change.systems, ban.system)
          and policy.enforces(ban, change_name) {
        any objection in result {
          objection.cause == ban.cause and covers(objection.minutes, ban.minute)
        }
      }
    }
  }

  check_systems(policy, change)
  needed = change.span_from(start)
  timetable = policy.timetable(needed, change_name)
  proof policies.same_starts_suit(policy, timetable, change, change_name)
  found = objections.find(timetable, change.systems, needed)
  proof policies.objections_are_complete(policy, timetable, change.systems, found, change_name)
  found
}

// Finds the start between `from` and `until` that needs the fewest minutes of freezes lifted.
pub fn ask(
  policy: Policy,
  change: Change,
  from: Minute,
  until: Minute,
  change_name: Text?,
) -> Inquiry fails UnknownSystem | RetiredSystem {
  claim succeeds == policy.can_change(change.systems)
  claim if fails UnknownSystem(e) { policy.refuses_as_unknown(change.systems, e.name) }
  claim if fails RetiredSystem(e) { policy.refuses_as_retired(change.systems, e.name) }
  claim if succeeds {
    match result.advice {
      :go_ahead(start) | :ask_for(start, _) =>
        policy.is_best_start(change, Span { start: from, end: until }, start, change_name)
      :no_help(longest) => policy.has_longest_opening(
        change.systems,
        Span { start: from, end: until },
        longest,
      ) and (longest is not some(span) or span.end - span.start < change.length())
    }
  }

  claim if succeeds and result.advice is :go_ahead(start) {
    policy.suits(change, start, change_name)
  }

  claim if succeeds and result.advice is :ask_for(start, freezes) {
    freezes.size > 0
      and check(policy, change, start, change_name) returns found
      and found == freezes
  }

  check_systems(policy, change)
  period = Span { start: from, end: until }
  timetable = policy.timetable(period, change_name)
  reached = reached_by(timetable.dependencies, change.systems)
  proof policies.same_systems_are_reached(policy, timetable.dependencies, change.systems)
  openings = policy.openings(timetable, reached)
  proof policies.same_minutes_could_clear(policy, timetable, change.systems, reached, change_name)
  frozen = timetable.still_frozen(reached)
  advice: Advice = if costs.cheapest_start(openings, frozen, change.length()) is some(start) {
    proof policies.same_freezes_are_counted(policy, timetable, change.systems, reached, change_name)
    proof policies.cheapest_is_best(policy, change, period, openings, frozen, start, change_name)
    freezes = check(policy, change, start, change_name)
    if freezes.is_empty() { :go_ahead(start) } else { :ask_for(start, freezes) }
  } else {
    longest = spans.longest(openings)
    proof policies.same_stretches_are_open(policy, change.systems, period, openings)
    :no_help(longest)
  }

  Inquiry { advice, short_calendars: timetable.short_calendars(change, period) }
}

// Returns the exceptions that the change uses in each of the times, in the policy's order.
pub fn exceptions_used(
  policy: Policy,
  change: Change,
  times: [Span],
  change_name: Text?,
) -> List<List<UsedException>> fails UnknownSystem | RetiredSystem {
  claim succeeds == policy.can_change(change.systems)
  claim if fails UnknownSystem(e) { policy.refuses_as_unknown(change.systems, e.name) }
  claim if fails RetiredSystem(e) { policy.refuses_as_retired(change.systems, e.name) }
  claim if succeeds {
    result.size == times.size and every at, span in times {
      policy.uses_just(result[at], change.systems, span, change_name)
    }
  }

  check_systems(policy, change)
  policy.exceptions_used(change.systems, times, change_name)
}

// Refuses the first of the change's systems that the policy lacks or has retired.
pub fn check_systems(policy: Policy, change: Change) fails UnknownSystem | RetiredSystem {
  claim succeeds == policy.can_change(change.systems)
  claim if fails UnknownSystem(e) { policy.refuses_as_unknown(change.systems, e.name) }
  claim if fails RetiredSystem(e) { policy.refuses_as_retired(change.systems, e.name) }

  for name in change.systems {
    system = policy.draft.systems.get(name) else fail UnknownSystem { name }
    if system.retired { fail RetiredSystem { name } }
  }
}
