// Finds when a change and its rollback fit between freezes. Read a `Policy`, and then call
// `next_windows`, `check` or `ask` with a `Change`.
//
//     policy = Policy.parse(source)
//     change = Change { systems: ["ledger"], rollout: 45, observation: 60, rollback: 30 }
//     objections = change_windows.check(policy, change, change_windows.minute_from(Clock.now()))
//
// An exception that's for one change applies only if that's passed as `change_name`. It isn't a
// field of `Change`, since a new field in any of these records would break a caller's patterns.
//
// Times are minutes since the start of 1970 in UTC, and lengths are minutes. Nothing here reads a
// file or the clock. This is all that other projects see, and src/planner.stet has the claims.
pub module

import ./src/changes
import ./src/clocks
import ./src/objections
import ./src/planner
import ./src/policies
import ./src/spans
import ./src/timetables

pub type Policy = policies.Policy
pub type InvalidPolicy = policies.InvalidPolicy

pub type Change = changes.Change
pub type UnknownSystem = planner.UnknownSystem
pub type RetiredSystem = planner.RetiredSystem

pub type Search = planner.Search
pub type Window = timetables.Window
pub type Objection = objections.Objection
pub type Cause = timetables.Cause
pub type Inquiry = planner.Inquiry
pub type Advice = planner.Advice
pub type UsedException = policies.UsedException

pub type Minute = clocks.Minute
pub type Minutes = changes.Minutes
pub type Span = spans.Span
pub type Count = planner.Count

// Returns the first `count` windows between `from` and `until`. One that runs past either is cut
// short there.
pub fn next_windows(
  policy: Policy,
  change: Change,
  from: Minute,
  until: Minute,
  count: Count,
  change_name: Text? = none,
) -> Search fails UnknownSystem | RetiredSystem {
  claim same as planner.next_windows

  planner.next_windows(policy, change, from, until, count, change_name)
}

// Returns all that's in the way of starting the change at `start`. If that's nothing, it may go
// ahead.
pub fn check(
  policy: Policy,
  change: Change,
  start: Minute,
  change_name: Text? = none,
) -> List<Objection> fails UnknownSystem | RetiredSystem {
  claim same as planner.check

  planner.check(policy, change, start, change_name)
}

// Finds the start between `from` and `until` that needs the fewest minutes of freezes lifted, and
// the earliest of those. It has to fit in an opening, which is a stretch that exceptions could
// clear: it's in every affected system's windows, outside their firm freezes, and lacks no
// holidays.
pub fn ask(
  policy: Policy,
  change: Change,
  from: Minute,
  until: Minute,
  change_name: Text? = none,
) -> Inquiry fails UnknownSystem | RetiredSystem {
  claim same as planner.ask

  planner.ask(policy, change, from, until, change_name)
}

// Returns a list for each of the times, such as `window.span()` or `change.span_from(start)`, of
// the exceptions that lift a minute of it which is frozen for this change. They're in the policy's
// order. Ask about all of a search's windows at once, since each call follows the dependencies.
pub fn exceptions_used(
  policy: Policy,
  change: Change,
  times: [Span],
  change_name: Text? = none,
) -> List<List<UsedException>> fails UnknownSystem | RetiredSystem {
  claim same as planner.exceptions_used

  planner.exceptions_used(policy, change, times, change_name)
}

// Fails as the calls above would, if the change names a system that's unknown or retired.
pub fn check_systems(policy: Policy, change: Change) fails UnknownSystem | RetiredSystem {
  claim same as planner.check_systems

  planner.check_systems(policy, change)
}

// Rounds up, to the first minute that doesn't begin before `moment`, so that a search from now
// offers no start that has already passed.
pub fn minute_from(moment: Moment) -> Int { clocks.minute_rounded_up(moment) }

// Returns the moment at which `minute` begins.
pub fn moment_of(minute: Minute) -> Moment { clocks.moment_of(minute) }
