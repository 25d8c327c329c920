// The harms that must never happen, worded for whoever ships a change. These don't use the
// definitions of a clear minute, so a mistake in one would show here. Each `pub proof fn` here
// and in the parts is a guarantee about the library's own calls.
part exception_promises, retirement_promises

import ./changes { Change }
import ./clocks { Minute }
import ./objections { Objection }
import ./planner { Advice, Count, ask, check, exceptions_used, next_windows }
import ./policies { Ban, Chain, Policy, UsedException, lists }
import ./spans { Span, covers }
import ./timetables { Window, offers }

// The arguments of one call of `next_windows`, or of `ask`, which takes all but the count.
pub data Query { change: Change, from: Minute, until: Minute, count: Count, change_name: Text? }

fn Query.windows(self, policy: Policy) -> List<Window> {
  next_windows(policy, @change, @from, @until, @count, @change_name).windows
}

fn Query.advice(self, policy: Policy) -> Advice {
  ask(policy, @change, @from, @until, @change_name).advice
}

// Whenever a rollback begins, it ends inside the window that `next_windows` offered.
pub proof fn rollback_ends_inside_the_offer(policy: Policy, query: Query, start: Int, begun: Int) {
  require start <= begun <= start + query.change.rollout + query.change.observation
  claim if query.windows(policy) returns windows {
    every window in windows {
      if window.opens <= start <= window.latest_start {
        begun + query.change.rollback <= window.closes
      }
    }
  }
}

spec fn is_in_a_window(windows: [Window], minute: Int) -> Bool {
  any window in windows { window.opens <= minute < window.closes }
}

// If a window has a minute of a freeze, on a live system at the end of any chain of dependencies,
// even one through retired systems, then an exception for this change names both that freeze and
// that minute. No window has a minute that might be frozen, for all that the freeze's calendar
// says.
pub proof fn no_window_meets_a_freeze(
  policy: Policy,
  query: Query,
  chain: [Text],
  system: Text,
  minute: Int,
) {
  require policy.leads_to(query.change.systems, chain, system), not policy.is_retired(system)
  claim if query.windows(policy) returns windows and is_in_a_window(windows, minute) {
    every name, freeze in policy.draft.freezes {
      if lists(freeze.systems, system) {
        policy.knows_freeze(freeze, minute)
          and (not policy.is_frozen(freeze, minute) or any _, exception in policy.draft.exceptions {
            exception.freeze == name
              and exception.is_for(query.change_name)
              and exception.from.minute <= minute < exception.until.minute
          })
      }
    }
  }

  if query.windows(policy) returns windows and is_in_a_window(windows, minute) {
    windows_are_clear(policy, query, chain, system, minute)
    prove every name, freeze in policy.draft.freezes {
      not policy.enforces(Ban { cause: :freeze(name), system, minute }, query.change_name)
        and not policy.enforces(
          Ban { cause: :beyond_calendar(freeze.when.calendar), system, minute },
          query.change_name,
        )
    }
  }
}

// Every minute of a window is allowed by each live system at the end of any chain of dependencies,
// whatever the exceptions, and none of that system's calendars falls short there.
pub proof fn every_system_allows_a_window(
  policy: Policy,
  query: Query,
  chain: [Text],
  system: Text,
  minute: Int,
) {
  require policy.leads_to(query.change.systems, chain, system), not policy.is_retired(system)
  claim if query.windows(policy) returns windows and is_in_a_window(windows, minute) {
    policy.draft.systems.get(system) is some(entry)
      and (every allowed in entry.windows { policy.knows_window(allowed, minute) })
      and any allowed in entry.windows { policy.is_open_by(entry, allowed.calendar, minute) }
  }

  if query.windows(policy) returns windows and is_in_a_window(windows, minute) {
    windows_are_clear(policy, query, chain, system, minute)
    policies.chain_ends_at_a_system(policy, query.change.systems, chain, system)
    prove not policy.enforces(Ban { cause: :outside_windows, system, minute }, query.change_name)
    prove every allowed in policy.draft.systems[system].windows {
      not policy.enforces(
        Ban { cause: :beyond_calendar(allowed.calendar), system, minute },
        query.change_name,
      )
    }
  }
}

proof fn windows_are_clear(policy: Policy, query: Query, chain: [Text], system: Text, minute: Int) {
  require policy.leads_to(query.change.systems, chain, system)
  claim policy.reaches(query.change.systems, system)
  claim if query.windows(policy) returns windows and is_in_a_window(windows, minute) {
    policy.is_clear(query.change.systems, minute, query.change_name)
  }

  if query.windows(policy) returns windows {
    prove every window in windows {
      if window.opens <= minute < window.closes {
        policy.is_clear(query.change.systems, minute, query.change_name)
      }
    } by {
      prove offers(windows, min(minute, window.latest_start))
    }
  }
}

// Although they lay the policy out over different periods, `check` allows a start that the search
// got as far as exactly when it's offered.
pub proof fn check_agrees_with_the_search(policy: Policy, query: Query, start: Minute) {
  require query.from <= start and start + query.change.length() <= query.until
  claim if query.windows(policy) returns windows
      and check(policy, query.change, start, query.change_name) returns found {
    if windows.size < query.count or start <= windows[query.count - 1].closes {
      found.is_empty() == offers(windows, start)
    }
  }
}

// `after` has all the freezes of `before`, in any order, and any others as well. Each start that it
// offers was allowed before, and so was offered by any search that got that far.
pub proof fn more_freezes_offer_nothing_new(
  before: Policy,
  after: Policy,
  query: Query,
  start: Minute,
) {
  require identical(after.draft, policies.Draft { ..before.draft, freezes: after.draft.freezes })
  require every name, freeze in before.draft.freezes { after.draft.freezes.get(name) == freeze }
  claim if query.windows(after) returns windows
      and check(before, query.change, start, query.change_name) returns found {
    if offers(windows, start) { found.is_empty() }
  }

  claim if query.windows(after) returns windows and query.windows(before) returns earlier {
    if offers(windows, start) {
      offers(earlier, start)
        or earlier.size == query.count and start > earlier[query.count - 1].closes
    }
  }

  // The calendars are the same, so every schedule means what it did.
  prove identical(before.regions, after.regions)

  changed = query.change.systems
  prove every ban: Ban {
    if before.enforces(ban, query.change_name) { after.enforces(ban, query.change_name) }
  }

  prove every system: Text {
    if before.reaches(changed, system) { after.reaches(changed, system) }
  }
}
