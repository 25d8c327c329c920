// The harms that retiring a system must never do.
part of promises

// The system is live, and the cause is one of its own windows or of the freezes that cover it.
spec fn is_from_a_live_system(policy: Policy, cause: timetables.Cause, system: Text) -> Bool {
  policy.draft.systems.get(system) is some(entry) and not entry.retired and match cause {
    :freeze(name) =>
      policy.draft.freezes.get(name) is some(freeze) and lists(freeze.systems, system)
    :outside_windows => true
    :beyond_calendar(calendar) => (any window in entry.windows { window.calendar == calendar })
      or any _, freeze in policy.draft.freezes {
        freeze.when.calendar == calendar and lists(freeze.systems, system)
      }
  }
}

// Nothing that's in the way of a change is a retired system's own.
pub proof fn only_live_systems_hold_a_change_up(
  policy: Policy,
  change: Change,
  start: Minute,
  change_name: Text?,
) {
  claim if check(policy, change, start, change_name) returns found {
    every objection in found {
      objection.chain.last() is some(system)
        and is_from_a_live_system(policy, objection.cause, system)
    }
  }

  if check(policy, change, start, change_name) returns found {
    prove every objection in found {
      objection.chain.last() is some(system)
        and is_from_a_live_system(policy, objection.cause, system)
    } by {
      minute = objection.minutes[0].start
      system = objection.chain[objection.chain.size - 1]
      ban_is_from_a_live_system(policy, Ban { cause: objection.cause, system, minute })
    }
  }
}

proof fn ban_is_from_a_live_system(policy: Policy, ban: Ban) {
  require policy.imposes(ban)
  claim is_from_a_live_system(policy, ban.cause, ban.system)
}

// `after` is `before`, with any number of its systems retired as well.
spec fn differ_in_more_retired(before: Policy, after: Policy) -> Bool {
  identical(after.draft, policies.Draft { ..before.draft, systems: after.draft.systems })
    and (every name, _ in before.draft.systems { after.draft.systems.has(name) })
    and every name, later in after.draft.systems {
      before.draft.systems.get(name) is some(earlier)
        and identical(later, policies.System { ..earlier, retired: later.retired })
        and (later.retired or not earlier.retired)
    }
}

// A start that was allowed still is, and the change isn't refused unless it names a retired system.
pub proof fn retiring_takes_no_start_away(
  before: Policy,
  after: Policy,
  change: Change,
  start: Minute,
  change_name: Text?,
) {
  require differ_in_more_retired(before, after)
  require every name in change.systems { not after.is_retired(name) }
  claim if check(before, change, start, change_name) returns found and found.is_empty() {
    after.can_change(change.systems)
      and if check(after, change, start, change_name) returns found_after { found_after.is_empty() }
  }

  prove identical(before.regions, after.regions)
  prove every ban: Ban {
    if after.enforces(ban, change_name) { before.enforces(ban, change_name) }
  }

  prove every system: Text {
    if after.reaches(change.systems, system) { before.reaches(change.systems, system) }
  }
}
