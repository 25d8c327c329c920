// Carries what's proved of a timetable back to the policy that it was laid out from.
part of policies

import ../dependencies { has_real_routes }
import ../timetables { is_in_force }

proof fn same_name_same_zone(policy: Policy, calendar: Text, other: Text) {
  spec calendars = policy.draft.calendars
  claim if zone_of(calendars, calendar) is some(name) and zone_of(calendars, other) == name {
    policy.regions.get(calendar) is some(region)
      and policy.regions.get(other) is some(other_region)
      and identical(region.zone, other_region.zone)
  }
}

// These are the systems that the change reaches, and no others.
internal spec fn Policy.reaches_just(self, changed: [Text], reached: Reached) -> Bool {
  every system: Text { reached.has(system) == @reaches(changed, system) }
}

pub proof fn same_systems_are_reached(policy: Policy, listed: [Dependency], changed: [Text]) {
  require policy.has_dependencies(listed)
  claim if reached_by(listed, changed) returns reached { policy.reaches_just(changed, reached) }

  if reached_by(listed, changed) returns reached {
    prove every system, _ in reached { policy.reaches(changed, system) } by {
      routes_make_a_chain(policy, listed, changed, reached, system)
    }

    prove every system: Text {
      if policy.reaches(changed, system) { reached.has(system) }
    } by {
      prove every chain: Chain {
        if policy.leads_to(changed, chain.systems, system) { reached.has(system) }
      } by {
        chain_is_reached(policy, listed, changed, reached, chain.systems, system)
      }
    }
  }
}

proof fn routes_make_a_chain(
  policy: Policy,
  listed: [Dependency],
  changed: [Text],
  reached: Reached,
  system: Text,
) {
  require policy.has_dependencies(listed),
    has_real_routes(listed, changed, reached),
    reached.has(system)
  decreases reached[system].distance
  claim policy.reaches(changed, system)

  if reached[system].via is some(via) {
    routes_make_a_chain(policy, listed, changed, reached, via)
    prove policy.depends(system, via)
    prove every chain: Chain {
      if policy.leads_to(changed, chain.systems, via) { policy.reaches(changed, system) }
    } by {
      chain_reaches(policy, changed, Chain { systems: chain.systems + [system] }, system)
    }
  } else {
    chain_reaches(policy, changed, Chain { systems: [system] }, system)
  }
}

pub proof fn chain_reaches(policy: Policy, changed: [Text], chain: Chain, system: Text) {
  require policy.leads_to(changed, chain.systems, system)
  claim policy.reaches(changed, system)
}

pub proof fn chain_ends_at_a_system(policy: Policy, changed: [Text], chain: [Text], system: Text) {
  require policy.has_systems(changed), policy.leads_to(changed, chain, system)
  claim policy.draft.systems.has(system)

  if chain.size > 1 { prove policy.depends(system, chain[chain.size - 2]) }
}

proof fn chain_is_reached(
  policy: Policy,
  listed: [Dependency],
  changed: [Text],
  reached: Reached,
  chain: [Text],
  system: Text,
) {
  require policy.has_dependencies(listed), policy.leads_to(changed, chain, system)
  require every each in changed { reached.has(each) }
  require every dependency in listed {
    if reached.has(dependency.on) { reached.has(dependency.system) }
  }

  decreases chain.size
  claim reached.has(system)

  if chain.size > 1 {
    chain_is_reached(
      policy,
      listed,
      changed,
      reached,
      chain[..chain.size - 1],
      chain[chain.size - 2],
    )
  }
}

// A ban of the timetable's is in force exactly when the policy enforces it.
pub proof fn same_ban_is_in_force(
  policy: Policy,
  timetable: Timetable,
  ban: Ban,
  change_name: Text?,
) {
  require policy.is_laid_out_as(timetable, change_name), timetable.period.has(ban.minute)
  claim policy.enforces(ban, change_name) == any bar in timetable.bars {
    bar.cause == ban.cause
      and bar.systems.has(ban.system)
      and is_in_force(bar, timetable.lifts, ban.minute)
  }
}

pub proof fn same_minutes_are_clear(
  policy: Policy,
  timetable: Timetable,
  changed: [Text],
  reached: Reached,
  change_name: Text?,
) {
  require policy.is_laid_out_as(timetable, change_name), policy.reaches_just(changed, reached)
  claim every minute in timetable.period.start..timetable.period.end {
    timetable.is_clear(reached, minute) == policy.is_clear(changed, minute, change_name)
  } by {
    prove every ban: Ban {
      if ban.minute == minute and reached.has(ban.system) and policy.enforces(ban, change_name) {
        not timetable.is_clear(reached, minute)
      }
    }

    prove every bar in timetable.bars {
      if is_in_force(bar, timetable.lifts, minute) and applies(bar, reached) {
        not policy.is_clear(changed, minute, change_name)
      }
    } by {
      prove every system in bar.systems {
        if reached.has(system) { not policy.is_clear(changed, minute, change_name) }
      } by {
        same_ban_is_in_force(
          policy,
          timetable,
          Ban { cause: bar.cause, system, minute },
          change_name,
        )
      }
    }
  }
}

pub proof fn same_starts_suit(
  policy: Policy,
  timetable: Timetable,
  change: Change,
  change_name: Text?,
) {
  require policy.is_laid_out_as(timetable, change_name)
  claim if reached_by(timetable.dependencies, change.systems) returns reached {
    every start: Int {
      timetable.suits(reached, change, start)
        == (timetable.period.start <= start
          and start + change.length() <= timetable.period.end
          and policy.suits(change, start, change_name))
    }
  }

  if reached_by(timetable.dependencies, change.systems) returns reached {
    same_systems_are_reached(policy, timetable.dependencies, change.systems)
    same_minutes_are_clear(policy, timetable, change.systems, reached, change_name)
  }
}

pub proof fn objections_are_complete(
  policy: Policy,
  timetable: Timetable,
  changed: [Text],
  found: [Objection],
  change_name: Text?,
) {
  require policy.is_laid_out_as(timetable, change_name)
  require reached_by(timetable.dependencies, changed) returns _
  require objections.find(timetable, changed, timetable.period) returns _
  require found == objections.find(timetable, changed, timetable.period)
  claim every ban: Ban {
    if timetable.period.has(ban.minute)
        and policy.reaches(changed, ban.system)
        and policy.enforces(ban, change_name) {
      any objection in found {
        objection.cause == ban.cause and covers(objection.minutes, ban.minute)
      }
    }
  } by {
    same_systems_are_reached(policy, timetable.dependencies, changed)
    same_ban_is_in_force(policy, timetable, ban, change_name)
  }
}
