// The harms that asking for exceptions, and using them, must never do.
part of promises

// The policies have the same calendars, systems and freezes.
spec fn differ_in_exceptions(before: Policy, after: Policy) -> Bool {
  identical(after.draft, policies.Draft { ..before.draft, exceptions: after.draft.exceptions })
}

// A start is still allowed if each frozen minute that was lifted for it still is.
proof fn same_lifts_allow(
  before: Policy,
  after: Policy,
  change: Change,
  start: Int,
  change_name: Text?,
) {
  require differ_in_exceptions(before, after)
  require every ban: Ban {
    if start <= ban.minute < start + change.length()
        and before.reaches(change.systems, ban.system)
        and before.imposes(ban) {
      ban.cause is :freeze(name) and after.lifts(name, ban.minute, change_name)
    }
  }

  claim after.suits(change, start, change_name)

  same_bans(before, after, change.systems)
}

proof fn same_bans(before: Policy, after: Policy, changed: [Text]) {
  require differ_in_exceptions(before, after)
  claim every ban: Ban { before.imposes(ban) == after.imposes(ban) }
  claim every system: Text {
    before.reaches(changed, system) == after.reaches(changed, system)
  }

  prove identical(before.regions, after.regions)
}

// `after` has the exceptions of `before`, less any that are for other changes.
pub proof fn other_changes_exceptions_do_nothing(
  before: Policy,
  after: Policy,
  change: Change,
  start: Minute,
  change_name: Text?,
) {
  require differ_in_exceptions(before, after)
  require every name, exception in after.draft.exceptions {
    before.draft.exceptions.get(name) == exception
  }

  require every name, exception in before.draft.exceptions {
    after.draft.exceptions.has(name) or exception.change is some(other) and change_name != other
  }

  claim if check(before, change, start, change_name) returns with_them
      and check(after, change, start, change_name) returns without {
    with_them.is_empty() == without.is_empty()
  }

  same_bans(before, after, change.systems)
  prove every ban: Ban {
    before.enforces(ban, change_name) == after.enforces(ban, change_name)
  }
}

// No allowed time has a minute of a live system's firm freeze, whatever the exceptions and the
// change's name.
pub proof fn nothing_lifts_a_firm_freeze(
  policy: Policy,
  change: Change,
  start: Minute,
  change_name: Text?,
  chain: [Text],
  system: Text,
  minute: Int,
) {
  require policy.leads_to(change.systems, chain, system), start <= minute < start + change.length()
  require not policy.is_retired(system)
  claim if check(policy, change, start, change_name) returns found and found.is_empty() {
    every _, freeze in policy.draft.freezes {
      not (freeze.firm and lists(freeze.systems, system) and policy.is_frozen(freeze, minute))
    }
  }

  prove every name, freeze in policy.draft.freezes {
    if freeze.firm and lists(freeze.systems, system) and policy.is_frozen(freeze, minute) {
      policy.enforces(Ban { cause: :freeze(name), system, minute }, change_name)
    }
  }
}

// `after` keeps the exceptions that are named for one of the times, and may have lost all others.
// A start that was allowed within that time, be it a window or just the change's own, still is.
pub proof fn unnamed_exceptions_can_be_withdrawn(
  before: Policy,
  after: Policy,
  change: Change,
  times: [Span],
  at: Int,
  start: Minute,
  change_name: Text?,
) {
  require differ_in_exceptions(before, after), 0 <= at < times.size
  require times[at].start <= start and start + change.length() <= times[at].end
  claim if exceptions_used(before, change, times, change_name) returns named
      and (every used in named[at] {
        after.draft.exceptions.get(used.name) == before.draft.exceptions.get(used.name)
      })
      and check(before, change, start, change_name) returns found
      and found.is_empty()
      and check(after, change, start, change_name) returns found_after {
    found_after.is_empty()
  }

  if exceptions_used(before, change, times, change_name) returns named
      and (every used in named[at] {
        after.draft.exceptions.get(used.name) == before.draft.exceptions.get(used.name)
      })
      and before.suits(change, start, change_name) {
    prove every ban: Ban {
      if start <= ban.minute < start + change.length()
          and before.reaches(change.systems, ban.system)
          and before.imposes(ban) {
        ban.cause is :freeze(name) and after.lifts(name, ban.minute, change_name)
      }
    } by {
      prove before.is_clear(change.systems, ban.minute, change_name)
      prove every _, exception in before.draft.exceptions {
        if ban.cause == :freeze(exception.freeze)
            and exception.is_for(change_name)
            and exception.from.minute <= ban.minute < exception.until.minute {
          before.uses(exception, change.systems, times[at], change_name)
        }
      }
    }

    same_lifts_allow(before, after, change, start, change_name)
  }
}

spec fn is_listed(freezes: [Objection], name: Text, minute: Int) -> Bool {
  any objection in freezes {
    objection.cause == :freeze(name) and covers(objection.minutes, minute)
  }
}

// I'm never told to ask for what the policy would refuse.
pub proof fn all_that_is_listed_can_be_granted(policy: Policy, query: Query) {
  claim if query.advice(policy) returns advice and advice is :ask_for(_, freezes) {
    every objection in freezes {
      objection.cause is :freeze(name) and policy.draft.can_lift(name)
    }
  }

  if query.advice(policy) returns advice and advice is :ask_for(start, freezes) {
    prove every objection in freezes {
      objection.cause is :freeze(name) and policy.draft.can_lift(name)
    } by {
      minute = objection.minutes[0].start
      system = objection.chain[objection.chain.size - 1]
      policies.chain_reaches(
        policy,
        query.change.systems,
        Chain { systems: objection.chain },
        system,
      )
      prove covers(objection.minutes, minute)
      prove policy.imposes(Ban { cause: objection.cause, system, minute })
      prove policy.could_clear(query.change.systems, minute)
    }
  }
}

// `after` has the exceptions of `before`, and lifts the listed minutes too.
pub proof fn listed_minutes_are_enough(before: Policy, after: Policy, query: Query) {
  require differ_in_exceptions(before, after)
  require every name, exception in before.draft.exceptions {
    after.draft.exceptions.get(name) == exception
  }

  claim if query.advice(before) returns advice
      and advice is :ask_for(start, freezes)
      and (every name: Text {
        every minute: Int {
          if is_listed(freezes, name, minute) { after.lifts(name, minute, query.change_name) }
        }
      })
      and check(after, query.change, start, query.change_name) returns found {
    found.is_empty()
  }

  if query.advice(before) returns advice
      and advice is :ask_for(start, freezes)
      and (every name: Text {
        every minute: Int {
          if is_listed(freezes, name, minute) { after.lifts(name, minute, query.change_name) }
        }
      }) {
    prove every ban: Ban {
      if start <= ban.minute < start + query.change.length()
          and before.reaches(query.change.systems, ban.system)
          and before.imposes(ban) {
        ban.cause is :freeze(name) and after.lifts(name, ban.minute, query.change_name)
      }
    } by {
      prove before.could_clear(query.change.systems, ban.minute)
      prove if ban.cause is :freeze(name) and before.enforces(ban, query.change_name) {
        is_listed(freezes, name, ban.minute)
      }
    }

    same_lifts_allow(before, after, query.change, start, query.change_name)
  }
}

// The minutes that `ask` lists, each counted once for each freeze.
spec fn minutes_listed(policy: Policy, change: Change, start: Int, freezes: [Objection]) -> Int {
  range_list(start, start + change.length())
    .sum(minute => policy.draft.freezes.keys().count(name => is_listed(freezes, name, minute)))
}

spec fn is_newly_lifted(
  before: Policy,
  after: Policy,
  query: Query,
  name: Text,
  minute: Int,
) -> Bool {
  after.lifts(name, minute, query.change_name) and not before.lifts(name, minute, query.change_name)
}

// The same count of what `after` lifts and `before` didn't, while the change runs.
spec fn minutes_newly_lifted(before: Policy, after: Policy, query: Query, start: Int) -> Int {
  range_list(start, start + query.change.length()).sum(
    minute => before.draft.freezes.keys()
      .count(name => is_newly_lifted(before, after, query, name, minute))
  )
}

// If any exceptions at all would allow some start in the period, then I'm not told that none can
// help, and they lift at least as many more minutes as I'm told to ask for.
pub proof fn no_start_needs_fewer_minutes(
  before: Policy,
  after: Policy,
  query: Query,
  other: Minute,
) {
  require differ_in_exceptions(before, after)
  require query.from <= other and other + query.change.length() <= query.until
  claim if query.advice(before) returns advice
      and check(after, query.change, other, query.change_name) returns found
      and found.is_empty() {
    match advice {
      :go_ahead(_) => true
      :ask_for(start, freezes) => minutes_listed(before, query.change, start, freezes)
        <= minutes_newly_lifted(before, after, query, other)
      :no_help(_) => false
    }
  }

  if query.advice(before) returns advice and after.suits(query.change, other, query.change_name) {
    allowed_start_was_paid_for(before, after, query, other)
    span = Span { start: other, end: other + query.change.length() }
    prove before.is_in_an_opening(
      query.change.systems,
      Span { start: query.from, end: query.until },
      span.start,
      span.end,
    )
    if advice is :ask_for(start, freezes) {
      only_what_is_in_the_way_is_listed(before, query, start, freezes)
    }
  }
}

proof fn allowed_start_was_paid_for(before: Policy, after: Policy, query: Query, start: Int) {
  require differ_in_exceptions(before, after), after.suits(query.change, start, query.change_name)
  claim every minute in start..start + query.change.length() {
    before.could_clear(query.change.systems, minute)
  }

  claim before.minutes_to_lift(query.change, start, query.change_name)
    <= minutes_newly_lifted(before, after, query, start)

  same_bans(before, after, query.change.systems)
  names = before.draft.freezes.keys()
  prove every minute in start..start + query.change.length() {
    before.could_clear(query.change.systems, minute)
      and before.freezes_in_the_way(query.change.systems, minute, query.change_name)
        <= names.count(name => is_newly_lifted(before, after, query, name, minute))
  } by {
    prove after.is_clear(query.change.systems, minute, query.change_name)
    prove every name in names {
      if before.is_in_the_way(name, query.change.systems, minute, query.change_name) {
        is_newly_lifted(before, after, query, name, minute)
      }
    }
  }
}

proof fn only_what_is_in_the_way_is_listed(
  policy: Policy,
  query: Query,
  start: Int,
  freezes: [Objection],
) {
  require every objection in freezes {
    policy.bears_out(
      objection,
      query.change.systems,
      start,
      start + query.change.length(),
      query.change_name,
    )
  }

  claim minutes_listed(policy, query.change, start, freezes)
    <= policy.minutes_to_lift(query.change, start, query.change_name)

  names = policy.draft.freezes.keys()

  prove every minute in start..start + query.change.length() {
    names.count(name => is_listed(freezes, name, minute))
      <= policy.freezes_in_the_way(query.change.systems, minute, query.change_name)
  }
}
