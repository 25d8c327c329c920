// Carries what's proved of openings and costs back to the policy.
part of policies

import ../costs { cost, count_of_one_at_most, depth }
import ../spans { has_room }

pub proof fn same_minutes_could_clear(
  policy: Policy,
  timetable: Timetable,
  changed: [Text],
  reached: Reached,
  change_name: Text?,
) {
  require policy.is_laid_out_as(timetable, change_name), policy.reaches_just(changed, reached)
  claim every minute in timetable.period.start..timetable.period.end {
    policy.could_clear(changed, minute)
      == not any bar in timetable.bars { policy.shuts(bar, reached, minute) }
  } by {
    prove every bar in timetable.bars {
      if policy.shuts(bar, reached, minute) { not policy.could_clear(changed, minute) }
    } by {
      prove every system in bar.systems {
        if reached.has(system) { not policy.could_clear(changed, minute) }
      } by {
        prove has_ban(timetable.bars, Ban { cause: bar.cause, system, minute })
      }
    }
  }
}

pub proof fn same_stretches_are_open(
  policy: Policy,
  changed: [Text],
  period: Span,
  openings: [Span],
) {
  require policy.has_openings(changed, period, openings)
  claim every span: Span {
    policy.is_in_an_opening(changed, period, span.start, span.end)
      == (span.start < span.end and has_room(openings, span.start, span.end))
  } by {
    same_stretch_is_open(policy, changed, period, openings, span.start, span.end)
  }
}

proof fn same_stretch_is_open(
  policy: Policy,
  changed: [Text],
  period: Span,
  openings: [Span],
  start: Int,
  end: Int,
) {
  require policy.has_openings(changed, period, openings)
  claim policy.is_in_an_opening(changed, period, start, end)
    == (start < end and has_room(openings, start, end))

  if start < end { spans.run_is_in_one_span(openings, start, end) }
}

spec fn is_bar_for(
  timetable: Timetable,
  bar: Bar,
  name: Text,
  reached: Reached,
  minute: Int,
) -> Bool {
  bar.cause == :freeze(name) and timetable.is_frozen_by(bar, reached, minute)
}

proof fn same_freeze_is_in_the_way(
  policy: Policy,
  timetable: Timetable,
  changed: [Text],
  reached: Reached,
  name: Text,
  minute: Int,
  change_name: Text?,
) {
  require policy.is_laid_out_as(timetable, change_name), policy.reaches_just(changed, reached)
  require timetable.period.has(minute)
  claim policy.is_in_the_way(name, changed, minute, change_name)
    == any bar in timetable.bars { is_bar_for(timetable, bar, name, reached, minute) }

  prove every ban: Ban {
    if ban.minute == minute
        and ban.cause == :freeze(name)
        and reached.has(ban.system)
        and policy.enforces(ban, change_name) {
      any bar in timetable.bars { is_bar_for(timetable, bar, name, reached, minute) }
    }
  }

  prove every bar in timetable.bars {
    if is_bar_for(timetable, bar, name, reached, minute) {
      policy.is_in_the_way(name, changed, minute, change_name)
    }
  } by {
    prove every system in bar.systems {
      if reached.has(system) { policy.is_in_the_way(name, changed, minute, change_name) }
    } by {
      same_ban_is_in_force(policy, timetable, Ban { cause: bar.cause, system, minute }, change_name)
    }
  }
}

// In a table of bars against the policy's freezes, no row or column has more than one match.
pub proof fn same_freezes_are_counted(
  policy: Policy,
  timetable: Timetable,
  changed: [Text],
  reached: Reached,
  change_name: Text?,
) {
  require policy.is_laid_out_as(timetable, change_name), policy.reaches_just(changed, reached)
  claim every minute in timetable.period.start..timetable.period.end {
    timetable.bars.count(bar => timetable.is_frozen_by(bar, reached, minute))
      == policy.freezes_in_the_way(changed, minute, change_name)
  } by {
    names = policy.draft.freezes.keys()
    prove every bar in timetable.bars {
      names.count(name => is_bar_for(timetable, bar, name, reached, minute))
        == Int(timetable.is_frozen_by(bar, reached, minute))
    } by {
      count_of_one_at_most(names, name => is_bar_for(timetable, bar, name, reached, minute))
      if bar.cause is :freeze(name) and timetable.is_frozen_by(bar, reached, minute) {
        same_freeze_is_in_the_way(policy, timetable, changed, reached, name, minute, change_name)
      }
    }

    prove every name in names {
      timetable.bars.count(bar => is_bar_for(timetable, bar, name, reached, minute))
        == Int(policy.is_in_the_way(name, changed, minute, change_name))
    } by {
      count_of_one_at_most(timetable.bars, bar => is_bar_for(timetable, bar, name, reached, minute))
      same_freeze_is_in_the_way(policy, timetable, changed, reached, name, minute, change_name)
    }

    sum_by_rows_or_columns(
      timetable.bars,
      names,
      (bar, name) => Int(is_bar_for(timetable, bar, name, reached, minute)),
      bar => Int(timetable.is_frozen_by(bar, reached, minute)),
      name => Int(policy.is_in_the_way(name, changed, minute, change_name)),
    )
  }
}

pub proof fn cheapest_is_best(
  policy: Policy,
  change: Change,
  period: Span,
  openings: [Span],
  frozen: [Span],
  start: Int,
  change_name: Text?,
) {
  require policy.has_openings(change.systems, period, openings)
  require every minute in period.start..period.end {
    depth(frozen, minute) == policy.freezes_in_the_way(change.systems, minute, change_name)
  }

  require costs.is_cheapest(openings, frozen, change.length(), start)
  claim policy.is_best_start(change, period, start, change_name)

  prove every other: Int {
    policy.is_in_an_opening(change.systems, period, other, other + change.length())
      == has_room(openings, other, other + change.length())
  } by {
    same_stretch_is_open(policy, change.systems, period, openings, other, other + change.length())
  }

  prove every other in period.start..period.end - change.length() + 1 {
    cost(frozen, other, change.length()) == policy.minutes_to_lift(change, other, change_name)
  }
}
