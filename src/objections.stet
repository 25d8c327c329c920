// Says why a time is rejected.
import ./dependencies { Reached, reached_by, chain_to, follows_routes, has_real_routes, is_chain }
import ./spans { Span, are_apart, covers }
import ./timetables { Bar, Cause, Timetable, applies, is_in_force }

// `chain` leads from a changed system to the one that's barred, and each system in it depends on
// the one before. `minutes` are the barred ones, among those that were asked about.
pub data Objection { cause: Cause, chain: List<Text>, minutes: List<Span> }

// The objection gives this bar's cause, one of its systems, and just the minutes that it's in
// force.
pub spec fn reports(objection: Objection, bar: Bar, timetable: Timetable, asked: Span) -> Bool {
  objection.cause == bar.cause
    and objection.chain.size > 0
    and bar.systems.has(objection.chain[objection.chain.size - 1])
    and every minute: Int {
      covers(objection.minutes, minute)
        == (asked.has(minute) and is_in_force(bar, timetable.lifts, minute))
    }
}

// Returns an objection for each bar in the way of changing these systems during `asked`, in the
// timetable's order. If a bar covers several affected systems, the chain leads to the nearest.
// It only passes through a retired system if none of them can be reached without one.
pub fn find(timetable: Timetable, changed: [Text], asked: Span) -> List<Objection> {
  require timetable.period.start <= asked.start and asked.end <= timetable.period.end
  spec reached = reached_by(timetable.dependencies, changed)

  // Every objection is true.
  claim every objection in result {
    is_chain(timetable.dependencies, changed, objection.chain)
      and objection.minutes.size > 0
      and are_apart(objection.minutes)
      and any bar in timetable.bars { reports(objection, bar, timetable, asked) }
  }

  // None is left out.
  claim every bar in timetable.bars {
    every minute in asked.start..asked.end {
      if applies(bar, reached) and is_in_force(bar, timetable.lifts, minute) {
        any objection in result { reports(objection, bar, timetable, asked) }
      }
    }
  }

  claim result.is_empty()
    == every minute in asked.start..asked.end { timetable.is_clear(reached, minute) }

  by_any_systems = reached_by(timetable.dependencies, changed)
  by_live_systems = live_routes(timetable, changed)
  var found = List<Objection>()
  for at, bar in timetable.bars {
    invariant every objection in found {
      is_chain(timetable.dependencies, changed, objection.chain)
        and objection.minutes.size > 0
        and are_apart(objection.minutes)
        and any each in timetable.bars { reports(objection, each, timetable, asked) }
    }

    invariant every i in 0..at {
      every minute in asked.start..asked.end {
        if applies(timetable.bars[i], by_any_systems)
            and is_in_force(timetable.bars[i], timetable.lifts, minute) {
          any objection in found { reports(objection, timetable.bars[i], timetable, asked) }
        }
      }
    }

    invariant found.is_empty()
      or any minute in asked.start..asked.end { not timetable.is_clear(by_any_systems, minute) }

    if not bar.applies_to(by_any_systems) { continue }
    minutes = bar.in_force(timetable.lifts, asked)
    if minutes.is_empty() { continue }
    chain = chain_to_nearest(
      bar,
      if bar.applies_to(by_live_systems) { by_live_systems } else { by_any_systems },
    )
    objection = Objection { cause: bar.cause, chain, minutes }
    prove covers(objection.minutes, objection.minutes[0].start)
    prove is_chain(timetable.dependencies, changed, objection.chain)
    found.push(objection)
  }

  found
}

// Returns the systems that the change reaches without passing through a retired one.
fn live_routes(timetable: Timetable, changed: [Text]) -> Reached {
  claim has_real_routes(timetable.dependencies, changed, result)

  live = timetable.dependencies.filter(dependency => not timetable.retired.has(dependency.system))
  reached_by(live, changed)
}

fn chain_to_nearest(bar: Bar, reached: Reached) -> List<Text> {
  proved require applies(bar, reached)
  claim result.size > 0 and bar.systems.has(result[result.size - 1])
  claim follows_routes(reached, result)

  barred = bar.systems.filter(system => reached.has(system))
  nearest = barred.min_by(system => reached[system].distance) else panic("the bar applies")
  chain_to(reached, nearest)
}
