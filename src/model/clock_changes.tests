// Tries generated banks against what their clocks show, as those change.
import random
import ../calendars { Calendar }
import ../changes { Change }
import ../planner
import ../policies { Draft, Name, Policy, System }
import ../schedules { Schedule }
import ../spans { Span }
import ./generators {
  draw_bank, draw_calendar, draw_change, draw_minute, draw_system, retire_some, window_between,
}
import ./model { by_the_clock, distances, local_minutes, mark, minutes_of, places_of, runs }
import ./places { Place, first_local, first_minute, last_minute, searched_minutes, second_calendar }
import ./windows { offered }

// Says of each searched minute whether the library finds it outside the system's windows.
fn shut_minutes(bank: Draft, name: Name) -> List<Bool> {
  throughout = Change { systems: [name], rollout: searched_minutes, observation: 0, rollback: 0 }
  var found = List.filled(searched_minutes, false)
  for objection in planner.check(Policy(bank), throughout, first_minute, none) {
    if objection.cause is not :outside_windows or objection.chain.size > 1 { continue }
    for span in objection.minutes {
      mark(edit found, span.start - first_minute, span.end - first_minute, true)
    }
  }

  found
}

// This doesn't use the rule about longest and shortest readings, so a mistake in that would show.
test "during a window, no clock shows a time that's frozen, or that a system doesn't allow" (
  seed: u64,
) {
  var rng = random.new(seed), bank = draw_bank(edit rng)
  bank.exceptions.clear()
  change = draw_change(edit rng)
  retire_some(edit rng, edit bank, change)
  affected = distances(bank, change)
  taken =
    offered(bank, change).map(window => (window.opens - first_minute, window.closes - first_minute))
  for _, freeze in bank.freezes {
    if not freeze.systems.any(name => affected.has(name)) { continue }
    is_frozen = by_the_clock([freeze.when], bank)
    for (start, end) in taken { expect not is_frozen[start..end].has(true) }
  }

  for name, _ in affected {
    is_allowed = by_the_clock(bank.systems[name].windows, bank)
    for (start, end) in taken { expect not is_allowed[start..end].has(false) }
  }
}

// This is the other half of the test above, and doesn't use the rule about readings either.
test "a system is open whenever its clocks show a time that it allows, if they show it once" (
  seed: u64,
) {
  var rng = random.new(seed)
  (bank, name) = (draw_bank(edit rng), draw_system(edit rng))
  (windows, is_shut) = (bank.systems[name].windows, shut_minutes(bank, name))
  for place in places_of(windows) {
    (local, changes_at) = (local_minutes(windows, bank, place), place.change_minute())
    for minute in first_minute..last_minute {
      shown = minute + if minute < changes_at { place.before } else { place.after }
      is_repeated = changes_at + place.after <= shown < changes_at + place.before
      if local[shown - first_local] and not is_repeated {
        expect not is_shut[minute - first_minute]
      }
    }
  }
}

test "a night's window is whole however it's cut up, and shared among the calendars of a zone" (
  seed: u64,
) {
  var rng = random.new(seed), bank = Draft { calendars: Map(), systems: Map(), freezes: Map() }
  changing = Place.all.filter(each => each.before != each.after)
  place = changing[rng.below(changing.size)]
  names = [place.name, second_calendar(place)]
  bank.calendars[names[0]] = draw_calendar(edit rng, place)
  bank.calendars[names[1]] = Calendar {
    zone: place.zone,
    first_year: 2026,
    last_year: 2028,
    holidays: [],
  }

  // Each piece touches or overlaps the next, and they're listed in any order.
  changes_at = place.change_minute()
  (start, end) = (changes_at - 120 + place.before, changes_at + 120 + place.after)
  var pieces = List<Schedule>(), reached = start
  while reached < end {
    from = max(reached - [0, 0, rng.below(30)][rng.below(3)], start)
    reached = min(reached + max(draw_minute(edit rng, 2), 1), end)
    pieces.push(window_between(names[rng.below(2)], from, reached))
  }

  rng.shuffle(edit pieces)
  bank.systems["a"] = System { windows: pieces }
  expect runs(shut_minutes(bank, "a").map(is_shut => not is_shut), first_minute)
    == [Span { start: changes_at - 120, end: changes_at + 120 }]
}

test "many generated banks have an edge at a time that the clocks skip or repeat" {
  var in_doubt = 0
  for seed in 0..100 {
    var rng = random.new(u64(seed))
    bank = draw_bank(edit rng)
    if bank.systems.any(
      (_, system) => minutes_of(system.windows, bank, :longest)
        != minutes_of(system.windows, bank, :shortest)
    ) {
      in_doubt += 1
    }
  }

  expect in_doubt > 25
}
