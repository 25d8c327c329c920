// Tries retiring systems in generated banks.
import random
import time { Date }
import ../changes { Change }
import ../planner
import ../policies { Draft, Policy }
import ../spans { Span }
import ./generators { draw_bank, draw_bank_and_change, draw_change, draw_minute, retire_some }
import ./model { distances, without_retired }
import ./places { first_minute, searched_minutes }
import ./windows { offered }

fn reaches_past_a_retired_system(bank: Draft, change: Change) -> Bool {
  distances(bank, change).size > distances(without_retired(bank), change).size
}

test "deleting the retired systems alters no answer, unless it cuts a live one off" (seed: u64) {
  var rng = random.new(seed)
  (bank, change) = draw_bank_and_change(edit rng)
  if reaches_past_a_retired_system(bank, change) { return }

  // At the year's end, the calendars fall short.
  new_year = Date { year: 2028, month: 1, day: 1 }.day_number() * 1440
  from = [first_minute, new_year - 6 * 1440][rng.below(2)]
  until = from + draw_minute(edit rng, 12 * 24)
  (kept, deleted) = (Policy(bank), Policy(without_retired(bank)))
  expect planner.next_windows(kept, change, from, until, 1000, none)
    == planner.next_windows(deleted, change, from, until, 1000, none)
  expect planner.ask(kept, change, from, until, none)
    == planner.ask(deleted, change, from, until, none)

  throughout = Change { ..change, rollout: searched_minutes }
  expect planner.check(kept, throughout, from, none)
    == planner.check(deleted, throughout, from, none)

  times = [Span { start: from, end: until }]
  expect planner.exceptions_used(kept, change, times, none)
    == planner.exceptions_used(deleted, change, times, none)
}

test "retiring systems takes away no start" (seed: u64) {
  var rng = random.new(seed), bank = draw_bank(edit rng)
  change = draw_change(edit rng)
  before = offered(bank, change)
  retire_some(edit rng, edit bank, change)
  after = offered(bank, change)
  for window in before {
    expect after.any(each => each.opens <= window.opens and window.closes <= each.closes)
  }
}

test "some generated changes reach a live system only through a retired one" {
  var found = 0
  for seed in 0..500 {
    var rng = random.new(u64(seed))
    (bank, change) = draw_bank_and_change(edit rng)
    if reaches_past_a_retired_system(bank, change) { found += 1 }
  }

  expect 5 < found < 100
}
