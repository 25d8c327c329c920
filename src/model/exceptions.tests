// Compares `exceptions_used` and `ask` with the model, in generated banks.
import random
import ../planner { Advice }
import ../policies { Policy }
import ../spans { Span }
import ./generators {
  AskInput, draw_ask_input, draw_bank_and_change, draw_change_name, draw_minute,
}
import ./model { expected_choice, expected_exceptions }
import ./places { first_minute, last_minute }

fn AskInput.advice(self) -> Advice {
  (from, until) = (first_minute + @from, first_minute + @until)
  planner.ask(Policy(@bank), @change, from, until, @change_name).advice
}

test "each time uses the model's exceptions, whatever other times are asked about" (seed: u64) {
  var rng = random.new(seed)
  (bank, change) = draw_bank_and_change(edit rng)
  change_name = draw_change_name(edit rng)
  var times = List<Span>()
  for _ in 0..rng.below(6) {
    start = first_minute + draw_minute(edit rng, 12 * 24)
    times.push(Span { start, end: min(start + draw_minute(edit rng, 96), last_minute) })
  }

  expect planner.exceptions_used(Policy(bank), change, times, change_name)
    == times.map(span => expected_exceptions(bank, change, span, change_name))
}

// The freezes have to be those that `check` gives, which another test compares with the model's.
test "ask gives the advice that trying every start in the model does" (seed: u64) {
  var rng = random.new(seed)
  input = draw_ask_input(edit rng)
  AskInput { bank, change, from, until, change_name } = input
  expected: Advice = match expected_choice(bank, change, from, until, change_name) {
    :clear(start) => :go_ahead(start)
    :frozen(start) => :ask_for(start, planner.check(Policy(bank), change, start, change_name))
    :no_start(longest_opening) => :no_help(longest_opening)
  }

  expect input.advice() == expected
}

test "generated banks often get each kind of advice" {
  advice = List.filled_by(100, seed => {
    var rng = random.new(u64(seed))
    draw_ask_input(edit rng).advice()
  })

  expect advice.count(each => each is :go_ahead(_)) > 10
  expect advice.count(each => each is :ask_for(_, freezes) and freezes.size > 1) > 5
  expect advice.count(each => each is :no_help(some(_))) > 5
}
