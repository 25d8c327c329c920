// The command: reads a policy, asks the library in change_windows.stet, and prints the answer.
import change_windows { Change, Count, InvalidPolicy, Minute, Minutes, Policy, Span, UnknownSystem }
import cli
import io
import json
import system
import tzdata
import zone { Zone }
import ./clocks { Instant }
import ./reports

const default_search_minutes = 366 * clocks.minutes_per_day

// Finds when a change and its rollback fit between freezes.
data Options {
  rollout: Rollout,    // how long the rollout takes, such as 1h30m
  observe: Length,     // how long it's watched before the last chance to roll back
  rollback: Length,    // how long the rollback takes
  change_name: Text?,  // use the exceptions for this change too, such as CHG-7
  zone: Text = "UTC",  // show times in this zone, such as Europe/London
  command: Command,
}

type Command =
  | next(policy: cli.File, systems: Systems, Next)    // list the next windows
  | check(policy: cli.File, systems: Systems, Check)  // say whether a start suits, or why not
  | ask(policy: cli.File, systems: Systems, Ask)      // say which exceptions to ask for

data Next {
  from: Instant?,    // search from this time, and not from now
  until: Instant?,   // search up to this time, and not for 366 days
  count: Count = 5,  // list this many windows at most
}

data Check {
  at: Instant,  // when the rollout would start, such as 2027-01-09T22:00Z
}

data Ask {
  from: Instant?,   // search from this time, and not from now
  until: Instant?,  // be done by this time, and not within 366 days
}

type Systems = List<Text> where it.size > 0

type Length = Duration
  where whole_minutes(it) is not none, "must be whole minutes, up to 10,000 years"

type Rollout = Length where it > 0s, "must be at least a minute"

Options is cli.Cli { change_name as "--change NAME", command as "COMMAND" }

Next is cli.Cli {
  from as "--from TIME", until as "--until TIME", count as "-n --count"
}

Check is cli.Cli { at as "--at TIME" }
Ask is cli.Cli { from as "--from TIME", until as "--until TIME" }

data Answer { report: Text, can_go_ahead: Bool }
data BadOption { message: Text }

fn whole_minutes(length: Duration) -> Minutes? {
  if length.micros() % 60_000_000 != 0 { return none }
  Minutes.of(length.micros() / 60_000_000)
}

fn Options.change(self, systems: Systems) -> Change {
  [some(rollout), some(observation), some(rollback)] = [
    whole_minutes(@rollout),
    whole_minutes(@observe),
    whole_minutes(@rollback),
  ] else panic("a Length is whole minutes")
  Change { systems, rollout, observation, rollback }
}

fn searched_period(from: Instant?, until: Instant?, now: Moment) -> Span {
  start = from?.minute else clocks.minute_rounded_up(now)
  end = until?.minute else min(start + default_search_minutes, clocks.last_minute)
  if end <= start {
    fail BadOption { message: "--until must be after the search starts" }
  }

  Span { start, end }
}

fn answer(options: Options) -> Answer {
  local = tzdata.load(options.zone)
    else fail BadOption { message: "there is no zone named {json.quote(options.zone)}" }
  match options.command {
    :next(file, systems, next) => {
      period = searched_period(next.from, next.until, Clock.now())
      Question(options, file, systems, local).next(period, next.count)
    }
    :check(file, systems, check) => {
      if check.at.minute + options.change(systems).length() > clocks.last_minute {
        fail BadOption { message: "the change would end after the year 9999" }
      }

      Question(options, file, systems, local).check(check.at.minute)
    }
    :ask(file, systems, ask) => {
      period = searched_period(ask.from, ask.until, Clock.now())
      Question(options, file, systems, local).ask(period)
    }
  }
}

// What every command needs to know.
type Question { policy: Policy, change: Change, change_name: Text?, zone: Zone }

fn Question.new(options: Options, file: cli.File, systems: Systems, local: Zone) -> Question {
  (policy, change) = (Policy.parse(io.read(file.path())), options.change(systems))
  Question { policy, change, change_name: options.change_name, zone: local }
}

fn Question.next(self, period: Span, count: Count) -> Answer {
  found =
    change_windows.next_windows(@policy, @change, period.start, period.end, count, @change_name)
  times = found.windows.map(window => window.span())
  used = change_windows.exceptions_used(@policy, @change, times, @change_name)
  Answer { report: reports.search(found, used, period, @zone), can_go_ahead: times.size > 0 }
}

fn Question.check(self, start: Minute) -> Answer {
  objections = change_windows.check(@policy, @change, start, @change_name)
  if objections.is_empty() { return @allowed(start) }
  Answer { report: reports.rejected(objections, @change, start, @zone), can_go_ahead: false }
}

fn Question.ask(self, period: Span) -> Answer {
  inquiry = change_windows.ask(@policy, @change, period.start, period.end, @change_name)
  var report = match inquiry.advice {
    :go_ahead(start) => return @allowed(start)
    :ask_for(start, freezes) => reports.ask_for(freezes, @used_from(start), @change, start, @zone)
    :no_help(longest_opening) => reports.no_help(longest_opening, period, @zone)
  }

  report.add(reports.left_out(inquiry.short_calendars))
  Answer { report, can_go_ahead: false }
}

fn Question.allowed(self, start: Minute) -> Answer {
  Answer { report: reports.allowed(@used_from(start), @change, start, @zone), can_go_ahead: true }
}

fn Question.used_from(self, start: Minute) -> List<change_windows.UsedException> {
  change_windows.exceptions_used(@policy, @change, [@change.span_from(start)], @change_name)[0]
}

fn report_error(exit_code: u8, message: Str) -> u8 {
  io.report(exit_code, "change-windows: {system.unquoted_line(message)}")
}

fn main() -> u8 {
  options = cli.read<Options>("change-windows", reject_repeats: true) catch e {
    return cli.report(e)
  }

  result = answer(options) catch e {
    return report_error(2, match e {
      BadOption(bad) => bad.message
      io.Error(unread) => "{unread}"
      InvalidPolicy(invalid) => "invalid policy: {invalid}"
      UnknownSystem(unknown) => "{unknown}"
      change_windows.RetiredSystem(retired) => "{retired}"
    })
  }

  io.write_stdout(result.report) catch e { return report_error(3, "the output is incomplete: {e}") }
  if result.can_go_ahead { 0 } else { 1 }
}
