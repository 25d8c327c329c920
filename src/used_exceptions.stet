// Finds the exceptions that a time uses.
part of policies

// The exception with this name lifts `freeze`.
pub data UsedException { name: Text, freeze: Text }

// An exception that the change could use, with the frozen minutes that it lifts.
data UsableException { exception: UsedException, minutes: List<Span> }

// Returns the exceptions that each of the times uses, in the policy's order.
internal fn Policy.exceptions_used(
  self,
  changed: [Text],
  times: [Span],
  change_name: Text?,
) -> List<List<UsedException>> {
  claim result.size == times.size
  claim every at, span in times { @uses_just(result[at], changed, span, change_name) }

  period = spans.around(times) else return []
  all_usable = @usable_exceptions(changed, period, change_name)
  var found = List<List<UsedException>>()
  for at, span in times {
    invariant found.size == at
    invariant every i in 0..at { @uses_just(found[i], changed, times[i], change_name) }

    used = used_during(all_usable, span)
    prove @uses_just(used, changed, span, change_name)
    found.push(used)
  }

  found
}

spec fn UsableException.meets(self, span: Span) -> Bool {
  any minute in span.start..span.end { covers(@minutes, minute) }
}

fn used_during(all_usable: [UsableException], span: Span) -> List<UsedException> {
  proved require every usable in all_usable { are_apart(usable.minutes) }
  claim every used in result {
    any usable in all_usable { usable.exception == used and usable.meets(span) }
  }

  claim every usable in all_usable {
    if usable.meets(span) { result.has(usable.exception) }
  }

  var used = List<UsedException>()
  for usable in all_usable {
    if spans.meet(usable.minutes, span) { used.push(usable.exception) }
  }

  used
}

// It's an exception that concerns the change, and has what that lifts in `period`.
spec fn Policy.is_usable(
  self,
  usable: UsableException,
  changed: [Text],
  period: Span,
  change_name: Text?,
) -> Bool {
  @draft.exceptions.get(usable.exception.name) is some(exception)
    and usable.exception.freeze == exception.freeze
    and @concerns(exception, changed, change_name)
    and are_apart(usable.minutes)
    and every minute in period.start..period.end {
      covers(usable.minutes, minute) == @lifts_frozen_minute(exception, minute)
    }
}

fn Policy.usable_exceptions(
  self,
  changed: [Text],
  period: Span,
  change_name: Text?,
) -> List<UsableException> {
  claim every usable in result { @is_usable(usable, changed, period, change_name) }
  claim every name, exception in @draft.exceptions {
    if @uses(exception, changed, period, change_name) {
      any usable in result { usable.exception.name == name }
    }
  }

  reached = @reached(changed)
  var found = List<UsableException>()
  for name, exception in @draft.exceptions {
    invariant every usable in found { @is_usable(usable, changed, period, change_name) }
    invariant every done, each in @draft.exceptions {
      if not _rest.has(done) and @uses(each, changed, period, change_name) {
        any usable in found { usable.exception.name == done }
      }
    }

    freeze = @draft.freezes[exception.freeze]
    in_period = exception.span().within(period)
    is_on_affected = @live_systems(freeze).any(system => reached.has(system))
    if exception.applies_to(change_name) and is_on_affected and not in_period.is_empty() {
      found.push(UsableException {
        exception: UsedException { name, freeze: exception.freeze },
        minutes: @frozen_spans(freeze, in_period),
      })
    }
  }

  found
}
