// Finds the exceptions that a time relies on.
part of policies

// The exception with this name lifts `freeze`.
pub data UsedException { name: Text, freeze: Text }

// An exception, with the frozen minutes that it lifts.
data Waiver { exception: UsedException, minutes: List<Span> }

// Returns the exceptions that each of the times uses, in the policy's order.
internal fn Policy.exceptions_used(
  self,
  changed: [Text],
  times: [Span],
  change_name: Text?,
) -> List<List<UsedException>> {
  claim result.size == times.size
  claim every at, span in times { @uses_just(result[at], changed, span, change_name) }

  period = spans.around(times) else return []
  waivers = @waivers(changed, period, change_name)
  var found = List<List<UsedException>>()
  for at, span in times {
    invariant found.size == at
    invariant every i in 0..at { @uses_just(found[i], changed, times[i], change_name) }

    used = used_during(waivers, span)
    prove @uses_just(used, changed, span, change_name)
    found.push(used)
  }

  found
}

spec fn Waiver.meets(self, span: Span) -> Bool {
  any minute in span.start..span.end { covers(@minutes, minute) }
}

fn used_during(waivers: [Waiver], span: Span) -> List<UsedException> {
  proved require every waiver in waivers { are_apart(waiver.minutes) }
  claim every used in result {
    any waiver in waivers { waiver.exception == used and waiver.meets(span) }
  }

  claim every waiver in waivers {
    if waiver.meets(span) { result.has(waiver.exception) }
  }

  var used = List<UsedException>()
  for waiver in waivers {
    if spans.meet(waiver.minutes, span) { used.push(waiver.exception) }
  }

  used
}

// The waiver is for an exception that concerns the change, and has what that lifts in `period`.
spec fn Policy.grants(
  self,
  waiver: Waiver,
  changed: [Text],
  period: Span,
  change_name: Text?,
) -> Bool {
  @draft.exceptions.get(waiver.exception.name) is some(exception)
    and waiver.exception.freeze == exception.freeze
    and @concerns(exception, changed, change_name)
    and are_apart(waiver.minutes)
    and every minute in period.start..period.end {
      covers(waiver.minutes, minute) == @thaws(exception, minute)
    }
}

fn Policy.waivers(self, changed: [Text], period: Span, change_name: Text?) -> List<Waiver> {
  claim every waiver in result { @grants(waiver, changed, period, change_name) }
  claim every name, exception in @draft.exceptions {
    if @uses(exception, changed, period, change_name) {
      any waiver in result { waiver.exception.name == name }
    }
  }

  affected = @affected(changed)
  var found = List<Waiver>()
  for name, exception in @draft.exceptions {
    invariant every waiver in found { @grants(waiver, changed, period, change_name) }
    invariant every done, each in @draft.exceptions {
      if not _rest.has(done) and @uses(each, changed, period, change_name) {
        any waiver in found { waiver.exception.name == done }
      }
    }

    freeze = @draft.freezes[exception.freeze]
    granted = exception.span().within(period)
    is_on_affected = @live_systems(freeze).any(system => affected.has(system))
    if exception.applies_to(change_name) and is_on_affected and not granted.is_empty() {
      found.push(Waiver {
        exception: UsedException { name, freeze: exception.freeze },
        minutes: @frozen_spans(freeze, granted),
      })
    }
  }

  found
}
