// Finds the exceptions that a time relies on.
part of policies

// The exception with this name lifts `freeze`.
pub data UsedException { name: Text, freeze: Text }

// An exception, with the frozen minutes that it lifts.
data Waiver { exception: UsedException, minutes: List<Span> }

// Returns the exceptions that each of the times uses, in the policy's order.
internal fn Policy.exceptions_used(
  self,
  changed: [Text],
  times: [Span],
  change_name: Text?,
) -> List<List<UsedException>> {
  period = spans.around(times) else return []
  waivers = @waivers(@affected(changed), period, change_name)
  times.map(span => used_during(waivers, span))
}

fn used_during(waivers: [Waiver], span: Span) -> List<UsedException> {
  var used = List<UsedException>()
  for waiver in waivers {
    if spans.meet(waiver.minutes, span) { used.push(waiver.exception) }
  }

  used
}

fn Policy.waivers(self, affected: Affected, period: Span, change_name: Text?) -> List<Waiver> {
  var found = List<Waiver>()
  for name, exception in @draft.exceptions {
    freeze = @draft.freezes[exception.freeze]
    granted = exception.span().within(period)
    if exception.applies_to(change_name) and freeze.is_on_any(affected) and not granted.is_empty() {
      found.push(Waiver {
        exception: UsedException { name, freeze: exception.freeze },
        minutes: @frozen_spans(freeze, granted),
      })
    }
  }

  found
}
