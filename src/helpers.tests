import ./clocks { Instant }
import ./spans { Span }

// Reads a time such as "2027-01-09 22:00", in UTC.
pub fn at(text: Str) -> Int { (Instant.read("{text}Z") else panic("not a time")).minute }

pub fn between(start: Str, end: Str) -> Span { Span { start: at(start), end: at(end) } }

const bank_bytes: [u8] = embed "../examples/bank.json"

pub fn bank_json() -> Text { bank_bytes.utf8() else panic("the example is UTF-8") }

pub fn with_retired(policy: Str, system: Str) -> Text {
  policy.replace(system + `": {`, system + `": {"retired": true,`)
}
