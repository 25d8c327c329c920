// What the tests of several modules share: short ways to write values, and the example policy.
import time { Date }
import ./clocks { Instant }
import ./edges { Edge }
import ./spans { Span }

// Reads a time such as "2027-01-09 22:00", in UTC.
pub fn at(text: Str) -> Int { (Instant.read("{text}Z") else panic("not a time")).minute }

pub fn between(start: Str, end: Str) -> Span { Span { start: at(start), end: at(end) } }

pub fn span(start: Int, end: Int) -> Span { Span { start, end } }

pub fn date(text: Str) -> Date { Date.parse(text) else panic("not a date") }

pub fn edge(text: Str) -> Edge { Edge.read(text) else panic("not an edge") }

const bank_bytes: [u8] = embed "../examples/bank.json"

pub fn bank_json() -> Text { bank_bytes.utf8() else panic("the example is UTF-8") }

// Adds an entry, which ends with its comma, at the start of a section such as "freezes".
pub fn with_entry(policy: Str, section: Str, entry: Str) -> Text {
  opening = `"` + section + `": {`
  policy.replace(opening, opening + entry)
}

// Gives the named system or freeze a flag, such as "retired" or "firm".
pub fn with_flag(policy: Str, name: Str, flag: Str, value: Bool = true) -> Text {
  opening = `"` + name + `": {`
  policy.replace(opening, opening + `"` + flag + `": ` + "{value},")
}

// Returns the example with these exceptions in place of its own.
pub fn bank_with_exceptions(exceptions: Str) -> Text {
  (before, _) = bank_json().cut_text(`"CAB-1042"`)
  before + exceptions + `}}`
}
