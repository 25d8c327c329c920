// The start or the end of a freeze or a window, written relative to the day that it belongs to.
import time
import ./calendars { BusinessDays }
import ./clocks { minutes_per_day }

const days_in_all_dates = (time.max_millis - time.min_millis) / 86_400_000

pub type DayCount = Int where -days_in_all_dates <= it <= days_in_all_dates

// The last of these is 24:00, the midnight at the end of the day.
pub type MinuteOfDay = Int where 0 <= it <= minutes_per_day

pub table Unit  | letter: Str {
  business_days | "T"
  days          | "D"
}

// "17:00" is on the day itself, "T-1 17:00" on the business day before it, and "D+1 06:00" on the
// day after it, whatever kind of day that is.
pub data Edge { unit: Unit, count: DayCount, minute: MinuteOfDay }

pub Edge is Shown, FromText {
  misfit = "must be a time such as 17:00, T-1 17:00 or D+1 06:00"

  fn text(self) -> Text {
    sign = if @count < 0 { "-" } else { "+" }
    clock = "{(@minute / 60).zero_pad(2)}:{(@minute % 60).zero_pad(2)}"
    "{@unit.letter}{sign}{@count.abs()} {clock}"
  }

  fn read(text: Str) -> Edge? {
    (shift, some(clock)) = text.cut(' ')
      else return Edge { unit: :days, count: 0, minute: try read_clock(text) }

    unit = try Unit.all.first_where(unit => shift.starts_with(unit.letter))
    signed = try shift.strip_prefix(unit.letter)
    if not signed.starts_with("+") and not signed.starts_with("-") { return none }
    Edge { unit, count: try DayCount.of(try signed.to_int()), minute: try read_clock(clock) }
  }
}

fn read_clock(text: Str) -> MinuteOfDay? {
  if text == "24:00" { return minutes_per_day }
  if text.size != "HH:MM".size { return none }
  clock = try time.TimeOfDay.parse(text)
  clock.hour * 60 + clock.minute
}

pub spec fn Edge.day_for(self, day: Int, business_days: BusinessDays) -> Int {
  if @unit is :days { day + @count } else { business_days.walk(day, @count) }
}

pub spec fn Edge.minute_for(self, day: Int, business_days: BusinessDays) -> Int {
  @day_for(day, business_days) * 24 * 60 + @minute
}

pub spec fn Edge.counts_business_days(self) -> Bool { @unit is :business_days and @count != 0 }

// Counting business days from `day` goes past the first or the last day of the calendar.
pub spec fn Edge.runs_off(self, day: Int, business_days: BusinessDays) -> Bool {
  @counts_business_days()
    and not business_days.first_day <= @day_for(day, business_days) <= business_days.last_day
}

// Returns the local minute of this edge for `day`.
pub fn Edge.on(self, day: Int, business_days: BusinessDays) -> Int {
  claim result == @minute_for(day, business_days)

  shifted = match @unit {
    :business_days => business_days.step(day, @count)
    :days => day + @count
  }

  shifted * minutes_per_day + @minute
}

// Whether this edge runs off the calendar from `day`, and so depends on another year's holidays.
pub fn Edge.steps_off(self, day: Int, business_days: BusinessDays) -> Bool {
  claim result == @runs_off(day, business_days)

  if @unit is :days or @count == 0 { return false }
  not business_days.first_day <= business_days.step(day, @count) <= business_days.last_day
}

// Whether this edge comes before `other`, wherever the weekends and holidays fall. They push a
// count of business days further from its day, by any amount.
pub fn Edge.is_always_before(self, other: Edge) -> Bool {
  may_drift_later = @unit is :business_days and @count > 0
  may_drift_earlier = other.unit is :business_days and other.count < 0
  if @unit != other.unit and (may_drift_later or may_drift_earlier) { return false }
  @count * minutes_per_day + @minute < other.count * minutes_per_day + other.minute
}

// A later day never gives an earlier minute.
pub proof fn keeps_order(edge: Edge, days: BusinessDays, day: Int) {
  claim every other in days.first_day..days.last_day + 1 {
    (if other <= day { edge.minute_for(other, days) <= edge.minute_for(day, days) })
      and (if other >= day { edge.minute_for(other, days) >= edge.minute_for(day, days) })
  } by {
    calendars.walks_keep_order(days, min(other, day), max(other, day), edge.count)
  }
}

// No run of holidays can swap two edges that are in order, which would leave a freeze with no
// minutes.
pub proof fn holidays_cannot_swap(from: Edge, until: Edge, days: BusinessDays, day: Int) {
  require from.is_always_before(until), days.first_day <= day <= days.last_day
  require days.first_day <= from.day_for(day, days) <= days.last_day
  require days.first_day <= until.day_for(day, days) <= days.last_day
  claim from.minute_for(day, days) < until.minute_for(day, days)

  calendars.walks_spread_out(days, day, from.count, until.count)
  calendars.walks_spread_out(days, day, min(from.count, 0), 0)
  calendars.walks_spread_out(days, day, 0, max(until.count, 0))
}
