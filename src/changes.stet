// A software change: what it touches, and how long it takes.
import time
import ./spans { Span }

const minutes_in_all_dates = (time.max_millis - time.min_millis) / 60_000

// A length of time in minutes. Nothing longer would fit between two dates.
pub type Minutes = Int where 0 <= it <= minutes_in_all_dates

// The rollout comes first, and then the observation. A rollback may begin at any time until the
// observation ends.
pub data Change { systems: List<Text>, rollout: Minutes, observation: Minutes, rollback: Minutes }
  where systems.size > 0, "a change needs a system",
    rollout > 0, "a rollout takes at least a minute"

// The time from the start of the rollout to the end of a rollback that's begun at the last moment.
pub fn Change.length(self) -> Int { @rollout + @observation + @rollback }

// Returns the minutes that have to be clear, if the rollout starts at `start`.
pub fn Change.span_from(self, start: Int) -> Span { Span { start, end: start + @length() } }
