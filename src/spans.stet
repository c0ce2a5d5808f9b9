// Stretches of time.
import ./local_time { Time }

// The seconds from `start` up to, but not including, `end`.
pub data Span { start: Time, end: Time }

pub fn Span.seconds(self) -> Int { @end - @start }

pub fn Span.has(self, second: Time) -> Bool { @start <= second < @end }
