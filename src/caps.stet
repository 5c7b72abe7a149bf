// What a cap is.

pub const day_seconds = 86_400
pub const week_seconds = 604_800

// This limit only keeps sums of window lengths well inside an Int.
pub const max_window_days = 1_000_000_000

pub type Count = Int where 1 <= it
pub type Length = Int where 1 <= it <= max_window_days * day_seconds  // in seconds

pub type Period = day | week

// A sliding window moves with the clock, and a calendar window resets at midnight.
pub type Window = sliding(Length) | calendar(Period)

pub type Scope = ad | campaign

pub data Cap { count: Count, window: Window, scope: Scope }
