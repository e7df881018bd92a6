// The rules move in fixed ticks, so that a crossing plays the same on every screen.

pub const per_second = 60
pub const length = 1.0 / 60.0

// How many whole ticks it takes for this much time to pass.
pub fn covering(seconds: F64) -> Int {
  (seconds * F64(per_second)).ceil().to_int_clamped(0, 1_000_000)
}

pub fn in_seconds(count: Int) -> F64 { F64(count) / F64(per_second) }

// One tick of a value that lags behind its target by about `lag` seconds.
pub fn eased(value: F64, target: F64, lag: F64) -> F64 {
  value + (target - value) * min(1.0, length / lag)
}

expect covering(0.5) == 30 and covering(0.51) == 31
