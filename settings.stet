// The filter's settings. Their types keep out any value that its arithmetic couldn't handle.

// At most a day, which keeps the turn in one step small enough to have a sine.
pub type Span = Duration where 0s < it <= 24h

pub data Settings {
  // The longest time between samples that the gyroscope is trusted across.
  max_gap: Span = 1s,
}
