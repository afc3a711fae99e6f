// Decides how far each reading of a reference pulls the estimate toward it.
//
// At first the estimate is the mean of the readings so far, which finds the reference at once
// without resting on one noisy reading. Once they cover the time constant, older ones fade.
import ./settings { Span }
import ./timeline { Elapsed }

// `memory` is how much time the readings behind the estimate cover, or none before the first.
pub type Blend { time_constant: Span, memory: Duration? = none }
  claim 0s <= (@memory else 0s) <= @time_constant

pub fn Blend.new(time_constant: Span) -> Blend { Blend { time_constant } }

// Counts a reading that covers `elapsed`, and returns the share of the error that it removes.
pub fn Blend.add(edit self, elapsed: Elapsed) -> F64 {
  claim 0.0 <= result <= 1.0

  memory = @memory else 0s
  @memory = min(memory + elapsed, @time_constant)
  if memory == 0s { 1.0 } else { fading(elapsed, memory) }
}

pub fn Blend.restart(edit self) { @memory = none }

pub fn Blend.has_started(self) -> Bool { @memory is not none }

// Until this is true, a correction says more about the first readings' noise than about drift.
pub fn Blend.is_settled(self) -> Bool { @memory == @time_constant }

// The share of a mean over `memory` that goes to a reading which covers `elapsed`.
pub fn fading(elapsed: Elapsed, memory: Duration) -> F64 {
  if elapsed == 0s { 0.0 } else { elapsed.float_seconds() / (memory + elapsed).float_seconds() }
}
