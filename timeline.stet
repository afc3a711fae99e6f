// Decides from its timestamp whether a sample follows on from the ones before it.
//
// One timestamp that's far from the last could be corrupt, or could follow a pause or a reset of
// the clock. Believing a corrupt one would make every later sample look old, and never believing
// any would leave the filter stuck. So a jump is believed once the next sample confirms it.
import ./settings { Span }

// The time that a sample or a reading stands for. No setting lets it be over a day.
pub type Elapsed = Duration where 0s <= it <= 24h

pub type Timing =
  | follows(Elapsed)  // It comes this long after the last accepted sample.
  | starts  // It's the first, or it confirms a jump. What the device did before it is unknown.
  | out_of_order
  | jumps

pub type Timeline {
  pub readonly last_accepted: Duration? = none,
  pub readonly unconfirmed_jump: Duration? = none,
}

pub fn Timeline.new() -> Timeline { Timeline {} }

// Judges a sample's time, and remembers what's needed to judge the next.
pub fn Timeline.place(edit self, time: Duration, max_gap: Span) -> Timing {
  claim if result is :follows(elapsed) { 0s < elapsed <= max_gap }

  timing = @judge(time, max_gap)
  match timing {
    :follows(_) | :starts => self = Timeline { last_accepted: time }
    :jumps => @unconfirmed_jump = time
    :out_of_order => {}
  }

  timing
}

fn Timeline.judge(self, time: Duration, max_gap: Span) -> Timing {
  last = @last_accepted else return :starts
  if comes_next(last, time, max_gap) { return :follows(time - last) }
  if @unconfirmed_jump is some(jump) and comes_next(jump, time, max_gap) { return :starts }
  if (time - last).abs() <= max_gap { :out_of_order } else { :jumps }
}

fn comes_next(earlier: Duration, time: Duration, max_gap: Span) -> Bool {
  0s < time - earlier <= max_gap
}
