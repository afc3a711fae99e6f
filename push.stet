// Tells when a bend or a push may have tipped the estimate, which gives any field a wrong dip.
//
// A level push adds to gravity at a right angle, so their sum is stronger than gravity alone. A
// load is that strength as a share of gravity's, and is never under 1.
import math { pi }
import ./geometry { Vector }
import ./settings { Settings }
import ./timeline { Elapsed }

pub const no_load = 1.0

// In radians, 2.5 degrees. A push that tips the estimate by less adds no more than noise does.
const min_noticed_tip = pi / 72.0

pub type PushWatch {
  // The mean of the accelerations behind the tilt, in its level frame, where vibration cancels out.
  felt: Vector = Vector.zero(),
  recent: F64 = no_load,
  // A bend teaches a false bias, which keeps the estimate tipped until it's unlearned.
  lasting: F64 = no_load,
}

pub fn PushWatch.new() -> PushWatch { PushWatch {} }

// Takes an acceleration in the tilt's level frame, which corrects `share` of the tilt's error.
pub fn PushWatch.add(
  edit self,
  acceleration: Vector,
  share: F64,
  elapsed: Elapsed,
  settings: Settings,
) {
  @felt += (acceleration - @felt) * share
  @recent = @felt.length() / settings.gravity
  fading = elapsed.float_seconds() / (settings.bias_time + elapsed).float_seconds()
  @lasting += (@recent - @lasting) * fading
}

pub fn PushWatch.load(self) -> F64 { max(max(@recent, @lasting), no_load) }

pub fn is_pushed(load: F64, settings: Settings) -> Bool { is_heavier(load, no_load, settings) }

// Whether one load is over another by enough to tip the estimate by half of dip_tolerance.
pub fn is_heavier(load: F64, other: F64, settings: Settings) -> Bool {
  load > other and load * max(settings.dip_tolerance / 2.0, min_noticed_tip).cos() > other
}
