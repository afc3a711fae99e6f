// Tells when a bend or a push may have tipped the estimate, which gives any field a wrong dip.
//
// A level push adds to gravity at a right angle, so their sum is stronger than gravity alone.
import math { pi }
import ./blend { fading }
import ./gain { Gain }
import ./geometry { Vector }
import ./settings { Settings }
import ./timeline { Elapsed }

// How strong the accelerations behind the tilt were, and how strong they could have been with no
// push. Each is a share of `gravity`, and is never under 1.
pub data Load { strength: F64, unpushed: F64 }

pub const no_load = Load { strength: 1.0, unpushed: 1.0 }

// In radians, 2.5 degrees. A push that tips the estimate by less adds no more than noise does.
const min_noticed_tip = pi / 72.0

pub type PushWatch {
  // The mean of the accelerations behind the tilt, in its level frame, where vibration cancels out.
  felt: Vector = Vector.zero(),
  recent: F64 = 1.0,
  // A bend teaches a false bias, which keeps the estimate tipped until it's unlearned.
  lasting: F64 = 1.0,
  gain: Gain = Gain(),
}

pub fn PushWatch.new() -> PushWatch { PushWatch {} }

// Takes an acceleration in the tilt's level frame, which corrects `share` of the tilt's error.
pub fn PushWatch.add(
  edit self,
  acceleration: Vector,
  share: F64,
  elapsed: Elapsed,
  settings: Settings,
) {
  @felt += (acceleration - @felt) * share
  @recent = @felt.length() / settings.gravity
  @gain.add(acceleration.z / settings.gravity, @recent, elapsed)
  @lasting += (@recent - @lasting) * fading(elapsed, settings.bias_time)
}

// Call this for a sample whose gravity was left out.
pub fn PushWatch.skip(edit self) { @gain.interrupt() }

pub fn PushWatch.load(self) -> Load {
  Load { strength: max(max(@recent, @lasting), 1.0), unpushed: @gain.value() }
}

pub fn is_pushed(load: Load, settings: Settings) -> Bool {
  exceeds(load.strength, load.unpushed, settings)
}

// These two compare a load with the strength of an earlier one, which may have come before the gain
// was known. So that's judged by what is known now.
pub fn is_heavier(load: Load, earlier: F64, settings: Settings) -> Bool {
  exceeds(load.strength, max(earlier, load.unpushed), settings)
}

pub fn is_lighter(load: Load, earlier: F64, settings: Settings) -> Bool {
  exceeds(earlier, max(load.strength, load.unpushed), settings)
}

// Whether one strength is over another by enough to tip the estimate by half of dip_tolerance.
fn exceeds(strength: F64, other: F64, settings: Settings) -> Bool {
  strength > other and strength * max(settings.dip_tolerance / 2.0, min_noticed_tip).cos() > other
}
