// Compares loads, which say how far a bend or a push may have tipped the estimate.
import math { pi }
import ./settings { Settings }

// In radians, 2.5 degrees. A push that tips the estimate by less adds no more than noise does.
const min_noticed_tip = pi / 72.0

// The size of a mean acceleration, as a share of `gravity`. Only a field has a "strength" here.
pub type Load = F64

// What's known of pushes at one time. An earlier load may have come before the accelerometer's gain
// was known, so loads are compared by a gauge, and not by what they seemed to be at the time.
pub data Gauge {
  // The load behind the tilt, which is never under 1.
  load: Load,
  // The most that a load could be with no push. It's none if the device has only ever been shaken,
  // which can explain any load.
  unpushed: Load?,
}

pub fn Gauge.shows_push(self, settings: Settings) -> Bool {
  @unpushed is some(unpushed) and exceeds(@load, unpushed, settings)
}

// Whether a load took a plainly harder push than another.
pub fn Gauge.is_heavier(self, load: Load, other: Load, settings: Settings) -> Bool {
  @unpushed is some(unpushed) and exceeds(load, max(other, unpushed), settings)
}

// Whether one load is over another by enough to tip the estimate by half of dip_tolerance.
fn exceeds(load: Load, other: Load, settings: Settings) -> Bool {
  load > other and load * noticed_tip(settings).cos() > other
}

// In radians, the least that a push has to tip the estimate by to count.
pub fn noticed_tip(settings: Settings) -> F64 { max(settings.dip_tolerance / 2.0, min_noticed_tip) }
