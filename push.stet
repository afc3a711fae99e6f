// Tells when a bend or a push may have tipped the estimate, which gives any field a wrong dip.
//
// A level push adds to gravity at a right angle, so their sum is larger than gravity alone. So is
// some up-and-down movement, but only a push also tips the estimate.
import ./blend { fading }
import ./gain { Gain }
import ./geometry { Vector }
import ./load { Gauge, Load, noticed_tip }
import ./settings { Settings }
import ./timeline { Elapsed }

const min_tip_time = 5s

// When the estimate has been tipped. It counts as `lately` for as long as the push lasts.
type Tipping = not_yet | lately | earlier

pub type PushWatch {
  // The mean of the accelerations behind the tilt, in its level frame, where vibration cancels out.
  felt: Vector = Vector.zero(),
  recent: Load = 1.0,
  // A bend teaches a false bias, which keeps the estimate tipped until it's unlearned.
  lasting: Load = 1.0,
  gain: Gain = Gain(),
  // The sum of gravity's latest corrections, as an axis times an angle.
  tip: Vector = Vector.zero(),
  tipping: Tipping = :not_yet,
}

pub fn PushWatch.new() -> PushWatch { PushWatch {} }

// Call this before `add`, with gravity's correction, once the first readings have been averaged.
pub fn PushWatch.note_correction(edit self, turn: Vector) { @tip += turn }

// Takes an acceleration in the tilt's level frame, which corrects `share` of the tilt's error.
pub fn PushWatch.add(
  edit self,
  acceleration: Vector,
  share: F64,
  elapsed: Elapsed,
  settings: Settings,
) {
  @felt += (acceleration - @felt) * share
  @recent = @felt.length() / settings.gravity
  @gain.add(acceleration.z / settings.gravity, @recent, elapsed)
  @fade_tip(elapsed, settings)
  if @tipped_angle() > noticed_tip(settings) {
    // A mild push builds up so slowly that it would otherwise be averaged into the gain.
    if @tipping != :lately { @gain.interrupt() }
    @tipping = :lately
    if @hidden_load(settings) is some(load) { @recent = max(@recent, load) }
  } else if @tipping == :lately and @has_eased(settings) {
    @tipping = :earlier
  }

  @lasting += (@recent - @lasting) * fading(elapsed, settings.bias_time)
}

// Call this for a sample whose gravity was left out.
pub fn PushWatch.skip(edit self, elapsed: Elapsed, settings: Settings) {
  @gain.interrupt()
  @fade_tip(elapsed, settings)
}

fn PushWatch.fade_tip(edit self, elapsed: Elapsed, settings: Settings) {
  @tip -= @tip * fading(elapsed, max(settings.tilt_time * 2, min_tip_time))
}

// This takes a load that's plainly under a push, or noise could end one that's only just noticed.
fn PushWatch.has_eased(self, settings: Settings) -> Bool {
  @load() * (0.75 * noticed_tip(settings)).cos() <= @gain.value()
}

// The sum fades while it grows, so it only reaches about half of a sudden push's angle.
fn PushWatch.tipped_angle(self) -> F64 { 2.0 * @tip.dot(@tip).sqrt() }

// Under hard shaking, the samples that pass for gravity have much the same load with a push as
// without. So a plain tip then counts as the push that would give it.
fn PushWatch.hidden_load(self, settings: Settings) -> Load? {
  angle = @tipped_angle()
  if @gain.is_steady() or angle <= 2.0 * noticed_tip(settings) { return none }
  min(@gain.value() * angle.hypot(1.0), 1.0 + settings.gravity_tolerance)
}

fn PushWatch.load(self) -> Load { max(max(@recent, @lasting), 1.0) }

pub fn PushWatch.gauge(self) -> Gauge {
  load = @load()
  unpushed: Load? = match @tipping {
    :lately => @gain.value()
    :not_yet if @gain.learned is none => none
    :not_yet | :earlier => max(@gain.value(), load)
  }

  Gauge { load, unpushed }
}
