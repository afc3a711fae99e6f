// Decides when the device is at rest, and what that shows of the gyroscope's bias. Nothing here
// sees the compass, or what it has taught.
import ./geometry { Vector, is_within }
import ./settings { Settings }
import ./stretch { Stretch, edge_time, max_rate_change, mean_time }
import ./window { Mean, Window }

// A slow turn becomes a rest by lasting this long, so that a wrong lesson isn't kept for good.
const slow_turn_time = 1m

pub type Motion =
  | resting(Vector)    // It's at rest, and this is the bias.
  | setting_off(Mean)  // Movement has just ended a rest, and may have begun in these readings.
  | moving

pub type Rest {
  stretch: Stretch? = none,
  // The latest readings from this rest and earlier ones, and their mean rate.
  lessons: Window = Window(mean_time),
  taught: Vector? = none,
  // The latest readings that a rest has kept from turning the orientation, until they're made up.
  held: Window? = none,
}

pub fn Rest.new() -> Rest { Rest {} }

// Call this after a jump in time.
pub fn Rest.restart(edit self) {
  // With no stretch, saturation has already ended the rest, and its last second is still owed.
  if @stretch is not none { @held = none }
  @stretch = none
}

// Call this for a saturated sample. That's rejected, so it mustn't turn the orientation, and what a
// rest has held back is left for the next accepted one to make up.
pub fn Rest.interrupt(edit self) { @stretch = none }

// Takes an accepted sample's readings. They're none if it can't be part of a rest.
pub fn Rest.follow(edit self, readings: Mean?, settings: Settings) -> Motion {
  @extend_stretch(readings, settings)
  if readings is some(latest) and @learn_bias(settings) is some(bias) {
    if @held is none { @held = Window(edge_time) }
    if edit @held is some(window) { _ = window.add(latest) }
    return :resting(bias)
  }

  held = @held.take() else return :moving
  :setting_off(held.mean(edge_time))
}

// Returns the bias, if the stretch is a rest.
fn Rest.learn_bias(edit self, settings: Settings) -> Vector? {
  edit stretch = @stretch else return none
  if not is_rest(stretch, @taught, settings) { return none }
  if stretch.take_lesson() is some(lesson) {
    _ = @lessons.add(lesson)
    @taught = @lessons.mean(mean_time).rate
  }

  @taught
}

fn Rest.extend_stretch(edit self, readings: Mean?, settings: Settings) {
  if readings is some(latest) and edit @stretch is some(stretch) {
    if stretch.extend(latest, settings) { return }
  }

  @stretch = readings.map(first => Stretch(first))
}

// A steady turn about the vertical is quiet too, so only its rate can tell it from a rest.
fn is_rest(stretch: Stretch, taught: Vector?, settings: Settings) -> Bool {
  rest_time = settings.rest_time else return false
  rate = stretch.inner.rate
  is_slow_turn = taught is some(bias) and (rate - bias).length() > max_rate_change
  stretch.age >= rest_time
    and is_within(rate, settings.max_bias)
    and (not is_slow_turn or stretch.age >= slow_turn_time)
}

// The definitions below are only for claims.

pub spec fn Rest.has_stretch(self) -> Bool { @stretch is not none }

pub spec fn Rest.quiet_time(self) -> Duration { max(@stretch?.age else 0s, 0s) }

// The readings that would be made up if movement ended a rest now.
pub spec fn Rest.held_back(self) -> Mean? {
  held = try @held
  held.mean(1s)
}
