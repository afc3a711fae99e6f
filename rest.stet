// Decides when the device is at rest. Nothing here sees the compass, or what it has taught.
import ./geometry { is_within }
import ./settings { Settings }
import ./stretch { Stretch }
import ./window { Mean }

pub type Rest { stretch: Stretch? = none }

pub fn Rest.new() -> Rest { Rest {} }

// Call this after a jump in time.
pub fn Rest.restart(edit self) { @stretch = none }

// Takes an accepted sample's readings, and returns whether the device is at rest. They're none if
// the sample is marked as moving, or its gravity is left out.
pub fn Rest.follow(edit self, readings: Mean?, settings: Settings) -> Bool {
  @extend_stretch(readings, settings)
  @stretch is some(stretch) and is_rest(stretch, settings)
}

fn Rest.extend_stretch(edit self, readings: Mean?, settings: Settings) {
  if readings is some(latest) and edit @stretch is some(stretch) {
    if stretch.extend(latest, settings) { return }
  }

  @stretch = readings.map(first => Stretch(first))
}

fn is_rest(stretch: Stretch, settings: Settings) -> Bool {
  rest_time = settings.rest_time else return false
  stretch.age >= rest_time and is_within(stretch.inner.rate, settings.max_bias)
}
