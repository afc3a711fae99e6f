// A stretch of samples whose readings have all been quiet.
import math { pi }
import extra/space
import ./settings { Settings }
import ./window { Mean, Window }

// How far back a stretch's means look.
pub const mean_time = 10s

// A gentle stop or start can hide in this much of each end of a stretch.
pub const edge_time = 1s

// In radians per second. A mean rate that changes by more than this is a turn, and not drift.
pub const max_rate_change = 0.01

// In radians per second, which is a degree.
const min_tilting = pi / 180.0

pub type Stretch {
  // The time since its first sample.
  pub readonly age: Duration = 0s,
  // The recent mean, leaving out the first and the last second.
  pub readonly inner: Mean = Mean {},
  // The ages at which that mean ends, and up to which the bias has been taught.
  inner_end: Duration = edge_time,
  taught_end: Duration = edge_time,
  recent: Mean,
  window: Window = Window(mean_time + edge_time),
}

// The first reading covers time before the stretch, so it's only there to judge the second by.
pub fn Stretch.new(first: Mean) -> Stretch { Stretch { recent: Mean { ..first, span: 0s } } }

// Adds a reading, and returns whether the stretch is still quiet.
pub fn Stretch.extend(edit self, reading: Mean, settings: Settings) -> Bool {
  if not @is_within_noise(reading, settings) { return false }
  @age += reading.span
  @recent = @recent.merged(reading)

  // The means take a while to work out, so they wait for a slice to fill.
  if not @window.add(Mean { ..reading, time: @age.float_seconds() }) { return true }
  @recent = @window.mean(mean_time)
  if @age < edge_time * 2 { return true }
  @inner_end = @age - edge_time
  @inner = @inner_since(edge_time)

  // A reading that covers more than a second can only be compared with those before it.
  @has_been_steady(max(1s, reading.span))
}

// The part of the inner mean that hasn't been taken yet. The first lesson covers the wait.
pub fn Stretch.take_lesson(edit self) -> Mean? {
  if @taught_end == @inner_end { return none }
  @inner_since(replace(edit @taught_end, @inner_end))
}

fn Stretch.inner_since(self, start: Duration) -> Mean {
  @window.mean(min(@inner_end - start, mean_time), ago: @age - @inner_end)
}

fn Stretch.is_within_noise(self, reading: Mean, settings: Settings) -> Bool {
  margin = settings.gravity * settings.rest_accelerometer_noise
  (reading.rate - @recent.rate).length() <= settings.rest_gyroscope_noise
    and (reading.acceleration - @recent.acceleration).length() <= margin
}

// Whether the latest `span` shows no change of rate, and no tilting.
fn Stretch.has_been_steady(self, span: Duration) -> Bool {
  (latest, previous) = (@window.mean(span), @window.mean(span, ago: span))
  if previous.span == 0s { return true }

  // A mean that had the latest readings in it would move toward a slow turn, and hide it.
  change = latest.rate - @window.mean(mean_time, ago: span).rate
  tilted = space.angle_between(previous.acceleration, latest.acceleration)
  change.length() <= max_rate_change and tilted < min_tilting * (latest.time - previous.time)
}
