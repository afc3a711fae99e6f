// Tracks which way is north, from the compass.
//
// The heading is one angle about the vertical, applied on top of the tilt. This module reads the
// tilt and never edits it, which is why no compass reading can tip the orientation.
import math { tau }
import ./bias { lesson, limited }
import ./blend { Blend, fading }
import ./dispute { Dispute, Side, is_swung }
import ./field { FieldWatch }
import ./geometry {
  Rotation, Vector, is_readable, is_unit, is_within, max_reading, turned_on_level,
}
import ./likeness { is_near_field }
import ./settings { Field, Settings }
import ./tilt { GravityUse, Tilt }
import ./timeline { Elapsed }

// A field with less than this share of its strength on the level is within 3 degrees of vertical.
// Where it seems to point then depends on the error in the tilt, and not on north.
const min_level_share = 0.05

// The most time that one reading stands for, so that it can't outweigh the gyroscope after a
// silence.
const max_reading_span = 1s

// The difference of two biases is never this long, and fading only shortens it. The limit is there
// so that rounding can't add up, however long the filter runs.
const max_extra_bias = 4.0 * max_reading

// Whether the compass corrected the heading on a step, or why it didn't.
pub type CompassUse =
  | used
  | absent          // The sample had no compass reading.
  | unreadable      // It wasn't a number, or was over a billion.
  | tilt_unknown    // Gravity hasn't yet shown which part of the field is level.
  | no_direction    // The field was zero, or almost vertical.
  | learning_field  // No field has yet held steady for long enough to be taken for the Earth's.
  | wrong_strength
  | wrong_dip
  | wrong_heading  // The field swung on the level, and the gyroscope felt no such turn.

pub type Heading {
  // The counterclockwise turn from the tilt's level frame to the world, in radians.
  angle: F64 = 0.0,
  // The bias that the compass has shown beyond the tilt's. Gravity can't see one about the
  // vertical.
  extra_bias: Vector = Vector.zero(),
  blend: Blend,
  watch: FieldWatch,
  // A compass is often slower than a gyroscope, so each reading stands for the time since the last.
  since_reading: Elapsed = 0s,
  // How a field that looks like the Earth's has disagreed with the heading.
  dispute: Dispute = Dispute(),
  // The whole bias as it was when the latest rest began.
  bias_before_rest: Vector = Vector.zero(),
}
  claim is_within(@extra_bias, max_extra_bias)

pub fn Heading.new(settings: Settings) -> Heading {
  Heading { blend: Blend(settings.heading_time), watch: FieldWatch(settings) }
}

pub fn Heading.is_known(self) -> Bool { @blend.has_started() }

// Call this after a jump in time.
pub fn Heading.restart(edit self, settings: Settings) {
  @watch.restart(settings)
  @find_afresh()
}

// Has the next trustworthy reading set the heading outright.
pub fn Heading.find_afresh(edit self) {
  @blend.restart()
  @dispute.end()
}

// The whole orientation.
pub fn Heading.apply_to(self, tilt: Tilt) -> Rotation {
  claim is_unit(result)

  turned_on_level(tilt.rotation, @angle)
}

// The gyroscope's whole bias.
pub fn Heading.bias(self, tilt: Tilt, settings: Settings) -> Vector {
  limited(tilt.bias + @extra_bias, settings)
}

// Takes back the turn about the vertical that the tilt made because it doesn't know the whole bias.
// The next compass reading stands for the `observed` part of that time.
pub fn Heading.advance(
  edit self,
  tilt: Tilt,
  elapsed: Elapsed,
  observed: Elapsed,
  settings: Settings,
) {
  claim @time_in_doubt() <= (old self).time_in_doubt() + observed

  if tilt.is_at_rest() {
    // A rest has shown the tilt all of it.
    @extra_bias = Vector.zero()
  } else {
    drift = (@bias(tilt, settings) - tilt.bias).dot(tilt.up())
    @turn(-drift * elapsed.float_seconds())
  }

  @since_reading = min(@since_reading + observed, max(max_reading_span, settings.max_gap))
}

// Call this for each sample of a rest, before the tilt is told of it. If the rest is really a slow
// turn, its own bias hides that, so the turn is measured by the one from before.
pub fn Heading.note_rest(
  edit self,
  rate: Vector,
  tilt: Tilt,
  elapsed: Elapsed,
  settings: Settings,
) {
  if not tilt.is_at_rest() { @bias_before_rest = @bias(tilt, settings) }
  @watch.note_held_turn((rate - @bias_before_rest).dot(tilt.up()) * elapsed.float_seconds())
}

// Call this when gravity has been used. Gravity learns the level part of the bias for itself, so
// that part fades from here at the same pace, or it would be counted twice.
pub fn Heading.yield_to_gravity(edit self, tilt: Tilt, elapsed: Elapsed, settings: Settings) {
  // A rest leaves nothing to fade.
  if tilt.is_at_rest() { return }
  up = tilt.up()
  level = @extra_bias - up * @extra_bias.dot(up)
  @extra_bias -= level * fading(elapsed, settings.bias_time)
  @extra_bias = @extra_bias.map(axis => axis.clamp(-max_extra_bias, max_extra_bias))
}

// Nudges the heading toward the compass's north, if the reading can be trusted.
pub fn Heading.correct(edit self, compass: Vector?, tilt: Tilt, settings: Settings) -> CompassUse {
  claim if result != :used {
    @has_same_estimate(old self) and identical(@blend, old @blend)
  }

  claim if tilt.is_at_rest() { identical(@extra_bias, old @extra_bias) }

  // A reading is only used if it's near the expected field, in the axes of the orientation so far.
  claim if result == :used {
    compass is some(reading)
      and is_near_field((old self).apply_to(tilt).rotate(reading), @watch.expected, settings)
  }

  // With nothing in dispute, a reading that's within all the tolerances is used.
  claim if compass is some(reading) and is_readable(reading) and tilt.is_known() {
    world = (old self).apply_to(tilt).rotate(reading)
    if (old @dispute).is_over() and is_clean(world, old @watch.expected, settings) {
      result == :used
    }
  }

  // A swing is left out until it has lasted recovery_time, whatever its strength and dip.
  claim @time_in_doubt() <= (old self).time_in_doubt()
  claim every side: Side {
    if (old self).can_resist(side, settings)
        and (old self).time_in_doubt() < settings.recovery_time
        and is_swung_or_absent(compass, (old self).apply_to(tilt), side, settings) {
      result != :used and @can_resist(side, settings)
    }
  }

  reading = compass else return :absent
  if not is_readable(reading) { return :unreadable }
  if is_within(reading, 0.0) { return :no_direction }

  // The readings above measured nothing, so their time is left for the next one.
  elapsed = replace(edit @since_reading, 0s)
  if not tilt.is_known() { return :tilt_unknown }

  orientation = @apply_to(tilt)
  world = orientation.rotate(reading)
  if world.xy().length() <= world.length() * min_level_share { return :no_direction }

  gauge = tilt.gauge()
  @watch.follow_turn(reading, tilt.rotation, gauge, elapsed, settings)
  match @watch.check(world, orientation, gauge, elapsed, settings) {
    :learning => return :learning_field
    :disturbed(:strength) => return :wrong_strength
    :disturbed(:dip) => return :wrong_dip
    :newly_learned => @find_afresh()
    :expected => {}
  }

  error = world.x.atan2(world.y)
  is_settled = @blend.is_settled()
  if is_settled and not @dispute.admit(error, elapsed, settings) { return :wrong_heading }

  share = @blend.add(elapsed)
  if is_settled and not tilt.is_at_rest() {
    change = lesson(tilt.up() * error, share, elapsed, settings)
    @extra_bias = limited(@bias(tilt, settings) + change, settings) - tilt.bias
  }

  @turn(error * share)
  @dispute.allow_for(error * share)
  @watch.allow_for(error * share)
  :used
}

// A quaternion repeats after two full turns. Wrapping at one would flip its sign between steps.
fn Heading.turn(edit self, angle: F64) { @angle = (@angle + angle).floor_mod(2.0 * tau) }

// The definitions below are only for claims.

pub spec fn Heading.expected_field(self) -> Field? { @watch.expected }

pub spec fn Heading.adds_no_bias(self) -> Bool { identical(@extra_bias, Vector.zero()) }

// Whether a reading in the world's axes has a direction, and is within all three tolerances.
spec fn is_clean(world: Vector, expected: Field?, settings: Settings) -> Bool {
  world.xy().length() > world.length() * 0.05
    and is_near_field(world, expected, settings)
    and world.x.atan2(world.y).abs() <= settings.heading_tolerance
}

pub spec fn is_swung_or_absent(
  compass: Vector?,
  orientation: Rotation,
  side: Side,
  settings: Settings,
) -> Bool {
  reading = compass else return true
  world = orientation.rotate(reading)
  is_swung(world.x.atan2(world.y), side, settings)
}

// Whether the first heading_time is over, and any dispute is already about a swing to this side.
pub spec fn Heading.can_resist(self, side: Side, settings: Settings) -> Bool {
  @blend.is_settled() and @watch.expected is not none and @dispute.is_only_about(side, settings)
}

// How much of recovery_time has gone. After a reading of a field that has long been clean, it's 0.
pub spec fn Heading.time_in_doubt(self) -> Duration {
  max(@dispute.time_waited(), @watch.time_held()) + @since_reading
}

// The heading after a sample that has no compass reading. `Filter.update` is checked against this,
// so it mustn't share it.
pub spec fn Heading.coasted(
  self,
  tilt: Tilt,
  elapsed: Elapsed,
  observed: Elapsed,
  gravity: GravityUse,
  settings: Settings,
) -> Heading {
  var heading = copy self
  heading.advance(tilt, elapsed, observed, settings)
  if gravity == :used { heading.yield_to_gravity(tilt, observed, settings) }
  heading
}

// Whether two headings agree in all that the orientation and the bias take from them.
pub spec fn Heading.has_same_estimate(self, other: Heading) -> Bool {
  identical(@angle, other.angle) and identical(@extra_bias, other.extra_bias)
}
