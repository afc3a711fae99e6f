// Tells a passing swing of the field from a heading that's wrong, by how long the compass's north
// stays away from the filter's. An error here is the turn that a reading asks for, in radians.
//
// Noise takes single readings to both sides of any limit. So a reading that's past the tolerance
// starts a run, which later ones join if they point the same way, and a run is judged by its mean.
part proofs/dispute

import math { pi, tau }
import ./blend { Blend }
import ./blips { Blips, max_blip_time }
import ./settings { Settings }
import ./timeline { Elapsed }

// How far back a run's mean looks. A longer time would make it slow to notice a clean field.
const mean_time = 500ms

// Once a mean has been within the tolerance for this long, a reading past it is taken for noise.
// Any sooner, it could be the start of a gradual swing, which the mean hasn't caught up with.
const calming_time = 2s

// In radians, about 6 degrees. A drifting heading leaves a run's mean behind, and that mustn't
// break the run, however small the tolerance.
const min_swing = 0.1

// A mended heading overshoots by a few degrees, and has turned back within this many heading_times.
const overshoot_spans = 4

// About how many readings the jitter is measured over.
const jitter_readings = 50.0

// Normal noise strays this many jitters from its mean less than once in ten million readings.
const jitters_in_reach = 5.0

// A jitter that's over the tolerance leaves out the largest changes, so it understates the noise.
// A reading then has to be this many jitters from a run to end its wait.
const jitters_to_end_wait = 7.0

// A change that's past the tolerance still counts toward the jitter if it's in reach, up to this.
// Otherwise a tight tolerance would make a noisy compass seem quieter than it is.
const max_noise = pi / 12.0

// How much of the wait a mean undoes, for each second that noise may be why it agrees. That keeps
// the wait near nothing for a heading that's right, and hardly slows it for one that's wrong.
const unwinding_pace = 4

pub type Dispute {
  // The run that has been past the tolerance for longest.
  leader: Run? = none,
  // A run that has interrupted the leader, and takes over if it lasts as long. It outlives blips.
  rival: Run? = none,
  // How long the leader has been interrupted for, by one rival after another.
  interruption: Duration = 0s,
  last_error: F64 = 0.0,
  // How noisy the compass is, as the mean change from one reading to the next, apart from swings.
  jitter: F64 = 0.0,
}

type Run {
  mean: F64 = 0.0,
  blend: Blend = Blend(mean_time),
  // How long the mean has been past the tolerance in all, up to recovery_time.
  age: Duration = 0s,
  // How long it has been within it since then.
  calm: Duration = 0s,
  // Whether a reading was still past the tolerance once the wait was up. The mean lags behind them.
  has_overruled: Bool = false,
  // How many times the mean has gone on past half a turn, less the times that it has gone back.
  laps: F64 = 0.0,
  // The furthest that the mean has been from north.
  peak: F64 = 0.0,
  // The readings that have interrupted it as a rival.
  blips: Blips = Blips(),
}

// Which run a reading joins.
type Role = leader | rival | newcomer

pub fn Dispute.new() -> Dispute { Dispute {} }

pub fn Dispute.end(edit self) {
  @leader = none
  @rival = none
}

// Judges a reading that stands for `elapsed`, and returns whether to use it.
pub fn Dispute.admit(edit self, error: F64, elapsed: Elapsed, settings: Settings) -> Bool {
  // With nothing in dispute, a reading within the tolerance is used, and starts no dispute.
  claim if (old self).is_over() and error.abs() <= settings.heading_tolerance {
    result and @is_over()
  }

  // The wait runs no faster than time does. Until it's up, every reading of a swing is left out.
  spec waited = (old self).time_waited() + elapsed
  claim @time_waited() <= waited
  claim every side: Side {
    if (old self).is_only_about(side, settings) and is_swung(error, side, settings) {
      @is_only_about(side, settings) and (waited >= settings.recovery_time or not result)
    }
  }

  @measure_jitter(error, settings)
  reach = @reach(error, settings)
  role = @role_of(error, reach)
  joined = @run_in(role)
  if joined is none and error.abs() <= settings.heading_tolerance {
    @end()
    return true
  }

  var run = joined else Run {}
  run.add(error, elapsed, settings)
  if run.is_back(@jitter, settings) {
    @end()
    @leader = run.kept_for_noise(@jitter, elapsed, settings)
  } else {
    @rank(run, role, reach, elapsed, settings)
  }

  run.admits(error, settings)
}

// Call this when the heading has been corrected, so that the correction isn't taken for a swing.
pub fn Dispute.allow_for(edit self, correction: F64) {
  @last_error -= correction
  if edit @leader is some(leader) { leader.mean = wrapped(leader.mean - correction) }
  if edit @rival is some(rival) { rival.mean = wrapped(rival.mean - correction) }
}

fn Dispute.measure_jitter(edit self, error: F64, settings: Settings) {
  change = wrapped(error - replace(edit @last_error, error)).abs()
  if change <= max(least_swing(settings), min(@jitter * jitters_in_reach, max_noise)) {
    @jitter += (change - @jitter) / jitter_readings
  }
}

// A reading that's further than this from a run has left it, and isn't just noisy.
fn Dispute.reach(self, error: F64, settings: Settings) -> F64 {
  could_end_wait = error.abs() <= settings.heading_tolerance < @jitter
  jitters = if could_end_wait { jitters_to_end_wait } else { jitters_in_reach }
  max(least_swing(settings), @jitter * jitters)
}

fn least_swing(settings: Settings) -> F64 { max(settings.heading_tolerance, min_swing) }

// Keeps the latest reading's run, as the leader or as its rival.
fn Dispute.rank(
  edit self,
  take run: Run,
  role: Role,
  reach: F64,
  elapsed: Elapsed,
  settings: Settings,
) {
  // A rival that points the same way is only noise, and would take half of the run's readings.
  if role == :leader and distance(@rival, run.mean) <= reach { @rival = none }

  if role == :leader or @rival is none { @interruption = 0s }
  if role != :leader { @interruption += elapsed }

  // The rival may be the clean field, unless the heading agrees with these readings.
  could_be_blip = role != :rival and run.mean.abs() > settings.heading_tolerance / 2.0
  if could_be_blip and edit @rival is some(rival) and rival.blips.are_brief() {
    rival.blips.add(elapsed)
    if role == :leader { @leader = run }
  } else if role == :leader or @gives_way_to(run, settings) {
    @leader = run
    @rival = none
  } else {
    @rival = run
  }
}

// A leader that has been gone for recovery_time gives way to any run, or it would outlast rivals
// that keep cutting each other short.
fn Dispute.gives_way_to(self, run: Run, settings: Settings) -> Bool {
  leader = @leader else return true
  (run.age >= leader.age and run.age > max_blip_time) or @interruption >= settings.recovery_time
}

fn Dispute.role_of(self, error: F64, reach: F64) -> Role {
  nearest: Role = if distance(@rival, error) < distance(@leader, error) { :rival } else { :leader }
  if distance(@run_in(nearest), error) <= reach { nearest } else { :newcomer }
}

fn Dispute.run_in(self, role: Role) -> Run? {
  match role {
    :leader => @leader
    :rival => @rival
    :newcomer => none
  }
}

fn distance(run: Run?, error: F64) -> F64 {
  mean = run?.mean else return F64.infinity()
  wrapped(error - mean).abs()
}

fn Run.add(edit self, error: F64, elapsed: Elapsed, settings: Settings) {
  claim every side: Side {
    if (is_past(old @mean, side, settings) or identical(old self, Run {}))
        and is_swung(error, side, settings) {
      is_past(@mean, side, settings)
    }
  }

  share = @blend.add(elapsed)
  proof mean_stays_past(@mean, error, share, settings)
  moved = @mean + wrapped(error - @mean) * share
  @laps += (moved / tau).round()
  @mean = wrapped(moved)
  @peak = max(@peak, @mean.abs())
  @blips = @blips.resumed(elapsed)
  if @mean.abs() > settings.heading_tolerance {
    @age = min(@age + elapsed, settings.recovery_time)
    @calm = 0s
  } else {
    @calm += elapsed
  }

  if @age >= settings.recovery_time and error.abs() > settings.heading_tolerance {
    @has_overruled = true
  }
}

// Whether to use the latest reading. If the run goes on, the heading may be what's wrong, so it's
// then followed until they agree.
fn Run.admits(self, error: F64, settings: Settings) -> Bool {
  if @age >= settings.recovery_time { return true }
  tolerance = settings.heading_tolerance
  @mean.abs() <= tolerance and (error.abs() <= tolerance or @calm >= calming_time)
}

// Whether it agrees with the heading again. Ending it at the tolerance itself would start the wait
// again each time the mean wavered there.
fn Run.is_back(self, jitter: F64, settings: Settings) -> Bool {
  @mean.abs() <= settings.heading_tolerance / 2.0 and not @may_overshoot(jitter, settings)
}

// What's kept of a run that's back, if the tolerance is so tight that noise often passes it. The
// readings within it then say too little to hold the heading. So the mean is kept to judge the
// others by, and only the wait is undone.
fn Run.kept_for_noise(self, jitter: F64, elapsed: Elapsed, settings: Settings) -> Run? {
  is_within_noise = settings.heading_tolerance < min(jitter * 2.0, max_noise)
  if not is_within_noise { return none }

  // A mean that was never clear of the noise may only have dipped, so it undoes just a little.
  was_clear = @peak > jitter * jitters_in_reach
  age = if was_clear { 0s } else { max(@age - elapsed * unwinding_pace, 0s) }
  Run { mean: @mean, blend: @blend, age, calm: @calm }
}

// Whether a run that has come back could still pass the tolerance on the other side. Taking that
// for a swing would leave the heading to drift through another wait, and then overshoot again.
fn Run.may_overshoot(self, jitter: F64, settings: Settings) -> Bool {
  // Mending overshoots by a little. A bias that took the heading round carries it on much further.
  is_tight = settings.heading_tolerance < min_swing + jitter
  (@laps != 0.0 or (is_tight and @has_overruled))
    and @calm < settings.heading_time * overshoot_spans
}

// The same turn, the shorter way round.
fn wrapped(angle: F64) -> F64 {
  claim if angle.abs() <= 3.1415 { result == angle }

  angle - tau * (angle / tau).round()
}

// The definitions below are only for claims.

// Which side of the filter's north the compass's is on.
pub type Side = east | west

// Whether a reading is past the tolerance on one side, by more than rounding could undo. It leaves
// out the last tenth of a degree before half a turn, where the two sides meet.
pub spec fn is_swung(error: F64, side: Side, settings: Settings) -> Bool {
  settings.heading_tolerance + 1e-9 <= toward(side, error) <= 3.14
}

// The same for a run's mean, which rounding may have moved.
spec fn is_past(mean: F64, side: Side, settings: Settings) -> Bool {
  settings.heading_tolerance < toward(side, mean) <= 3.141
}

spec fn toward(side: Side, angle: F64) -> F64 {
  if side == :east { angle } else { -angle }
}

pub spec fn Dispute.is_over(self) -> Bool { @leader is none and @rival is none }

// Whether each run, if there are any, is past the tolerance on this side.
pub spec fn Dispute.is_only_about(self, side: Side, settings: Settings) -> Bool {
  (if @leader is some(run) { is_past(run.mean, side, settings) })
    and (if @rival is some(run) { is_past(run.mean, side, settings) })
}

pub spec fn Dispute.time_waited(self) -> Duration {
  max(max(@leader?.age else 0s, @rival?.age else 0s), 0s)
}
