// Learns the accelerometer's gain, which is what it reads with no push, as a share of `gravity`.
//
// A push only ever adds to the load, so the gain is the lightest that has held steady.
import ./blend { fading }
import ./load { Load }
import ./timeline { Elapsed }

// A steady load past this is taken for a push, even if nothing lighter has been seen.
const max_gain = 1.02

// How far the load may move and still be steady.
const max_change = 0.003

// How long it has to hold to give the first gain, and a lighter one. A lift's start is shorter.
const first_time = 1s
const lighter_time = 5s

// A heavier one takes this long, so that a wrong gain isn't kept for good.
const heavier_time = 1m

pub type Gain { pub readonly learned: Load? = none, spell: Spell = Spell {} }

// Samples in a row whose load is steady, and whose gravity was all used.
type Spell {
  age: Duration = 0s,
  // The means of the recent load, and of the samples' own upward parts.
  load: Load = 0.0,
  upward: F64 = 0.0,
  is_believed: Bool = false,
}

pub fn Gain.new() -> Gain { Gain {} }

// Until it has been learned, it's the most that it could be.
pub fn Gain.value(self) -> Load { @learned else max_gain }

pub fn Gain.is_steady(self) -> Bool { @spell.age >= first_time }

// Call this when a sample's gravity is left out. Shaking doesn't cancel out in what remains.
pub fn Gain.interrupt(edit self) { @spell = Spell {} }

// Takes the upward part of a sample's acceleration, and the recent load.
pub fn Gain.add(edit self, upward: F64, load: Load, elapsed: Elapsed) {
  if not load.is_near(@spell.load, max_change) {
    @spell = Spell { age: elapsed, load, upward }
    return
  }

  share = fading(elapsed, @spell.age)
  @spell.load += (load - @spell.load) * share
  @spell.upward += (upward - @spell.upward) * share
  @spell.age += elapsed

  // The two means differ if the load is only slow to move, or still holds earlier samples.
  if not @spell.upward.is_near(@spell.load, max_change / 2.0) { return }
  steady = @spell.upward.clamp(1.0, max_gain)
  if @spell.is_believed or @spell.age >= @wait_for(steady) {
    @spell.is_believed = true
    @learned = steady
  }
}

fn Gain.wait_for(self, steady: Load) -> Duration {
  gain = @learned else return first_time
  if steady < gain { lighter_time } else { heavier_time }
}
