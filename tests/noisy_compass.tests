// A level, still device with a cheap compass, whose noise is about a microtesla.
import fusion { Filter, Rotation, Sample, Step, Vector }
import vectors { vec3 }
import ./devices { cheap_compass }
import ./fields { clean, swung }
import ./rig { Rig, degrees_apart, still, up }

type Compass = perfect | wobble | normal(u64)

type Scene =
  | long_swing  // The field is 27 degrees off from 60 s until 90 s.
  | bias        // The gyroscope reads 0.09 about z.
  | one_swing   // The field is turned by 40 degrees from 60 s until 68 s.
  | swings      // The same, for 4 s in every 20 s from 60 s on.

fn Scene.field(self, time: Duration) -> Vector {
  match self {
    :long_swing if 60s <= time < 90s => clean + vec3(10.0, 0.0, 0.0)
    :one_swing if 60s <= time < 68s => swung(clean, 40)
    :swings if time >= 60s and time.ms() % 20_000 < 4000 => swung(clean, 40)
    else => clean
  }
}

// When the heading has to be back.
fn Scene.deadline(self) -> Duration {
  if self == :long_swing { 150s } else { 180s }
}

// 400 s of samples, with a compass reading in one of every `interval`.
fn Scene.samples(self, kind: Compass, interval: Int = 1) -> List<Sample> {
  var rig = Rig { time: -10ms, bias: if self == :bias { up * 0.09 } else { still } }
  if kind is :normal(seed) { rig = rig.with_noise(cheap_compass, seed) }
  var samples = List<Sample>()
  for index in 0..40_000 {
    stray = if kind == :wobble { vec3(wobble(F64(index)), 0.0, 0.0) } else { still }
    rig.field = if index % interval == 0 { @field(rig.period * index) + stray } else { none }
    samples.push(rig.next_sample())
  }

  samples
}

fn wobble(i: F64) -> F64 {
  0.7 * (i.sin() + (2.3 * i).sin() + (3.7 * i).sin() + (5.9 * i).sin())
}

fn error(step: Step) -> F64 { degrees_apart(step.orientation, Rotation.identity()) }

test "the heading comes back and stays, with a wobbling compass as with a perfect one" {
  scene = each(Scene.long_swing, Scene.bias)
  var filter = Filter()
  for sample in scene.samples(each(Compass.perfect, Compass.wobble)) {
    step = filter.update(sample)
    if sample.time >= scene.deadline() { expect error(step) <= 3.0 and step.compass == :used }
  }

  if scene == :bias { expect filter.bias().z.is_near(0.09, 0.003) }
}

test "the heading comes back and stays, with normal noise on every axis" {
  scene = each(Scene.long_swing, Scene.bias)
  var filter = Filter()
  for sample in scene.samples(:normal(each(1, 2, 3, 4))) {
    step = filter.update(sample)
    if sample.time >= scene.deadline() { expect error(step) <= 3.0 }
  }
}

test "the heading comes back and stays, with a compass that's read a tenth as often" {
  var filter = Filter()
  for sample in Scene.long_swing.samples(:wobble, interval: 10) {
    step = filter.update(sample)
    if sample.time >= Scene.long_swing.deadline() { expect error(step) <= 3.0 }
  }
}

test "short swings of a wobbling compass are left out, and don't add up" {
  scene = each(Scene.one_swing, Scene.swings)
  var filter = Filter()
  for sample in scene.samples(:wobble) {
    step = filter.update(sample)
    if scene.field(sample.time) != clean { expect step.compass == :wrong_heading }
    if sample.time >= 10s { expect error(step) <= 1.0 }
  }
}

test "a short swing is left out while the heading is on its way back" {
  // The heading is 27 degrees off when the long swing ends at 90 s, and starts back at 100 s.
  start = each(98s, 101s, 104s)
  var filter = Filter()
  for sample in Scene.long_swing.samples(:wobble).first_items(12_000) {
    if start <= sample.time < start + 4s {
      compass = sample.compass.map(field => swung(field, 40))
      expect filter.update(Sample { ..sample, compass }).compass == :wrong_heading
    } else {
      _ = filter.update(sample)
    }
  }
}

test "a wobbling compass leaves the tilt exactly as it is with none" {
  var sighted = Filter(), blind = Filter()
  for sample in each(Scene.long_swing, Scene.bias).samples(:wobble) {
    a = sighted.update(sample)
    b = blind.update(Sample { ..sample, compass: none })
    expect sighted.up() == blind.up() and a.linear_acceleration == b.linear_acceleration
  }
}
