import fusion { CompassUse, Field, Filter, Settings, Vector }
import vectors { vec3 }
import ./devices { cheap_compass }
import ./fields { earth, magnet }
import ./rig { Rig, pose, still }

const spin: Vector = vec3(0.0, 0.0, 0.5)

fn rig_that_knows_the_field() -> Rig {
  local_field = Field { strength: 50.0, dip: (53.13).to_radians() }
  Rig { filter: Filter(Settings { local_field }), truth: pose(40.0, 0.0, 0.0) }
}

test "the first field is believed once it has held for a second" {
  var rig = Rig { truth: pose(40.0, 0.0, 0.0), field: magnet }
  _ = rig.run(500ms)
  rig.field = earth * each(1.0, 1e-6, 1000.0)  // In microtesla, tesla or nanotesla.
  waiting = rig.run(1s)
  expect waiting.compass == :learning_field and waiting.alignment == :tilt
  expect rig.step().compass == :used
  expect rig.error() < 1e-6
}

test "a field is used only near the expected strength and dip" {
  (field, expected) = each(
    (earth * 0.89, CompassUse.wrong_strength),
    (earth * 0.91, CompassUse.used),
    (earth * 1.09, CompassUse.used),
    (earth * 1.11, CompassUse.wrong_strength),
    (pose(0.0, 0.0, 9.0).rotate(earth), CompassUse.used),
    (pose(0.0, 0.0, 11.0).rotate(earth), CompassUse.wrong_dip),
    (pose(0.0, 0.0, -11.0).rotate(earth), CompassUse.wrong_dip),
  )

  var rig = Rig { truth: pose(100.0, 30.0, 10.0), field: earth }
  _ = rig.run(2s)
  rig.field = field
  expect rig.step().compass == expected
}

test "a magnet beside a parked device is ignored for as long as it's there" {
  var rig = Rig { field: earth }
  _ = rig.run(10s)
  rig.field = magnet
  expect rig.run(5m).compass == :wrong_strength
  expect rig.error() < 1e-6
  rig.field = earth
  expect rig.step().compass == :used
}

test "a drifting gyroscope doesn't make a parked device seem to have turned" {
  var rig = Rig { field: earth, bias: vec3(0.0, 0.0, 0.02) }
  _ = rig.run(2s)
  rig.field = magnet
  for _ in 0..20_000 { expect rig.step().compass == :wrong_strength }
}

test "a magnet that turns with the device is never taken for the Earth" {
  var rig = Rig { field: earth }
  _ = rig.run(10s)
  for _ in 0..6000 {
    rig.field = earth + rig.truth.rotate(vec3(150.0, 0.0, 0.0))
    expect rig.step(spin).compass != :used
  }

  expect rig.error() < 1e-6
}

test "a device that started in a disturbance learns the real field once it turns in it" {
  var rig = Rig { field: magnet }
  _ = rig.run(10s)
  expect rig.error().is_near(90.0, 1e-6)
  rig.field = earth
  expect rig.run(10s, spin).compass == :wrong_strength
  expect rig.step(spin).compass == :used
  expect rig.error() < 1e-6
}

test "a field that was given is used at once" {
  var rig = rig_that_knows_the_field()
  rig.field = earth
  expect rig.step().compass == :used
  expect rig.error() < 1e-6
}

test "a field that was given is never replaced" {
  var rig = rig_that_knows_the_field()
  rig.field = magnet
  step = rig.run(1m, each(still, spin))
  expect step.compass == :wrong_strength and step.alignment == :tilt
}

test "a passing swing of the field is ignored, though its strength and dip look right" {
  var rig = Rig { field: earth }
  _ = rig.run(10s)
  for _ in 0..3 {
    rig.field = pose(40.0, 0.0, 0.0).rotate(earth)
    expect rig.run(9s).compass == :wrong_heading
    rig.field = earth
    expect rig.step().compass == :used
  }

  expect rig.error() < 1e-6
}

test "a heading that was knocked off is mended after recovery_time" {
  var rig = Rig { field: earth }
  _ = rig.run(10s)
  rig.truth = pose(each(16.0, -90.0, 180.0), 0.0, 0.0)
  expect rig.run(9990ms).compass == :wrong_heading
  expect rig.step().compass == :used
  _ = rig.run(2m)
  expect rig.error() < 0.1
}

test "the real field is learned even with a large bias that the compass hasn't taught yet" {
  var rig = Rig { field: magnet, bias: vec3(0.0, 0.0, each(0.1, -0.1)) }
  _ = rig.run(2s)
  rig.field = earth
  expect rig.run(12s, spin).compass == :used
}

test "a noisy compass learns the real field after starting in a disturbance" {
  (real, disturbance) = each(
    // Noise takes some readings of the real field to within the disturbed one's tolerance.
    (vec3(0.0, 20.0, -45.0), vec3(10.0, 0.0, -7.0)),
    // It takes some readings of a weak field past the tolerance of strength,
    (vec3(0.0, 18.0, 15.0), magnet),
    // and some of a steep one past that of heading.
    (vec3(0.0, 10.0, -55.0), magnet),
  )

  var rig = Rig { field: real + disturbance }
  _ = rig.run(10s)
  rig = rig.with_noise(cheap_compass, each(1, 2, 3))
  rig.field = real
  _ = rig.run(20s, spin)
  expect rig.error() < 3.0
}

test "brief spells of another field don't add up to a new one, however near it is" {
  var rig = Rig { field: earth }
  _ = rig.run(10s)
  (other, clean_time) = each((magnet, 10ms), (earth * 1.12, 400ms))
  for _ in 0..4 {
    rig.field = other
    for _ in 0..900 { expect rig.step(spin).compass == :wrong_strength }
    rig.field = earth
    expect rig.run(clean_time, spin).compass == :used
  }
}

test "the clean field doesn't finish the wait of a disturbance that fell just short" {
  var rig = Rig { field: earth }
  _ = rig.run(10s)
  rig.field = pose(40.0, 0.0, 0.0).rotate(earth * 1.15)
  expect rig.run(9800ms, spin).compass == :wrong_strength
  rig.field = earth
  expect rig.run(5m).compass == :used
}

test "a stray reading doesn't finish the wait for a field, and set the heading" {
  var rig = Rig { field: earth, period: each(10ms, 1s) }
  expect rig.run(1s).compass == :learning_field
  rig.field = each(earth * 1.19, pose(29.0, 0.0, 0.0).rotate(earth))
  expect rig.step().compass == :learning_field
}

test "a field is steady within heading_tolerance, or within 15 degrees if that's more" {
  (tolerance, limit) = each((2.0, 15.0), (15.0, 15.0), (40.0, 40.0))
  (excess, expected) = each((-1.0, CompassUse.used), (1.0, CompassUse.learning_field))
  filter = Filter(Settings { heading_tolerance: tolerance.to_radians() })
  var rig = Rig { filter, field: earth }
  _ = rig.run(1s)
  rig.field = pose(limit + excess, 0.0, 0.0).rotate(earth)
  expect rig.step().compass == expected
}

test "with a wide heading_tolerance, drift still doesn't make a parked device learn a magnet" {
  filter = Filter(Settings { heading_tolerance: (60.0).to_radians() })
  var rig = Rig { filter, field: earth, bias: vec3(0.0, 0.0, 0.02) }
  _ = rig.run(2s)
  rig.field = magnet
  expect rig.run(2m).compass == :wrong_strength
  rig.field = earth
  expect rig.run(2m).compass == :used
}

test "a slow turn learns the real field, though a bias makes its north drift" {
  var rig = Rig { field: magnet, bias: vec3(0.0, 0.0, -0.03) }
  _ = rig.run(2s)
  rig.field = earth
  expect rig.run(3m, vec3(0.0, 0.0, 0.1)).compass == :used
  expect rig.error() < 0.1
}

test "a field whose north moves faster than any bias could explain isn't learned" {
  (max_bias, degrees_per_step) = each((0.1, 0.4), (0.01, 0.1))
  var rig = Rig { filter: Filter(Settings { max_bias }), field: earth }
  _ = rig.run(10s)
  for index in 0..6000 {
    rig.field = pose(-degrees_per_step * F64(index), 0.0, 0.0).rotate(magnet)
    expect rig.step(vec3(0.0, 0.0, 0.2)).compass == :wrong_strength
  }
}
