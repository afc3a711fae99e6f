// What the filter knows of the field outlives saturation.
import fusion { Vector }
import vectors { vec3 }
import ./devices { each_handheld }
import ./fields { clean }
import ./rig { Rig, up }

// It's 35% stronger than the clean field.
const thick_steel: Vector = vec3(-15.0, 25.0, -60.0)

fn Rig.glitch(edit self) { expect @misread(up * 35.0) fails :saturated }

test "the expected field is kept, and a flick beside steel doesn't replace it" {
  var device = each_handheld()
  expect device.uses_compass_after(30s, clean) and not device.uses_compass_after(5s, thick_steel)
  expect device.flick(up).size == 20
  for _ in 0..2000 {
    step = device.step()
    expect step.compass == :wrong_strength and step.alignment == :tilt
  }

  expect device.uses_compass_after(1s, clean) and device.heading_error().abs() <= 2.0
}

test "a glitch doesn't undo the quarter turn that it falls in" {
  var device = each_handheld()
  expect device.uses_compass_after(30s, clean) and device.uses_compass_after(2s, clean, 0.5)
  device.glitch()
  expect device.uses_compass_after(2s, clean, 0.5)
  expect device.uses_compass_after(15s, thick_steel, 0.3)
  expect device.uses_compass_after(15s, clean)
}

test "glitches don't keep a remembered field from coming back" {
  var device = each_handheld()
  expect device.uses_compass_after(30s, clean, 0.3)
    and device.uses_compass_after(15s, thick_steel, 0.3)
  for _ in 0..3 {
    expect not device.uses_compass_after(3s, clean)
    device.glitch()
  }

  expect device.uses_compass_after(3s, clean) and device.heading_error().abs() <= 2.0
}

test "a turn that's only guessed across saturation doesn't confirm a disturbance" {
  var device = each_handheld()
  expect device.uses_compass_after(30s, clean) and not device.uses_compass_after(15s, thick_steel)
  for _ in 0..90 { device.glitch() }
  expect not device.uses_compass_after(10ms, thick_steel, 3.0)
    and device.heading_error().abs() > 150.0
  expect not device.uses_compass_after(15s, thick_steel)
}
