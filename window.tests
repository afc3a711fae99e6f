import vectors { vec3 }

type Millis = Int where 1 <= it <= 1500

fn reading(span: Duration, value: F64) -> Mean {
  Mean { span, rate: vec3(value, 0.0, 0.0), acceleration: vec3(0.0, value, 0.0), time: value }
}

test "a mean covers just the time that's asked for" {
  var window = Window(3s)
  for value in [9.0, 1.0, 2.0, 6.0] {
    for _ in 0..100 { _ = window.add(reading(10ms, value)) }
  }

  expect window.mean(1s) == reading(1s, 6.0)
  expect window.mean(1s, ago: 1s) == reading(1s, 2.0)
  expect window.mean(3s).rate.x.is_near(3.0, 1e-12)
}

test "a window that's short of readings gives what it has" {
  var window = Window(10s)
  expect window.mean(1s).span == 0s
  _ = window.add(reading(30ms, 0.1))
  expect window.mean(1s) == reading(30ms, 0.1)
  expect window.mean(1s, ago: 1s).span == 0s
}

test "a window stays small, however fast the readings come" {
  var window = Window(1s)
  for _ in 0..50_000 { _ = window.add(reading(100us, 0.1)) }
  expect window.slices.size == 10
}

// Each reading here fills a slice, so the window has lost nothing by merging.
test "a mean is that of each millisecond's reading" (
  readings: List<(Millis, i8)>,
  span: Millis,
  ago: Millis,
) {
  var window = Window(3s), values = List<F64>()
  for (length, value) in readings {
    expect window.add(reading(1ms * (length + 99), F64(value)))
    values.grow_by(length + 99, F64(value))
  }

  wanted = values[..max(values.size - ago, 0)].last_items(span)
  mean = window.mean(1ms * span, ago: 1ms * ago)
  expect mean.span == 1ms * wanted.size
  for part in [mean.rate.x, mean.acceleration.y, mean.time] {
    expect (part * F64(wanted.size)).is_near(wanted.sum(), 1e-6)
  }
}
