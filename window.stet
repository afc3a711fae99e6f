// Keeps the last few seconds of readings, and gives their mean over any part of that time.
//
// Readings are merged into slices, so a window's size doesn't depend on how fast they come.
import ./geometry { Vector }

const slice_time = 100ms

// The mean of the readings that cover `span`, each weighed by its time.
pub data Mean {
  span: Duration = 0s,
  rate: Vector = Vector.zero(),
  acceleration: Vector = Vector.zero(),
  // When they were taken, in seconds from any fixed start.
  time: F64 = 0.0,
}

// The mean of both. Equal readings give exactly their own value, which a sum wouldn't.
pub fn Mean.merged(self, other: Mean) -> Mean {
  if @span <= 0s { return other }
  span = @span + other.span
  share = other.span.float_seconds() / span.float_seconds()
  Mean {
    span,
    rate: @rate + (other.rate - @rate) * share,
    acceleration: @acceleration + (other.acceleration - @acceleration) * share,
    time: @time + (other.time - @time) * share,
  }
}

pub type Window {
  // How far back it has to reach.
  length: Duration,
  // The full slices, oldest first, and the time that they cover.
  slices: Deque<Mean> = Deque(),
  covered: Duration = 0s,
  filling: Mean = Mean {},
}

pub fn Window.new(length: Duration) -> Window { Window { length } }

// Adds the latest reading, and returns whether it filled a slice.
pub fn Window.add(edit self, reading: Mean) -> Bool {
  @filling = @filling.merged(reading)
  if @filling.span < slice_time { return false }

  @covered += @filling.span
  @slices.push_back(replace(edit @filling, Mean {}))
  while @slices.first()?.span is some(oldest) and @covered - oldest >= @length {
    decreases @slices.size

    @covered -= oldest
    @slices.pop_front()
  }

  true
}

// The mean over the `span` that ended `ago`, or over as much of it as the window has. A slice
// that's partly in it counts for that part.
pub fn Window.mean(self, span: Duration, ago: Duration = 0s) -> Mean {
  var mean = Mean {}, passed = 0s
  for index in reverse 0..=@slices.size {
    slice = if index == @slices.size { @filling } else { @slices[index] }
    overlap = min(passed + slice.span, ago + span) - max(passed, ago)
    if overlap > 0s { mean = mean.merged(Mean { ..slice, span: overlap }) }
    passed += slice.span
    if passed >= ago + span { break }
  }

  mean
}
