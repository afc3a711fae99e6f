// Tells blips from a change of field. A wait for a field outlives the readings that interrupt it,
// so long as they last up to a second at a time, and take about a tenth of the time at most.
import ./timeline { Elapsed }

pub const max_blip_time = 1s

// The waiting time that makes up for each second of blips.
const waiting_per_blip = 9

pub type Blips {
  // How long the current blip has lasted.
  latest: Duration = 0s,
  // How far they're over their share. One blip's worth is allowed, since it may come early.
  excess: Duration = 0s,
}

pub fn Blips.new() -> Blips { Blips {} }

// Whether the wait outlives one more reading that interrupts it.
pub fn Blips.are_brief(self) -> Bool { @latest <= max_blip_time and @excess <= max_blip_time }

// Counts a reading that interrupts the wait.
pub fn Blips.add(edit self, elapsed: Elapsed) {
  @latest += elapsed
  @excess += elapsed
}

// Counts a reading of the field that's waited for.
pub fn Blips.resumed(self, elapsed: Elapsed) -> Blips {
  Blips { excess: @excess - elapsed / waiting_per_blip }
}
