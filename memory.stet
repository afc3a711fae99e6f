// Remembers how long readings have matched a few fields, and whether the device has turned in them.
// Of the fields that it has turned in, the one that it has spent longest in is likeliest the
// Earth's.
import ./blend { fading }
import ./likeness { is_nearer, is_same, mismatch, passes_for }
import ./load { Gauge, Load }
import ./settings { Field, Settings }
import ./timeline { Elapsed }

// A push tips the estimate, so the first field's dip may be wrong. It's believed once readings have
// matched it for this long.
const dip_confirming_time = 20s

pub data Tally {
  field: Field,
  // The lightest load under which its dip has held. The heavier that is, the further off it may be.
  load: Load,
  time: Duration,
  has_turned: Bool,
}

pub type Memory {
  expected: Tally? = none,
  // The longest of the others that have had a quarter turn. Only this one can come back without.
  turned: Tally? = none,
  // The longest of the rest, so that its time counts if it gets its turn later.
  unturned: Tally? = none,
  // Whether the expected field has replaced another.
  has_replaced: Bool = false,
}

type Slot = expected | turned | unturned

pub fn Memory.new() -> Memory { Memory {} }

// Adds a reading's time to the fields that it may be of.
pub fn Memory.count(edit self, field: Field, gauge: Gauge, elapsed: Elapsed, settings: Settings) {
  for slot in Slot.all {
    if @counts_for(slot, field, gauge, settings) and edit @tally_in(slot) is some(tally) {
      tally.time += elapsed
    }
  }

  edit expected = @expected else return
  if gauge.load < expected.load and is_same(field, expected.field, settings) {
    expected.load += (gauge.load - expected.load) * fading(elapsed, dip_confirming_time)
  }

  // That may have shown that a remembered field was only this one, seen in a bend.
  expected.absorb(edit @turned, gauge, settings)
  expected.absorb(edit @unturned, gauge, settings)
}

// Call this when the device has made a quarter turn in a field, in case that passes for the
// expected one. It may really be a remembered one that's nearby.
pub fn Memory.note_turn(edit self, field: Field, gauge: Gauge, settings: Settings) {
  expected = @expected else return
  may_correct = expected.untipped(field, gauge.load, gauge, settings) is not none
  if not may_correct and not @counts_for(:expected, field, gauge, settings) { return }
  if is_nearer(field, @unturned?.field, expected.field, settings)
      and @unturned.take() is some(tally) {
    @keep_if_longest(Tally { ..tally, has_turned: true })
  } else {
    @expected = Tally { ..expected, has_turned: true }
  }
}

// Whether a field's time counts for a tally. A remembered field has to be nearer than the expected
// one. A wrong dip is excused if a heavier load would explain it.
fn Memory.counts_for(self, slot: Slot, field: Field, gauge: Gauge, settings: Settings) -> Bool {
  tally = @tally_in(slot) else return false
  match mismatch(field, tally.field, settings) {
    :strength => false
    :dip => gauge.is_heavier(gauge.load, tally.load, settings)
    none => slot == :expected
      or (@expected is some(expected) and is_nearer(field, tally.field, expected.field, settings))
  }
}

fn Memory.tally_in(self, slot: Slot) -> edit Tally? {
  match slot {
    :expected => try @expected
    :turned => try @turned
    :unturned => try @unturned
  }
}

// The fields that a quarter turn can be credited to.
pub fn Memory.creditable(self) -> [Field?; 2] { [@expected?.field, @unturned?.field] }

// The remembered field that can come back with no turn.
pub fn Memory.awaited(self) -> Field? {
  turned = try @turned
  if turned.time > (try @expected).time { turned.field } else { none }
}

// Whether a reading that passes for the expected field may be of one that should replace it.
pub fn Memory.suggests_replacement(self, field: Field, gauge: Gauge, settings: Settings) -> Bool {
  expected = @expected else return false
  is_nearer(field, @awaited(), expected.field, settings)
    or expected.untipped(field, gauge.load, gauge, settings) is not none
}

// The field to expect if a steady one holds for long enough, or none if that needs a turn as well.
pub fn Memory.field_without_turn(self, steady: Field, gauge: Gauge, settings: Settings) -> Field? {
  expected = try @expected
  if @awaited() is some(awaited) and @turned is some(turned) {
    if turned.untipped(steady, gauge.load, gauge, settings) is some(field) { return field }
    if is_nearer(steady, awaited, expected.field, settings) { return awaited }
  }

  if expected.untipped(steady, gauge.load, gauge, settings) is some(field) { return field }
  reason = try mismatch(steady, expected.field, settings)

  // Time alone doesn't confirm a dip that has replaced another, or a magnet could keep it.
  is_provisional =
    not expected.has_turned and (@has_replaced or expected.time < dip_confirming_time)
  if reason == :dip and is_provisional { Field { ..expected.field, dip: steady.dip } } else { none }
}

// The known field that a steady one is the same as, or else the steady one. A tally never moves to
// a field nearby, or a few mild disturbances could carry its time away from the Earth's.
pub fn Memory.recognized(self, steady: Field, settings: Settings) -> Field {
  for slot in [@turned, @expected, @unturned] {
    if slot is some(tally) and is_same(steady, tally.field, settings) { return tally.field }
  }

  steady
}

// Call this when a field is learned. The one that it replaces may be remembered, but not with the
// `shared` time in which the new field's readings passed for it.
pub fn Memory.learn(edit self, learned: Tally, shared: Duration, gauge: Gauge, settings: Settings) {
  @has_replaced = @expected is not none
  var tally = learned
  tally.absorb(edit @expected, gauge, settings)
  tally.absorb(edit @turned, gauge, settings)
  tally.absorb(edit @unturned, gauge, settings)
  if replace(edit @expected, tally) is some(replaced) {
    @keep_if_longest(Tally { ..replaced, time: replaced.time - shared })
  }
}

// Call this when a steady field ends without having been learned. If it had its turn, the expected
// one loses the `shared` time in which its readings passed for that.
pub fn Memory.pass_over(
  edit self,
  passed: Tally,
  shared: Duration,
  gauge: Gauge,
  settings: Settings,
) {
  // With no turn, a candidate adds nothing to a tally that already has its readings.
  is_counted = [@expected, @turned, @unturned].any(slot => {
    slot is some(known) and passes_for(passed.field, known.field, settings)
  })

  if is_counted and not passed.has_turned { return }
  for slot in [@expected, @turned] {
    if slot is some(known) and is_same(passed.field, known.field, settings) { return }
  }

  if passed.has_turned and edit @expected is some(expected) { expected.time -= shared }
  var tally = Tally { ..passed, field: @recognized(passed.field, settings) }
  tally.absorb(edit @unturned, gauge, settings)
  @keep_if_longest(tally)
}

fn Memory.keep_if_longest(edit self, tally: Tally) {
  edit slot = if tally.has_turned { @turned } else { @unturned }
  if tally.time >= (slot?.time else 0s) { slot = tally }
}

// Takes over an earlier tally of the same field. That has been counting the same readings, so the
// two times aren't added.
fn Tally.absorb(edit self, edit earlier: Tally?, gauge: Gauge, settings: Settings) {
  other = earlier else return

  // It takes a turn, and as much time, to take over a field with another dip. Otherwise a magnet
  // that came just after a bend would take the Earth's place.
  outranks = @has_turned and @time >= other.time
  corrected = if outranks { other.untipped(@field, @load, gauge, settings) } else { none }
  if not is_same(@field, corrected else other.field, settings) { return }
  @load = min(@load, other.load)
  @time = max(@time, other.time)
  @has_turned = @has_turned or other.has_turned
  earlier = none
}

// Its field with the dip of another, if that has its strength and held under a plainly lighter
// load.
fn Tally.untipped(self, other: Field, load: Load, gauge: Gauge, settings: Settings) -> Field? {
  if not gauge.is_heavier(@load, load, settings) { return none }
  if mismatch(other, @field, settings) == :strength { return none }
  Field { ..@field, dip: other.dip }
}
