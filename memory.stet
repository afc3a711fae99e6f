// Remembers how long readings have matched a few fields, and whether the device has turned in them.
// Of the fields that it has turned in, the one that it has spent longest in is likeliest the
// Earth's.
import ./likeness { mismatch }
import ./settings { Field, Settings }
import ./timeline { Elapsed }

// A push tips the estimate, so the first field's dip may be wrong. It's believed once readings have
// matched it for this long.
const dip_confirming_time = 20s

pub data Tally { field: Field, time: Duration, has_turned: Bool }

pub type Memory {
  expected: Tally? = none,
  // The longest of the others that have had a quarter turn. Only this one can come back without.
  turned: Tally? = none,
  // The longest of the rest, so that its time counts if it gets its turn later.
  unturned: Tally? = none,
  // Whether the expected field has replaced another.
  has_replaced: Bool = false,
}

pub fn Memory.new() -> Memory { Memory {} }

// Adds a reading's time to each field that it matches.
pub fn Memory.count(edit self, field: Field, elapsed: Elapsed, settings: Settings) {
  add_time(edit @expected, field, elapsed, settings)
  add_time(edit @turned, field, elapsed, settings)
  add_time(edit @unturned, field, elapsed, settings)
}

// Call this when the device has made a quarter turn in a field, in case that's the expected one.
pub fn Memory.note_turn(edit self, field: Field, settings: Settings) {
  if is_about(@expected, field, settings) and edit @expected is some(tally) {
    tally.has_turned = true
  }
}

// The field to expect if a steady one holds for long enough, or none if that needs a turn as well.
pub fn Memory.field_without_turn(self, steady: Field, settings: Settings) -> Field? {
  expected = try @expected
  reason = try mismatch(steady, expected.field, settings)
  if @turned is some(turned)
      and turned.time > expected.time
      and is_about(turned, steady, settings) {
    return turned.field
  }

  // Time alone doesn't confirm a dip that has replaced another, or a magnet could keep it.
  is_provisional =
    not expected.has_turned and (@has_replaced or expected.time < dip_confirming_time)
  if reason == :dip and is_provisional { Field { ..expected.field, dip: steady.dip } } else { none }
}

// Call this when a field is learned. The one that it replaces may be remembered.
pub fn Memory.learn(edit self, learned: Tally, settings: Settings) {
  @has_replaced = @expected is not none
  var tally = learned
  tally.absorb(edit @expected, settings)
  tally.absorb(edit @turned, settings)
  tally.absorb(edit @unturned, settings)
  if replace(edit @expected, tally) is some(replaced) { @keep_if_longest(replaced) }
}

// Call this when a steady field ends without having been learned.
pub fn Memory.pass_over(edit self, passed: Tally, settings: Settings) {
  // A tally that already has these readings keeps its field. If it moved to each run's, a few runs
  // could carry it off to a disturbance.
  if is_about(@expected, passed.field, settings) { return }
  if is_about(@turned, passed.field, settings) { return }
  if is_about(@unturned, passed.field, settings) and not passed.has_turned { return }

  var tally = passed
  tally.absorb(edit @unturned, settings)
  @keep_if_longest(tally)
}

fn Memory.keep_if_longest(edit self, tally: Tally) {
  edit slot = if tally.has_turned { @turned } else { @unturned }
  if tally.time >= (slot?.time else 0s) { slot = tally }
}

// Takes over an earlier tally of the same field. That has been counting the same readings, so the
// two times aren't added.
fn Tally.absorb(edit self, edit earlier: Tally?, settings: Settings) {
  if is_about(earlier, @field, settings) and earlier.take() is some(same) {
    @time = max(@time, same.time)
    @has_turned = @has_turned or same.has_turned
  }
}

fn add_time(edit slot: Tally?, field: Field, elapsed: Elapsed, settings: Settings) {
  if is_about(slot, field, settings) and edit slot is some(tally) { tally.time += elapsed }
}

fn is_about(slot: Tally?, field: Field, settings: Settings) -> Bool {
  slot is some(tally) and mismatch(field, tally.field, settings) is none
}
