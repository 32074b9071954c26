// The set of headings that are clear at one cell, and how far they let the chair turn.
//
// Angles are in thousandths of a degree, counterclockwise from the x axis, so a positive turn is to
// the left. Any Int is an angle, and those that are a full turn apart are the same.

must not panic

pub const heading_count = 64
pub const full_turn = 360_000
pub const half_turn = 180_000
pub const heading_step = full_turn / heading_count

// A heading stands for all the angles within half a step of `heading * heading_step`.
pub type Heading = Int where 0 <= it < heading_count

// The headings from `first` counterclockwise to `last`. It passes zero if `last` is the smaller.
pub data Arc { first: Heading, last: Heading }

pub spec fn Arc.holds(self, heading: Int) -> Bool {
  if @first <= @last { @first <= heading <= @last } else { heading >= @first or heading <= @last }
}

// The largest angles that the chair can turn through, to each side.
pub data Limits { left: Int, right: Int }

// With `blocked`, the chair isn't clear even as it stands.
pub type Room = blocked | limited(Limits) | full_circle

// Bit h is set if heading h is clear, so an arc is a run of ones, which may wrap around the word.
pub data Headings { bits: u64 }

// The heading that an angle is nearest to, in exact arithmetic.
spec fn nearest_heading(angle: Int) -> Int { (angle + 2_812).floor_div(5_625).floor_mod(64) }

// What the claims mean by "this angle is clear".
pub spec fn Headings.allows(self, angle: Int) -> Bool { @has(nearest_heading(angle)) }

// And this is what they mean by "this turn on the spot is clear".
pub spec fn Headings.allows_turn(self, angle: Int, turn: Int) -> Bool {
  every passed in angle + min(turn, 0)..=angle + max(turn, 0) { @allows(passed) }
}

pub fn heading_of(angle: Int) -> Heading {
  claim result == nearest_heading(angle)

  from_first_edge(angle) / heading_step
}

// Measures an angle from the clockwise edge of heading 0.
pub fn from_first_edge(angle: Int) -> Int {
  claim result == (angle + 2_812).floor_mod(360_000)

  (angle.floor_mod(full_turn) + heading_step / 2) % full_turn
}

pub fn Headings.has(self, heading: Heading) -> Bool { (@bits >> heading) & 1 == 1 }

// Counts the clear headings in a row, going counterclockwise and starting with `from` itself.
fn Headings.count_leftward(self, from: Heading) -> Int {
  claim 0 <= result <= 64
  claim every step in 0..result { @has((from + step) % 64) } by {
    right_rotation_moves_bits(self, from, step)
  }

  claim result == 64 or not @has((from + result) % 64) by {
    right_rotation_moves_bits(self, from, result % 64)
  }

  claim (result == 64) == (@bits == u64.max_value())

  count_low_ones(@bits.rotate_right(from))
}

fn count_low_ones(word: u64) -> Int {
  claim every bit in 0..64 {
    if bit < result { (word >> bit) & 1 == 1 }
  } by bits

  claim result == 64 or (word >> result) & 1 == 0 by bits

  (~word).trailing_zeros()
}

proof fn right_rotation_moves_bits(clear: Headings, from: Heading, step: Heading) {
  claim clear.has((from + step) % 64) == ((clear.bits.rotate_right(from) >> step) & 1 == 1) by bits
}

spec fn to_the_right(from: Int, steps: Int) -> Int { (from + 64 - steps) % 64 }

// The same, going clockwise.
fn Headings.count_rightward(self, from: Heading) -> Int {
  claim 0 <= result <= 64
  claim every step in 0..result { @has(to_the_right(from, step)) } by {
    left_rotation_moves_bits(self, from, step)
  }

  claim result == 64 or not @has(to_the_right(from, result))

  claim (result == 64) == (@bits == u64.max_value())

  count_high_ones(@bits.rotate_left(63 - from))
}

fn count_high_ones(word: u64) -> Int {
  claim every bit in 0..64 {
    if bit < result { (word >> (63 - bit)) & 1 == 1 }
  } by bits

  claim result == 64 or (word >> (63 - result)) & 1 == 0 by bits

  (~word).leading_zeros()
}

proof fn left_rotation_moves_bits(clear: Headings, from: Heading, step: Heading) {
  claim clear.has(to_the_right(from, step))
    == ((clear.bits.rotate_left(63 - from) >> (63 - step)) & 1 == 1) by bits
}

// Says how far the chair can turn from an angle.
pub fn Headings.room(self, angle: Int) -> Room {
  claim (result is :blocked) == not @allows(angle)
  claim if result is :full_circle {
    every any_angle: Int { @allows(any_angle) }
  }

  claim if result is :limited(limits) {
    limits.left >= 0
      and limits.right >= 0
      and not @allows(angle + limits.left + 1)
      and not @allows(angle - limits.right - 1)
  }

  claim if result is :limited(limits) {
    every passed in angle - limits.right..=angle + limits.left { @allows(passed) }
  }

  position = from_first_edge(angle)
  heading = position / heading_step
  into_heading = position % heading_step
  leftward = @count_leftward(heading)
  if leftward == 0 { return :blocked }
  if leftward == heading_count { return :full_circle }
  rightward = @count_rightward(heading)
  prove every passed in angle..angle + leftward * heading_step - into_heading {
    @allows(passed)
  } by {
    spec step = (passed - angle + into_heading) / heading_step
    prove nearest_heading(passed) == (heading + step) % 64
  }

  prove every passed in angle - (rightward - 1) * heading_step - into_heading..angle {
    @allows(passed)
  } by {
    spec step = (angle - into_heading + heading_step - 1 - passed) / heading_step
    prove nearest_heading(passed) == to_the_right(heading, step)
  }

  :limited(Limits {
    left: leftward * heading_step - into_heading - 1,
    right: (rightward - 1) * heading_step + into_heading,
  })
}

// Says whether the chair can turn on the spot from an angle, by any amount to either side.
pub fn Headings.can_turn(self, angle: Int, turn: Int) -> Bool {
  claim result == @allows_turn(angle, turn)

  match @room(angle) {
    :blocked => false
    :limited(limits) => -limits.right <= turn <= limits.left
    :full_circle => true
  }
}

// Returns the headings that the chair can turn to from one, on the spot.
pub inline fn Headings.arc_around(self, heading: Heading) -> Headings {
  // Once the heading is bit 0, its arc is the ones at the two ends of the word.
  turned = @bits.rotate_right(heading)
  leftward = turned & ~(turned +% 1)
  rightward = ~(u64.max_value() >> (~turned | 1).leading_zeros())
  Headings { bits: if @has(heading) { (leftward | rightward).rotate_left(heading) } else { 0 } }
}

// Returns the bits of a heading and of some more to its left. After 63 more, that's all of them.
pub inline fn arc_bits(first: Heading, more: Size) -> u64 {
  claim every heading in 0..64 {
    has_bit(result, heading) == ((heading + 64 - first) % 64 <= more)
  } by {
    arc_has_its_bits(first, min(more, 63))
  }

  (u64.max_value() >> max(63 - more, 0)).rotate_left(first)
}

proof fn arc_has_its_bits(first: Heading, more: Heading) {
  claim every heading in 0..64 {
    has_bit((u64.max_value() >> (63 - more)).rotate_left(first), heading)
      == ((heading + 64 - first) % 64 <= more)
  } by bits
}

pub proof fn full_turns_change_nothing(clear: Headings, angle: Int, same: Int, turn: Int) {
  require (angle - same) % 360_000 == 0
  claim clear.allows_turn(angle, turn) == clear.allows_turn(same, turn)

  spec low = angle + min(turn, 0)
  spec high = angle + max(turn, 0)
  prove every passed in low..=high { clear.allows(passed) == clear.allows(passed + same - angle) }
}

// Numbers the headings without wrapping, so that 64 is heading 0 after a full turn.
pub spec fn step_of(angle: Int) -> Int { (angle + 2_812).floor_div(5_625) }

// A turn is clear just if its arc is, which lets a caller test it with one mask.
pub proof fn turn_needs_its_arc(clear: Headings, angle: Int, turn: Int, arc: u64) {
  spec low = angle + min(turn, 0)
  spec high = angle + max(turn, 0)
  spec first = step_of(low).floor_mod(64)
  spec more = step_of(high) - step_of(low)

  require every heading in 0..64 {
    has_bit(arc, heading) == ((heading + 64 - first) % 64 <= more)
  }

  claim (arc & ~clear.bits == 0) == clear.allows_turn(angle, turn)

  if arc & ~clear.bits == 0 {
    prove every heading in 0..64 {
      if has_bit(arc, heading) { clear.has(heading) }
    } by bits

    prove every passed in low..=high { clear.allows(passed) } by {
      prove (nearest_heading(passed) + 64 - first) % 64 == (step_of(passed) - step_of(low)) % 64
    }
  } else {
    spec lacking = (arc & ~clear.bits).trailing_zeros()
    spec step = step_of(low) + (lacking + 64 - first) % 64
    spec passed = max(5_625 * step - 2_812, low)
    prove step_of(passed) == step and low <= passed <= high
  }
}

// Lists the clear arcs in order of their first headings. A full circle is one arc, from 0 to 63.
pub fn Headings.arcs(self) -> List<Arc> {
  claim terminates

  // The arcs hold every clear heading, and no other.
  claim every heading in 0..64 {
    @has(heading) == any arc in result { arc.holds(heading) }
  }

  // Each goes as far as it can, and none is listed twice.
  claim if @bits == u64.max_value() {
    result == [Arc { first: 0, last: 63 }]
  } else {
    every arc in result {
      not @has((arc.first + 63) % 64) and not @has((arc.last + 1) % 64)
    }
  }

  claim every i in 1..result.size { result[i - 1].first < result[i].first }

  if @bits == u64.max_value() { return [Arc { first: 0, last: heading_count - 1 }] }

  firsts = Headings { bits: @bits & ~@bits.rotate_left(1) }
  prove every first in 0..64 {
    firsts.has(first) == (@has(first) and not @has((first + 63) % 64))
  } by bits

  var arcs = List<Arc>()
  for first in 0..heading_count {
    invariant every earlier in 0..first {
      if firsts.has(earlier) { arcs.has(@arc_from(earlier)) }
    }

    if firsts.has(first) { arcs.push(@arc_from(first)) }
  }

  prove every heading in 0..64 {
    if @has(heading) {
      any arc in arcs { arc.holds(heading) }
    }
  } by {
    spec first = to_the_right(heading, @count_rightward(heading) - 1)
    prove firsts.has(first)
    prove @arc_from(first).holds(heading) by { is_in_arc_from_its_right_end(self, heading) }
  }

  arcs
}

fn Headings.arc_from(self, first: Heading) -> Arc {
  claim if @has(first) {
    every heading in 0..64 {
      if result.holds(heading) { @has(heading) }
    }
  }

  count = @count_leftward(first)
  prove every heading in 0..64 {
    if (heading + 64 - first) % 64 < count { @has(heading) }
  } by {
    prove heading == (first + (heading + 64 - first) % 64) % 64
  }

  Arc { first, last: (first + count - 1).floor_mod(heading_count) }
}

proof fn is_in_arc_from_its_right_end(clear: Headings, heading: Heading) {
  require clear.has(heading), clear.bits != u64.max_value()

  spec steps = clear.count_rightward(heading) - 1
  spec first = to_the_right(heading, steps)
  claim clear.arc_from(first).holds(heading)

  spec count = clear.count_leftward(first)
  if count <= steps {
    prove to_the_right(heading, steps - count) == (first + count) % 64
  }
}
