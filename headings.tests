fn only(clear: [Int]) -> Headings {
  var bits = u64(0)
  for heading in clear { bits |= u64(1) << heading }
  Headings { bits }
}

// Random words have only short arcs, so these are made by blocking a few headings.
fn all_but(blocked: [Heading]) -> Headings {
  Headings { bits: ~only(blocked.map(heading => Int(heading))).bits }
}

test "an angle belongs to the nearest heading" {
  expect heading_of(0) == 0 and heading_of(2_812) == 0 and heading_of(2_813) == 1
  expect heading_of(-2_812) == 0 and heading_of(-2_813) == 63
  expect heading_of(90_000) == 16 and heading_of(-90_000) == 48 and heading_of(450_000) == 16
}

test "limits reach the edges of an arc that passes zero" {
  clear = only([62, 63, 0, 1])
  expect clear.room(0) == :limited(Limits { left: 8_437, right: 14_062 })
  expect clear.room(8_437) == :limited(Limits { left: 0, right: 22_499 })
  expect clear.room(8_438) == :blocked
  expect clear.can_turn(350_000, 18_437) and not clear.can_turn(350_000, 18_438)
  expect clear.can_turn(5_000, -19_062) and not clear.can_turn(5_000, -19_063)
}

test "a turn between two clear headings is refused if one on the way isn't" {
  clear = all_but([0])
  expect not clear.can_turn(350_000, 20_000) and not clear.can_turn(10_000, -20_000)
  expect clear.can_turn(350_000, -340_000) and clear.can_turn(10_000, 340_000)
  expect not clear.can_turn(10_000, full_turn)
}

test "a full circle allows any turn, and an empty set allows none" {
  angle = each(0, Int.min_value(), Int.max_value())
  turn = each(0, full_turn, Int.min_value(), Int.max_value())
  expect all_but([]).room(angle) == :full_circle and all_but([]).can_turn(angle, turn)
  expect only([]).room(angle) == :blocked and not only([]).can_turn(angle, turn)
}

test "a turn matches a walk through its headings" (blocked: [Heading], from: Heading, steps: i8) {
  var is_clear = true
  for step in min(Int(steps), 0)..=max(Int(steps), 0) {
    if blocked.has((from + step).floor_mod(64)) { is_clear = false }
  }

  expect all_but(blocked).can_turn(from * 5_625, Int(steps) * 5_625) == is_clear
}

test "a few sets of headings have the arcs that were worked out by hand" {
  expect only([]).arcs() == []
  expect all_but([]).arcs() == [Arc { first: 0, last: 63 }]
  expect all_but([5]).arcs() == [Arc { first: 6, last: 4 }]
  expect only([63, 0, 1, 9]).arcs() == [Arc { first: 9, last: 9 }, Arc { first: 63, last: 1 }]
}

test "the arcs hold each clear heading once" (bits: u64) {
  var covered = List<Int>()
  for arc in Headings { bits }.arcs() {
    for step in 0..=(arc.last - arc.first).floor_mod(64) { covered.push((arc.first + step) % 64) }
  }

  expect only(covered).bits == bits and covered.size == bits.count_ones()
}

test "the arc around a heading has those that the chair can turn to" (bits: u64, from: Heading) {
  clear = Headings { bits: each(bits, ~bits) }
  for to in 0..heading_count {
    left = (to - from).floor_mod(heading_count) * heading_step
    expect clear.arc_around(from).has(to)
      == [left, left - full_turn].any(turn => clear.can_turn(from * heading_step, turn))
  }
}
