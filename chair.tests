import ./samples { corners }
import ./test/support/chairs { power_chair }

test "a concave outline is accepted in either direction" {
  outline = power_chair().outline
  expect outline.size == 12
  expect Chair.new(outline.reversed(), 0).outline == outline.reversed()
}

test "repeated corners are dropped, and those in a straight line are fine" {
  given = corners([(5, 5), (0, 5), (-5, 5), (-5, 5), (0, -5), (5, 5)])
  expect Chair.new(given, 0).outline == corners([(5, 5), (0, 5), (-5, 5), (0, -5)])
}

test "an outline needs three different corners" {
  expect Chair.new([], 0) fails :too_few_corners
  expect Chair.new(corners([(5, 5), (-5, -5), (5, 5)]), 0) fails :too_few_corners
}

test "a bow tie, a flat outline and one that doubles back are refused" {
  expect Chair.new(corners([(9, 3), (-3, -3), (-3, 3), (9, -3)]), 0) fails :crosses_itself
  expect Chair.new(corners([(-5, 0), (1, 0), (5, 0)]), 0) fails :crosses_itself
  expect Chair.new(corners([(5, 5), (-9, 5), (-5, 5), (0, -5)]), 0) fails :crosses_itself
}

test "a box is accepted only if the pivot is strictly inside it" {
  (back, right) = (each(-11, -10, -5, 0, 1), each(-11, -10, -5, 0, 1))
  box = corners([(back, right), (back + 10, right), (back + 10, right + 10), (back, right + 10)])
  if back == -5 and right == -5 {
    expect Chair.new(box, 0).outline == box
  } else {
    expect Chair.new(box, 0) fails :pivot_not_inside
  }
}

fn refusal_of(points: [(Int, Int)]) -> Text {
  _ = Chair.new(corners(points), 30) catch refusal { return "{refusal}" }
  panic("the outline was accepted")
}

test "an outline's refusal prints as a sentence" {
  expect refusal_of([(5, 5), (-5, -5)]) == "an outline needs at least three corners"
  expect refusal_of([(9, 3), (-3, -3), (-3, 3), (9, -3)])
    == "the outline crosses or touches itself, so its corners may be out of order"
  expect refusal_of([(1, 1), (9, 1), (1, 9)]) == "the pivot, at (0, 0), isn't inside the outline"
}

test "the largest outline doesn't overflow" {
  widest = corners([(-32_768, -32_768), (32_767, -32_768), (32_767, 32_767), (-32_768, 32_767)])
  expect Chair.new(widest, 65_535).outline == widest
}
