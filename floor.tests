test "a drawing's last line is row 0" {
  floor = Floor.parse("#?.\n..#\n", 50)
  expect floor.columns == 3 and floor.rows == 2 and floor.cell_size == 50
  expect floor.row(0) == [:free, :free, :blocked]
  expect floor.row(1) == [:blocked, :unknown, :free]
}

test "a drawing's lines may end in CR LF or in LF, and the last needs no ending" {
  floor = Floor.parse(each("#?\r\n..\r\n", "#?\n..\n", "#?\r\n..", "#?\n.."), 50)
  expect floor == Floor.parse("#?\n..\n", 50)
  expect floor.row(0) == [:free, :free] and floor.row(1) == [:blocked, :unknown]
}

test "a bad drawing is refused, with where it went wrong" {
  expect Floor.parse("", 50) fails :bad_size
  expect Floor.parse(".".repeat(65_536), 50) fails :bad_size
  expect Floor.parse("..\n.\n", 50) fails :uneven_line(2)
  expect Floor.parse("...\n..é\n", 50) fails :bad_character(2, 3)
}

fn refusal_of(drawing: Str) -> Text {
  _ = Floor.parse(drawing, 50) catch refusal { return "{refusal}" }
  panic("the drawing was accepted")
}

test "a drawing's refusal prints as a sentence" {
  expect refusal_of("") == "a floor needs from 1 to 65,535 cells each way"
  expect refusal_of("..\n.") == "line 2 isn't as long as the first"
  expect refusal_of("...\n.x.") == "character 2 of line 2 isn't '.', '#' or '?'"
}

test "a cell that hasn't been set is unknown, and so is everything past the floor's edges" {
  var floor = Floor.new(4, 3, 50)
  floor.fill(1, 1, 3, 2, :free)
  floor.set(2, 1, :blocked)
  expect floor == Floor.parse("?...\n?.#.\n????", 50)
  expect floor.get(3, 1) == :free and floor.get(2, 1) == :blocked

  (column, row) = each((4, 1), (-1, 2), (1, 3), (1, -1), (Int.max_value(), Int.min_value()))
  expect floor.get(column, row) == :unknown
}
