// Lemmas about the search for spots.

part of turnroom

proof fn offset_is_within(map: TurnMap, cell: CellIndex, position: Int, squared: Int) {
  require 0 <= squared < 1 << 62
  claim (map.squared_offset(cell, position) <= squared)
    == ((map.middle_of(cell) - position).abs() <= squared.isqrt())

  spec (offset, root) = ((map.middle_of(cell) - position).abs(), squared.isqrt())
  if offset <= root { product_grows(offset, offset, root, root) }
}

proof fn spot_cell_can_turn(
  map: TurnMap,
  column: CellIndex,
  row: CellIndex,
  near: Pose,
  reach: Reach,
) {
  require map.cells.has_cell(column, row)

  spec pose = map.pose_in(column, row, near.angle)
  claim squared_distance(pose, near)
    == map.squared_offset(column, near.x) + map.squared_offset(row, near.y)
  claim map.is_spot_cell(column, row, near, reach)
    == (squared_distance(pose, near) <= reach * reach and map.turnaround(pose) is not none)

  index_splits(column, map.cell_size / 2, map.cell_size)
}

proof fn summaries_settle_a_tile(
  map: TurnMap,
  half_turns: HalfTurns,
  tile: Int,
  tile_row: Int,
  in_all: u64,
  in_any: u64,
) {
  require map.cells.has_tile(tile, tile_row)
  require in_all == map.cells.in_all_of_tile(tile, tile_row),
    in_any == map.cells.union_of_tile(tile, tile_row)
  claim if half_turns.is_either_in(in_all) {
    map.are_marks(u64.max_value(), half_turns, tile, tile_row)
  }

  claim if not half_turns.is_either_in(in_any) { map.are_marks(0, half_turns, tile, tile_row) }

  unfold map.are_marks(u64.max_value(), half_turns, tile, tile_row)
  unfold map.are_marks(0, half_turns, tile, tile_row)
  prove every row in 8 * tile_row..min(8 * tile_row + 8, map.cells.rows) {
    every column in 8 * tile..min(8 * tile + 8, map.cells.columns) {
      has_room = half_turns.is_either_in(map.cells.cell(column, row))
      (has_room or not half_turns.is_either_in(in_all))
        and (not has_room or half_turns.is_either_in(in_any))
    }
  } by {
    more_bits_allow_more(half_turns, in_all, map.cells.cell(column, row))
    more_bits_allow_more(half_turns, map.cells.cell(column, row), in_any)
  }
}

proof fn more_bits_allow_more(half_turns: HalfTurns, fewer: u64, more: u64) {
  claim if has_all(more, fewer) and half_turns.is_either_in(fewer) {
    half_turns.is_either_in(more)
  } by bits
}

proof fn marks_are_spread(
  map: TurnMap,
  bytes: [u8],
  bits: u64,
  half_turns: HalfTurns,
  tile: Size,
  tile_row: Size,
  at: Int,
  stride: Int,
) {
  require map.are_marks(bits, half_turns, tile, tile_row), is_spread(bytes, bits, at, stride)
  claim map.is_marked(bytes, half_turns, tile, tile_row, at, stride)
}

proof fn one_more_row(
  map: TurnMap,
  before: [Spot],
  after: [Spot],
  bits: [u8],
  near: Pose,
  reach: Reach,
  columns: Axis,
  rows: Axis,
  row: Int,
  first: Int,
  last: Int,
) {
  spec origin = columns.first / 8 * 8

  require rows.first <= row <= rows.last,
    columns.first <= first <= last <= columns.last,
    map.is_span(first, last, row, near, reach)
  require map.are_listed(before, near, reach, columns, rows, row), is_rising(before)
  require every column in first..=last {
    is_set(bits, column - origin) == map.is_spot_cell(column, row, near, reach)
  }

  require has_added(
    after,
    before,
    bits,
    first - origin,
    last + 1 - origin,
    65_536 * (row - rows.first) + origin - columns.first,
  )

  claim map.are_listed(after, near, reach, columns, rows, row + 1) and is_rising(after)

  prove every column in columns.first..=columns.last {
    if map.is_spot_cell(column, row, near, reach) {
      any spot in after { spot == 65_536 * (row - rows.first) + column - columns.first }
    }
  }
}

proof fn spots_become_poses(
  map: TurnMap,
  near: Pose,
  reach: Reach,
  columns: Axis,
  rows: Axis,
  spots: [Spot],
  poses: [Pose],
) {
  spec ranks = Ranks { columns: columns.ranks, rows: rows.ranks }

  require map.spans(columns, near.x, reach, map.cells.columns), map.is_ranked(columns, near.x)
  require map.spans(rows, near.y, reach, map.cells.rows), map.is_ranked(rows, near.y)
  require map.are_listed(spots, near, reach, columns, rows, rows.last + 1),
    ranks.are_in_order(spots, 64)
  require poses.size == spots.size
  require every i, spot in spots {
    poses[i] == map.pose_in(columns.first + spot % 65_536, rows.first + spot / 65_536, near.angle)
  }

  claim every pose in poses {
    pose.angle == near.angle
      and map.turnaround(pose) is not none
      and squared_distance(pose, near) <= reach * reach
  }

  claim every i in 1..poses.size {
    (squared_distance(poses[i - 1], near), poses[i - 1].y, poses[i - 1].x)
      < (squared_distance(poses[i], near), poses[i].y, poses[i].x)
  }

  claim every row in 0..map.cells.rows {
    every column in 0..map.cells.columns {
      if map.is_spot_cell(column, row, near, reach) {
        poses.has(map.pose_in(column, row, near.angle))
      }
    }
  } by {
    prove columns.first <= column <= columns.last and rows.first <= row <= rows.last
    spec wanted = 65_536 * (row - rows.first) + column - columns.first
    spec i = spots.find_where(spot => spot == wanted) else 0
    prove spots[i] == wanted and poses[i] == map.pose_in(column, row, near.angle)
  }

  prove every i, pose in poses {
    pose.angle == near.angle
      and map.turnaround(pose) is not none
      and squared_distance(pose, near) <= reach * reach
  } by {
    spot_cell_can_turn(
      map,
      columns.first + spots[i] % 65_536,
      rows.first + spots[i] / 65_536,
      near,
      reach,
    )
  }

  prove every i in 1..poses.size {
    (squared_distance(poses[i - 1], near), poses[i - 1].y, poses[i - 1].x)
      < (squared_distance(poses[i], near), poses[i].y, poses[i].x)
  } by {
    rank_is_distance(map, near, reach, columns, rows, spots[i - 1])
    rank_is_distance(map, near, reach, columns, rows, spots[i])
    prove (ranks.sum_for(spots[i - 1]), spots[i - 1]) < (ranks.sum_for(spots[i]), spots[i])
    cases ranks.sum_for(spots[i - 1]) < ranks.sum_for(spots[i])
    cases spots[i - 1] / 65_536 < spots[i] / 65_536
  }
}

proof fn rank_is_distance(
  map: TurnMap,
  near: Pose,
  reach: Reach,
  columns: Axis,
  rows: Axis,
  spot: Spot,
) {
  spec ranks = Ranks { columns: columns.ranks, rows: rows.ranks }
  spec column = columns.first + spot % 65_536
  spec row = rows.first + spot / 65_536

  require map.spans(columns, near.x, reach, map.cells.columns), map.is_ranked(columns, near.x)
  require map.spans(rows, near.y, reach, map.cells.rows), map.is_ranked(rows, near.y)
  require map.is_spot_cell(column, row, near, reach)

  claim squared_distance(map.pose_in(column, row, near.angle), near)
    == (ranks.sum_for(spot) - ranks.sum_for(0)) * map.cell_size
      + map.squared_offset(columns.first, near.x)
      + map.squared_offset(rows.first, near.y)

  spot_cell_can_turn(map, column, row, near, reach)
  prove column <= columns.last and row <= rows.last
}
