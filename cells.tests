import ./samples { packed }

test "a position's cell is found without dividing" (cell_size: CellSize, cell: u16) {
  map = map_with(cell_size, [])
  for edge in [Int(cell) * cell_size, 65_535 * cell_size] {
    expect map.cell_holding(edge) == edge / cell_size
    expect map.ticks(u32(max(edge - 1, 0))) == (max(edge - 1, 0) << 14) / cell_size
    expect map.cell_holding(edge - 1) == edge / cell_size - 1
  }
}

test "a ray's cell is a maneuver's, even just short of an edge" (size: CellSize, cell: u16) {
  map = TurnMap.of_cells(size, packed([0], 1))
  edge = F64(max(Int(cell), 1) * size)
  for x in [edge, F64.from_bits(edge.bits() - 1), 0.0, -1e-30] {
    expect map.cell_under(Vector { x, y: x })
      == Cell { column: i32(map.cell_of(x)), row: i32(map.cell_of(x)) }
  }
}
