// Lemmas which show that the regions cover the floor.

part of fit

proof fn one_more_region(
  before: Packer,
  after: Packer,
  patch: Patch,
  floor: Floor,
  fitter: Fitter,
  number: Int,
) {
  require number >= 0,
    has_regions(before, floor, fitter, number),
    is_region(patch, floor, fitter, number)
  require after.columns == before.columns, after.rows == before.rows
  require after.has_added(before, patch, patch.tiles.size / patch.row_tiles)
  claim has_regions(after, floor, fitter, number + 1)

  spec (width, height, across) =
    (fitter.layout.columns / 8, fitter.layout.rows / 8, regions_across(floor, fitter))
  spec rows = min(height, (floor.rows + 7) / 8 - patch.first_row)
  prove patch.tiles.size / patch.row_tiles == rows
  prove every row in 0..(floor.rows + 7) / 8 {
    every column in 0..after.row_tiles {
      if region_of(floor, fitter, column, row) <= number {
        has_tile(after, floor, fitter, column, row)
      }
    }
  } by {
    spec (x, y) = (column - patch.first_column, row - patch.first_row)
    if 0 <= x < patch.row_tiles and 0 <= y < rows {
      index_splits(y, x, patch.row_tiles)
    } else {
      index_splits(row / height, column / width, across)
    }
  }
}

proof fn column_is_in_a_region(floor: Floor, fitter: Fitter, tile_column: Int) {
  require 0 <= 8 * tile_column < floor.columns
  claim 0 <= tile_column / (fitter.layout.columns / 8) < regions_across(floor, fitter)
}

spec fn are_all_fitted(tiles: [Tile], floor: Floor, fitter: Fitter) -> Bool {
  row_tiles = (floor.columns + 7) / 8
  every i, tile in tiles {
    tile.is_valid() and is_tile_fitted(tile, floor, fitter.footprints, i % row_tiles, i / row_tiles)
  }
}

proof fn every_tile_is_in_a_region(packer: Packer, floor: Floor, fitter: Fitter) {
  spec down = floor.rows.ceil_div(fitter.layout.rows)
  spec regions = regions_across(floor, fitter) * down

  require has_regions(packer, floor, fitter, regions)

  claim packer.columns == floor.columns and packer.rows == floor.rows
  claim are_all_fitted(packer.tiles, floor, fitter)

  unfold has_regions(packer, floor, fitter, regions)
  prove every i, tile in packer.tiles {
    tile.is_valid()
      and is_tile_fitted(tile, floor, fitter.footprints, i % packer.row_tiles, i / packer.row_tiles)
  } by {
    spec (column, row) = (i % packer.row_tiles, i / packer.row_tiles)
    column_is_in_a_region(floor, fitter, column)
    prove region_of(floor, fitter, column, row) < regions
  }
}

proof fn cell_is_fitted(runs: Runs, floor: Floor, fitter: Fitter, column: Int, row: Int) {
  require runs.columns == floor.columns, runs.rows == floor.rows, runs.has_cell(column, row)
  require are_all_fitted(runs.tiles, floor, fitter)
  claim are_fitted(runs.cell(column, row), floor, fitter.footprints, column, row)
}
