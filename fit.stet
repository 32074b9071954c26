// Finds the headings at which a chair fits, for every cell of a floor.
//
// The floor is cut into regions, which are worked on side by side and then packed in order.

part proofs/fit

import parallel
import ./chair { Chair }
import ./floor { Floor }
import ./footprint { Footprints }
import ./headings { heading_count }
import ./patch { Patch }
import ./region { Fitter, are_fitted, border_for, is_tile_fitted }
import ./runs { Packer, Runs }
import ./tile { Tile }

// This many regions are worked on while those before them are packed.
const wave_regions = 16

// A chair that's thousands of cells long has large planes, so a wave then has fewer regions.
const wave_plane_bytes = 256 << 20

// Returns the bits of a Headings for each cell.
pub fn clear_headings(floor: Floor, chair: Chair) -> Runs {
  claim result.columns == floor.columns and result.rows == floor.rows
  claim every row in 0..floor.rows {
    every column in 0..floor.columns {
      are_fitted(result.cell(column, row), floor, footprints_on(floor, chair), column, row)
    }
  }

  fit_floor(floor, Fitter.new(floor, footprints_on(floor, chair)))
}

fn fit_floor(floor: Floor, fitter: Fitter) -> Runs {
  claim result.columns == floor.columns and result.rows == floor.rows
  claim every row in 0..floor.rows {
    every column in 0..floor.columns {
      are_fitted(result.cell(column, row), floor, fitter.footprints, column, row)
    }
  } by {
    cell_is_fitted(result, floor, fitter, column, row)
  }

  regions = regions_across(floor, fitter) * floor.rows.ceil_div(fitter.layout.rows)
  wave = (wave_plane_bytes / (fitter.layout.levels * fitter.layout.plane)).clamp(1, wave_regions)
  var packer = Packer.new(floor.columns, floor.rows), ready = List<Patch>(), fitted = 0
  while fitted < regions {
    invariant ready.size <= fitted <= regions

    // The last wave's regions are waiting, and all before them have been packed.
    invariant has_regions(packer, floor, fitter, fitted - ready.size)
      and are_regions(ready, floor, fitter, fitted - ready.size)

    count = min(wave, regions - fitted)
    (_, next) = parallel.both_complete(
      () => pack(edit packer, ready, floor, fitter, fitted - ready.size),
      () => fit_regions(floor, fitter, fitted, count),
    )

    fitted += count
    ready = next
  }

  pack(edit packer, ready, floor, fitter, fitted - ready.size)
  proof every_tile_is_in_a_region(packer, floor, fitter)
  packer.finish()
}

// Regions are numbered in order of row and column.
fn regions_across(floor: Floor, fitter: Fitter) -> Int {
  floor.columns.ceil_div(fitter.layout.columns)
}

spec fn region_of(floor: Floor, fitter: Fitter, tile_column: Int, tile_row: Int) -> Int {
  tile_row / (fitter.layout.rows / 8) * regions_across(floor, fitter)
    + tile_column / (fitter.layout.columns / 8)
}

spec fn is_region(patch: Patch, floor: Floor, fitter: Fitter, number: Int) -> Bool {
  opaque

  across = regions_across(floor, fitter)
  fitter.is_region(
    patch,
    floor,
    number % across * (fitter.layout.columns / 8),
    number / across * (fitter.layout.rows / 8),
  )
}

spec fn are_regions(patches: [Patch], floor: Floor, fitter: Fitter, first: Int) -> Bool {
  every i, patch in patches { is_region(patch, floor, fitter, first + i) }
}

// The packer has every tile of the first `count` regions.
spec fn has_regions(packer: Packer, floor: Floor, fitter: Fitter, count: Int) -> Bool {
  opaque

  packer.columns == floor.columns
    and packer.rows == floor.rows
    and every row in 0..(floor.rows + 7) / 8 {
      every column in 0..packer.row_tiles {
        if region_of(floor, fitter, column, row) < count {
          has_tile(packer, floor, fitter, column, row)
        }
      }
    }
}

spec fn has_tile(packer: Packer, floor: Floor, fitter: Fitter, column: Int, row: Int) -> Bool {
  packer.tile(column, row) is some(tile)
    and tile.is_valid()
    and is_tile_fitted(tile, floor, fitter.footprints, column, row)
}

fn fit_regions(floor: Floor, fitter: Fitter, first: Size, count: Size) -> List<Patch> {
  claim result.size == count and are_regions(result, floor, fitter, first)

  parallel.filled_by(count, index => fit_region(floor, fitter, first + index))
}

fn fit_region(floor: Floor, fitter: Fitter, number: Size) -> Patch {
  claim is_region(result, floor, fitter, number)

  across = regions_across(floor, fitter)
  (column, row) = (number % across * fitter.layout.columns, number / across * fitter.layout.rows)
  fitter.fit_region(floor, column, row)
}

// Adds the regions from `first` onward. Only the claims need to know which they are.
fn pack(edit packer: Packer, patches: [Patch], floor: Floor, fitter: Fitter, first: Size) {
  proved require has_regions(packer, floor, fitter, first),
    are_regions(patches, floor, fitter, first)
  claim has_regions(packer, floor, fitter, first + patches.size)

  for index, patch in patches {
    spec before = packer
    packer.add(patch)
    proof one_more_region(before, packer, patch, floor, fitter, first + index)
  }
}

// A chair that reaches off the floor from every cell needs no footprint or border as large as
// itself, and gets no squares.
pub fn footprints_on(floor: Floor, chair: Chair) -> Footprints {
  if is_too_large(chair, floor) {
    return Footprints { by_heading: List.filled(heading_count, []), core: [] }
  }

  var footprints = Footprints.of(chair, floor.cell_size)
  for edit squares in footprints.by_heading {
    border = border_for(squares)
    if border.columns >= floor.columns or border.rows >= floor.rows { squares.clear() }
  }

  if footprints.by_heading.all(squares => squares.is_empty()) { footprints.core.clear() }
  footprints
}

// Within one heading, the furthest corner swings by over 0.09 of its distance from the pivot. So a
// footprint is at least that wide, and two margins more, in every direction.
fn is_too_large(chair: Chair, floor: Floor) -> Bool {
  (width, height) = (F64(floor.columns * floor.cell_size), F64(floor.rows * floor.cell_size))
  (radius, margin) = (chair.radius(), F64(chair.margin))
  radius + margin > width.hypot(height) or 0.09 * radius + 2.0 * margin > min(width, height)
}
