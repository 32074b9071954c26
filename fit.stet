// Finds the headings at which a chair fits, for every cell of a floor.
//
// The floor is worked on in regions, side by side. A region is turned into planes, in which one
// read tests a square of a footprint for a block of 512 pivots. That gives a row of bits for each
// heading, which is then transposed into a word of headings for each cell.

import parallel
import ./bitmap { Square }
import ./chair { Chair }
import ./floor { Floor }
import ./footprint { Footprints }
import ./headings { heading_count }
import ./patch { Draft, Patch }
import ./planes { Window, planes_of }
import ./runs { Packer, Runs }
import ./tile { Block, block_columns, block_tiles, tile_side }
import ./transpose { transpose }

const region_columns = 512

// This many regions are worked on while those before them are packed.
const wave_regions = 16

// A chair that's thousands of cells long has large planes, so a wave then has fewer regions.
const wave_plane_bytes = 256 << 20

// The size of a region, and how its planes are laid out. They have a border that's wide enough for
// every footprint.
data Layout { columns: Size, rows: Size, border: Border, levels: Size, stride: Size, plane: Size }
data Border { columns: Size, rows: Size }

// Where to read each of a footprint's squares, when the pivot is in a region's first cell. Knowing
// the furthest saves testing each one against the end of the planes.
type Probes { all: List<Size>, furthest: Size } where every probe in all { probe <= furthest }

// A heading has no probes if the chair is too large to fit at it anywhere. `core` is for the cells
// that are under the chair at every heading.
type Plan { layout: Layout, probes: List<Probes>, core: Probes }

// Returns the bits of a Headings for each cell.
pub fn clear_headings(floor: Floor, chair: Chair) -> Runs {
  plan = Plan.new(floor, footprints_on(floor, chair))
  (columns, rows) = (plan.layout.columns, plan.layout.rows)
  across = floor.columns.ceil_div(columns)
  regions = across * floor.rows.ceil_div(rows)
  wave = (wave_plane_bytes / (plan.layout.levels * plan.layout.plane)).clamp(1, wave_regions)
  var packer = Packer.new(floor.columns, floor.rows), ready = List<Patch>()
  for first in 0..regions by wave {
    (_, next) = parallel.both_complete(
      () => {
        for patch in ready { packer.add(patch) }
      },
      () => parallel.filled_by(min(wave, regions - first), index => {
        region = first + index
        fit_region(floor, plan, region % across * columns, region / across * rows)
      }),
    )

    ready = next
  }

  for patch in ready { packer.add(patch) }
  packer.finish()
}

// A chair that reaches off the floor from every cell needs no footprint or border as large as
// itself, and gets no squares.
fn footprints_on(floor: Floor, chair: Chair) -> Footprints {
  if is_too_large(chair, floor) {
    return Footprints { by_heading: List.filled(heading_count, []), core: [] }
  }

  var footprints = Footprints.of(chair, floor.cell_size)
  for edit squares in footprints.by_heading {
    border = border_for(squares)
    if border.columns >= floor.columns or border.rows >= floor.rows { squares.clear() }
  }

  if footprints.by_heading.all(squares => squares.is_empty()) { footprints.core.clear() }
  footprints
}

// Within one heading, the furthest corner swings by over 0.09 of its distance from the pivot. So a
// footprint is at least that wide, and two margins more, in every direction.
fn is_too_large(chair: Chair, floor: Floor) -> Bool {
  (width, height) = (F64(floor.columns * floor.cell_size), F64(floor.rows * floor.cell_size))
  (radius, margin) = (chair.radius(), F64(chair.margin))
  radius + margin > width.hypot(height) or 0.09 * radius + 2.0 * margin > min(width, height)
}

fn border_for(squares: [Square]) -> Border {
  var border = Border { columns: 0, rows: 0 }
  for square in squares {
    last = (1 << square.level) - 1
    border.columns = max(border.columns, max(-square.column, square.column + last))
    border.rows = max(border.rows, max(-square.row, square.row + last))
  }

  border
}

fn Plan.new(floor: Floor, footprints: Footprints) -> Plan {
  all_squares = footprints.by_heading.flatten() + footprints.core
  border = border_for(all_squares)
  var levels = 1
  for square in all_squares { levels = max(levels, square.level + 1) }

  // Tall regions waste less on their borders, but a small floor needs enough to share out.
  columns = min(region_columns, floor.columns.round_up(block_columns))
  rows = max((floor.rows / 8).clamp(32, 64), border.rows / 4).round_up(tile_side)
  stride = (columns + 2 * border.columns).round_up(64)
  layout = Layout {
    columns,
    rows,
    border,
    levels,
    stride,
    plane: stride * (rows + 2 * border.rows),
  }

  Plan {
    layout,
    probes: footprints.by_heading.map(squares => layout.probes(squares)),
    core: layout.probes(footprints.core),
  }
}

fn Layout.probes(self, squares: [Square]) -> Probes {
  all = squares.map(square => {
    Size(
      square.level * @plane
        + (square.row + @border.rows) * @stride
        + square.column
        + @border.columns
    )
  })

  Probes { furthest: all.max() else 0, all }
}

fn Layout.window_at(self, column: Size, row: Size) -> Window {
  Window {
    left: column - @border.columns,
    bottom: row - @border.rows,
    columns: @stride,
    rows: @rows + 2 * @border.rows,
  }
}

simd fn fit_region(floor: Floor, plan: Plan, column: Size, row: Size) -> Patch {
  columns = min(plan.layout.columns, floor.columns - column)
  rows = min(plan.layout.rows, floor.rows - row)
  planes = planes_of(floor, plan.layout.window_at(column, row), plan.layout.levels)
  var draft = Draft.new(column, row, columns, rows), block: Block = [[0; block_tiles]; 64]
  for up in 0..rows by tile_side {
    for across in 0..columns by block_columns {
      from_pivot = planes[up * plan.layout.stride + across..]
      if is_empty(clear_pivots(from_pivot, plan.core)) {
        draft.add_empty_block()
        continue
      }

      for heading, probes in plan.probes { block[heading] = clear_pivots(from_pivot, probes) }
      transpose(edit block)
      draft.add_block(block)
    }
  }

  draft.finish()
}

inline fn is_empty(bits: [u64; block_tiles]) -> Bool {
  var any_bits = u64(0)
  for k in 0..block_tiles { any_bits |= bits[k] }
  any_bits == 0
}

// Returns a bit for each pivot of a block, which is set if there are probes and they all miss.
inline fn clear_pivots(from_pivot: [u8], probes: Probes) -> [u64; block_tiles] {
  require probes.furthest + 64 <= from_pivot.size

  var hits = [if probes.all.is_empty() { u64.max_value() } else { 0 }; block_tiles]
  for probe in probes.all {
    read = from_pivot[probe..probe + 64]
    for k in 0..block_tiles { hits[k] |= read.load_le64(8 * k) }
  }

  for k in 0..block_tiles { hits[k] = ~hits[k] }
  hits
}
