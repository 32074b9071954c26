// Finds the headings at which a chair fits, for every cell of a floor.
//
// The floor is cut into regions, which are worked on side by side and then packed in order.

import parallel
import ./chair { Chair }
import ./floor { Floor }
import ./footprint { Footprints }
import ./headings { heading_count }
import ./patch { Patch }
import ./region { Plan, border_for }
import ./runs { Packer, Runs }

// This many regions are worked on while those before them are packed.
const wave_regions = 16

// A chair that's thousands of cells long has large planes, so a wave then has fewer regions.
const wave_plane_bytes = 256 << 20

// Returns the bits of a Headings for each cell.
pub fn clear_headings(floor: Floor, chair: Chair) -> Runs {
  plan = Plan.new(floor, footprints_on(floor, chair))
  (columns, rows) = (plan.layout.columns, plan.layout.rows)
  across = floor.columns.ceil_div(columns)
  regions = across * floor.rows.ceil_div(rows)
  wave = (wave_plane_bytes / (plan.layout.levels * plan.layout.plane)).clamp(1, wave_regions)
  var packer = Packer.new(floor.columns, floor.rows), ready = List<Patch>()
  for first in 0..regions by wave {
    (_, next) = parallel.both_complete(
      () => {
        for patch in ready { packer.add(patch) }
      },
      () => parallel.filled_by(min(wave, regions - first), index => {
        number = first + index
        plan.fit_region(floor, number % across * columns, number / across * rows)
      }),
    )

    ready = next
  }

  for patch in ready { packer.add(patch) }
  packer.finish()
}

// A chair that reaches off the floor from every cell needs no footprint or border as large as
// itself, and gets no squares.
fn footprints_on(floor: Floor, chair: Chair) -> Footprints {
  if is_too_large(chair, floor) {
    return Footprints { by_heading: List.filled(heading_count, []), core: [] }
  }

  var footprints = Footprints.of(chair, floor.cell_size)
  for edit squares in footprints.by_heading {
    border = border_for(squares)
    if border.columns >= floor.columns or border.rows >= floor.rows { squares.clear() }
  }

  if footprints.by_heading.all(squares => squares.is_empty()) { footprints.core.clear() }
  footprints
}

// Within one heading, the furthest corner swings by over 0.09 of its distance from the pivot. So a
// footprint is at least that wide, and two margins more, in every direction.
fn is_too_large(chair: Chair, floor: Floor) -> Bool {
  (width, height) = (F64(floor.columns * floor.cell_size), F64(floor.rows * floor.cell_size))
  (radius, margin) = (chair.radius(), F64(chair.margin))
  radius + margin > width.hypot(height) or 0.09 * radius + 2.0 * margin > min(width, height)
}
