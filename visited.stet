// Remembers where a search has stopped and driven, so that it goes over the same ground only once.
//
// Memory is only taken for the plots of floor that the search gets to.

import math { tau }
import ./floor { CellSize }
import ./headings { Heading, heading_count }

// Stops count as the same if they're in one spot, which is a small square. Drives at one heading
// count as the same where they're in one slot, which is a step's length of a narrow lane.
const spots_per_step = 2
const lanes_per_step = 3

// A plot's diagonal crosses fewer than 64 lanes and 32 steps, so its slots can be told apart by
// their lowest bits. A slot that lies in two plots counts as two.
const plot_steps = 14
const plot_spots = plot_steps * spots_per_step

const directions: List<(F64, F64)> = List.filled_by(heading_count, heading => {
  radians = tau * F64(heading) / F64(heading_count)
  (radians.cos(), radians.sin())
})

// Each spot has a bit for each heading, and each row of slots has one for each lane.
data Plot { spots: [u64; plot_spots * plot_spots], slots: [[u64; 32]; heading_count] }

pub type Visited { steps_per_millimeter: F64, plots: Map<u64, Box<Plot>> = Map() }

// Where a point's records are.
pub data Site { plot: Size, spot: Size }

pub data Slot { heading: Heading, lane: u8, row: u8 }

// The step is in millimeters.
pub fn Visited.new(step: CellSize) -> Visited { Visited { steps_per_millimeter: 1.0 / F64(step) } }

// Rounds down a number of spots, lanes or steps. No floor is anywhere near this many across.
inline fn whole(number: F64) -> Int { number.floor().to_int_clamped(-(1 << 30), 1 << 30) }

pub inline fn Visited.site_of(edit self, x: F64, y: F64) -> Site {
  scale = @steps_per_millimeter * F64(spots_per_step)
  (column, row) = (u32.wrap(whole(x * scale)), u32.wrap(whole(y * scale)))
  key = (u64(row / plot_spots) << 32) | u64(column / plot_spots)
  Site {
    plot: @plots.position(key) else @add_plot(key),
    spot: row % plot_spots * plot_spots + column % plot_spots,
  }
}

fn Visited.add_plot(edit self, key: u64) -> Size {
  plot = Plot { spots: [0; plot_spots * plot_spots], slots: [[0; 32]; heading_count] }
  @plots.position_or_insert(key, Box.of(plot))
}

// Records a stop at which the chair can turn to some headings, and returns those that are new
// there.
pub inline fn Visited.add_stop(edit self, site: Site, headings: u64) -> u64 {
  edit known = @plots.value_at(site.plot).spots[site.spot]
  added = headings & ~known
  known |= headings
  added
}

// Records a drive through a slot, and says whether it's the first.
pub inline fn Visited.add_drive(edit self, site: Site, slot: Slot) -> Bool {
  edit lanes = @plots.value_at(site.plot).slots[slot.heading][slot.row & 31]
  bit = u64(1) << (slot.lane & 63)
  is_first = lanes & bit == 0
  lanes |= bit
  is_first
}

pub inline fn Visited.slot_of(self, x: F64, y: F64, heading: Heading) -> Slot {
  (cos, sin) = directions[heading]
  lane = whole((y * cos - x * sin) * (@steps_per_millimeter * F64(lanes_per_step)))
  row = whole((x * cos + y * sin) * @steps_per_millimeter)
  Slot { heading, lane: u8.wrap(lane), row: u8.wrap(row) }
}

// Goes a step along the lane. Steps are counted and not measured, so that rounding can't put a
// drive in one slot twice.
pub inline fn Slot.step(edit self, is_reverse: Bool) {
  @row = if is_reverse { @row -% 1 } else { @row +% 1 }
}
