// Remembers where a search has stopped and driven, so that it goes over the same ground only once.
//
// Memory is only taken for the plots of floor that the search gets to.

import ./floor { CellSize }
import ./geometry { Vector, lane_directions }
import ./headings { Heading, heading_count }

// Stops count as the same if they're in one spot, which is a small square. Drives at one heading
// count as the same where they're in one slot, which is a step's length of a narrow lane.
const spots_per_step = 2
const lanes_per_step = 3

// A plot's diagonal crosses fewer than 64 lanes and 32 steps, so its slots can be told apart by
// their lowest bits. A slot that lies in two plots counts as two.
pub const plot_steps = 14
const plot_spots = plot_steps * spots_per_step

// A point is placed to within a grain.
const grains_per_step = 4_096
const grains_per_spot = grains_per_step / spots_per_step

// Each spot has a bit for each heading, and each row of slots has one for each lane.
data Plot {
  spots: [u64; plot_spots * plot_spots] = [0; plot_spots * plot_spots],
  slots: [[u64; 32]; heading_count] = [[0; 32]; heading_count],
}

// A plot that was used lately. It's much quicker to find one here than in a Map.
data Recent { key: u64 = u64.max_value(), plot: Size = 0 }
const recent_side = 16
const recent_count = recent_side * recent_side

pub type Visited {
  steps_per_millimeter: F64,
  plots: List<Box<Plot>> = [],
  plots_by_key: Map<u64, Size> = Map(),
  recent: [Recent; recent_count] = [Recent {}; recent_count],
}
  claim every _, plot in @plots_by_key { plot < @plots.size }
  claim every entry in @recent { entry.key == u64.max_value() or entry.plot < @plots.size }

// Where a point's records are, and how many whole steps it is from the origin along each axis. With
// `is_near_edge`, it's within a grain of a whole number of them.
pub data Site { plot: Size, spot: Size, steps_across: i32, steps_up: i32, is_near_edge: Bool }

pub data Slot { heading: SmallHeading, lane: u8, row: u8 }
pub type SmallHeading = u8 where it < heading_count

// The step is in millimeters.
pub fn Visited.new(step: CellSize) -> Visited { Visited { steps_per_millimeter: 1.0 / F64(step) } }

// Rounds down a number of lanes or steps. No floor is anywhere near this many across.
inline fn whole(number: F64) -> Int { number.floor().to_int_clamped(-(1 << 30), 1 << 30) }

// A position that's off every floor is put on the edge of the largest.
inline fn Visited.grain_of(self, position: F64) -> u32 {
  grains = position * (@steps_per_millimeter * F64(grains_per_step))
  u32(grains.to_int_clamped(0, 65_535 * grains_per_step))
}

pub inline fn Visited.site_of(edit self, x: F64, y: F64) -> Site {
  (across, up) = (@grain_of(x), @grain_of(y))
  (column, row) = (across / grains_per_spot, up / grains_per_spot)

  // With these keys, the plots of any 16 by 16 have their own places in `recent`.
  key = u64(row / plot_spots) * ((1 << 16) + recent_side) + u64(column / plot_spots)
  place = key % recent_count
  if @recent[place].key != key {
    plot = @plots_by_key.get(key) else @add_plot(key)
    @recent[place] = Recent { key, plot }
  }

  Site {
    plot: @recent[place].plot,
    spot: row % plot_spots * plot_spots + column % plot_spots,
    steps_across: i32(across / grains_per_step),
    steps_up: i32(up / grains_per_step),
    is_near_edge: min((across + 1) % grains_per_step, (up + 1) % grains_per_step) < 2,
  }
}

fn Visited.add_plot(edit self, key: u64) -> Size {
  plot = @plots.size
  @plots.push(Box.of(Plot {}))
  @plots_by_key[key] = plot
  plot
}

// Records a stop at which the chair can turn to some headings, and returns those that are new
// there.
pub inline fn Visited.add_stop(edit self, site: Site, headings: u64) -> u64 {
  edit known = @plots[site.plot].spots[site.spot]
  added = headings & ~known
  known |= headings
  added
}

// Records a drive through a slot, and says whether it's the first.
pub inline fn Visited.add_drive(edit self, site: Site, slot: Slot) -> Bool {
  edit lanes = @plots[site.plot].slots[slot.heading][slot.row & 31]
  bit = u64(1) << (slot.lane & 63)
  is_first = lanes & bit == 0
  lanes |= bit
  is_first
}

pub inline fn Visited.slot_of(self, x: F64, y: F64, heading: Heading) -> Slot {
  Vector { x: cos, y: sin } = lane_directions[heading]
  lane = whole((y * cos - x * sin) * (@steps_per_millimeter * F64(lanes_per_step)))
  row = whole((x * cos + y * sin) * @steps_per_millimeter)
  Slot { heading: u8(heading), lane: u8.wrap(lane), row: u8.wrap(row) }
}

// Goes a step along the lane. Steps are counted and not measured, so that rounding can't put a
// drive in one slot twice.
pub inline fn Slot.step(edit self, is_reverse: Bool) {
  @row = if is_reverse { @row -% 1 } else { @row +% 1 }
}
