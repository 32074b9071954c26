// A map of the headings that a wheelchair can take at every spot on a floor.
//
// Lengths are in millimeters. Angles are in thousandths of a degree, counterclockwise from the x
// axis, so a positive turn is to the left.

pub module

part cells, maneuver, follow, turnaround, run_on, spots, plan, ray, search
part estimate, estimate/lanes, estimate/path, estimate/stretches, estimate/pieces
part proofs/estimate, proofs/spots

import math { pi }
import cpu/simd
import cpu/simd512
import ./cell_cache { CellCache, StepEnd }
import ./chair
import ./fit
import ./floor
import ./geometry { Cell, Line, Vector, direction, heading_directions, radians }
import ./headings
import ./quads { QuadCount }
import ./region { are_fitted }
import ./runs
import ./set_bits { add_set_bits, has_added, is_set }
import ./spot_order { Rank, Ranks, Spot, sort_spots }
import ./tile { Item, has_all }
import ./visited { Site, Slot, SmallHeading, Visited }

pub type Chair = chair.Chair
pub type Corner = chair.Corner
pub type BadOutline = chair.BadOutline

pub type Floor = floor.Floor
pub type Ground = floor.Ground
pub type CellCount = floor.CellCount
pub type CellSize = floor.CellSize
pub type BadDrawing = floor.BadDrawing

pub type Heading = headings.Heading
pub type Headings = headings.Headings
pub type Arc = headings.Arc
pub type Limits = headings.Limits
pub type Room = headings.Room

pub const full_turn = headings.full_turn
pub const half_turn = headings.half_turn
pub const heading_step = headings.heading_step

pub type Usage = runs.Usage

// Where the chair's pivot is, and which way the chair faces.
pub data Pose { x: Int, y: Int, angle: Int }

// Multiplying by the reciprocals is much faster than dividing by the cell size.
pub type TurnMap {
  pub readonly cell_size: CellSize,
  cells: runs.Runs,
  reciprocal: u64,
  ticks_per_millimeter: F32,
}
  claim 1 << 63 <= @reciprocal * @cell_size < (1 << 63) + @cell_size

// The map is for this chair and this floor as they are now. If either changes, make a new one.
pub fn TurnMap.new(floor: Floor, chair: Chair) -> TurnMap {
  claim result.cell_size == floor.cell_size
  claim result.cells.columns == floor.columns and result.cells.rows == floor.rows

  // A heading is clear only where its footprint is all on free cells, and wherever the core is too.
  claim every row in 0..floor.rows {
    every column in 0..floor.columns {
      are_fitted(
        result.headings_in_cell(column, row).bits,
        floor,
        fit.footprints_on(floor, chair),
        column,
        row,
      )
    }
  }

  TurnMap.of_cells(floor.cell_size, fit.clear_headings(floor, chair))
}

fn TurnMap.of_cells(cell_size: CellSize, take cells: runs.Runs) -> TurnMap {
  TurnMap {
    cell_size,
    cells,
    reciprocal: (u64(1) << 63).ceil_div(u64(cell_size)),
    ticks_per_millimeter: F32(1 << cell_shift) / F32(cell_size),
  }
}

// Returns the headings that are clear in a cell. Off the floor there are none.
pub inline fn TurnMap.headings_in_cell(self, column: Int, row: Int) -> Headings {
  claim never allocates
  claim never panics
  claim terminates
  claim result.bits == @cells.cell(column, row)
  claim result.bits == 0 or (0 <= column < @cells.columns and 0 <= row < @cells.rows)

  is_on_floor = 0 <= column < @cells.columns and 0 <= row < @cells.rows
  Headings { bits: if is_on_floor { @cells.get(column, row) } else { 0 } }
}

// Returns the headings that are clear in the cell that holds a point.
pub inline fn TurnMap.headings_at(self, x: Int, y: Int) -> Headings {
  claim never allocates
  claim never panics
  claim terminates
  claim result == @headings_in_cell(x.floor_div(@cell_size), y.floor_div(@cell_size))

  @headings_in_cell(@cell_holding(x), @cell_holding(y))
}

// Says whether the whole chair, with its margin, is on free cells.
pub fn TurnMap.is_clear(self, pose: Pose) -> Bool {
  claim never allocates
  claim never panics
  claim terminates
  claim result == @headings_at(pose.x, pose.y).allows(pose.angle)

  @headings_at(pose.x, pose.y).has(headings.heading_of(pose.angle))
}

// Says how far the chair can turn on the spot, to each side.
pub fn TurnMap.room(self, pose: Pose) -> Room {
  claim never allocates
  claim never panics
  claim terminates
  claim every turn: Int {
    @can_turn(pose, turn) == match result {
      :blocked => false
      :limited(limits) => -limits.right <= turn <= limits.left
      :full_circle => true
    }
  }

  @headings_at(pose.x, pose.y).room(pose.angle)
}

// Says whether a turn on the spot is clear all the way.
pub fn TurnMap.can_turn(self, pose: Pose, turn: Int) -> Bool {
  claim never allocates
  claim never panics
  claim terminates
  claim result == every passed in pose.angle + min(turn, 0)..=pose.angle + max(turn, 0) {
    @headings_at(pose.x, pose.y).allows(passed)
  }

  @headings_at(pose.x, pose.y).can_turn(pose.angle, turn)
}

pub fn TurnMap.usage(self) -> Usage {
  claim never panics
  claim terminates

  @cells.usage()
}
