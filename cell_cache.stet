// Keeps the headings of the cells that a search has come to, which are quicker to read here than
// from the map.
//
// It finds a cell from a site, which counts steps. So it's only right when a step is one cell, and
// there's no cache for any other step.

import ./floor { CellSize }
import ./geometry { Cell }
import ./headings { Headings }
import ./visited { Site, plot_steps }

// A plot's cells and those around it are told apart by their lowest bits. One that hasn't been
// looked up yet has no headings.
const side = plot_steps + 2
type PlotCells = [[u64; side]; side]
expect side.count_ones() == 1

// The plots are numbered as in the search's Visited.
pub type CellCache { plots: List<PlotCells> }

pub fn CellCache.new(step: CellSize, cell_size: CellSize) -> CellCache? {
  if step == cell_size { CellCache { plots: [] } } else { none }
}

// The cell that a step ends in, the headings that are clear there, and those that are clear in both
// of the other corners of the box around the step.
pub data StepEnd { cell: Cell, clear: Headings, beside: Headings }

// For a step to a site from a cell that touches it. The site mustn't be near an edge, or it may be
// in the next cell. `look_up` is asked about the three cells if they aren't all known yet.
pub inline fn CellCache.end_of_step(
  edit self,
  from: Cell,
  site: Site,
  look_up: fn(i32, i32) -> Headings,
) -> StepEnd {
  if site.plot >= @plots.size { @add_plots_through(site.plot) }
  edit cells = @plots[site.plot]
  to = Cell { column: site.steps_across, row: site.steps_up }
  corners = [(to.column, to.row), (from.column, to.row), (to.column, from.row)]
  var bits = [u64(0); 3]
  for i, (column, row) in corners { bits[i] = cells[row & (side - 1)][column & (side - 1)] }
  if bits[0] == 0 or bits[1] == 0 or bits[2] == 0 {
    for i, (column, row) in corners {
      bits[i] = look_up(column, row).bits
      cells[row & (side - 1)][column & (side - 1)] = bits[i]
    }
  }

  StepEnd {
    cell: to,
    clear: Headings { bits: bits[0] },
    beside: Headings { bits: bits[1] & bits[2] },
  }
}

fn CellCache.add_plots_through(edit self, plot: Size) {
  claim plot < @plots.size

  @plots.grow_to(plot + 1, [[0; side]; side])
}
