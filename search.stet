// Searches for the drives of a plan.
//
// Each round adds a drive, from each stop of the round before, at the middle of each heading that
// the chair can turn to there. The rays of a round grow side by side, and each sets out when the
// others have come as far as its stop had. So whatever is reached first is reached by the fewest
// drives, and then by the least distance, and a later ray that would only follow it is dropped.

part of turnroom

// A place that the chair can get to, by a drive from an earlier stop. `steps` counts those of all
// its drives, and `headings` has the ones to drive on at.
data Stop { at: Vector, from: Size, leg: Leg, steps: Size, headings: u64 }

// A ray that set out from a stop. One that isn't at the middle of a heading has no slot.
data Probe { ray: Ray, from: Size, slot: Slot? }

type Search {
  request: Request,
  steps_per_millimeter: F64,
  visited: Visited,
  stops: List<Stop>,
  probes: List<Probe> = [],
}

const heading_directions: List<Vector> =
  List.filled_by(64, heading => direction(F64(heading * heading_step)))

fn TurnMap.search(self, request: Request) -> List<Move>? {
  start = ExactPose.of(request.start)
  around = @headings_under(start.at).arc_around(headings.heading_of(start.angle))
  leg = Leg { angle: start.angle, distance: 0 }
  var search = Search {
    request,
    steps_per_millimeter: 2.0 / F64(@half_cells_in_step() * @cell_size),
    visited: Visited.new(),
    stops: [Stop { at: start.at, from: 0, leg, steps: 0, headings: around.bits }],
  }

  // The first drive needs no turn before it, so it may be at any angle.
  if start.angle % heading_step != 0 {
    search.add_probes(0, start.angle, direction(F64(start.angle)), none)
  }

  var first = 0
  for drives in 1..=request.most_drives {
    end = search.stops.size
    if search.round(self, first, drives == request.most_drives) is some(moves) { return moves }
    first = end
  }

  none
}

// Drives on from the stops that begin at `first`, which are in order of their steps.
fn Search.round(edit self, map: TurnMap, first: Size, is_last: Bool) -> List<Move>? {
  end = @stops.size
  goal = headings.heading_of(@request.facing)
  var next = first, steps = 0
  while next < end or not @probes.is_empty() {
    while next < end and @stops[next].steps <= steps {
      @set_out_from(next)
      next += 1
    }

    steps += 1
    var kept = 0
    for index in 0..@probes.size {
      var probe = @probes[index]
      length = map.extend(edit probe.ray) else continue
      at = probe.ray.line.point(F64(length))
      if not @request.is_in_reach(at) { continue }
      Ray { angle, is_reverse, .. } = probe.ray
      leg = Leg { angle, distance: if is_reverse { -length } else { length } }
      heading = headings.heading_of(angle)
      around = map.headings_under(at).arc_around(heading)
      if around.has(goal)
          and map.plan_along(@request, @legs_to(probe.from) + [leg]) is some(moves) {
        return moves
      }

      site = @visited.site_of(at.x * @steps_per_millimeter, at.y * @steps_per_millimeter)
      var onward = around.bits
      if probe.slot is some(last) {
        slot = last.next(is_reverse)
        if not @visited.add_drive(site, slot) { continue }
        probe.slot = slot
      }

      if not is_last {
        onward = @visited.add_stop(site, onward)
        if probe.slot is not none { onward &= ~(u64(1) << heading) }
        if onward != 0 {
          @stops.push(Stop { at, from: probe.from, leg, steps, headings: onward })
        }
      }

      @probes[kept] = probe
      kept += 1
    }

    @probes.truncate(kept)
  }

  none
}

fn Search.set_out_from(edit self, from: Size) {
  stop = @stops[from]
  (x, y) = (stop.at.x * @steps_per_millimeter, stop.at.y * @steps_per_millimeter)
  site = @visited.site_of(x, y)
  var left = stop.headings
  while left != 0 {
    heading = left.trailing_zeros()
    left &= left - 1
    slot = Slot.at(x, y, heading)
    if @visited.add_drive(site, slot) {
      @add_probes(from, heading * heading_step, heading_directions[heading], slot)
    }
  }
}

inline fn Search.add_probes(edit self, from: Size, angle: Angle, ahead: Vector, slot: Slot?) {
  at = @stops[from].at
  @probes.push(Probe { ray: Ray.new(at, angle, ahead, false), from, slot })
  if @request.may_reverse {
    @probes.push(Probe { ray: Ray.new(at, angle, ahead, true), from, slot })
  }
}

fn Search.legs_to(self, stop: Size) -> List<Leg> {
  var legs = List<Leg>(), at = stop
  while at > 0 {
    legs.push(@stops[at].leg)
    at = @stops[at].from
  }

  legs.reversed()
}
