// Searches for the drives of a plan.
//
// Each round adds a drive, from each stop of the round before, at the middle of each heading that
// the chair can turn to there. The rays of a round grow side by side, and each sets out when the
// others have come as far as its stop had. So whatever is reached first is reached by the fewest
// drives, and then by the least distance, and a later ray that would only follow it is dropped.

part of turnroom

// A place that the chair can get to, by a drive from an earlier stop. `steps` counts those of all
// its drives, and `headings` has the ones to drive on at. Stop 0 is the start, and has no drive.
data Stop { at: Vector, from: Size, leg: Leg, steps: Size, headings: u64 }

// A ray that set out from a stop. One that isn't at the middle of a heading has no slot.
data Probe { ray: Ray, from: Size, slot: Slot? }

type Search {
  request: Request,
  goal: Heading,
  step: CellSize,
  visited: Visited,
  cache: CellCache?,
  stops: List<Stop>,
}
  claim every stop in @stops { stop.from < @stops.size }

// What became of a probe's next step.
type Progress = ended | going | at_goal

// No plan has this many, since it has at most six drives and each is a Distance.
const most_steps = 6 << 31

fn TurnMap.search(self, request: Request) -> List<Move>? {
  claim if result is some(moves) { @is_plan_for(request, moves) }
  claim never panics
  claim terminates

  start = ExactPose.of(request.start)
  around = @headings_under(start.at).arc_around(headings.heading_of(start.angle))
  leg = Leg { angle: start.angle, distance: 0 }
  step = @cells_in_step() * @cell_size
  var search = Search {
    request,
    goal: headings.heading_of(request.facing),
    step,
    visited: Visited.new(step),
    cache: CellCache.new(step, @cell_size),
    stops: [Stop { at: start.at, from: 0, leg, steps: 0, headings: around.bits }],
  }

  // The first drive needs no turn before it, so it may be at any angle.
  var probes = List<Probe>()
  if start.angle % heading_step != 0 {
    ray = Ray.new(start.at, @cell_under(start.at), start.angle, direction(F64(start.angle)))
    request.add_probes(edit probes, Probe { ray, from: 0, slot: none })
  }

  var first = 0
  for drives in 1..=request.most_drives {
    end = search.stops.size
    is_last = drives == request.most_drives
    if search.round(self, edit probes, first, is_last) is some(moves) { return moves }
    first = end
  }

  none
}

// Drives on from the stops that begin at `first`, which are in order of their steps.
simd fn Search.round(
  edit self,
  map: TurnMap,
  edit probes: List<Probe>,
  first: Size,
  is_last: Bool,
) -> List<Move>? {
  proved require every probe in probes { probe.from < @stops.size }
  claim every probe in probes { probe.from < @stops.size }
  claim @request == old @request
  claim if result is some(moves) { map.is_plan_for(@request, moves) }
  claim never panics
  claim terminates

  end = @stops.size
  var next = first
  for steps in 1..most_steps {
    if next >= end and probes.is_empty() { break }
    while next < end and @stops[next].steps < steps {
      @set_out_from(map, next, edit probes)
      next += 1
    }

    for index in reverse 0..probes.size {
      match @advance(map, edit probes[index], steps, is_last) {
        :going => continue
        :at_goal => if @plan_ending_with(map, probes[index]) is some(moves) { return moves }
        :ended => {}
      }

      _ = probes.swap_remove(index)
    }
  }

  none
}

inline fn Search.advance(
  edit self,
  map: TurnMap,
  edit probe: Probe,
  steps: Size,
  is_last: Bool,
) -> Progress {
  proved require probe.from < @stops.size
  claim probe.from == old probe.from and @stops.size >= old @stops.size and @request == old @request
  claim never panics
  claim terminates

  Arrival { at, site, clear } =
    map.extend(edit probe.ray, @step, edit @visited, edit @cache) else return :ended
  if not @request.is_in_reach(at) { return :ended }
  around = clear.arc_around(probe.ray.heading)
  if around.has(@goal) { return :at_goal }

  var wanted = around.bits
  if edit probe.slot is some(slot) {
    slot.step(probe.ray.is_reverse)
    if not @visited.add_drive(site, slot) { return :ended }

    // Driving on would need a turn of zero, and after rounding its slot may not be this one.
    wanted &= ~(u64(1) << slot.heading)
  }

  if is_last { return :going }
  wanted &= @visited.add_stop(site, around.bits)
  if wanted != 0 {
    @stops.push(Stop { at, from: probe.from, leg: probe.ray.leg(), steps, headings: wanted })
  }

  :going
}

inline fn Search.set_out_from(edit self, map: TurnMap, from: Size, edit probes: List<Probe>) {
  proved require from < @stops.size, every probe in probes { probe.from < @stops.size }
  claim every probe in probes { probe.from < @stops.size }
  claim @stops.size == old @stops.size and @request == old @request
  claim never panics
  claim terminates

  at = @stops[from].at
  site = @visited.site_of(at.x, at.y)
  cell = map.cell_under(at)
  var left = @stops[from].headings
  while left != 0 {
    heading = left.trailing_zeros()
    left &= left - 1
    slot = @visited.slot_of(at.x, at.y, heading)
    if @visited.add_drive(site, slot) {
      ray = Ray.new(at, cell, heading * heading_step, heading_directions[heading])
      @request.add_probes(edit probes, Probe { ray, from, slot })
    }
  }
}

inline fn Request.add_probes(self, edit probes: List<Probe>, forward: Probe) {
  if @may_reverse {
    probes.push(Probe { ..forward, ray: forward.ray.reversed() })
  }

  probes.push(forward)
}

fn Search.plan_ending_with(self, map: TurnMap, last: Probe) -> List<Move>? {
  proved require last.from < @stops.size
  claim if result is some(moves) { map.is_plan_for(@request, moves) }
  claim never panics
  claim terminates

  var legs: List<Leg> = [last.ray.leg()], stop = last.from
  for _ in 1..@request.most_drives {
    if stop == 0 { break }
    legs.push(@stops[stop].leg)
    stop = @stops[stop].from
  }

  map.plan_along(@request, legs.reversed())
}
