import random

test "a drive or a stop only counts as known if an earlier one was close to it" (seed: u32) {
  var rng = random.new(seed)
  (step, heading) = (rng.between(13, 65_535), rng.below(64))
  radians = (F64(heading) * 5.625).to_radians()
  (sin, cos) = (radians.sin(), radians.cos())
  corner = F64(rng.below(65_000))
  var visited = Visited.new(step), drives = List<(F64, F64)>(), stops = List<(F64, F64)>()
  for _ in 0..600 {
    // These are in steps.
    (u, v) = (corner + 20.0 * rng.float(), corner + 20.0 * rng.float())
    (x, y) = (u * F64(step), v * F64(step))
    site = visited.site_of(x, y)
    slot = visited.slot_of(x, y, heading)
    if visited.add_drive(site, slot) { drives.push((u * cos + v * sin, v * cos - u * sin)) }
    expect not visited.add_drive(site, slot)
    expect drives.any(((along, across)) => {
      (u * cos + v * sin - along).abs() < 1.001 and (v * cos - u * sin - across).abs() < 0.334
    })

    if visited.add_stop(site, 0b011) == 0b011 { stops.push((u, v)) }
    expect visited.add_stop(site, 0b001) == 0
    expect stops.any(stop => max((u - stop.0).abs(), (v - stop.1).abs()) < 0.501)
  }
}

test "a search remembers each heading of a stop or a drive separately" {
  var visited = Visited.new(25)
  site = visited.site_of(10.0, 10.0)
  expect visited.add_stop(site, 0b011) == 0b011 and visited.add_stop(site, 0b110) == 0b100
  for heading in 0..64 {
    expect visited.add_drive(site, visited.slot_of(10.0, 10.0, heading))
  }
}

test "a step along a lane leads to the slot that's measured there" (heading: Heading, way: Bool) {
  (visited, Vector { x: cos, y: sin }) = (Visited.new(25), lane_directions[heading])
  distance = if way { -25.0 } else { 25.0 }
  var slot = visited.slot_of(1_234.5, 678.9, heading)
  slot.step(way)
  expect slot == visited.slot_of(1_234.5 + distance * cos, 678.9 + distance * sin, heading)
}

test "a plot's records outlast its place among the recent ones" {
  var visited = Visited.new(25)
  for is_first in [true, false] {
    for plot in 0..40 * 40 {
      site = visited.site_of(F64(plot % 40) * 350.0 + 10.0, F64(plot / 40) * 350.0 + 10.0)
      expect (visited.add_stop(site, 1) == 1) == is_first
    }
  }
}
