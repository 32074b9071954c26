// Searches for the drives of a plan.

part of turnroom

// Returns the plan whose one drive is shortest. All drives grow side by side, a step at a time.
fn TurnMap.search(self, request: Request) -> List<Move>? {
  start = ExactPose.of(request.start)
  var rays = List<Ray>()
  for angle in @first_angles(start) {
    ahead = direction(F64(angle))
    rays.push(Ray.new(start.at, angle, ahead, false))
    if request.may_reverse { rays.push(Ray.new(start.at, angle, ahead, true)) }
  }

  while not rays.is_empty() {
    var longer = List<Ray>()
    for edit ray in rays {
      length = @extend(edit ray) else continue
      at = ray.line.point(F64(length))
      if not request.is_in_reach(at) { continue }
      leg = Leg { angle: ray.angle, distance: if ray.is_reverse { -length } else { length } }
      if shorter_turn(@headings_under(at), ray.angle, request.facing) is not none
          and @plan_along(request, [leg]) is some(moves) {
        return moves
      }

      longer.push(ray)
    }

    rays = longer
  }

  none
}

// The first drive is at the chair's own angle, or at the middle of a heading that it can turn to.
fn TurnMap.first_angles(self, start: ExactPose) -> List<Angle> {
  var angles: List<Angle> = [start.angle]
  for angle in 0..full_turn by heading_step {
    if angle != start.angle
        and shorter_turn(@headings_under(start.at), start.angle, angle) is not none {
      angles.push(angle)
    }
  }

  angles
}
