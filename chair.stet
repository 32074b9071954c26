// A chair's outline, as seen from above.

// A corner, in millimeters from the pivot, which is the point that stays still in a turn on the
// spot. That's usually midway between the drive wheels.
pub data Corner { forward: i16, left: i16 }

pub type Chair { pub readonly outline: List<Corner>, pub readonly margin: u16 }
  where outline.size >= 3

pub type BadOutline = too_few_corners | crosses_itself | pivot_not_inside

BadOutline is Shown {
  fn text(self) -> Text {
    match self {
      :too_few_corners => "an outline needs at least three corners"
      :crosses_itself => "the outline crosses or touches itself, so its corners may be out of order"
      :pivot_not_inside => "the pivot, at (0, 0), isn't inside the outline"
    }
  }
}

// The corners go around the outline in either direction, and it may be concave. The margin is the
// gap to keep all around it, in millimeters.
pub fn Chair.new(corners: [Corner], margin: u16) -> Chair fails BadOutline {
  var outline = copy corners
  outline.dedup()
  if outline.size > 1 and outline.first() == outline.last() { _ = outline.pop() }
  if outline.size < 3 { fail :too_few_corners }

  // Corners that are out of order make a bow tie, which would leave out part of the chair.
  if crosses_itself(outline) { fail :crosses_itself }

  // An outline that was measured from some other point would swing through the wrong places.
  if not surrounds_pivot(outline) { fail :pivot_not_inside }
  Chair { outline, margin }
}

// Returns the distance from the pivot to the furthest corner.
pub fn Chair.radius(self) -> F64 {
  var radius = 0.0
  for corner in @outline {
    radius = max(radius, F64(corner.forward).hypot(F64(corner.left)))
  }

  radius
}

// Returns the two ends of the edge that starts at a corner.
pub fn edge<T: Copy>(corners: [T], index: Size) -> (T, T) {
  require index < corners.size

  (corners[index], corners[if index + 1 == corners.size { 0 } else { index + 1 }])
}

fn crosses_itself(outline: [Corner]) -> Bool {
  for i in 0..outline.size {
    (a, b) = edge(outline, i)
    for j in 0..outline.size {
      (c, d) = edge(outline, j)
      if j != i and j != (i + 1) % outline.size and is_on_edge(c, a, b) { return true }
      if side(a, b, c) * side(a, b, d) < 0 and side(c, d, a) * side(c, d, b) < 0 { return true }
    }
  }

  false
}

// Counts the edges that cross a ray going forward from the pivot.
fn surrounds_pivot(outline: [Corner]) -> Bool {
  pivot = Corner { forward: 0, left: 0 }
  var is_inside = false
  for i in 0..outline.size {
    (a, b) = edge(outline, i)
    if is_on_edge(pivot, a, b) { return false }
    if (a.left > 0) != (b.left > 0) and (side(a, b, pivot) > 0) == (b.left > 0) {
      is_inside = not is_inside
    }
  }

  is_inside
}

fn is_on_edge(point: Corner, a: Corner, b: Corner) -> Bool {
  side(a, b, point) == 0
    and min(a.forward, b.forward) <= point.forward <= max(a.forward, b.forward)
    and min(a.left, b.left) <= point.left <= max(a.left, b.left)
}

// Returns 1 if the point is to the left of the line from a to b, -1 if it's to the right, or 0.
fn side(a: Corner, b: Corner, point: Corner) -> Int {
  along: Int = (b.forward - a.forward) * (point.left - a.left)
  across: Int = (b.left - a.left) * (point.forward - a.forward)
  (along - across).sign()
}
