// Chairs and floors that several modules' tests use.

import ./chair { Chair, Corner }

pub fn corners(points: [(Int, Int)]) -> List<Corner> {
  points.map(((forward, left)) => Corner { forward: i16(forward), left: i16(left) })
}

// It's 640 mm wide and 1,050 mm long, with a gap between its two footrests.
pub fn power_chair(margin: u16 = 30) -> Chair {
  left_half = [(400, 60), (700, 60), (700, 220), (400, 220), (300, 320), (-350, 320)]
  right_half = left_half.reversed().map(((forward, left)) => (forward, -left))
  Chair.new(corners(left_half) + corners(right_half), margin)
}
