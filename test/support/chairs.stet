// The chairs that the tests, the scripts, the benchmarks and the demo share.

import turnroom { Chair, Corner }

// Makes a chair from the corners of its left half, as (forward, left) from front to back.
pub fn mirrored(left_half: [(Int, Int)], margin: u16) -> Chair {
  points = left_half + left_half.reversed().map(((forward, left)) => (forward, -left))
  Chair(points.map(((forward, left)) => Corner { forward: i16(forward), left: i16(left) }), margin)
}

// The chair in README.md's examples.
pub fn example_chair(margin: u16 = 30) -> Chair { mirrored([(700, 220), (-350, 320)], margin) }

// It's 640 mm wide and 1,050 mm long, with a gap between its two footrests.
pub fn power_chair(margin: u16 = 30) -> Chair {
  mirrored([(400, 60), (700, 60), (700, 220), (400, 220), (300, 320), (-350, 320)], margin)
}

// The same chair with one footplate, and so with no gap.
pub fn footplate_chair() -> Chair {
  mirrored([(700, 220), (400, 220), (300, 320), (-350, 320)], 30)
}
