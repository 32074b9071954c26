// Times plans on floors of 25 mm cells that keep the search busy, with a reach of 3 m and six
// drives. The slowest are those where the chair can go far and turn a lot, but never quite enough.

import random
import turnroom { Chair, Floor, Pose, TurnMap, full_turn, half_turn }
import /test/support/chairs { mirrored }
import /test/support/timing { time_of }
import ./floors { hallway, posts_in_rows }

fn measure(name: Str, chair: Chair, draw: fn(edit random.Rng) -> Floor) {
  var rng = random.new(1), times = List<Duration>(), plans = 0
  while times.size < 300 {
    map = TurnMap(draw(edit rng), chair)
    for _ in 0..20 {
      angle = rng.below(full_turn)
      start = Pose { x: rng.between(3_500, 4_500), y: rng.between(3_500, 4_500), angle }
      if not map.is_clear(start) { continue }
      (plan, elapsed) = time_of(() => map.plan_turn(start, angle + half_turn, 3_000, 6, true))
      times.push(elapsed)
      if plan is :planned(_) { plans += 1 }
    }
  }

  times.sort()
  (middle, worst) = (times[times.size / 2].micros(), times[times.size - 1].micros())
  Console.print("{name}: {plans} plans in {times.size}, median {middle} µs, worst {worst} µs")
}

fn main() {
  for (name, chair, length) in [
    ("rear-wheel", mirrored([(700, 220), (-350, 320)], 30), 1_110.0),
    ("mid-wheel", mirrored([(550, 300), (-500, 300)], 30), 1_110.0),
    ("narrow", mirrored([(750, 200), (-450, 250)], 30), 1_260.0),
    ("reclined", mirrored([(1_000, 250), (-600, 330)], 30), 1_660.0),
  ] {
    measure("{name} chair, hallways", chair, (edit rng) => hallway(edit rng, length))
    measure("{name} chair, posts", chair, (edit rng) => posts_in_rows(edit rng, length))
  }
}
