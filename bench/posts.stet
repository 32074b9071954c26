// Plans turns among posts, where the chair can go far and turn a lot but never quite enough, and
// checks that the answers come within a tenth of a second on a busy machine. test/posts.sh runs it.

import random
import turnroom { Pose, TurnMap, TurnPlan, full_turn }
import /test/support/chairs { mirrored }
import /test/support/timing { expect_within, time_of }
import ./floors { posts_on_lattice }

data Question { name: Text, map: TurnMap, start: Pose, facing: Int }

fn Question.ask(self) -> TurnPlan { @map.plan_turn(@start, @facing, 3_000, 6, true) }

// Times work that takes about a tenth of a second on README.md's server when it's busy. Unlike the
// clock, this is no easier to beat when the machine is quiet, and no harder when it's overloaded.
fn yardstick(map: TurnMap) -> Duration {
  before = Clock.monotonic()
  var count = 0
  for angle in 0..360_000 by 4_000 {
    for cell in 0..360 * 360 {
      count += Int(map.can_turn(Pose { x: cell % 360 * 25, y: cell / 360 * 25, angle }, 9_000))
    }
  }

  if count == 0 { panic("the chair can turn somewhere") }
  Clock.monotonic() - before
}

// Makes a field of posts, and a chair that's 1.6 m long and has a narrow leg rest.
fn random_map(edit rng: random.Rng) -> TurnMap {
  along = (rng.between(600, 1_100), rng.between(-900, 900))
  across = (rng.between(-300, 300), rng.between(900, 1_400))
  (front, rest_side) = (rng.between(800, 1_100), rng.between(60, 160))
  (seat, seat_side) = (rng.between(50, 300), rng.between(250, 350))
  left_half = [(front, rest_side), (seat, rest_side), (seat, seat_side), (front - 1_600, seat_side)]
  TurnMap(posts_on_lattice(along, across), mirrored(left_half, u16(10 * rng.below(4))))
}

fn main() {
  questions = [
    Question {
      name: "a wide seat",
      map: TurnMap(
        posts_on_lattice((742, -894), (89, 1_346)),
        mirrored([(1_100, 100), (200, 100), (200, 350), (-500, 350)], 0),
      ),
      start: Pose { x: 4_638, y: 4_967, angle: 303_067 },
      facing: 120_115,
    },
    Question {
      name: "a narrow seat",
      map: TurnMap(
        posts_on_lattice((925, -339), (20, 1_006)),
        mirrored([(1_100, 100), (100, 100), (100, 280), (-500, 280)], 10),
      ),
      start: Pose { x: 4_784, y: 4_116, angle: 169_258 },
      facing: 349_258,
    },
  ]

  for question in questions {
    if question.ask() != :not_found { panic("{question.name} has no plan") }
    _ = expect_within(question.name, 10, () => yardstick(questions[0].map), () => question.ask())

    // So many tries outlast the other scripts, which run alongside this one.
    _ = expect_within(question.name, 1_000, () => 100ms, () => question.ask())
  }

  for seed in 0..300 {
    var rng = random.new(seed)
    start = Pose { x: 0, y: 0, angle: 0 }
    var question = Question { name: "field {seed}", map: random_map(edit rng), start, facing: 0 }
    for _ in 0..8 {
      (x, y) = (rng.between(4_000, 5_000), rng.between(4_000, 5_000))
      question.start = Pose { x, y, angle: rng.below(full_turn) }
      question.facing = question.start.angle + rng.between(120_000, 240_000)

      // Most are so quick that they needn't wait for the yardstick.
      if time_of(() => question.ask()).1 > 40ms {
        _ = expect_within(
          question.name,
          10,
          () => yardstick(questions[0].map),
          () => question.ask(),
        )
      }
    }
  }
}
