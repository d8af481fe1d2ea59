// The axes of a move finish together, in the plan and in the camera.

import random
import ../gentlecam { View }
import ../simulator { Setup }
import ./studio { at, random_view, ready_at }

test "a zoom with little to do doesn't finish before a long pan" {
  var studio = ready_at(at(-5790, -445, 5691), Setup { seed: each(0..8) })
  studio.driver.save("font", at(6736, -71, 5879))
  studio.driver.recall("font")
  studio.finish()
  expect studio.driver.outcome == :arrived and studio.finishing_gap() <= 300ms
}

// Often the same as `from` or close to it, since such an axis is the hardest to keep in step.
fn draw_position(edit rng: random.Rng, from: Int, elsewhere: Int) -> Int {
  match rng.below(5) {
    0 => from
    1 | 2 => from + rng.between(-250, 250)
    else => elsewhere
  }
}

fn draw_goal(edit rng: random.Rng, start: View) -> View {
  far = random_view(edit rng)
  at(
    draw_position(edit rng, start.pan, far.pan),
    draw_position(edit rng, start.tilt, far.tilt),
    draw_position(edit rng, start.zoom, far.zoom).clamp(0, 16384),
  )
}

test "the camera's axes finish together on any straight move" (seed: Int) {
  var rng = random.new(seed)
  start = random_view(edit rng)
  var studio = ready_at(start, Setup { seed })
  studio.driver.move_to(draw_goal(edit rng, start))
  studio.finish()
  expect studio.driver.outcome == :arrived and studio.finishing_gap() <= 500ms
}
