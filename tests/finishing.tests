// The axes of a move finish together, in the plan and in the camera.

import random
import ../gentlecam { Area, Obstacle, Plan }
import ../simulator { Setup, sample_model }
import ./checks { expect_axes_together }
import ./drawing { draw_goal, random_hall, random_view }
import ./studio { Studio, at, ready_at }

test "a zoom with little to do doesn't finish before a long pan" {
  var studio = ready_at(at(-5790, -445, 5691), Setup { seed: each(0..8) })
  studio.driver.save("font", at(6736, -71, 5879))
  studio.driver.recall("font")
  studio.finish()
  expect studio.driver.outcome == :arrived and studio.finishing_gap() <= 300ms
}

fn expect_finish_together(edit studio: Studio, plan: Plan) {
  expect_axes_together(plan)
  studio.finish()
  expect studio.driver.outcome == :arrived and studio.finishing_gap() <= 500ms
}

test "a zoom that's only needed to pass between areas doesn't finish before the run-up" {
  var studio = ready_at(at(5503, -364, 0))
  studio.driver.set_private_areas([
    Area { left: 5812, right: 7768, bottom: 1762, top: 2578 },
    Area { left: -4491, right: -2891, bottom: -1381, top: -1098 },
    Area { left: 1388, right: 1918, bottom: 2377, top: 2535 },
  ])

  studio.driver.save("choir", at(-3060, 2251, 0))
  plan = studio.driver.recall("choir")
  expect plan.view_at(plan.duration() - 1s).zoom > 100
  expect_finish_together(edit studio, plan)
}

test "an axis that's only needed to leave an area's margin finishes with the others" {
  var studio = ready_at(at(0, 0, 4000))
  top = -1 - sample_model.lens.half_height(4000)
  studio.driver.set_private_areas([Area { left: -500, right: 500, bottom: -2000, top }])
  plan = studio.driver.move_to(at(6000, each(185, 190, 195), 4000))
  expect_finish_together(edit studio, plan)
}

test "the camera's axes finish together on any straight move" (seed: Int) {
  var rng = random.new(seed)
  start = random_view(edit rng)
  var studio = ready_at(start, Setup { seed })
  studio.driver.move_to(draw_goal(edit rng, start))
  studio.finish()
  expect studio.driver.outcome == :arrived and studio.finishing_gap() <= 500ms
}

test "the axes finish together in any hall" (seed: Int, is_recall: Bool) {
  var rng = random.new(seed)
  start = random_view(edit rng)
  goal = draw_goal(edit rng, start)
  var studio = ready_at(start, Setup { seed })
  studio.driver.set_private_areas(random_hall(edit rng, sample_model, start, goal))
  studio.driver.save("next", goal)

  // Once in thousands of halls, the areas make a wall.
  plan = (if is_recall {
    studio.driver.recall("next")
  } else {
    studio.driver.move_to(goal)
  }) catch Obstacle.no_route {
    return
  }

  expect plan.view_at(0s) == start and plan.view_at(plan.duration()) == goal

  expect_finish_together(edit studio, plan)
}
