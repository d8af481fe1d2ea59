// A camera with a long lag or a slow line gets where it's going, if more slowly.

import random
import ../gentlecam { Speeds }
import ../simulator { Setup, sample_speeds }
import ./checks { expect_axes_together, expect_drawn_recalls_arrive }
import ./drawing { recalling }
import ./scenes { camera_with }
import ./studio { at, ready_at }

test "a recall that zooms in arrives, with a long lag or on a slow line" {
  (lag, baud) = each((250ms, 9600), (30ms, 1200))
  setup = camera_with(lag, baud, each(1..=20))
  var studio = ready_at(at(0, 0, 0), setup, setup.speeds)
  studio.driver.save("lectern", at(2000, 1000, 14000))
  studio.driver.recall("lectern")
  studio.finish()
  expect studio.driver.outcome == :arrived
}

test "the sample camera isn't slowed, even if its lag was measured a little long" {
  speeds = Speeds { ..sample_speeds, lag: each(30ms, 33ms) }
  var studio = ready_at(at(0, 0, 0), Setup {}, speeds)
  studio.driver.save("lectern", at(2000, 1000, 14000))
  expect studio.driver.recall("lectern").duration() == 9.34s
}

test "99 of 100 recalls arrive, from the left and below and with their axes together" {
  set_time_limit(120s)
  (lag, baud) = each((100ms, 9600), (150ms, 9600), (200ms, 9600), (250ms, 9600), (30ms, 1200))
  setup = camera_with(lag, baud)
  expect_drawn_recalls_arrive(setup, setup.speeds)
}

test "a plan's axes finish together, however sluggish the camera is" (seed: Int) {
  var rng = random.new(seed)
  setup = camera_with(1ms * rng.between(0, 250), [300, 1200, 2400, 9600][rng.below(4)], seed)
  (_, plan) = recalling(setup, setup.speeds) else return
  expect_axes_together(plan)
}
