// A camera with a long lag or a slow line gets where it's going, if more slowly.

import ../gentlecam { Line, Model, Speeds }
import ../simulator { Setup, sample_model, sample_speeds }
import ./studio { at, ready_at }

fn camera_with(lag: Duration, baud: Int, seed: Int) -> Setup {
  Setup {
    model: Model { ..sample_model, line: Line { baud } },
    speeds: Speeds { ..sample_speeds, lag },
    seed,
  }
}

test "a recall that zooms in arrives, with a long lag or on a slow line" {
  (lag, baud) = each((250ms, 9600), (30ms, 1200))
  setup = camera_with(lag, baud, each(1..=20))
  var studio = ready_at(at(0, 0, 0), setup, setup.speeds)
  studio.driver.save("lectern", at(2000, 1000, 14000))
  studio.driver.recall("lectern")
  studio.finish()
  expect studio.driver.outcome == :arrived
}

test "the sample camera isn't slowed, even if its lag was measured a little long" {
  speeds = Speeds { ..sample_speeds, lag: each(30ms, 33ms) }
  var studio = ready_at(at(0, 0, 0), Setup {}, speeds)
  studio.driver.save("lectern", at(2000, 1000, 14000))
  expect studio.driver.recall("lectern").duration() == 9.34s
}
