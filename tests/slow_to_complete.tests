// A camera whose commands keep their slots for a long time after they take effect.

import ../gentlecam { Speeds }
import ../simulator { Setup, sample_speeds }
import ./checks { expect_99_of_100, expect_drawn_recalls_arrive }
import ./studio { Studio, at, ready_at }

const close_up = at(2000, 1000, 14000)

fn calibrated(setup: Setup, earlier: Speeds? = none) -> Studio {
  var studio = ready_at(at(0, 0, 0), setup, earlier)
  studio.driver.calibrate()
  studio.finish()
  expect studio.driver.outcome == :calibrated
  studio.driver.move_to(at(0, 0, 0))
  studio.finish()
  studio.driver.save("lectern", close_up)
  studio
}

test "99 of 100 close-ups arrive, once the camera has been calibrated" {
  set_time_limit(120s)
  (head_hold, lens_hold) = each((25ms, 300ms), (200ms, 200ms))
  expect_99_of_100(100, i => {
    var studio = calibrated(Setup { head_hold, lens_hold, seed: i + 1 })
    studio.driver.recall("lectern")
    studio.finish()
    studio.driver.outcome == :arrived
  })
}

test "calibrating doesn't slow the sample camera" {
  var studio = calibrated(Setup { seed: each(1..=10) })
  expect (studio.driver.recall("lectern").duration() - 9.34s).abs() <= 40ms
}

test "a slow lens's recall is only slowed once it's measured, and a stopped calibration keeps that" {
  setup = Setup { lens_hold: 300ms }
  var unmeasured = ready_at(at(0, 0, 0), setup)
  unmeasured.driver.save("lectern", close_up)
  expect unmeasured.driver.recall("lectern").duration() == 9.34s

  var studio = calibrated(setup, earlier: each(none, sample_speeds))
  expect (studio.driver.recall("lectern").duration() - 20.3s).abs() <= 100ms
  studio.finish()
  expect studio.driver.outcome == :arrived

  studio.driver.calibrate()
  studio.run(10s)
  studio.driver.stop()
  studio.finish()
  studio.driver.move_to(at(0, 0, 0))
  studio.finish()
  expect (studio.driver.recall("lectern").duration() - 20.3s).abs() <= 100ms
}

test "with speeds that were kept, 99 of 100 drawn recalls arrive, however slow either unit is" {
  set_time_limit(120s)
  setup = Setup { head_hold: each(25ms, 100ms, 200ms), lens_hold: each(70ms, 150ms, 300ms) }
  kept = calibrated(setup).driver.speeds else panic("no speeds")
  expect_drawn_recalls_arrive(setup, kept)
}
