// The stick is held while its pushes are being refused, and something stops the camera.

import ./studio { Studio, at, ready_at, tick }

// Pushes right every 48 ms, whether or not that's refused.
fn keep_pushing(edit studio: Studio, time: Duration) {
  for i in 0..time / tick {
    if i % (48ms / tick) == 0 {
      studio.driver.steer(100, 0, 0) catch _ {}
    }

    studio.step()
  }
}

test "a stick that's held through a calibration's stop is ignored until it's let go" {
  var studio = ready_at(at(0, 0, 4000))
  studio.driver.calibrate()
  keep_pushing(edit studio, 2s)
  if each(true, false) { studio.driver.stop() } else { studio.driver.ease_out() }
  keep_pushing(edit studio, 5s)
  expect studio.camera.view().pan == 0 and studio.driver.status() == :ready

  studio.driver.steer(0, 0, 0)
  keep_pushing(edit studio, 1s)
  expect studio.driver.status() == :steering and studio.camera.view().pan > 0
}

test "a stick that's pushed again after a stop steers, unless there's a second stop" {
  var studio = ready_at(at(0, 0, 4000))
  keep_pushing(edit studio, 2s)
  studio.driver.stop()
  studio.driver.steer(0, 0, 0)
  keep_pushing(edit studio, 48ms)
  is_stopped_again = each(true, false)
  if is_stopped_again { studio.driver.stop() }
  keep_pushing(edit studio, 5s)
  if is_stopped_again {
    expect (studio.camera.view().pan - 1431).abs() <= 30 and studio.driver.status() == :ready
  } else {
    expect studio.camera.view().pan > 5000 and studio.driver.status() == :steering
  }
}
