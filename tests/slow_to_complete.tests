// A camera whose commands keep their slots for a long time after they take effect.

import ../gentlecam { Driver }
import ../simulator { Camera, Setup }
import ./drawing { recalling }
import ./studio { Studio, at }

const close_up = at(2000, 1000, 14000)

fn calibrated(setup: Setup) -> Studio {
  var studio = Studio { driver: Driver.new(setup.model), camera: Camera.new(at(0, 0, 0), setup) }
  studio.finish()
  studio.driver.calibrate()
  studio.finish()
  expect studio.driver.outcome == :calibrated
  studio.driver.move_to(at(0, 0, 0))
  studio.finish()
  studio.driver.save("lectern", close_up)
  studio
}

test "99 of 100 close-ups arrive, once the camera has been calibrated" {
  set_time_limit(120s)
  (head_hold, lens_hold) = each((25ms, 300ms), (200ms, 200ms))
  var arrivals = 0
  for seed in 1..=100 {
    var studio = calibrated(Setup { head_hold, lens_hold, seed })
    studio.driver.recall("lectern")
    studio.finish()
    if studio.driver.outcome == :arrived { arrivals += 1 }
  }

  expect arrivals >= 99
}

test "calibrating doesn't slow the sample camera" {
  var studio = calibrated(Setup { seed: each(1..=10) })
  expect (studio.driver.recall("lectern").duration() - 9.34s).abs() <= 40ms
}

test "with speeds that were kept, 99 of 100 drawn recalls arrive, however slow either unit is" {
  set_time_limit(120s)
  (head_hold, lens_hold) = (each(25ms, 100ms, 200ms), each(70ms, 150ms, 300ms))
  kept = calibrated(Setup { head_hold, lens_hold }).driver.speeds else panic("no speeds")
  var misses = 0
  for seed in 0..200 {
    (started, _) = recalling(Setup { head_hold, lens_hold, seed }, kept) else panic("no route")
    var studio = started
    studio.finish()
    expect not studio.has_filmed_any(studio.driver.private_areas)
    if studio.driver.outcome != :arrived {
      misses += 1
      continue
    }

    expect studio.came_from_left_and_below()
    expect studio.finishing_gap() <= 1.2s
  }

  expect misses <= 2
}
