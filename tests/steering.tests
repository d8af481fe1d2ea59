// Steering by hand, with a joystick.

import random
import ../gentlecam { Area, Axis, Obstacle, Pace, Problem, Speeds, View }
import ../simulator { Setup, sample_speeds }
import ./scenes { camera_with, full_right, wall }
import ./studio { Studio, at, ready_at, tick }

fn in_last_second(views: [View], axis: Axis) -> Int {
  views[views.size - 1].along(axis) - views[views.size - 1 - 1s / tick].along(axis)
}

// The camera drifts a little to either side of its plan.
fn expect_speed(studio: Studio, axis: Axis, speed: Int) {
  expect (in_last_second(studio.planned, axis) - speed).abs() <= 1
  expect (in_last_second(studio.footage, axis) - speed).abs() <= speed.abs() / 8
}

test "a push is a percentage of the top speed, and pushes that exceed the pace are scaled alike" {
  (lag, push, pan, tilt) = each(
    (30ms, (50, 0, 0), 1067, 0),
    (250ms, (50, 0, 0), 425, 0),
    (30ms, (100, 100, 0), 1508, 1508),
  )
  speeds = Speeds { ..sample_speeds, lag }
  var studio = ready_at(at(0, 0, 0), Setup { speeds }, speeds)
  studio.hold(push, 2.5s)
  expect studio.driver.status() == :steering and studio.driver.outcome is none
  expect_speed(studio, :pan, pan)
  expect_speed(studio, :tilt, tilt)
}

test "the zoom eases to rest at its end, and pan carries on slowly" {
  var studio = ready_at(at(0, 0, 15000))
  studio.hold((50, 0, 100), 4s)
  expect studio.planned_view().zoom == 16384
  expect 47 <= in_last_second(studio.planned, :pan) <= 54
  expect_speed(studio, :pan, 48)
}

test "the camera eases to rest before an area, at a view that can be saved, and can be steered away" {
  var studio = ready_at(at(0, 0, 0))
  studio.driver.set_private_areas([wall])
  studio.hold(full_right, 10s)
  expect 4000 <= studio.planned_view().pan <= 4361 and in_last_second(studio.footage, :pan) == 0
  expect studio.driver.status() == :steering
  studio.driver.save("beside", studio.reported())

  studio.hold((-100, 0, 0), 3s)
  expect_speed(studio, :pan, -2133)
  expect studio.sharpest_change() <= 25 and not studio.has_filmed(wall)
}

test "zooming out eases to rest before an area" {
  var studio = ready_at(at(0, 0, 10000))
  studio.driver.set_private_areas([Area { left: 1500, right: 2500, bottom: -500, top: 500 }])
  studio.hold((0, 0, -100), 10s)
  expect 4844 <= studio.planned_view().zoom <= 5400 and studio.driver.status() == :steering
}

test "a sluggish camera that's turned and then zoomed right in stays on course, and doesn't hunt" {
  set_time_limit(120s)
  (lag, baud) = each((250ms, 9600), (30ms, 1200))
  setup = camera_with(lag, baud, each(0..20))
  var rng = random.new(setup.seed), studio = ready_at(at(0, 0, 0), setup, setup.speeds)
  studio.hold((rng.between(-100, 100), rng.between(-30, 30), 0), 1ms * rng.between(100, 3000))
  studio.hold((0, 0, 100), 19s)
  studio.footage.clear()
  studio.hold((0, 0, 100), 2s)
  expect studio.driver.status() == :steering
  expect studio.footage.all(view => view == studio.camera.view())
}

test "a reversal is eased, and so is a change to a slower pace" {
  var studio = ready_at(at(0, 0, 0))
  studio.hold(full_right, 2s)
  studio.hold((-100, 0, 0), 3.5s)
  expect_speed(studio, :pan, -2133)
  studio.hold((-100, 0, 0), 2.2s, Pace { crossing_time: 12s })
  expect_speed(studio, :pan, -533)
  expect studio.sharpest_change() <= 25
}

test "steering eases to rest if the push lapses, or is all zeros" {
  var studio = ready_at(at(-6000, 0, 0))
  studio.hold(full_right, 2s)
  studio.driver.steer(100, 0, 0)
  is_centered = each(false, true)
  studio.run(if is_centered { 48ms } else { 496ms })
  expect studio.driver.status() == :steering
  if is_centered { studio.driver.steer(0, 0, 0) } else { expect_speed(studio, :pan, 2133) }
  studio.step()
  expect studio.driver.status() == :moving
  expect studio.time_to_rest() <= 1.5s and studio.driver.outcome == :eased_to_rest
}

test "a push lapses on time, even if the camera first has to slow to its pace" {
  var studio = ready_at(at(-6000, 0, 0))
  studio.hold(full_right, 2s)
  studio.driver.steer(0, 100, 0, Pace { crossing_time: 12s })
  studio.finish()
  expect studio.planned_view().tilt == 0 and studio.driver.outcome == :eased_to_rest
}

test "pushes of all zeros change nothing in a recall" {
  var studio = ready_at(at(0, 0, 0))
  studio.driver.save("font", at(-3000, 500, 4000))
  studio.driver.recall("font")
  var undisturbed = copy studio
  studio.hold((0, 0, 0), 8s)
  undisturbed.run(8s)
  expect studio.driver.outcome == :arrived and studio.footage == undisturbed.footage
}

test "a push takes over from a move without slowing it" {
  var studio = ready_at(at(-6000, 0, 0))
  studio.driver.move_to(at(-1000, 0, 0))
  studio.run(2s)
  studio.hold(full_right, 1s)
  expect in_last_second(studio.planned, :pan) >= 2120
  studio.hold(full_right, 3s)
  expect studio.driver.outcome is none and studio.camera.view().pan > 5000
}

test "a push is refused before the camera rests, in calibration, without speeds or on an area" {
  var studio = Studio.new(at(0, 0, 0), speeds: none)
  expect studio.driver.steer(1, 0, 0) fails Problem.not_ready
  expect studio.driver.steer(0, 0, 0) succeeds
  studio.finish()
  expect studio.driver.steer(1, 0, 0) fails Problem.not_calibrated
  studio.driver.calibrate()
  expect studio.driver.steer(1, 0, 0) fails Problem.not_ready
  studio.driver.steer(0, 0, 0)
  expect studio.driver.status() == :calibrating

  var exposed = ready_at(at(5000, 0, 0))
  exposed.driver.set_private_areas([wall])
  expect exposed.driver.steer(-100, 0, 0) fails Obstacle.private_start
}
