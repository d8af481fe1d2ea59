// The camera comes gently to rest when it's asked to.

import ../gentlecam { Pace }
import ./scenes { pew }
import ./studio { at, ready_at }

test "a cruise eases to rest in about the ease time, however often it's asked to" {
  var studio = ready_at(at(-6000, 0, 0))
  studio.driver.move_to(at(6000, 0, 0))
  studio.run(3s)
  requests = each(1, 50)
  for _ in 0..requests {
    studio.driver.ease_out()
    studio.run(20ms)
    expect studio.driver.status() == :moving and studio.driver.outcome is none
  }

  expect 20ms * requests + studio.time_to_rest() <= 1.5s
  expect -300 <= studio.camera.view().pan <= 500
  expect studio.driver.outcome == :eased_to_rest and studio.sharpest_change() <= 25
}

test "an ease-out takes the ease time of the move's own pace" {
  var studio = ready_at(at(-16000, 0, 0))
  studio.driver.move_to(at(16000, 0, 0), Pace { ease_time: 4s })
  studio.run(5s)
  studio.driver.ease_out()
  expect 3.8s <= studio.time_to_rest() <= 4.3s
}

test "easing out anywhere on the way round an area keeps out of its margin, and leaves a way back" {
  set_time_limit(120s)
  var studio = ready_at(at(-6000, 0, 2000))
  studio.driver.set_private_areas([pew])
  plan = studio.driver.move_to(at(6000, 0, 6000))
  studio.run(plan.duration() * each(0..100) / 100)
  studio.driver.ease_out()
  expect studio.time_to_rest() <= 1.5s and studio.driver.outcome == :eased_to_rest

  studio.driver.move_to(at(-6000, 0, 2000))
  studio.finish()
  expect studio.driver.outcome == :arrived and studio.sharpest_change() <= 34
  expect not studio.has_entered_margin() and not studio.has_filmed(pew)
}

test "easing out of a calibration is an ordinary stop" {
  var studio = ready_at(at(0, 0, 0))
  studio.driver.calibrate()
  studio.run(5s)
  studio.driver.ease_out()
  expect studio.driver.outcome == :stopped and studio.time_to_rest() <= 160ms
}

test "easing out does nothing once a move has run its course" {
  var studio = ready_at(at(0, 0, 0))
  studio.driver.ease_out()
  expect studio.driver.status() == :ready and studio.driver.outcome is none

  studio.driver.move_to(at(500, 0, 0))
  while studio.driver.status() == :moving { studio.step() }
  studio.driver.ease_out()
  studio.finish()
  studio.driver.ease_out()
  expect studio.driver.status() == :ready and studio.driver.outcome == :arrived
}

test "an ease-out is watched for straying" {
  var studio = ready_at(at(-6000, 0, 0))
  studio.driver.move_to(at(6000, 0, 0))
  studio.run(3s)
  studio.driver.ease_out()
  studio.camera.is_jammed = true
  studio.run(1s)
  expect studio.driver.outcome == :off_course
}
