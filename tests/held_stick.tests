// The stick is held, steering or being refused, and something else takes charge of the camera.

import random
import ../gentlecam { Area, Outcome, Problem }
import ./checks { expect_stops_first }
import ./scenes { full_right, wall }
import ./studio { Studio, at, ready_at, tick }

// Holds the stick right, whether or not that's refused.
fn keep_pushing(edit studio: Studio, time: Duration) {
  studio.hold(full_right, time, may_be_refused: true)
}

test "a stop goes first while the stick is held, and the camera stays still" {
  var studio = ready_at(at(0, 0, 0))
  studio.hold(full_right, 2s)
  studio.driver.stop()
  sent = List.filled_by(160ms / tick, _ => {
    studio.driver.steer(100, 0, 0)
    studio.step()
  })

  expect_stops_first(sent)
  stopped_at = studio.camera.view()
  studio.hold(full_right, 5s)
  expect studio.camera.view() == stopped_at and studio.driver.outcome == :stopped
}

table Ending | outcome: Outcome {
  recall     | :arrived
  move       | :arrived
  ease_out   | :eased_to_rest
  stop       | :stopped
  fault      | :off_course
  new_areas  | :stopped
}

test "whatever ends steering, a held stick doesn't restart it until it has been let go" {
  var studio = ready_at(at(-6000, 0, 0))
  studio.driver.save("font", at(-5000, 500, 0))
  studio.hold(full_right, 2s)
  ending = each(Ending.all)
  match ending {
    :recall => _ = studio.driver.recall("font")
    :move => _ = studio.driver.move_to(at(0, 0, 0))
    :ease_out => studio.driver.ease_out()
    :stop => studio.driver.stop()
    :fault => studio.camera.is_jammed = true
    :new_areas => studio.driver.set_private_areas([wall])
  }

  studio.hold(full_right, 1s)
  studio.camera.is_jammed = false
  studio.hold(full_right, 8s)
  expect studio.driver.status() == :ready and studio.driver.outcome == ending.outcome

  studio.driver.steer(100, 0, 0)
  if each(false, true) { studio.driver.steer(0, 0, 0) } else { studio.run(500ms) }
  studio.hold(full_right, 1s)
  expect studio.driver.status() == :steering and studio.camera.is_moving()
}

test "a recall that's refused doesn't end steering, and one that's slow to plan isn't undone" {
  var studio = ready_at(at(4200, 0, 0))
  studio.driver.set_private_areas([wall])
  studio.hold(full_right, 2s)
  expect studio.driver.recall("font") fails Problem.unknown_view
  studio.hold(full_right, 100ms)
  expect studio.driver.status() == :steering

  studio.driver.save("font", at(4200, 0, 0))
  studio.driver.recall("font")
  studio.deliver(studio.camera.advance(600ms))
  studio.hold(full_right, 5s)
  expect studio.driver.outcome == :arrived
}

test "a stick that's held through a calibration's stop is ignored until it's let go" {
  var studio = ready_at(at(0, 0, 4000))
  studio.driver.calibrate()
  keep_pushing(edit studio, 2s)
  if each(true, false) { studio.driver.stop() } else { studio.driver.ease_out() }
  keep_pushing(edit studio, 5s)
  expect studio.camera.view().pan == 0 and studio.driver.status() == :ready

  studio.driver.steer(0, 0, 0)
  keep_pushing(edit studio, 1s)
  expect studio.driver.status() == :steering and studio.camera.view().pan > 0
}

test "a stick that's pushed again after a stop steers, unless there's a second stop" {
  var studio = ready_at(at(0, 0, 4000))
  keep_pushing(edit studio, 2s)
  studio.driver.stop()
  studio.driver.steer(0, 0, 0)
  keep_pushing(edit studio, 48ms)
  is_stopped_again = each(true, false)
  if is_stopped_again { studio.driver.stop() }
  keep_pushing(edit studio, 5s)
  if is_stopped_again {
    expect (studio.camera.view().pan - 1431).abs() <= 30 and studio.driver.status() == :ready
  } else {
    expect studio.camera.view().pan > 5000 and studio.driver.status() == :steering
  }
}

type Button = stop | ease_out | new_areas | recall | move

// Returns false if the request was refused.
fn press(edit studio: Studio, button: Button) -> ignorable Bool {
  far = Area { left: 0, right: 9, bottom: -9000, top: -8000 }
  match button {
    :stop => studio.driver.stop()
    :ease_out => studio.driver.ease_out()
    :new_areas => studio.driver.set_private_areas(studio.driver.private_areas + [far])
    :recall => _ = studio.driver.recall("font") catch _ { return false }
    :move => _ = studio.driver.move_to(at(-500, 0, 4000)) catch _ { return false }
  }

  true
}

test "whatever went before, a stick that's held at a button's press does nothing" (seed: Int) {
  button = each(Button.all)
  var rng = random.new(seed), studio = ready_at(at(0, 0, 4000))
  studio.driver.save("font", at(-300, 200, 4000))
  for _ in 0..rng.below(6) {
    time = tick * rng.below(1 << rng.below(10))
    match rng.below(5) {
      0 => studio.driver.calibrate() catch _ {}
      1 => keep_pushing(edit studio, time)
      2 => studio.driver.steer(0, 0, 0)
      3 => studio.run(time)
      else => press(edit studio, Button.all[rng.below(Button.all.size)])
    }
  }

  // Half of the time, the camera becomes ready between the last push and the press.
  keep_pushing(edit studio, tick * rng.between(1, 24))
  if rng.chance(0.5) {
    while studio.driver.status() == :settling { keep_pushing(edit studio, tick) }
  }

  if not press(edit studio, button) { return }
  var untouched = copy studio
  untouched.run(4s)
  keep_pushing(edit studio, 4s)
  expect studio.footage == untouched.footage and studio.driver.outcome == untouched.driver.outcome
}

test "a stick that's held as a fault ends a calibration does nothing" {
  var studio = ready_at(at(0, 0, 4000))
  studio.driver.calibrate()
  studio.camera.is_in_standby = true
  keep_pushing(edit studio, 1s)
  studio.camera.is_in_standby = false
  keep_pushing(edit studio, 5s)
  expect studio.driver.status() == :ready and studio.driver.outcome == :refused
}

test "a stick that's held as a calibration ends by itself, or is pushed after a fault, steers" {
  var studio = ready_at(at(0, 0, 4000))
  if each(true, false) {
    studio.driver.calibrate()
    while studio.driver.status() == :calibrating { keep_pushing(edit studio, 48ms) }
  } else {
    studio.camera.reply_loss = 1.0
    studio.driver.stop()
    studio.run(1s)
    keep_pushing(edit studio, 3s)
    studio.camera.reply_loss = 0.0
  }

  keep_pushing(edit studio, 3s)
  expect studio.driver.status() == :steering
}
