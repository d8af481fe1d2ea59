// A view's button is pressed again while the camera is on its way there.

import random
import ../gentlecam { Pace, Problem }
import ./drawing { draw_goal, random_view }
import ./scenes { before_lectern, camera_with, lectern, slow }
import ./studio { Studio, at, ready_at, tick }

test "a second press near the end of a recall changes nothing, under any name" {
  var studio = before_lectern()
  studio.driver.save("reader", lectern)
  first = studio.driver.recall("lectern")
  var undisturbed = copy studio
  studio.run(3.2s)
  expect studio.driver.recall(each("lectern", "reader")).views == first.views
  studio.finish()
  undisturbed.finish()
  expect studio.footage == undisturbed.footage and studio.driver.outcome == :arrived
  expect (first.duration() - 4s).abs() <= 200ms
}

// Recalls the view, and again after each gap until there's an outcome.
fn expect_repeats_change_nothing(edit studio: Studio, name: Str, pace: Pace, gap: Duration) {
  first = studio.driver.recall(name, pace)
  var undisturbed = copy studio
  var ticks = 0
  while studio.driver.outcome is none {
    if ticks % (gap / tick) == 0 { expect studio.driver.recall(name, pace).views == first.views }
    expect studio.step() == undisturbed.step()
    expect studio.driver.outcome == undisturbed.driver.outcome
    ticks += 1
  }

  // A sluggish camera now and then goes off course, repeats or not, and has yet to come to rest.
  expect studio.driver.status() == :ready or studio.driver.outcome == :off_course
  studio.finish()
  undisturbed.finish()
  expect studio.footage == undisturbed.footage and studio.planned == undisturbed.planned
  expect studio.driver.outcome == undisturbed.driver.outcome
}

test "repeating a recall every 50 ms until the driver is ready changes nothing" {
  var studio = before_lectern()
  expect_repeats_change_nothing(edit studio, "lectern", Pace {}, 50ms)
  expect studio.driver.outcome == :arrived
}

test "no repeat changes a recall, whatever that took over from" (seed: Int) {
  var rng = random.new(seed)
  (lag, baud) = [(30ms, 9600), (250ms, 9600), (30ms, 1200)][rng.below(3)]
  (start, setup) = (random_view(edit rng), camera_with(lag, baud, seed))
  var studio = ready_at(start, setup, setup.speeds)
  studio.driver.save("next", draw_goal(edit rng, start))
  match rng.below(3) {
    0 => studio.hold((rng.between(-100, 100), 50, 0), 1s)
    1 => _ = studio.driver.move_to(random_view(edit rng))
    else => {}
  }

  studio.run(tick * rng.below(200))
  pace = [Pace {}, slow][rng.below(2)]
  expect_repeats_change_nothing(edit studio, "next", pace, tick * rng.between(1, 100))
}

test "a name that has been given to another view changes the course" {
  var studio = before_lectern()
  studio.driver.recall("lectern")
  studio.run(1s)
  moved = each(at(3000, 900, 4000), at(1001, 500, 4000), at(1000, 501, 4000), at(1000, 500, 4001))
  studio.driver.save("lectern", moved)
  expect studio.driver.recall("lectern").goal() == moved
  studio.finish()
  expect studio.driver.outcome == :arrived and (studio.camera.view().pan - moved.pan).abs() <= 11
}

test "a recall at another pace changes to that pace, and can be repeated in its turn" {
  var studio = before_lectern()
  studio.driver.recall("lectern")
  studio.run(1s)
  slower = studio.driver.recall("lectern", slow)
  expect slower.views[0] == studio.planned_view() and slower.duration() > 7s
  studio.run(1s)
  expect studio.driver.recall("lectern", slow).views == slower.views
  expect studio.driver.recall("lectern").duration() < 4s
  studio.finish()
  expect studio.driver.outcome == :arrived
}

test "a plain move to the view isn't a recall, so a recall takes over and adds its run-up" {
  var studio = ready_at(at(3000, 1500, 4000))
  studio.driver.save("lectern", lectern)
  studio.driver.move_to(lectern)
  studio.run(1s)
  studio.driver.recall("lectern")
  studio.finish()
  expect studio.driver.outcome == :arrived and studio.came_from_left_and_below()
}

test "a recall that was eased out is taken up again, even if it would have come to rest there" {
  var studio = before_lectern()
  first = studio.driver.recall("lectern")
  studio.run(each(1s, first.duration() - 100ms))
  studio.driver.ease_out()
  expect studio.driver.recall("lectern").views[0] == studio.planned_view()
  studio.finish()
  expect studio.driver.outcome == :arrived
}

test "a repeat is still refused after a stop, or if its name has been forgotten" {
  var studio = before_lectern()
  studio.driver.save("reader", lectern)
  studio.driver.recall("lectern")
  studio.run(1s)
  studio.driver.forget("lectern")
  expect studio.driver.recall("lectern") fails Problem.unknown_view
  studio.driver.stop()
  expect studio.driver.recall("reader") fails Problem.not_ready
}
