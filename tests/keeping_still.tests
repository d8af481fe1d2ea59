// A view's button is pressed when the camera is already there.

import random
import ../gentlecam { Area, Model, Obstacle, Pace, Problem, View }
import ../simulator { Setup, sample_model }
import ./checks { expect_99_of_100 }
import ./drawing { draw_goal, random_view }
import ./scenes { at_lectern, before_lectern, camera_with, lectern, slow }
import ./studio { Studio, at, ready_at, tick }

fn offset(view: View, by: (Int, Int, Int)) -> View {
  at(view.pan + by.0, view.tilt + by.1, view.zoom + by.2)
}

// Recalls a view and waits. Returns whether no motor was started, the picture never changed, and
// the recall arrived within the limit.
fn stays_still(edit studio: Studio, name: Str, pace: Pace = Pace {}, limit: Duration = 1s) -> Bool {
  (start, picture, deadline) = (studio.reported(), studio.camera.view(), studio.camera.now + limit)
  plan = studio.driver.recall(name, pace)
  expect plan.views[0] == start and plan.goal() == studio.driver.saved_views.get(name)
  expect studio.driver.outcome is none

  var is_still = true
  while studio.driver.status() != :ready {
    sent = studio.step()
    is_inquiry = sent is [0x81, 0x09, ..]
    if not (sent.is_empty() or is_inquiry) or studio.camera.view() != picture { is_still = false }
  }

  is_still
    and plan.duration() <= 1s
    and studio.driver.outcome == :arrived
    and studio.camera.now <= deadline
}

test "a camera that has arrived stays still, however often and whenever it's recalled" {
  set_time_limit(120s)
  var studio = at_lectern()
  for _ in 0..11 { expect stays_still(edit studio, "lectern") }
  studio.run(1h)
  expect stays_still(edit studio, "lectern")
  expect stays_still(edit studio, "lectern", slow)
  studio.driver.save("reader", lectern)
  expect stays_still(edit studio, "reader")
}

test "a recall leaves a camera still if it came to the view by a plain move" {
  var studio = before_lectern()
  studio.driver.move_to(lectern)
  studio.finish()
  expect stays_still(edit studio, "lectern")
}

test "a recall leaves a camera still if it was steered to the view" {
  var studio = before_lectern(Setup { seed: each(1..=20) })
  studio.hold((50, 50, 0), 2s)
  studio.let_go()
  view = studio.reported()
  expect (view.pan + 768).abs() <= 30 and (view.tilt - 732).abs() <= 30 and view.zoom == 3000
  studio.driver.save("framed", view)
  expect stays_still(edit studio, "framed")
}

test "a camera is on a view within 8 counts of pan and tilt, and 60 of zoom" {
  var studio = at_lectern()
  by = (each(-8, 0, 8), each(-8, 0, 8), each(-60, 0, 60))
  studio.driver.save("near", offset(studio.reported(), by))
  expect stays_still(edit studio, "near")
}

test "a camera that's a count too far off to be on a view makes its run-up" {
  var studio = at_lectern()
  by = each((9, 0, 0), (-9, 0, 0), (0, 9, 0), (0, -9, 0), (0, 0, 61), (0, 0, -61))
  studio.driver.save("near", offset(studio.reported(), by))
  expect (studio.driver.recall("near").duration() - 2.3s).abs() <= 100ms
  studio.finish()
  expect studio.driver.outcome == :arrived and studio.came_from_left_and_below()
}

test "the tolerance for being on a view is an angle, whatever the camera counts in" {
  (counts_per_degree, most) = each((87.5, 7), (99.0, 7), (200.0, 16))
  var studio = at_lectern(Setup { model: Model { ..sample_model, counts_per_degree } })
  counts = each(most, most + 1)
  studio.driver.save("near", offset(studio.reported(), (counts, 0, 0)))
  expect stays_still(edit studio, "near") == (counts == most)
}

test "a camera that came from the right or above makes its run-up, once" {
  var studio = at_lectern()
  framing = studio.camera.view()
  studio.driver.move_to(offset(lectern, each((500, 0, 0), (0, 500, 0), (500, -500, 0))))
  studio.finish()
  studio.driver.move_to(lectern)
  studio.finish()
  seen = studio.camera.view()
  expect max(seen.pan - framing.pan, seen.tilt - framing.tilt) >= 12

  expect not stays_still(edit studio, "lectern")
  expect studio.driver.outcome == :arrived and studio.came_from_left_and_below()
  expect stays_still(edit studio, "lectern")
}

type Unknown = just_started | turned_by_remote | turned_during_a_move | jammed_in_its_run_up

test "a camera that came from an unknown side makes its run-up, once" {
  var studio = ready_at(lectern)
  match each(Unknown.all) {
    :just_started => {}
    :turned_by_remote => {
      studio = at_lectern()
      studio.move_by_remote(offset(lectern, (600, 600, 0)))
      studio.run(3s)
    }
    :turned_during_a_move => {
      studio = at_lectern()
      studio.driver.move_to(offset(lectern, (5000, 2000, 0)))
      studio.run(1s)
      studio.move_by_remote(offset(lectern, (3000, 2000, 0)))
      studio.finish()
    }
    :jammed_in_its_run_up => {
      studio.driver.save("here", lectern)
      studio.camera.is_jammed = true
      studio.driver.recall("here")
      studio.finish()
      studio.camera.is_jammed = false
    }
  }

  studio.driver.save("here", studio.reported())
  expect not stays_still(edit studio, "here")
  expect studio.driver.outcome == :arrived and studio.came_from_left_and_below()
  expect stays_still(edit studio, "here")
}

test "a recall of a view that's too near an area is refused, though the camera is there" {
  var studio = at_lectern()
  studio.driver.set_private_areas([Area { left: 2600, right: 3500, bottom: 0, top: 1000 }])
  expect studio.driver.recall("lectern") fails Obstacle.private_goal
  studio.driver.set_private_areas([])
  expect stays_still(edit studio, "lectern")
}

test "a camera that the remote control has turned is brought back" {
  var studio = at_lectern()
  framing = studio.camera.view()
  studio.move_by_remote(offset(lectern, (-600, 0, 0)))
  studio.run(3s)
  expect not stays_still(edit studio, "lectern")
  expect studio.driver.outcome == :arrived and (studio.camera.view().pan - framing.pan).abs() <= 3
}

test "a camera that has only just been turned hasn't arrived, unless it's still on the view" {
  var studio = at_lectern()
  studio.run(each(0s, 1s, 1.7s))
  (by, is_on) = each(
    ((-8, 8, 60), true),
    ((9, 0, 0), false),
    ((0, -9, 0), false),
    ((0, 0, 61), false),
    ((-600, 0, 0), false),
  )

  studio.move_by_remote(offset(lectern, by))
  expect stays_still(edit studio, "lectern") == is_on
  expect studio.driver.outcome == if is_on { :arrived } else { :off_course }
}

test "a camera that doesn't answer hasn't arrived" {
  var studio = at_lectern()
  studio.camera.reply_loss = 1.0
  studio.driver.recall("lectern")
  while studio.driver.outcome is none { studio.step() }
  expect studio.driver.outcome == :no_answer
}

test "a line that's cut at rest is reported, and once it's mended a recall keeps still" {
  var studio = at_lectern()
  studio.lose_messages(1.0)
  studio.run(3s)
  expect studio.driver.outcome == :no_answer and studio.driver.status() == :settling
  expect studio.driver.recall("lectern") fails Problem.not_ready

  studio.lose_messages(0.0)
  studio.finish()
  expect studio.driver.outcome == :no_answer
  expect stays_still(edit studio, "lectern")
}

test "Stop at rest doesn't change the picture, and a recall keeps still after it" {
  var studio = at_lectern()
  (picture, pressed_at) = (studio.camera.view(), studio.camera.now)
  studio.footage.clear()
  studio.driver.stop()
  expect studio.driver.outcome == :stopped and studio.driver.status() == :settling
  studio.finish()
  expect studio.camera.now - pressed_at <= 1s
  expect stays_still(edit studio, "lectern")
  expect studio.footage.all(view => view == picture)
}

test "repeating a recall that stays, or easing out of it, doesn't move the camera or hold it up" {
  var studio = at_lectern()
  studio.driver.save("near", offset(studio.reported(), (8, 8, 60)))
  first = studio.driver.recall("near")
  var undisturbed = copy studio
  while studio.driver.status() != :ready {
    studio.driver.ease_out()
    expect studio.driver.recall("near").views == first.views
    expect studio.step() == undisturbed.step()
  }

  expect studio.driver.outcome == :arrived
}

test "a sluggish lens with only a little to do doesn't end so far past the view that it's off it" {
  setup = camera_with(250ms, 9600)
  var studio =
    ready_at(offset(lectern, (-500, -500, each(-1, 1) * each(0..60))), setup, setup.speeds)
  studio.driver.save("lectern", lectern)
  studio.driver.recall("lectern")
  studio.finish()
  expect stays_still(edit studio, "lectern", limit: 2s)
}

test "99 of 100 second recalls stay still, and on time" {
  set_time_limit(120s)
  (lag, baud, limit) = each((30ms, 9600, 1s), (250ms, 9600, 2s), (30ms, 1200, 2s))
  expect_99_of_100(200, seed => {
    var rng = random.new(seed)
    (start, setup) = (random_view(edit rng), camera_with(lag, baud, seed))
    var studio = ready_at(start, setup, setup.speeds)
    goal = if rng.chance(0.5) { draw_goal(edit rng, start) } else { random_view(edit rng) }
    studio.driver.save("next", goal)
    studio.driver.recall("next")
    studio.finish()
    studio.run(tick * rng.below(600))
    stays_still(edit studio, "next", limit: limit)
  })
}
