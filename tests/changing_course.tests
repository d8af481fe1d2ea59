// A recall or a move takes over from the motion that's under way.

import ../gentlecam { Area, Obstacle, Pace, Problem, View }
import ./studio { Studio, at, ready_at }

// A camera that has been panning toward this goal from -6000, at its widest.
fn panning(goal: View, time: Duration) -> Studio {
  var studio = ready_at(at(-6000, 0, 0))
  studio.driver.move_to(goal)
  studio.run(time)
  studio
}

// The replaced motion reports no outcome on the way.
fn expect_only_arrival(edit studio: Studio) {
  while studio.driver.outcome is none { studio.step() }
  expect studio.driver.outcome == :arrived and studio.driver.status() == :ready
}

test "a goal that lies further the same way is reached as if in one move" {
  var studio = panning(at(2000, 0, 0), 2s)
  plan = studio.driver.move_to(at(6000, 0, 0))
  expect (plan.views[0].pan + 3020).abs() <= 15
  expect (2s + plan.duration() - 6.9s).abs() <= 100ms
  for i in 0..plan.views.size - 65 {
    expect 211 <= plan.views[i + 5].pan - plan.views[i].pan <= 214
  }

  expect_only_arrival(edit studio)
}

test "a camera that's leaving a margin doesn't slow down for a goal further on" {
  var studio = ready_at(at(799, 0, 0))
  studio.driver.set_private_areas([Area { left: 4000, right: 5000, bottom: -500, top: 500 }])
  studio.driver.move_to(at(-6000, 0, 0))
  studio.run(560ms)
  views = studio.driver.move_to(at(-9000, 0, 0)).views
  expect views[0].pan > 531
  for i in 1..100 {
    expect views[i].pan - views[i + 5].pan >= views[0].pan - views[5].pan
  }
}

test "a move at a slower pace first slows at the old one" {
  var studio = panning(at(6000, 0, 0), 3s)
  plan = studio.driver.move_to(at(3000, 0, 0), Pace { crossing_time: 30s, ease_time: 10s })
  expect plan.view_at(2.2s).pan - plan.view_at(1.2s).pan <= 214
  if each(false, true) {
    expect_only_arrival(edit studio)
  } else {
    studio.run(100ms)
    studio.driver.ease_out()
    expect studio.time_to_rest() <= 1.5s
  }

  expect studio.sharpest_change() <= 25
}

test "requests that come thick and fast don't add up to a jerk" {
  var studio = panning(at(6000, 0, 0), 3s)
  gap = each(0s, 4ms, 20ms, 100ms)
  for i in 0..60 {
    if i % 3 == 2 {
      studio.driver.ease_out()
    } else {
      studio.driver.move_to(at(-9000, i % 3 * 3000, 0))
    }

    studio.run(gap)
  }

  studio.finish()
  expect studio.driver.outcome == :eased_to_rest and studio.sharpest_change() <= 34
}

test "a recall turns the camera back, and still comes from the left and below" {
  var studio = panning(at(6000, 0, 0), 3s)
  studio.driver.save("lectern", at(-4000, -500, 0))
  plan = studio.driver.recall("lectern")
  expect plan.views[0] == studio.planned_view() and (plan.views[0].pan + 890).abs() <= 15
  expect plan.duration() <= 6s

  expect_only_arrival(edit studio)
  expect (studio.planned + studio.footage).all(view => view.pan <= 500)
  expect studio.came_from_left_and_below() and studio.finishing_gap() <= 300ms
  expect studio.sharpest_change() <= 34
}

test "a refused request leaves the move just as it was" {
  var studio = panning(at(6000, 0, 0), 3s)
  var undisturbed = copy studio
  expect studio.driver.recall("nowhere") fails Problem.unknown_view
  expect studio.driver.move_to(at(18000, 0, 0)) fails Obstacle.out_of_reach
  expect_only_arrival(edit studio)
  undisturbed.finish()
  expect studio.footage == undisturbed.footage
}

test "a move is accepted before the last has begun, and while the camera settles after it" {
  var studio = panning(at(-5000, 0, 0), 0s)
  if each(false, true) {
    while studio.driver.status() != :settling { studio.step() }
  }

  studio.driver.move_to(at(-7000, 500, 3000))
  expect studio.driver.status() == :moving
  expect_only_arrival(edit studio)
  expect (studio.camera.view().pan + 7000).abs() <= 15
}

type Wait = calibration | stop | fault

test "a move is still refused during calibration, and until the camera rests after a stop or a fault" {
  var studio = panning(at(6000, 0, 0), 3s)
  match each(Wait.all) {
    :calibration => {
      studio.finish()
      studio.driver.calibrate()
    }
    :stop => studio.driver.stop()
    :fault => {
      studio.camera.is_jammed = true
      while studio.driver.outcome is none { studio.step() }
    }
  }

  expect studio.driver.move_to(at(0, 0, 0)) fails Problem.not_ready
  studio.finish()
  expect studio.driver.move_to(at(0, 0, 0)) succeeds
}

test "a zoom that the old move all but finished still ends with the recall's other axes" {
  var studio = ready_at(at(0, 0, 0))
  first = studio.driver.move_to(at(0, 0, 5000))
  studio.run(first.duration() - 500ms)
  studio.driver.save("choir", at(4000, 900, 5000))
  plan = studio.driver.recall("choir")
  expect plan.view_at(plan.duration() - 200ms).zoom != 5000
  expect_only_arrival(edit studio)
  expect studio.finishing_gap() <= 500ms
}
