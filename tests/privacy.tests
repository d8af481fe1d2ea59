// The real picture keeps off private areas, though it's tilted and pan goes round.

import ../gentlecam { Area, Driver, Obstacle }
import ../simulator { sample_model }
import ./checks { expect_calibration_keeps_off }
import ./drawing { Aim, draw_hall }
import ./picture { picture_at, really_shows }
import ./scenes { at_lectern, full_right }
import ./studio { at, ready_at }

test "a wide view from a balcony is refused if its lower corner is in an area" {
  (view, area) = (at(0, -2800, 0), Area { left: 3600, right: 4500, bottom: -4000, top: -3000 })
  corner = picture_at(sample_model, view).spot(1.0, -1.0)
  expect corner.pan.is_near(4055.0, 1.0) and corner.tilt.is_near(-3820.0, 5.0)

  var studio = ready_at(at(-3000, 0, 0))
  studio.driver.save("earlier", view)
  studio.driver.set_private_areas([area])
  expect studio.driver.save("nave", view) fails Obstacle.private_goal
  expect studio.driver.move_to(view) fails Obstacle.private_goal
  expect studio.driver.recall("earlier") fails Obstacle.private_goal
}

test "a view is refused if its picture reaches round to an area" {
  var driver = Driver.new(sample_model)
  driver.set_private_areas([Area { left: -17000, right: -16500, bottom: -500, top: 500 }])
  expect driver.save("door", at(16500, 0, 0)) fails Obstacle.private_goal
  driver.save("door", at(16500, 0, 16384))
}

test "level views and close-ups beside an area can be recalled" {
  (view, area) = each(
    (at(0, 0, 0), Area { left: 4000, right: 5000, bottom: -3000, top: 9000 }),
    (at(0, -2800, 16384), Area { left: 350, right: 1500, bottom: -3300, top: -2300 }),
    (at(0, -2800, 0), Area { left: 5000, right: 6000, bottom: -4000, top: -3000 }),
  )

  var studio = ready_at(at(-3000, 0, 0))
  studio.driver.set_private_areas([area])
  studio.driver.save("beside", view)
  plan = studio.driver.recall("beside")
  studio.finish()
  expect studio.driver.outcome == :arrived
  expect not really_shows(sample_model, plan.views + studio.footage, [area])
  expect studio.driver.private_areas == [area] and plan.areas == [area]
}

test "an area that's marked in a resting camera's picture is no fault, but has to be lifted" {
  var studio = at_lectern()
  area = Area { left: 900, right: 1100, bottom: 400, top: 600 }
  studio.driver.set_private_areas([area])
  studio.run(5s)
  expect studio.driver.status() == :ready and studio.driver.outcome == :arrived
  expect studio.driver.move_to(at(-5000, 0, 4000)) fails Obstacle.private_start

  studio.driver.set_private_areas([])
  studio.driver.move_to(at(-5000, 0, 4000))
  studio.finish()
  expect studio.driver.outcome == :arrived

  studio.driver.set_private_areas([area])
  expect studio.driver.recall("lectern") fails Obstacle.private_goal
  studio.driver.move_to(at(-6000, 0, 4000))
  studio.finish()
  expect studio.driver.outcome == :arrived
}

test "a camera that's stopped in a narrow gap has no route until it's steered out" {
  var studio = ready_at(at(-3000, 0, 8000))
  area = Area { left: 0, right: 2000, bottom: -2856, top: 10000 }
  studio.driver.set_private_areas([area])
  studio.driver.save("font", at(5000, 0, 8000))
  studio.driver.recall("font")
  studio.run(54s)
  studio.driver.stop()
  studio.finish()
  expect area.left < studio.reported().pan < area.right and studio.reported().tilt < area.bottom
  expect studio.driver.recall("font") fails Obstacle.no_route

  studio.hold(full_right, 25s)
  studio.let_go()
  studio.driver.recall("font")
  studio.finish()
  expect studio.driver.outcome == :arrived and not studio.has_filmed(area)
}

test "no recall really shows an area, in its plan or in the camera" (seed: Int, aim: Aim) {
  set_time_limit(120s)
  var studio = draw_hall(seed, aim)
  plan = studio.driver.recall("next") catch Obstacle.no_route { return }
  studio.finish()
  expect studio.driver.outcome == :arrived
  expect not really_shows(sample_model, plan.views, studio.driver.private_areas)
  expect not studio.has_filmed_any(studio.driver.private_areas)
}

test "drawn halls seldom leave no route" {
  aim = each(Aim.all)
  var blocked = 0
  for seed in 0..200 {
    var studio = draw_hall(seed, aim)
    _ = studio.driver.recall("next") catch Obstacle.no_route { blocked += 1 }
  }

  expect blocked <= 2
}

test "no calibration really shows an area" (seed: Int, aim: Aim) {
  set_time_limit(120s)
  var studio = draw_hall(seed, aim)
  studio.driver.calibrate()
  expect_calibration_keeps_off(edit studio)
}
