// The real picture keeps off private areas, though it's tilted and pan goes round.

import random
import ../gentlecam { Area, Driver, Obstacle, View }
import ../simulator { Setup, sample_model }
import ./picture { picture_at, really_shows, whole }
import ./studio { Studio, at, ready_at }

test "a wide view from a balcony is refused if its lower corner is in an area" {
  (view, area) = (at(0, -2800, 0), Area { left: 3600, right: 4500, bottom: -4000, top: -3000 })
  corner = picture_at(sample_model, view).spot(1.0, -1.0)
  expect corner.pan.is_near(4055.0, 1.0) and corner.tilt.is_near(-3820.0, 5.0)

  var studio = ready_at(at(-3000, 0, 0))
  studio.driver.save("earlier", view)
  studio.driver.set_private_areas([area])
  expect studio.driver.save("nave", view) fails Obstacle.private_goal
  expect studio.driver.move_to(view) fails Obstacle.private_goal
  expect studio.driver.recall("earlier") fails Obstacle.private_goal
}

test "a view is refused if its picture reaches round to an area" {
  var driver = Driver.new(sample_model)
  driver.set_private_areas([Area { left: -17000, right: -16500, bottom: -500, top: 500 }])
  expect driver.save("door", at(16500, 0, 0)) fails Obstacle.private_goal
  driver.save("door", at(16500, 0, 16384))
}

test "level views and close-ups beside an area can be recalled" {
  (view, area) = each(
    (at(0, 0, 0), Area { left: 4000, right: 5000, bottom: -3000, top: 9000 }),
    (at(0, -2800, 16384), Area { left: 350, right: 1500, bottom: -3300, top: -2300 }),
    (at(0, -2800, 0), Area { left: 5000, right: 6000, bottom: -4000, top: -3000 }),
  )

  var studio = ready_at(at(-3000, 0, 0))
  studio.driver.set_private_areas([area])
  studio.driver.save("beside", view)
  plan = studio.driver.recall("beside")
  studio.finish()
  expect studio.driver.outcome == :arrived
  expect not really_shows(sample_model, plan.views + studio.footage, [area])
  expect studio.driver.private_areas == [area] and plan.areas == [area]
}

// The tilts of a hall's views.
pub table Aim | lowest: Int | highest: Int {
  balcony     | -2800       | -1000
  level       | -1000       | 1000
  steep       | 4000        | 9000
}

// Most views are wide, since those are the furthest from an upright rectangle.
pub fn draw_view(edit rng: random.Rng, aim: Aim) -> View {
  at(
    rng.between(-16900, 17000),
    rng.between(aim.lowest, aim.highest),
    rng.below(16385) >> rng.below(6),
  )
}

// An area that's just outside this view's picture, or a little way off, on any side of it.
fn draw_area(edit rng: random.Rng, view: View) -> Area {
  (out, along) = ([-1.0, 1.0][rng.below(2)] * (0.9 + rng.float()), rng.float() * 3.0 - 1.5)
  picture = picture_at(sample_model, view)
  spot = if rng.chance(0.5) { picture.spot(out, along) } else { picture.spot(along, out) }
  (pan, tilt) = ((whole(spot.pan) + 18000).floor_mod(36000) - 18000, whole(spot.tilt))
  (width, height) = (rng.below(2000) >> rng.below(6), rng.below(2000) >> rng.below(6))
  Area {
    left: pan - width,
    right: pan + width,
    bottom: tilt - height,
    top: min(tilt + height, 9000),
  }
}

// A camera at one saved view, with another saved as "next". The areas are among and around those,
// and are any that the driver lets both views be saved beside.
pub fn draw_hall(seed: Int, aim: Aim, setup: Setup = Setup {}) -> Studio {
  var rng = random.new(seed)
  (start, goal) = (draw_view(edit rng, aim), draw_view(edit rng, aim))
  var studio = ready_at(start, Setup { ..setup, seed }, setup.speeds)
  areas = List
    .filled_by(12, i => draw_area(edit rng, [start, goal, draw_view(edit rng, aim)][i % 3]))
    .filter(area => {
      studio.driver.set_private_areas([area])
      studio.driver.save("next", start) catch _ { return false }
      studio.driver.save("next", goal) catch _ { return false }
      true
    })

  studio.driver.set_private_areas(areas)
  studio.driver.save("next", goal)
  studio
}

test "no recall really shows an area, in its plan or in the camera" (seed: Int, aim: Aim) {
  set_time_limit(120s)
  var studio = draw_hall(seed, aim)
  plan = studio.driver.recall("next") catch Obstacle.no_route { return }
  studio.finish()
  expect studio.driver.outcome == :arrived
  expect not really_shows(sample_model, plan.views, studio.driver.private_areas)
  expect not studio.has_filmed_any(studio.driver.private_areas)
}

test "drawn halls seldom leave no route" {
  aim = each(Aim.all)
  var blocked = 0
  for seed in 0..200 {
    var studio = draw_hall(seed, aim)
    _ = studio.driver.recall("next") catch Obstacle.no_route { blocked += 1 }
  }

  expect blocked <= 2
}

test "no calibration really shows an area" (seed: Int, aim: Aim) {
  set_time_limit(120s)
  var studio = draw_hall(seed, aim)
  studio.driver.calibrate()
  studio.finish()
  expect studio.driver.outcome is some(:calibrated | :no_room)
  expect not studio.has_filmed_any(studio.driver.private_areas)
}
