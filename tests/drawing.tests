// Views, halls, cameras and pushes that are drawn at random. Some tests have a seed that was chosen
// for the input that it draws, so a change to what's drawn here, or to its order, loses their case.

import random
import ../gentlecam { Area, Driver, Line, Model, Obstacle, Optics, Plan, Speeds, View }
import ../simulator { Setup, sample_model, sample_speeds }
import ./picture { picture_at, whole }
import ./studio { Studio, at, ready_at }

pub fn random_view(edit rng: random.Rng) -> View {
  at(rng.below(12001) - 6000, rng.below(4001) - 2000, rng.below(16385))
}

// Often the same as `from` or close to it, since such an axis is the hardest to keep in step.
fn draw_position(edit rng: random.Rng, from: Int, elsewhere: Int) -> Int {
  match rng.below(5) {
    0 => from
    1 | 2 => from + rng.between(-250, 250)
    else => elsewhere
  }
}

pub fn draw_goal(edit rng: random.Rng, start: View) -> View {
  far = random_view(edit rng)
  at(
    draw_position(edit rng, start.pan, far.pan),
    draw_position(edit rng, start.tilt, far.tilt),
    draw_position(edit rng, start.zoom, far.zoom).clamp(0, 16384),
  )
}

// Up to eight areas of any size. They can be right beside the start, but leave room to recall the
// goal.
pub fn random_hall(edit rng: random.Rng, model: Model, start: View, goal: View) -> List<Area> {
  var driver = Driver.new(model)
  optics = Optics.new(model.lens, model.travel, model.counts_per_degree)
  List.filled_by(8, _ => random_area(edit rng)).filter(area => {
    driver.set_private_areas([area])
    driver.save("goal", goal) catch _ { return false }
    not optics.shows(start, area)
  })
}

fn random_area(edit rng: random.Rng) -> Area {
  View { pan, tilt, .. } = random_view(edit rng)
  Area { left: pan, right: pan + rng.below(2000), bottom: tilt, top: tilt + rng.below(1000) }
}

// Unlike `random_view`, this covers the sample camera's whole travel.
pub fn view_anywhere(edit rng: random.Rng) -> View {
  at(rng.below(34001) - 17000, rng.below(12001) - 3000, rng.below(16385))
}

pub fn area_anywhere(edit rng: random.Rng) -> Area {
  View { pan, tilt, .. } = view_anywhere(edit rng)
  Area { left: pan, right: pan + rng.below(3000), bottom: tilt, top: tilt + rng.below(1800) }
}

// A camera with any lag that the driver allows, and a `Line` that leaves it time to answer.
pub fn random_setup(edit rng: random.Rng) -> Setup {
  lag = 1ms * rng.between(0, 500)
  (head_hold, lens_hold) = (1ms * rng.below(200), 1ms * rng.below(200))
  line = Line {
    baud: [2400, 9600, 38400][rng.below(3)],
    reply_limit: max(lag + max(head_hold, lens_hold) + 50ms, 400ms),
  }

  Setup {
    model: Model { ..sample_model, line },
    speeds: Speeds { ..sample_speeds, lag },
    head_hold,
    lens_hold,
    seed: rng.below(1000),
  }
}

pub fn draw_percent(edit rng: random.Rng) -> Int {
  [0, 0, -100, 100, rng.between(-100, 100), rng.between(-10, 10)][rng.below(6)]
}

// The tilts of a hall's views.
pub table Aim | lowest: Int | highest: Int {
  balcony     | -2800       | -1000
  level       | -1000       | 1000
  steep       | 4000        | 9000
}

// Most views are wide, since those are the furthest from an upright rectangle.
pub fn draw_view(edit rng: random.Rng, aim: Aim) -> View {
  at(
    rng.between(-16900, 17000),
    rng.between(aim.lowest, aim.highest),
    rng.below(16385) >> rng.below(6),
  )
}

// An area that's just outside this view's picture, or a little way off, on any side of it.
fn draw_area(edit rng: random.Rng, view: View) -> Area {
  (out, along) = ([-1.0, 1.0][rng.below(2)] * (0.9 + rng.float()), rng.float() * 3.0 - 1.5)
  picture = picture_at(sample_model, view)
  spot = if rng.chance(0.5) { picture.spot(out, along) } else { picture.spot(along, out) }
  (pan, tilt) = ((whole(spot.pan) + 18000).floor_mod(36000) - 18000, whole(spot.tilt))
  (width, height) = (rng.below(2000) >> rng.below(6), rng.below(2000) >> rng.below(6))
  Area {
    left: pan - width,
    right: pan + width,
    bottom: tilt - height,
    top: min(tilt + height, 9000),
  }
}

// A camera at one saved view, with another saved as "next". The areas are among and around those,
// and are any that the driver lets both views be saved beside.
pub fn draw_hall(seed: Int, aim: Aim, setup: Setup = Setup {}) -> Studio {
  var rng = random.new(seed)
  (start, goal) = (draw_view(edit rng, aim), draw_view(edit rng, aim))
  var studio = ready_at(start, Setup { ..setup, seed }, setup.speeds)
  areas = List
    .filled_by(12, i => draw_area(edit rng, [start, goal, draw_view(edit rng, aim)][i % 3]))
    .filter(area => {
      studio.driver.set_private_areas([area])
      studio.driver.save("next", start) catch _ { return false }
      studio.driver.save("next", goal) catch _ { return false }
      true
    })

  studio.driver.set_private_areas(areas)
  studio.driver.save("next", goal)
  studio
}

// Starts a recall in a drawn hall. A quarter of the goals are at the tightest zoom, which has the
// least leeway. Returns none if the areas make a wall.
pub fn recalling(setup: Setup, speeds: Speeds) -> (Studio, Plan)? {
  var rng = random.new(setup.seed)
  start = random_view(edit rng)
  var goal = if rng.chance(0.5) { draw_goal(edit rng, start) } else { random_view(edit rng) }
  if rng.chance(0.25) { goal.zoom = 16384 }
  var studio = ready_at(start, setup, speeds)
  studio.driver.set_private_areas(random_hall(edit rng, setup.model, start, goal))
  studio.driver.save("next", goal)
  plan = studio.driver.recall("next") catch Obstacle.no_route { return none }
  (studio, plan)
}
