import random
import ../gentlecam { Area, Axis, Driver, Model, Obstacle, Optics, Problem, Speeds }
import ../simulator { Setup, sample_model, sample_speeds }
import ./drawing { random_view }
import ./scenes { pew }
import ./studio { at, ready_at, tick }

test "a move starts and ends gently, and its axes finish together" {
  var studio = ready_at(at(0, 0, 4000), Setup { seed: each(0..5) })
  studio.driver.save(
    "lectern",
    each(at(5000, 800, 9000), at(-3000, 1500, 0), at(-900, -700, 12000)),
  )
  plan = studio.driver.recall("lectern")
  studio.finish()
  expect studio.driver.outcome == :arrived

  ends = Axis.all.map(axis => studio.last_motion(axis)).sorted()
  expect ends[2] - ends[0] <= 300ms and (ends[2] - plan.duration()).abs() <= 200ms

  // In the first and last 200 ms, the picture shifts by under 1% of its width. In a cruise it's 7%.
  for (rest, moment) in [
    (studio.footage[0], 200ms),
    (studio.camera.view(), plan.duration() - 200ms),
  ] {
    expect (studio.footage[moment / tick].pan - rest.pan).abs()
      < sample_model.lens.half_width(rest.zoom) / 50
  }
}

test "any move keeps close to its plan, and uses a small part of the line" (seed: Int) {
  var rng = random.new(seed)
  var studio = ready_at(random_view(edit rng), Setup { seed })
  before = studio.camera.bytes_written
  plan = studio.driver.move_to(random_view(edit rng))
  studio.finish()
  expect studio.driver.outcome == :arrived and studio.camera.overflows == 0

  // The line carries 960 bytes a second.
  expect studio.camera.bytes_written - before <= (tick * studio.footage.size).ms() * 960 / 5000

  // That's half of the slack, and 2% of the picture's width.
  for i, view in studio.footage {
    planned = plan.view_at(tick * i - sample_speeds.lag)
    error = max((view.pan - planned.pan).abs(), (view.tilt - planned.tilt).abs())
    expect error <= 8 + sample_model.lens.half_width(planned.zoom) / 25
  }
}

test "the same pan is far slower when zoomed in" {
  var wide = ready_at(at(0, 0, 0)), tight = ready_at(at(0, 0, 16384))
  expect wide.driver.move_to(at(3000, 0, 0)).duration() < 3s
  expect tight.driver.move_to(at(3000, 0, 16384)).duration() > 28s
}

// The slack is 15 counts, so the head ends up 7 or 8 short of its motors, and never as much beyond.
fn expect_same_framing(seed: Int) {
  var rng = random.new(seed)
  var studio = ready_at(random_view(edit rng), Setup { seed })
  goal = random_view(edit rng)
  studio.driver.save("choir", goal)
  studio.driver.recall("choir")
  studio.finish()
  expect studio.driver.outcome == :arrived
  for axis in [Axis.pan, :tilt] {
    expect 4 <= goal.along(axis) - studio.camera.view().along(axis) <= 11
  }
}

test "a saved view is framed alike from anywhere" (seed: Int) { expect_same_framing(seed) }

test "a run-up doesn't overshoot while its last command is on the line" {
  expect_same_framing(2319282405121)
}

test "without a run-up, the slack shows" {
  var studio = ready_at(at(2000, 0, 4000))
  studio.driver.move_to(at(0, 0, 4000))
  studio.finish()
  expect studio.camera.view().pan >= 6
}

test "the camera films a pew in passing, unless it's marked private" {
  is_private = each(true, false)
  var studio = ready_at(at(-6000, 0, 2000))
  if is_private { studio.driver.set_private_areas([pew]) }
  studio.driver.move_to(at(6000, 0, 6000))
  studio.finish()
  expect studio.driver.outcome == :arrived and studio.has_filmed(pew) != is_private
}

test "the real picture keeps off private areas in any hall" (seed: Int) {
  var rng = random.new(seed)
  (start, goal) = (random_view(edit rng), random_view(edit rng))
  optics = Optics.new(sample_model.lens, sample_model.travel, sample_model.counts_per_degree)
  areas = List.filled_by(8, _ => random_view(edit rng)).filter_map(spot => {
    around = Area {
      left: spot.pan - 1100,
      right: spot.pan + 1100,
      bottom: spot.tilt - 1000,
      top: spot.tilt + 1000,
    }

    if [start, goal].any(view => optics.shows(view, around)) { return none }
    Area {
      left: spot.pan - 400,
      right: spot.pan + 400,
      bottom: spot.tilt - 400,
      top: spot.tilt + 400,
    }
  })

  var studio = ready_at(start, Setup { seed })
  studio.driver.set_private_areas(areas)
  studio.driver.save("font", goal)
  studio.driver.recall("font")
  studio.finish()
  expect studio.driver.outcome == :arrived
  expect not studio.has_filmed_any(areas)
}

test "the real picture keeps off an area that its route hugs, however slack the gears are" {
  model = Model { ..sample_model, slack: each(15, 200, 600) }
  (zoom, way) = (each(2000, 14000), each(-1, 1))
  var studio = ready_at(at(-4500 * way, 0, zoom), Setup { model })
  studio.driver.set_private_areas([pew])
  studio.driver.move_to(at(4500 * way, 0, zoom))
  studio.finish()
  expect studio.driver.outcome == :arrived and not studio.has_filmed(pew)
}

test "the driver knows where the camera is during a move" {
  var studio = ready_at(at(0, 0, 0))
  studio.driver.move_to(at(9000, 0, 0))
  studio.run(each(1s, 2s, 3s, 4s))
  view = studio.reported()
  expect (view.pan - 7 - studio.camera.view().pan).abs() <= 4
}

test "a request that can't be met changes nothing" {
  var fresh = Driver.new(sample_model, sample_speeds)
  expect fresh.move_to(at(0, 0, 0)) fails Problem.not_ready

  var studio = ready_at(at(-6000, 0, 2000))
  studio.driver.save("aisle", at(0, 0, 0))
  studio.driver.set_private_areas([pew])
  expect studio.driver.recall("aisle") fails Obstacle.private_goal
  expect studio.driver.save("pew", at(0, 0, 0)) fails Obstacle.private_goal
  studio.driver.forget("aisle")
  expect studio.driver.recall(each("aisle", "pew")) fails Problem.unknown_view

  studio.driver.move_to(at(-9000, 0, 0))
  expect studio.driver.move_to(at(0, 0, 0)) fails Obstacle.private_goal
  expect studio.driver.calibrate() fails Problem.not_ready
  studio.finish()
  expect studio.camera.view().pan < -8900
}

test "a camera with no slow step isn't held back so far that it's off course" {
  Speeds { pan, tilt, zoom, lag, .. } = sample_speeds
  speeds = each(
    Speeds { pan: pan[1..], tilt, zoom: zoom[2..], lag },
    Speeds { pan: pan[2..], tilt: tilt[2..], zoom: zoom[3..], lag },
  )
  var studio = ready_at(at(0, 0, 15000), Setup { speeds, seed: each(0..4) }, speeds)
  studio.driver.move_to(at(300, 1500, 15300))
  studio.finish()
  expect studio.driver.outcome == :arrived
}
