import random
import ../simulator { sample_model, sample_speeds }
import ../tests/drawing { area_anywhere, view_anywhere }
import ../tests/studio { at }
import ./geometry { Lens, Reach, curve_points }
import ./plan { Plan }

const planner = Planner.new(sample_model)
const pew = Area { left: 4000, right: 5000, bottom: -500, top: 500 }

fn past_pew(start: View, goal: View, arrival: Arrival = :with_run_up) -> Plan {
  planner.plan(sample_speeds, Pace {}, [pew], start, goal, arrival).plan
}

test "a move that can't be made says why" {
  home = at(0, 0, 0)
  expect past_pew(home, at(17001, 0, 0)) fails :out_of_reach
  expect past_pew(home, at(each(4500, 790), 0, 0)) fails :private_goal
  expect past_pew(at(800, 0, 0), home) fails :private_start
  expect past_pew(home, at(-17000, 0, 0)) fails :no_run_up
  expect past_pew(home, at(8640, 0, 0)) fails :no_run_up
  expect past_pew(home, at(8640, 0, 0), :direct).goal() == at(8640, 0, 0)

  wall = Area { ..pew, bottom: -4000, top: 10000 }
  expect planner.plan(
    sample_speeds,
    Pace {},
    [wall],
    home,
    at(12000, 0, 0),
    :direct,
  ) fails :no_route
}

test "a route that comes too close is refused, and doesn't end the program" {
  careless = Planner { ..planner, model: Model { ..sample_model, lens: Lens.even(100, 100, 1.0) } }
  (start, goal) = (at(-2000, 2500, 0), at(11000, 2500, 0))
  expect careless.plan(
    sample_speeds,
    Pace {},
    [pew],
    start,
    goal,
    each(Arrival.all),
  ) fails :too_close
}

test "a move from the left and below needs no extra run-up" {
  (start, goal) = (at(-3000, -1000, 0), at(0, 0, 3000))
  expect past_pew(start, goal).views == past_pew(start, goal, :direct).views
}

test "a move from the right goes a little past the view, and comes back" {
  views = past_pew(at(0, 0, 0), at(-3000, 0, 0)).views
  expect views.map(view => view.pan).min() == -3065
  expect views.map(view => view.tilt).min() == -65
}

test "the camera can leave a view that only just misses an area" {
  zoom = each(0, 9000, max_zoom)
  start = at(pew.left - sample_model.lens.half_width(zoom) - 1, 0, zoom)
  expect past_pew(start, at(10000, 0, 0)).views[0] == start
}

test "the camera can leave a tilted view that only just misses an area" {
  start = at(0, each(-2800, 6000), each(0, 9000, max_zoom))
  cover = planner.optics.cover(start, start, 0)
  all = Area { left: cover.left, right: cover.right, bottom: cover.bottom, top: cover.top }
  area = each(
    Area { ..all, left: cover.right + 1, right: cover.right + 500 },
    Area { ..all, bottom: cover.bottom - 500, top: cover.bottom - 1 },
  )

  found = planner.plan(sample_speeds, Pace {}, [area], start, at(-9000, 0, 8000), :direct).plan
  expect found.views[0] == start
}

test "a route goes around an area that's at the other end of the pan" {
  door = Area { left: -17000, right: -16500, bottom: -500, top: 500 }
  (start, goal) = (at(16900, -2800, 2000), at(16900, 3000, 2000))
  found = planner.plan(sample_speeds, Pace {}, [door], start, goal, :direct).plan
  expect found.views.any(view => view.pan < 16800 or view.zoom > 2000)
}

test "a move to where the camera is goes nowhere" {
  expect past_pew(at(0, 0, 0), at(0, 0, 0), :direct).duration() == 20ms
}

// Five such areas are too few to make a wall.
test "in any hall and at any pace, a plan joins two clear views" (seed: Int, is_fast: Bool) {
  var rng = random.new(seed)
  areas = List.filled_by(5, _ => area_anywhere(edit rng))
  clear = List
    .filled_by(40, _ => view_anywhere(edit rng))
    .filter(view => planner.obstacle_at(areas, view, :with_run_up) is none)
  pace = if is_fast { Pace { crossing_time: 1s, zoom_time: 1s, ease_time: 1s } } else { Pace {} }
  speeds = if is_fast {
    Speeds { pan: [65535], tilt: [65535], zoom: [65535], lag: 0s }
  } else {
    sample_speeds
  }

  found = planner.plan(speeds, pace, areas, clear[0], clear[1], :with_run_up).plan
  expect found.views[0] == clear[0] and found.goal() == clear[1]
}

// How far the head turns between two views.
fn turn(from: View, to: View) -> Int {
  (pan, tilt) = (to.pan - from.pan, to.tilt - from.tilt)
  (pan * pan + tilt * tilt).isqrt()
}

test "in any hall, a plan is gentle at its ends, and no faster than its zoom allows" (seed: Int) {
  var rng = random.new(seed)
  areas = List.filled_by(5, _ => area_anywhere(edit rng))
  clear = List
    .filled_by(40, _ => view_anywhere(edit rng))
    .filter(view => planner.obstacle_at(areas, view, :with_run_up) is none)
  views =
    planner.plan(sample_speeds, Pace {}, areas, clear[0], clear[1], each(Arrival.all)).plan.views

  // In 200 ms, a cruise crosses a fifteenth of the picture. Rounding can add two counts.
  for i in 0..views.size - 10 {
    width = 2 * sample_model.lens.half_width(min(views[i].zoom, views[i + 10].zoom))
    is_at_end = i == 0 or i == views.size - 11
    expect turn(views[i], views[i + 10]) <= width / (if is_at_end { 100 } else { 15 }) + 2
  }
}

// The counts between a picture and an area, along whichever of pan and tilt has more.
fn gap(view: View, area: Area) -> Int {
  (width, height) =
    (sample_model.lens.half_width(view.zoom), sample_model.lens.half_height(view.zoom))
  max(
    max(area.left - view.pan, view.pan - area.right) - width,
    max(area.bottom - view.tilt, view.tilt - area.top) - height,
  )
}

fn expect_margin(views: [View], area: Area, slack: Int) {
  expect views.all(view => gap(view, area) > slack + sample_model.lens.half_width(view.zoom) / 16)
}

test "the way around an area leaves room for any slack, even where its corners are rounded" {
  slack = each(0, 15, 600)
  zoom = each(0, 6000, max_zoom)
  pace = each(Pace {}, Pace { crossing_time: 1s, ease_time: 10s })
  loose = Planner.new(Model { ..sample_model, slack })
  found = loose.plan(
    sample_speeds,
    pace,
    [pew],
    at(-1000, -400, zoom),
    at(10300, 400, zoom),
    :with_run_up,
  )
  expect_margin(found.plan.views, pew, slack)
}

test "a goal has to clear an area by the slack and about 5% of the picture's width" {
  // The head may be tilted by that much too, which widens the picture.
  (slack, widening) = each((0, 66), (600, 195))
  loose = Planner.new(Model { ..sample_model, slack })
  touching = pew.left - 3200 - slack - widening
  expect loose.obstacle_at([pew], at(touching - 320, 0, 0), :direct) == :private_goal
  expect loose.obstacle_at([pew], at(touching - 340, 0, 0), :direct) is none
}

test "the way back from outside the travel is refused if it would graze an area" {
  // Coming straight in, the picture would pass a count below this area.
  area = Area { left: -18500, right: -18400, bottom: 91, top: 200 }
  start = at(-20000, 0, max_zoom)
  expect planner.plan(sample_speeds, Pace {}, [area], start, at(0, 0, 0), :direct) fails :no_route
}

test "the camera can come back from outside its travel" {
  expect past_pew(at(-20000, 0, 0), at(0, 0, 0)).goal() == at(0, 0, 0)
}

test "the margins are enough even for a lens that narrows abruptly" (seed: Int) {
  var rng = random.new(seed), reaches: [Reach; curve_points] = [1; curve_points]
  reaches[..1 + rng.below(16)].fill(1 + rng.below(16384))
  abrupt = Planner.new(Model {
    ..sample_model,
    slack: 0,

    // The angles are then so small that even the widest of these pictures is an upright rectangle.
    counts_per_degree: 1e9,
    lens: Lens { half_widths: reaches, half_heights: reaches },
  })

  speeds = Speeds { pan: [65535], tilt: [65535], zoom: [65535], lag: 0s }
  pace = Pace { crossing_time: 1s, zoom_time: 1s, ease_time: 1s }
  (start, goal) = (at(-17000, 0, 0), at(pew.left - 12 - rng.below(20), rng.below(1000), max_zoom))
  expect abrupt.plan(speeds, pace, [pew], start, goal, :direct).plan.goal() == goal
}

// The zoom half a second before the end of a move from the right of the pew.
fn zoom_in_run_up(pan: Int) -> Int {
  found = past_pew(at(15000, 0, 0), at(pan, 0, 2000))
  found.view_at(found.duration() - 500ms).zoom
}

test "a run-up keeps back some zoom, and comes at it from the other side if an area is near" {
  nearest = pew.right + 7000.partition_point(
    gap => planner.obstacle_at([pew], at(pew.right + gap, 0, 2000), :with_run_up) is not none
  )
  expect zoom_in_run_up(nearest + 500) < 2000
  expect zoom_in_run_up(nearest) > 2000
}
