import random
import ../simulator { sample_model, sample_speeds }
import ../tests/scenes { wall }
import ../tests/studio { at }
import ./easing { Pace }
import ./model { Speeds }

const sample_planner = Planner.new(sample_model)
const usual = sample_planner.limits(sample_speeds, Pace {})

// The view at each tenth of a second, as each push is held for its time.
fn held(
  start: View,
  pushes: [(Push, Duration)],
  areas: [Area] = [],
  limits: Limits = usual,
) -> List<View> {
  var course = sample_planner.resting(limits, areas, start), views: List<View> = [start]
  for (push, time) in pushes {
    for _ in 0..time / 100ms {
      course = steer(sample_planner, limits, course, push).eased_out_in_step(100ms)
      views.push(course.plan.views[0])
    }
  }

  views
}

test "a push is a part of its own motor's top speed, if that's below the pace" {
  slow = sample_planner.limits(Speeds { ..sample_speeds, tilt: [100] }, Pace {})
  views = held(at(0, 0, 0), [(Push { pan: 30, tilt: 50 }, 3s)], [], slow)
  expect views[30].pan - views[20].pan == 640 and views[30].tilt - views[20].tilt == 40
}

test "a slanting push starts and stops in a straight line" {
  views = held(at(0, 0, 0), [(Push { pan: 80, tilt: 20 }, 2s), (Push {}, 2s)])
  expect views.all(view => (view.pan - 4 * view.tilt).abs() <= 2)
}

test "an axis rests at the end of its travel, and the others carry on as if it hadn't" {
  push = Push { pan: 80, tilt: 20, zoom: each(-30, 0, 30) }
  (ended, free) = (held(at(16000, 0, 6000), [(push, 6s)]), held(at(0, 0, 6000), [(push, 6s)]))
  expect ended[60].pan == 17000
  expect ended.map(view => (view.tilt, view.zoom)) == free.map(view => (view.tilt, view.zoom))
}

test "an axis that's let go comes to rest in time, while another is held against its end" {
  views = held(at(17000, 0, 0), [(Push { pan: 70, tilt: 70 }, 2s), (Push { pan: 100 }, 3s)])
  expect views[20].tilt > 2000 and views[32] == views[50]
}

test "the camera never goes round an area by itself" {
  post = Area { ..wall, bottom: 1700, top: 1800 }
  views = held(at(0, 0, 0), [(Push { pan: 100 }, 10s)], [post])
  expect 4000 <= views[100].pan <= 4361 and views.all(view => view.tilt == 0 and view.zoom == 0)
}

test "from within a margin, the camera can be steered away but no nearer" {
  start = at(each(4362, 4600, 4799), 0, 0)
  expect held(start, [(Push { pan: 100 }, 2s)], [wall]).all(view => view == start)
  expect held(start, [(Push { pan: -100 }, 2s)], [wall]) == held(start, [(Push { pan: -100 }, 2s)])
}

// A thin area on the level side of a steep view, just within this margin.
fn ledge(view: View, margin: Int) -> Area {
  cover = sample_planner.optics.cover(view, view, margin)
  edge = if view.tilt > 0 { cover.bottom } else { cover.top }
  Area { left: -500, right: 500, bottom: edge, top: edge }
}

test "a steep view can be tilted away from an area, though its shape sags back in steps" {
  way = each(1, -1)
  (tilt, margin) = each((2010, 30), (2050, 30), (2010, 130), (2050, 130), (2090, 130))
  (start, pushes) = (at(0, way * tilt, 4000), [(Push { tilt: way * 10 }, 4s)])
  expect held(start, pushes, [ledge(start, margin)]) == held(start, pushes)
}

test "a tilt that would sag back into an area's margin takes a touch of zoom to go on" {
  start = at(0, 2090, 4000)
  pushes = [(Push { tilt: 10 }, 2s), (Push { zoom: 10 }, 300ms), (Push { tilt: 10 }, 2s)]
  views = held(start, pushes, [ledge(start, 30)])
  expect views[20].tilt == 2183 and views[43].tilt > 2300
  expect not sample_planner.optics.is_near(15, views[20], ledge(start, 30))
  expect sample_planner.optics.is_near(15, at(0, 2185, 4000), ledge(start, 30))
}

test "from outside its travel, the camera can be steered back but no further out" {
  start = at(-18000, 0, 0)
  expect held(start, [(Push { pan: -100 }, 2s)]).all(view => view == start)
  expect held(start, [(Push { pan: 100 }, 2s)])[20].pan > -17000
}

// Tilting away from an area can cross one of the shape's steps, with clear views on both sides of
// it.
fn keeps_clearance(view: View, area: Area) -> Bool {
  [-1, 1].all(way => {
    20.any_below(counts => {
      beside = View { ..view, tilt: view.tilt + way * counts }
      sample_planner.is_clear([area], beside, beside)
    })
  })
}

fn expect_pace_and_clearance(seed: Int) {
  var rng = random.new(seed)
  limits = sample_planner.limits(sample_speeds, Pace {
    crossing_time: 1s * rng.between(1, 4),
    zoom_time: 1s * rng.between(1, 9),
    ease_time: 100ms * rng.between(10, 30),
  })

  start = at(rng.between(-17000, 17000), rng.between(-3000, 9000), rng.below(8000))
  areas = List
    .filled_by(8, _ => {
      (left, bottom) = (start.pan + rng.between(-6000, 6000), start.tilt + rng.between(-4000, 4000))
      Area { left, right: left + rng.below(2000), bottom, top: bottom + rng.below(2000) }
    })
    .filter(area => sample_planner.is_clear([area], start, start))

  var course = sample_planner.resting(limits, areas, start), push = Push {}
  for _ in 0..40 {
    if rng.chance(0.15) {
      push = Push {
        pan: rng.between(-100, 100),
        tilt: rng.between(-100, 100),
        zoom: rng.between(-100, 100),
      }
    }

    course = steer(sample_planner, limits, course.eased_out_in_step(1ms * rng.below(600)), push)
    for sample in course.samples {
      expect limits.allows(sample)
        and sample_model.can_reach(sample.view)
        and areas.all(area => keeps_clearance(sample.view, area))
    }
  }
}

test "any pushes at any pace keep to the pace, the travel and a goal's clearance" (seed: Int) {
  expect_pace_and_clearance(seed)
}

test "a camera at the very edge of a goal's clearance keeps it as it's tilted away" {
  expect_pace_and_clearance(99)
}
