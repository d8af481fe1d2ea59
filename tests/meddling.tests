// A volunteer who asks for anything at any moment, and ends with a recall.

import random
import ../gentlecam { Axis, Obstacle, Pace, Plan, View }
import ../simulator { Setup, sample_model }
import ./checks { expect_axes_together }
import ./drawing { Aim, draw_goal, draw_hall, draw_percent, draw_view, random_hall, random_view }
import ./picture { really_shows }
import ./scenes { camera_with }
import ./studio { Studio, ready_at, tick }

// A quarter of the halls are small and crowded, and there the camera may start within a margin. The
// view "next" is saved.
fn any_hall(edit rng: random.Rng, setup: Setup, aim: Aim?) -> Studio {
  if aim is some(tilts) { return draw_hall(setup.seed, tilts, setup) }
  (start, goal) = (random_view(edit rng), random_view(edit rng))
  var studio = ready_at(start, setup, setup.speeds)
  studio.driver.set_private_areas(random_hall(edit rng, setup.model, start, goal))
  studio.driver.save("next", goal)
  studio
}

fn meddle(edit studio: Studio, edit rng: random.Rng, aim: Aim?, pace: Pace) {
  time = [20ms, tick * rng.between(5, 100), tick * rng.between(100, 1500)][rng.below(3)]
  here = studio.reported()
  goal = if aim is some(tilts) and rng.chance(0.7) {
    draw_view(edit rng, tilts)
  } else {
    draw_goal(edit rng, here)
  }

  kind = rng.below(7)
  if kind <= 2 {
    return studio.hold(
      (draw_percent(edit rng), draw_percent(edit rng), draw_percent(edit rng)),
      time,
      pace,
    )
  }

  if rng.chance(0.5) { studio.driver.steer(0, 0, 0) }
  match kind {
    3 => studio.driver.ease_out()
    4 => _ = studio.driver.recall("next", pace) catch Obstacle.no_route {}
    else => _ = studio.driver.move_to(goal, pace) catch Obstacle(obstacle) {
      expect obstacle != :too_close
    }
  }

  studio.run(time)
}

fn expect_privacy(studio: Studio) {
  areas = studio.driver.private_areas[..]
  expect not really_shows(
    sample_model,
    studio.planned.chunks(20ms / tick).map(views => views[0]),
    areas,
  )
  expect not studio.has_filmed_any(areas) and not studio.has_entered_margin()
}

// Each stretch from rest to rest is inspected. Also returns the last recall's plan, unless the run
// was stopped before it or the areas make a wall. The footage is then that recall's, or the whole
// run's if that recall left the camera still.
fn meddled(setup: Setup, paces: [Pace], inspect: fn(Studio)) -> (Studio, Plan?) {
  var rng = random.new(setup.seed)
  aim = Aim.all.get(rng.below(4))
  var studio = any_hall(edit rng, setup, aim), earlier = List<View>()
  for _ in 0..15 {
    pace = paces[rng.below(paces.size)]
    meddle(edit studio, edit rng, aim, pace)
    if studio.driver.outcome is none { continue }
    studio.finish()
    inspect(studio)
    if studio.driver.outcome == :off_course { return (studio, none) }
    studio.planned.clear()
    earlier.append(replace(edit studio.footage, []))
  }

  var recalled_at = studio.footage.size
  last: Plan? = studio.driver.recall("next") catch Obstacle.no_route { none }
  studio.finish()
  inspect(studio)

  is_still = studio.footage.all(view => view == studio.camera.view())
  if is_still and last is some(plan) and plan.duration() <= 1s {
    studio.footage = earlier + studio.footage
    return (studio, last)
  }

  // A repeat's plan began earlier, with the recall that it repeats.
  if last is some(plan) {
    recalled_at = min(recalled_at, studio.footage.size - plan.duration() / tick)
  }

  studio.footage.remove_range(0, recalled_at)
  (studio, last)
}

test "no run jerks or shows an area, and 99 of 100 arrive, from the left and below" {
  set_time_limit(300s)
  (lag, baud) = each((30ms, 9600), (250ms, 9600), (30ms, 1200))
  var arrivals = 0, together = 0
  for seed in 0..100 {
    (studio, last) = meddled(camera_with(lag, baud, seed), [Pace {}], stretch => {
      expect_privacy(stretch)
      expect stretch.sharpest_change() <= 40
    })

    plan = last else continue
    expect_axes_together(plan)
    if studio.driver.outcome != :arrived { continue }
    arrivals += 1
    expect studio.came_from_left_and_below()
    if plan.duration() <= 1s or studio.finishing_gap() <= 1.2s { together += 1 }
  }

  expect arrivals >= 99 and together >= 97
}

test "a run that mixes paces keeps off areas, and is no sharper than its quickest pace" (
  seed: Int,
) {
  set_time_limit(120s)
  paces = [Pace {}, Pace { crossing_time: 12s, zoom_time: 20s }, Pace { ease_time: 5s }]
  (_, last) = meddled(Setup { seed }, paces, stretch => {
    expect_privacy(stretch)
    expect stretch.sharpest_change() <= 50
  })

  if last is some(plan) { expect_axes_together(plan) }
}

// Saves a view that the camera is on, and recalls it. Returns whether that leaves it still.
fn recall_nearby(edit studio: Studio, edit rng: random.Rng, pace: Pace) -> Bool {
  here = studio.reported()
  near = View {
    pan: here.pan + rng.between(-8, 8),
    tilt: here.tilt + rng.between(-8, 8),
    zoom: (here.zoom + rng.between(-60, 60)).clamp(0, 16384),
  }

  studio.driver.save("near", near) catch _ { return false }
  plan = studio.driver.recall("near", pace) catch Obstacle.no_route { return false }
  expect_axes_together(plan)
  plan.duration() <= 1s
}

// The slack is 15 counts, so a head that came from the left and below is 7 or 8 short of its
// motors.
test "whatever went before, a recall only keeps still if the picture is framed as after a run-up" (
  seed: Int,
) {
  set_time_limit(120s)
  var rng = random.new(seed)
  (lag, baud) = [(30ms, 9600), (250ms, 9600), (30ms, 1200)][rng.below(3)]
  var studio = any_hall(edit rng, camera_with(lag, baud, seed), none)
  for _ in 0..6 {
    for _ in 0..=rng.below(3) {
      meddle(edit studio, edit rng, none, Pace {})
      if studio.driver.outcome is not none { studio.finish() }
    }

    if rng.chance(0.2) { studio.driver.stop() }
    studio.finish()
    motors = studio.reported()
    if recall_nearby(edit studio, edit rng, Pace {}) {
      for axis in [Axis.pan, :tilt] {
        expect motors.along(axis) - studio.camera.view().along(axis) >= 7
      }
    }

    studio.finish()
  }
}

test "anything can take over from a recall that keeps still, with no jerk and no fault" (
  seed: Int,
) {
  set_time_limit(120s)
  var rng = random.new(seed)
  var studio = any_hall(edit rng, Setup { seed }, none)
  studio.driver.recall("next") catch Obstacle.no_route { return }
  studio.finish()
  studio.planned.clear()
  pace = [Pace {}, Pace { crossing_time: 1m, zoom_time: 1m, ease_time: 1m }][rng.below(2)]
  if not recall_nearby(edit studio, edit rng, pace) { return }
  for _ in 0..rng.below(100) {
    if studio.driver.status() != :ready { studio.step() }
  }

  if studio.driver.status() == :ready { return }
  meddle(edit studio, edit rng, none, Pace {})
  studio.finish()
  expect studio.driver.outcome is some(:arrived | :eased_to_rest) and studio.sharpest_change() <= 40
  expect_privacy(studio)
}
