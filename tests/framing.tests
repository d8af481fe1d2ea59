// A view is framed by steering up to a private area or an end of the travel, and is then saved.

import random
import ../gentlecam { Area, Driver, Obstacle, View }
import ../simulator { sample_model }
import ./drawing { Aim, draw_percent, draw_view }
import ./scenes { camera_with }
import ./studio { Studio, at, ready_at, tick }

fn steered_toward(area: Area, start: View, push: (Int, Int, Int), lag: Duration) -> Studio {
  setup = camera_with(lag, 9600, each(1..=100))
  var studio = ready_at(start, setup, setup.speeds)
  studio.driver.set_private_areas([area])
  studio.hold(push, 15s)
  studio
}

test "a view that's zoomed out toward an area on the left can be saved and recalled" {
  set_time_limit(120s)
  area = Area { left: -2500, right: -1500, bottom: -500, top: 500 }
  var studio = steered_toward(area, at(0, 0, 10000), (0, 0, -100), 30ms)
  studio.let_go()
  view = studio.reported()
  expect view.zoom < 5300
  expect studio.driver.save("framed", view) succeeds

  studio.driver.move_to(at(3000, 1000, 10000))
  studio.finish()
  studio.driver.recall("framed")
  studio.finish()
  expect studio.driver.outcome == :arrived
}

test "a view can be saved if it's zoomed out above an area, or a sluggish camera is turned to one" {
  set_time_limit(120s)
  (area, zoom, push, lag) = each(
    (Area { left: -5000, right: 5000, bottom: -3000, top: -1000 }, 10000, (0, 0, -100), 30ms),
    (Area { left: -1500, right: -500, bottom: -1000, top: 3000 }, 15000, (-100, 30, 0), 250ms),
  )

  var studio = steered_toward(area, at(0, 0, zoom), push, lag)
  studio.let_go()
  view = studio.reported()
  expect studio.driver.save("framed", view) succeeds
}

test "a view that's steered to the left or lower end of the travel can't be saved" {
  var studio = ready_at(at(-15000, -2000, 4000))
  studio.hold(each((-100, 0, 0), (0, -100, 0)), 15s)
  studio.let_go()
  expect studio.driver.save("framed", studio.reported()) fails Obstacle.no_run_up
}

test "a view that's steered to the right and upper ends of the travel can be saved and recalled" {
  var studio = ready_at(at(15000, 8000, 4000))
  studio.hold((100, 100, 0), 15s)
  studio.let_go()
  view = studio.reported()
  expect (view.pan - 17000).abs() <= 8 and (view.tilt - 9000).abs() <= 8 and view.zoom == 4000
  studio.driver.save("framed", view)
  studio.driver.recall("framed")
  studio.finish()
  expect studio.driver.outcome == :arrived
}

fn can_save(edit driver: Driver, areas: [Area], view: View) -> Bool {
  driver.set_private_areas(areas)
  driver.save("framed", view) catch _ { return false }
  true
}

// An area on any side of the view or off a corner. It's often as near as lets the view be saved.
fn draw_neighbor(edit rng: random.Rng, edit driver: Driver, view: View) -> Area? {
  (right, up) = [(1, 0), (-1, 0), (0, 1), (0, -1), (1, 1), (1, -1), (-1, 1), (-1, -1)][rng.below(8)]
  (width, height) =
    (sample_model.lens.half_width(view.zoom), sample_model.lens.half_height(view.zoom))
  pan = view.pan + if right == 0 { rng.between(-width, width) } else { right * width }
  tilt = view.tilt + if up == 0 { rng.between(-height, height) } else { up * height }
  size = rng.below(width)
  nearest = 6000.partition_point(gap => {
    not can_save(edit driver, [square(pan + right * gap, tilt + up * gap, size)], view)
  })

  gap = nearest + [0, rng.below(10), rng.below(width / 8), rng.below(width)][rng.below(4)]
  area = square(pan + right * gap, tilt + up * gap, size)
  if can_save(edit driver, [area], view) { area } else { none }
}

fn square(pan: Int, tilt: Int, size: Int) -> Area {
  Area { left: pan - size, right: pan + size, bottom: tilt - size, top: tilt + size }
}

// Steers from rest a few times, and saves each view that the camera rests at.
fn expect_savable_views(seed: Int) {
  var rng = random.new(seed)
  (lag, baud) = [(30ms, 9600), (30ms, 9600), (250ms, 9600), (30ms, 1200)][rng.below(4)]
  setup = camera_with(lag, baud, seed)
  var start = draw_view(edit rng, Aim.all[rng.below(3)])
  if rng.chance(0.5) { start.zoom = rng.below(16385) }
  var studio = ready_at(start, setup, setup.speeds), judge = Driver.new(sample_model)
  areas = List.filled_by(rng.between(1, 3), _ => draw_neighbor(edit rng, edit judge, start))
  studio.driver.set_private_areas(areas.filter_map(area => area))
  for _ in 0..3 {
    for _ in 0..=rng.below(3) {
      push = (draw_percent(edit rng), draw_percent(edit rng), draw_percent(edit rng))
      studio.hold(push, tick * rng.below(1 << rng.between(5, 11)))
    }

    studio.let_go()
    view = studio.reported()
    is_at_end_stop = not can_save(edit judge, [], view)
    if is_at_end_stop { return }
    expect studio.driver.save("framed", view) succeeds
  }

  studio.driver.move_to(start)
  studio.finish()
  expect studio.driver.recall("framed") succeeds
}

test "wherever steering rests can be saved and recalled, if that's so of where it began" {
  set_time_limit(120s)
  for seed in 0..400 { expect_savable_views(seed) }
}

// These were found in longer runs. The camera passes a corner, or crosses a step in its shape.
test "wherever steering rests can be saved, even if where it began could only just be" {
  expect_savable_views(each(2940, 28233, 29648, 38539, 39389))
}

test "from the nearest view that can be saved, the camera can be steered straight away" {
  (right, up) = each((1, 0), (-1, 0), (0, 1), (0, -1))
  start = at(0, each(-1550, 0, 1550), each(0, 4000, 16384))
  var studio = ready_at(start), free = ready_at(start)
  gap = 9000.partition_point(gap => {
    not can_save(edit studio.driver, [square(-right * gap, start.tilt - up * gap, 500)], start)
  })

  studio.driver.set_private_areas([square(-right * gap, start.tilt - up * gap, 500)])
  studio.hold((right * 50, up * 50, 0), 2s)
  free.hold((right * 50, up * 50, 0), 2s)
  expect studio.footage == free.footage
}
