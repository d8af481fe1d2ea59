import random
import ../gentlecam { Area, Axis, Lens, Line, Model, Problem, Speed, Speeds, View }
import ../simulator { Setup, sample_model, sample_speeds }
import ./checks { expect_calibration_keeps_off }
import ./drawing { random_setup, random_view }
import ./picture { picture_at, really_shows }
import ./scenes { scaled }
import ./studio { Studio, at, ready_at, tick }

fn calibrating(start: View, setup: Setup = Setup {}, areas: [Area] = []) -> Studio {
  var studio = ready_at(start, setup, speeds: none)
  expect studio.driver.move_to(start) fails Problem.not_calibrated
  studio.driver.set_private_areas(areas)
  studio.driver.calibrate()
  studio
}

// Expects each measured speed to be within 1% and a count of the truth.
fn measure(edit studio: Studio, truth: Speeds) -> ignorable Speeds {
  studio.finish()
  expect studio.driver.outcome == :calibrated
  found = studio.driver.speeds else panic("no speeds")
  for axis in Axis.all {
    for i, speed in found.along(axis) {
      expect (speed - truth.along(axis)[i]).abs() <= 1 + truth.along(axis)[i] / 100
    }
  }

  expect (found.lag - truth.lag).abs() <= 3ms
  found
}

test "every step is measured, even from an end stop" {
  var studio = calibrating(each(at(0, 0, 0), at(17000, -3000, 16384)))
  found = measure(edit studio, sample_speeds)
  expect Axis.all.map(axis => found.along(axis).size) == [24, 20, 8]
}

test "a run in which a message was lost is done again" {
  var studio = calibrating(at(0, 0, 0), Setup { seed: each(0..4) })
  studio.lose_messages(0.02)
  measure(edit studio, sample_speeds)
}

const side_walls = [
  Area { left: -9000, right: -2500, bottom: -4000, top: 10000 },
  Area { left: 2500, right: 9000, bottom: -4000, top: 10000 },
]

test "between two private areas, a calibration measures the steps that fit" {
  var studio = calibrating(at(0, 0, 9000), areas: side_walls)
  expect 10 < measure(edit studio, sample_speeds).pan.size < 24
  expect not studio.has_filmed_any(side_walls)
}

// Walls on all four sides of a view, each from about the margin to a long way off.
fn walls_around(edit rng: random.Rng, view: View) -> List<Area> {
  width = sample_model.lens.half_width(view.zoom)
  gaps = List.filled_by(4, _ => width / 9 + 26 + rng.below(16 << rng.below(10)))
  seen = picture_at(sample_model, view).bounds()
  all = Area { left: view.pan - 17900, right: view.pan + 17900, bottom: -30000, top: 30000 }
  [
    Area { ..all, left: seen.right + gaps[0] },
    Area { ..all, right: seen.left - gaps[1] },
    Area { ..all, bottom: seen.top + gaps[2] },
    Area { ..all, top: seen.bottom - gaps[3] },
  ]
}

test "a calibration keeps off private areas, however little room they leave" (seed: Int) {
  set_time_limit(120s)
  var rng = random.new(seed)
  start = random_view(edit rng)
  var studio = calibrating(start, Setup { seed }, walls_around(edit rng, start))
  expect_calibration_keeps_off(edit studio)
}

test "marking an area stops a calibration that didn't allow for it" {
  var studio = calibrating(at(0, 0, 0))
  studio.run(each(2s, 40s, 150s))
  while not studio.camera.is_moving() { studio.step() }
  studio.driver.set_private_areas([])
  expect studio.driver.status() == :calibrating

  area = each(
    Area { left: 0, right: 9, bottom: 0, top: 9 },
    Area { left: 0, right: 9, bottom: -9000, top: -8000 },
  )

  studio.driver.set_private_areas([area])
  studio.run(160ms)
  stopped_at = studio.camera.view()
  studio.run(5s)
  expect studio.camera.view() == stopped_at
  is_in_picture = really_shows(sample_model, [stopped_at], [area])
  expect studio.driver.outcome == if is_in_picture { :off_course } else { :stopped }
  expect studio.driver.speeds is none
}

test "a calibration doesn't move a camera that shows a private area" {
  var studio = calibrating(at(0, 0, 0), areas: [Area { left: 0, right: 9, bottom: 0, top: 9 }])
  studio.finish()
  expect studio.driver.outcome == :off_course and studio.footage.all(view => view == at(0, 0, 0))
}

test "a jammed or interrupted calibration gives no speeds" {
  is_jammed = each(true, false)
  var studio = calibrating(at(0, 0, 0))
  studio.camera.is_jammed = is_jammed
  studio.run(2s)
  if not is_jammed { studio.driver.stop() }
  studio.finish()
  expect studio.driver.outcome == if is_jammed { :off_course } else { :stopped }
  expect studio.driver.speeds is none
}

// It has few counts to a degree, and steps that repeat or are out of order.
const coarse = Setup {
  model: Model {
    lens: Lens.even(430, 240, 12.0),
    counts_per_degree: 14.4,
    travel: Area { left: -2400, right: 2400, bottom: -430, top: 1290 },
    slack: 3,
    pan_steps: 8,
    tilt_steps: 5,
    zoom_steps: 3,
  },
  speeds: Speeds {
    pan: [0, 16, 16, 45, 38, 110, 300, 700],
    tilt: [15, 40, 90, 200, 420],
    zoom: [500, 1500, 4000],
    lag: 50ms,
  },
}

const sluggish = Setup { speeds: Speeds { ..sample_speeds, lag: 100ms }, reply_delay: 250ms }
const slow_line = Setup { model: Model { ..sample_model, line: Line { baud: 2400 } } }
const laggy = Setup { speeds: Speeds { ..sample_speeds, lag: 250ms } }
const slowest_line = Setup { model: Model { ..sample_model, line: Line { baud: 1200 } } }

test "other cameras can be measured, and then driven by what was found" {
  setup = each(coarse, sluggish, slow_line, laggy, slowest_line)
  var studio = calibrating(at(0, 0, 0), setup)
  measure(edit studio, setup.speeds)
  for view in [at(-900, 100, 0), at(1200, -200, 9000), at(300, 400, 15000), at(-2000, 0, 3000)] {
    studio.driver.save("next", view)
    studio.driver.recall("next")
    studio.finish()
    expect studio.driver.outcome == :arrived
  }
}

test "measuring again can find more steps, and keeps the old ones if it's stopped" {
  few = Speeds { ..sample_speeds, zoom: [260] }
  var studio = ready_at(at(0, 0, 0), speeds: few)
  studio.driver.calibrate()
  studio.run(10s)
  studio.driver.stop()
  studio.finish()
  expect studio.driver.speeds == few
  studio.driver.move_to(at(1000, 0, 0))
  studio.finish()
  expect studio.driver.outcome == :arrived

  studio.driver.calibrate()
  expect measure(edit studio, sample_speeds).zoom.size == 8
}

test "the driver predicts nothing during a calibration, and does again once that's stopped" {
  var studio = ready_at(at(0, 0, 4000))
  studio.driver.calibrate()
  var running = 0s
  for _ in 0..10s / tick {
    studio.step()
    if not studio.camera.is_moving() { continue }
    running += tick
    expect studio.driver.view(studio.camera.now) is none
  }

  expect running > 1s
  studio.driver.stop()
  studio.finish()
  studio.driver.move_to(at(3000, 0, 4000))
  studio.run(1.5s)
  expect (studio.reported().pan - studio.camera.view().pan).abs() <= 15
  studio.finish()
  expect studio.driver.outcome == :arrived
}

fn jam(edit studio: Studio, time: Duration) {
  studio.camera.is_jammed = true
  studio.run(time)
  studio.camera.is_jammed = false
}

// Runs until the driver next sends this step for the pan.
fn await_pan_step(edit studio: Studio, step: u8) {
  while not studio.step().starts_with([0x81, 0x01, 0x06, 0x01, step]) {}
}

test "a jam during a probe doesn't send the next run into a private area" {
  var studio = calibrating(at(0, 0, 9000), areas: side_walls)
  await_pan_step(edit studio, 14)
  jam(edit studio, each(200ms, 1.2s))
  studio.finish()
  expect not studio.has_filmed_any(side_walls)
}

test "a jam during a run isn't taken for the step's speed" {
  var studio = calibrating(at(0, 0, 0))
  for _ in 0..each(2, 3) { await_pan_step(edit studio, 20) }
  jam(edit studio, 1.4s)
  measure(edit studio, sample_speeds)
}

test "no jam takes a calibration into a private area, or gives it a wrong speed" (seed: Int) {
  set_time_limit(120s)
  var rng = random.new(seed)
  start = random_view(edit rng)
  areas = walls_around(edit rng, start)
  var studio = calibrating(start, Setup { seed }, areas)
  studio.run(1ms * rng.below(120_000))
  jam(edit studio, 1ms * rng.below(250 << rng.below(8)))
  studio.finish()
  expect not studio.has_filmed_any(areas)

  found = studio.driver.speeds else return
  for axis in Axis.all {
    for i, speed in found.along(axis) {
      truth = sample_speeds.along(axis)[i]

      // Some cameras don't move at their first step, so a jam can pass for that.
      expect (speed - truth).abs() <= 20 + truth / 8 or (i == 0 and speed == 0)
    }
  }
}

test "a jam that lasts is reported, and the earlier speeds stay" {
  var studio = ready_at(at(0, 0, 0))
  studio.driver.calibrate()
  await_pan_step(edit studio, 10)
  jam(edit studio, 20s)
  studio.finish()
  expect studio.driver.outcome == :off_course and studio.driver.speeds == sample_speeds
}

test "a camera whose speed never repeats isn't measured forever" {
  var studio = calibrating(at(0, 0, 0)), rng = random.new(1)
  for _ in 0..2m / 100ms {
    studio.camera.is_jammed = rng.chance(0.5)
    studio.run(100ms)
  }

  expect studio.driver.outcome == :off_course
}

const tight_spot = [
  Area { left: -9000, right: -1000, bottom: -1000, top: 1000 },
  Area { left: 1000, right: 9000, bottom: -1000, top: 1000 },
]

// The driver has the sample speeds, whatever the camera's true ones are.
fn calibrated_in_tight_spot(truth: Speeds) -> Studio {
  var studio = ready_at(at(0, 0, 10000), Setup { speeds: truth })
  studio.driver.set_private_areas(tight_spot)
  studio.driver.calibrate()
  measure(edit studio, truth)
  expect not studio.has_filmed_any(tight_spot)
  studio
}

test "calibrating again in a tight spot keeps the steps that there's no room to try" {
  var studio = calibrated_in_tight_spot(sample_speeds)
  expect studio.driver.speeds?.pan.size == 24

  studio.driver.set_private_areas([])
  studio.driver.move_to(at(-6000, 0, 0))
  studio.finish()
  expect (studio.driver.move_to(at(6000, 0, 0)).duration() - 6.9s).abs() <= 100ms
  studio.finish()
  expect studio.driver.outcome == :arrived
}

test "a camera that has slowed keeps only the steps that were just measured" {
  Speeds { pan, tilt, zoom, lag, .. } = sample_speeds
  truth = Speeds { pan: scaled(pan, 70), tilt: scaled(tilt, 70), zoom: scaled(zoom, 70), lag }
  found = calibrated_in_tight_spot(truth).driver.speeds else panic("no speeds")
  expect 8 <= found.pan.size <= 12
}

// Now and then an axis has become much slower or faster.
fn draw_speeds(edit rng: random.Rng, earlier: [Speed]) -> List<Speed> {
  scaled(earlier, [100, 100, 100, 50, 80, 125][rng.below(6)])
}

test "calibrating again loses no step of an unchanged axis, and keeps no stale one" (seed: Int) {
  set_time_limit(120s)
  var rng = random.new(seed)
  truth = Speeds {
    ..sample_speeds,
    pan: draw_speeds(edit rng, sample_speeds.pan),
    tilt: draw_speeds(edit rng, sample_speeds.tilt),
    zoom: draw_speeds(edit rng, sample_speeds.zoom),
  }

  var studio = ready_at(random_view(edit rng), Setup { speeds: truth, seed })
  for _ in 0..2 {
    here = studio.reported()
    studio.driver.set_private_areas(walls_around(edit rng, here))
    studio.driver.calibrate()
    studio.finish()
    found = studio.driver.speeds else panic("no speeds")
    for axis in Axis.all {
      if truth.along(axis) == sample_speeds.along(axis) {
        expect found.along(axis).size == truth.along(axis).size
      }

      if studio.driver.outcome != :calibrated { continue }
      for i, speed in found.along(axis) {
        expect (speed - truth.along(axis)[i]).abs() <= 5 + truth.along(axis)[i] / 50
      }
    }
  }
}

// The driver has no speeds, and the area is just to the right of a close-up.
fn zooming_beside_area(setup: Setup, zoom: Int, left: Int) -> Studio {
  calibrating(at(0, 0, zoom), setup, [Area { left, right: 2000, bottom: -1000, top: 1000 }])
}

fn lens_with(zoom: List<Speed>, lag: Duration, seed: Int = 1) -> Setup {
  Setup {
    model: Model { ..sample_model, zoom_steps: zoom.size },
    speeds: Speeds { ..sample_speeds, zoom, lag },
    seed,
  }
}

test "a lens whose steps are far apart doesn't zoom out onto an area, even with a long lag" {
  set_time_limit(120s)
  var studio = zooming_beside_area(lens_with([500, 2000, 8000], 250ms, each(1..=100)), 16000, 260)
  expect_calibration_keeps_off(edit studio)
}

test "with the usual lag, a lens whose steps are far apart is measured beside an area" {
  set_time_limit(120s)
  var studio = zooming_beside_area(lens_with([500, 2000, 8000], 30ms, each(1..=100)), 16000, 260)
  expect_calibration_keeps_off(edit studio)
  expect studio.driver.outcome == :calibrated
}

test "a lens that's slow to act and to complete doesn't zoom out onto an area" {
  set_time_limit(120s)
  setup = Setup {
    model: Model { ..sample_model, line: Line { reply_limit: 800ms } },
    speeds: Speeds { ..sample_speeds, lag: 500ms },
    lens_hold: 200ms,
    seed: each(1..=100),
  }

  var studio = zooming_beside_area(setup, 14000, 305)
  expect_calibration_keeps_off(edit studio)
}

test "a lens that's too fast to be kept off an area ends as off course" {
  var studio = zooming_beside_area(lens_with([60000], 30ms), 16000, 260)
  studio.finish()
  expect studio.has_filmed_any(studio.driver.private_areas)
  expect studio.driver.outcome == :off_course and studio.driver.speeds is none
}

// Up to four steps, each of which is often all of `jump` times as fast as the one before. With a
// jump of 4, the first takes at least 16 s from end to end.
fn draw_steps(edit rng: random.Rng, axis: Axis, jump: Int) -> List<Speed> {
  (low, high) = sample_model.ends(axis)
  var speed = ((high - low) / 64) >> [0, 0, 2, 4][rng.below(4)]
  List.filled_by(rng.between(1, 4), _ => {
    speed =
      min(if rng.chance(0.6) { speed * jump } else { rng.between(speed, speed * jump) }, 65535)
    Speed(speed)
  })
}

// Any lag and line, between walls.
fn calibrating_any_camera(edit rng: random.Rng, jump: Int) -> Studio {
  var setup = random_setup(edit rng)
  [pan, tilt, zoom] = Axis.all.map(axis => draw_steps(edit rng, axis, jump)) else panic("3 axes")
  setup.speeds = Speeds { ..setup.speeds, pan, tilt, zoom }
  setup.model = Model {
    ..setup.model,
    pan_steps: pan.size,
    tilt_steps: tilt.size,
    zoom_steps: zoom.size,
  }

  // On a slow line, a completion can be kept waiting behind a position.
  if rng.chance(0.3) {
    setup.model.line = Line { baud: [300, 600, 1200][rng.below(3)], reply_limit: 1.5s }
  }

  start = random_view(edit rng)
  calibrating(start, setup, walls_around(edit rng, start))
}

test "no camera films an area, if each step is up to four times as fast as the last" (seed: Int) {
  set_time_limit(120s)
  var rng = random.new(seed)
  var studio = calibrating_any_camera(edit rng, 4)
  expect_calibration_keeps_off(edit studio)
}

type Ending = by_itself | stop | ease_out | new_areas

test "however a calibration ends, it's a fault if an area is left in the picture" (seed: Int) {
  set_time_limit(120s)
  ending = each(Ending.all)
  var rng = random.new(seed)
  var studio = calibrating_any_camera(edit rng, 40)
  areas = copy studio.driver.private_areas
  while studio.driver.status() == :calibrating
      and not areas.any(area => sample_model.lens.shows(studio.camera.view(), area)) {
    studio.step()
  }

  match ending {
    :by_itself => {}
    :stop => studio.driver.stop()
    :ease_out => studio.driver.ease_out()
    :new_areas => studio.driver.set_private_areas(areas.reversed())
  }

  studio.finish()
  if really_shows(sample_model, [studio.camera.view()], areas) {
    expect studio.driver.outcome == :off_course
  }
}

test "pressing Stop again and again doesn't hide an area that a calibration left in the picture" {
  var studio = zooming_beside_area(lens_with([60000], 30ms), 16000, 260)
  while not studio.camera.is_moving() { studio.step() }
  studio.run(60ms)
  interval = each(48ms, 500ms, 700ms)
  for i in 0..3s / tick {
    if i % (interval / tick) == 0 { studio.driver.stop() }
    studio.step()
    if studio.driver.outcome == :off_course { break }
  }

  expect studio.driver.outcome == :off_course
}

test "in the open, every step is measured, whatever the lag and the line" {
  set_time_limit(120s)
  zoom: List<Speed> = each([500, 2000, 8000], copy sample_speeds.zoom)
  var setup = lens_with(zoom, each(30ms, 500ms))
  setup.lens_hold = 200ms
  setup.model.line = Line { baud: each(1200, 9600), reply_limit: 800ms }
  var studio = calibrating(at(0, 0, 0), setup)
  studio.finish()
  found = studio.driver.speeds else panic("no speeds")
  expect Axis.all.map(axis => found.along(axis).size) == [24, 20, zoom.size]
}
