import random
import ../gentlecam { Area, Axis, Pace, Speeds, View }
import ../simulator { Setup, sample_model, sample_speeds }
import ./checks { expect_stops_first }
import ./drawing { random_setup, random_view }
import ./scenes { pew, scaled }
import ./studio { Studio, at, ready_at, tick }

const goal = at(6000, 0, 6000)

// A camera that's on its way around the pew.
fn under_way(time: Duration) -> Studio {
  var studio = ready_at(at(-6000, 0, 2000))
  studio.driver.set_private_areas([pew])
  studio.driver.move_to(goal)
  studio.run(time)
  expect studio.driver.status() == :moving
  studio
}

type Ticks = Int where 0 <= it <= 2500

test "after a stop request, the next commands on the line are the stops" (ticks: Ticks) {
  var studio = under_way(tick * ticks)
  studio.driver.stop()
  expect_stops_first(List.filled_by(160ms / tick, _ => studio.step()))
  expect not studio.camera.is_moving()
  stopped_at = studio.camera.view()
  studio.run(3s)
  expect studio.camera.view() == stopped_at and studio.camera.overflows == 0
  expect studio.driver.outcome == :stopped

  // Wherever it stopped, it can go on from there.
  studio.driver.move_to(goal)
  studio.finish()
  expect studio.driver.outcome == :arrived and not studio.has_filmed(pew)
}

test "marking an area stops a move that didn't allow for it" {
  var studio = under_way(1s)
  studio.driver.set_private_areas([pew])
  expect studio.driver.status() == :moving
  studio.driver.set_private_areas([pew, Area { ..pew, left: 5000, right: 7000 }])
  studio.finish()
  expect studio.driver.outcome == :stopped
}

test "a camera that can't be heard is stopped all the same" (ticks: Ticks) {
  var studio = under_way(tick * ticks)
  studio.camera.reply_loss = 1.0
  studio.run(1.2s)
  expect studio.driver.status() == :settling
  expect not studio.camera.is_moving() and not studio.has_filmed(pew)

  // If the move was stopped as off course first, the clears that find the silence wait for that
  // stop.
  if studio.driver.outcome == :off_course { studio.run(500ms) }
  expect studio.driver.outcome == :no_answer and studio.driver.status() == :settling
  studio.camera.reply_loss = 0.0
  studio.finish()
}

test "a camera that can't be heard is stopped even if it's slow to act" {
  speeds = Speeds { ..sample_speeds, lag: 150ms }
  var studio = ready_at(at(-9000, 0, 2000), Setup { speeds }, speeds)
  studio.driver.set_private_areas([pew])
  studio.driver.move_to(at(-4000, 0, 2000))
  studio.run(1.5s)
  studio.camera.reply_loss = 1.0
  studio.run(10s)
  expect studio.driver.outcome == :no_answer
  expect not studio.camera.is_moving() and not studio.has_filmed(pew)
}

type ReplyFault = lost | late | damaged

test "any camera that hears a stop obeys it, whatever becomes of its replies" (seed: Int) {
  fault = each(ReplyFault.all)
  var rng = random.new(seed)
  setup = random_setup(edit rng)
  var studio = ready_at(random_view(edit rng), setup, setup.speeds)
  if rng.chance(0.2) { studio.driver.calibrate() } else { studio.driver.move_to(goal) }
  studio.run(1ms * rng.below(4000))

  // The stop may have to wait for a slot, be wiped out once by a clear, and then wait to be obeyed.
  stop_at = studio.camera.now + tick * rng.below(100)
  rest_by = stop_at + setup.model.line.reply_limit * 2 + 1s
  delay = if fault == :late { rng.below(1s / tick) } else { 0 }
  var in_transit = Deque<List<u8>>()
  while studio.camera.now < rest_by + 2s {
    if studio.camera.now == stop_at { studio.driver.stop() }
    in_transit.push_back(studio.camera.advance(tick))
    arrived = if in_transit.size > delay { in_transit.pop_front() else [] } else { [] }
    received: List<u8> = match fault {
      :lost => []
      :late => arrived
      :damaged =>
        arrived.map(byte => if rng.chance(0.3) { byte ^ u8(1 << rng.below(8)) } else { byte })
    }

    studio.deliver(received)
    expect studio.camera.now < rest_by or not studio.camera.is_moving()
  }
}

test "a camera whose positions or completions always come too late is reported" {
  setup = each(Setup { reply_delay: 1s }, Setup { lens_hold: 1s })
  var studio = Studio.new(goal, setup, speeds: none)
  studio.run(5s)
  expect studio.driver.outcome == :no_answer
}

test "a camera that creeps by stopping and starting isn't taken for a silent one" {
  speeds = Speeds { ..sample_speeds, lag: 300ms }
  var studio = ready_at(at(0, 0, 16384), Setup { speeds }, speeds)
  studio.driver.move_to(at(3000, 1000, 16384), Pace { crossing_time: 20s })
  studio.finish()
  expect studio.driver.outcome == :arrived
}

test "no camera that answers in time is reported as silent, at any pace" (seed: Int) {
  var rng = random.new(seed)
  setup = random_setup(edit rng)
  var studio = ready_at(random_view(edit rng), setup, setup.speeds)
  expect studio.driver.outcome is none

  pace = Pace { crossing_time: 1s * rng.between(1, 60), zoom_time: 1s * rng.between(1, 60) }
  studio.driver.move_to(random_view(edit rng), pace)
  studio.run(1ms * rng.below(60_000))
  expect studio.driver.outcome is none | some(:arrived | :off_course)

  studio.driver.stop()
  studio.finish()
  expect studio.driver.outcome == :stopped
}

test "a stop that's lost is sent again" {
  var studio = under_way(2s)
  studio.camera.request_loss = 1.0
  studio.driver.stop()
  studio.run(each(50ms, 200ms, 2s))
  expect studio.camera.is_moving()
  studio.camera.request_loss = 0.0
  studio.run(400ms)
  expect not studio.camera.is_moving()
}

test "a jammed camera is stopped" {
  var studio = under_way(2s)
  studio.camera.is_jammed = true
  studio.run(1s)
  expect studio.driver.outcome == :off_course and not studio.camera.is_moving()
}

test "a camera that jams in its run-up isn't driven forever, and hasn't arrived" {
  var studio = ready_at(at(0, 0, 0))
  studio.driver.save("hall", at(0, 0, 0))
  plan = studio.driver.recall("hall")
  studio.run(plan.duration() / 2)
  studio.camera.is_jammed = true

  // The run-up is too small to count as straying.
  studio.run(plan.duration() / 2 - 100ms)
  expect studio.driver.status() == :moving
  studio.run(4s)
  expect studio.driver.outcome == :off_course and not studio.camera.is_moving()
}

test "a move back to where the camera was hasn't arrived if the camera has left" {
  var studio = ready_at(at(0, 0, 0))
  studio.move_by_remote(at(4000, 0, 0))
  studio.driver.move_to(at(0, 0, 0))
  studio.finish()
  expect studio.driver.outcome == :off_course
}

// Most axes are within a count of this view's, and the others are anywhere.
fn view_about(edit rng: random.Rng, view: View) -> View {
  far = random_view(edit rng)
  positions = Axis.all.map(axis => if rng.chance(0.2) {
    far.along(axis)
  } else {
    view.along(axis) + rng.below(2)
  })

  at(positions[0], positions[1], min(positions[2], 16384))
}

test "a move has only arrived if the camera is really there" (seed: Int, is_recall: Bool) {
  var rng = random.new(seed)
  start = random_view(edit rng)
  var studio = ready_at(start)
  studio.run(1ms * rng.below(3000))
  studio.move_by_remote(view_about(edit rng, start))
  wanted = view_about(edit rng, start)
  studio.driver.save("next", wanted)
  if is_recall { studio.driver.recall("next") } else { studio.driver.move_to(wanted) }
  studio.finish()
  if studio.driver.outcome != :arrived { return }

  // The picture's edges are within the slack, and a few percent of its width.
  (seen, lens) = (studio.camera.view(), sample_model.lens)
  error = max((seen.pan - wanted.pan).abs(), (seen.tilt - wanted.tilt).abs())
    + (lens.half_width(seen.zoom) - lens.half_width(wanted.zoom)).abs()
  expect error <= sample_model.slack + lens.half_width(wanted.zoom) / 15
}

test "a refusal ends the move" {
  var studio = under_way(0s)
  studio.camera.is_in_standby = true
  studio.run(1s)
  expect studio.driver.outcome == :refused
}

test "readings make up for speeds that have drifted" (seed: Int) {
  percent = each(95, 105)
  Speeds { pan, tilt, zoom, lag, .. } = sample_speeds
  speeds = Speeds {
    pan: scaled(pan, percent),
    tilt: scaled(tilt, percent),
    zoom: scaled(zoom, percent),
    lag,
  }

  var rng = random.new(seed)
  var studio = ready_at(random_view(edit rng), Setup { seed, speeds })
  studio.driver.move_to(random_view(edit rng))
  studio.finish()
  expect studio.driver.outcome == :arrived
}

test "with one message in a hundred lost, nearly every move arrives, and none films the pew" {
  var arrivals = 0
  for seed in 0..40 {
    var studio = ready_at(at(-6000, 0, 2000), Setup { seed })
    studio.lose_messages(0.01)
    studio.driver.set_private_areas([pew])
    studio.driver.move_to(goal)
    studio.finish()
    expect not studio.has_filmed(pew)
    if studio.driver.outcome == :arrived { arrivals += 1 }
  }

  expect arrivals >= 38
}

// The protocol has no checksum, so a damaged reply can pass for another. The move may well be lost.
test "after any damage to the replies, the camera comes to rest and can move again" (seed: Int) {
  var rng = random.new(seed), studio = ready_at(at(0, 0, 0), Setup { seed })
  studio.driver.move_to(goal)
  for _ in 0..4s / tick {
    received = studio.camera.advance(tick)
      .map(byte => if rng.chance(0.03) { byte ^ u8(1 << rng.below(8)) } else { byte })
    studio.deliver(received)
    _ = studio.driver.view(studio.camera.now)
  }

  studio.run(3s)
  studio.finish()
  studio.driver.move_to(goal)
  studio.finish()
  expect studio.driver.outcome == :arrived
}

// Replaces the digits of position replies, and slips in replies that nothing asked for.
fn falsified(edit rng: random.Rng, received: [u8], chance: F64) -> List<u8> {
  var bytes =
    received.map(byte => if byte < 16 and rng.chance(chance) { u8(rng.below(16)) } else { byte })
  if rng.chance(chance / 50.0) {
    kinds: [u8; 7] = [0x41, 0x42, 0x50, 0x51, 0x52, 0x61, 0x62]
    digits = List.filled_by([0, 0, 1, 4, 8][rng.below(5)], _ => u8(rng.below(16)))
    bytes.extend(concat([[0x90, kinds[rng.below(kinds.size)]], digits, [0xff]]))
  }

  bytes
}

test "a camera that lies doesn't crash the driver, whatever the app is doing" (seed: Int) {
  set_time_limit(120s)
  var rng = random.new(seed), studio = ready_at(at(-6000, 0, 2000), Setup { seed })
  studio.driver.set_private_areas([pew])
  studio.driver.save("font", goal)
  for _ in 0..18 {
    match rng.below(6) {
      0 => studio.driver.stop()
      1 => studio.driver.calibrate() catch _ {}
      2 => _ = studio.driver.recall("font") catch _ {}
      3 => studio.driver.ease_out()
      4 => studio.driver.steer(rng.between(-100, 100), 50, rng.between(-100, 100)) catch _ {}
      else => _ = studio.driver.move_to(random_view(edit rng)) catch _ {}
    }

    chance = [0.0, 0.01, 0.2, 1.0][rng.below(4)]
    for _ in 0..rng.below(6s / tick) {
      studio.deliver(falsified(edit rng, studio.camera.advance(tick), chance))
      _ = studio.driver.view(studio.camera.now)
    }
  }

  // Once it tells the truth again, it can be stopped and found.
  studio.run(1s)
  studio.driver.stop()
  studio.finish()
  found = studio.reported()
  expect (found.pan - studio.camera.view().pan).abs() <= 8
}
