// A volunteer whose camera won't stop presses Stop again and again.

import random
import ../gentlecam { Area, Outcome }
import ./drawing { random_setup, random_view }
import ./scenes { camera_with }
import ./studio { Studio, at, ready_at, tick }

fn heading_for_area(lag: Duration = 30ms, baud: Int = 9600) -> Studio {
  setup = camera_with(lag, baud)
  var studio = ready_at(at(-5500, 0, 4000), setup, setup.speeds)
  studio.driver.set_private_areas([Area { left: 0, right: 2000, bottom: -2800, top: 300 }])
  studio.driver.move_to(at(-2500, 0, 4000))
  studio.run(1.5s)
  studio
}

// Returns the outcome at each tick, just after any press.
fn keep_pressing(edit studio: Studio, interval: Duration, time: Duration) -> List<Outcome?> {
  var outcomes = List<Outcome?>()
  for i in 0..time / tick {
    if i % (interval / tick) == 0 { studio.driver.stop() }
    outcomes.push(studio.driver.outcome)
    studio.step()
  }

  outcomes
}

fn expect_within_a_second(outcomes: [Outcome?], fault: Outcome) {
  from = outcomes.find_where(outcome => outcome != :stopped) else outcomes.size
  expect tick * from <= 1s
  expect outcomes[from..].all(outcome => outcome == fault)
}

test "a cut line is reported within a second, and until the camera is ready again" {
  var studio = heading_for_area()
  studio.lose_messages(1.0)
  outcomes = keep_pressing(edit studio, each(tick, 48ms, 500ms, 700ms, 2s), 10s)
  expect_within_a_second(outcomes, :no_answer)

  studio.lose_messages(0.0)
  studio.finish()
  expect studio.driver.outcome == :no_answer
  studio.driver.stop()
  expect studio.driver.outcome == :stopped
}

test "a camera in standby is reported within a second, however often Stop is pressed" {
  var studio = heading_for_area()
  studio.camera.is_in_standby = true
  expect_within_a_second(keep_pressing(edit studio, each(tick, 48ms, 700ms), 10s), :refused)
}

test "a sound camera is never reported as a fault, however often Stop is pressed" {
  (lag, baud) = each((30ms, 9600), (250ms, 9600), (30ms, 1200), (30ms, 300))
  var studio = heading_for_area(lag, baud)
  outcomes = keep_pressing(edit studio, each(tick, 48ms, 500ms), 20s)
  expect outcomes.all(outcome => outcome == :stopped)
}

table Trouble | outcome: Outcome {
  sound       | :stopped
  deaf        | :no_answer
  mute        | :no_answer
  cut         | :no_answer
  standby     | :refused
}

// A lost message comes first, so that the trouble may find the driver in the middle of a recovery.
test "however Stop is pressed, any camera's trouble is reported, and nothing else is" (seed: Int) {
  trouble = each(Trouble.all)
  var rng = random.new(seed)
  setup = random_setup(edit rng)
  var studio = ready_at(random_view(edit rng), setup, setup.speeds)
  match rng.below(4) {
    0 => {}
    1 => studio.driver.calibrate()
    2 => studio.driver.steer(100, 0, 50)
    else => _ = studio.driver.move_to(random_view(edit rng))
  }

  studio.run(tick * rng.below(100))
  interval = tick * (1 + rng.below(1 << rng.below(9)))
  if rng.chance(0.5) {
    studio.lose_messages(1.0)
    _ = keep_pressing(edit studio, interval, tick)
    studio.lose_messages(0.0)
    _ = keep_pressing(edit studio, interval, tick * rng.below(500))
  }

  studio.camera.request_loss = if trouble is :deaf | :cut { 1.0 } else { 0.0 }
  studio.camera.reply_loss = if trouble is :mute | :cut { 1.0 } else { 0.0 }
  studio.camera.is_in_standby = trouble == :standby
  outcomes = keep_pressing(edit studio, interval, 10s)

  // The camera may first complete what it had already accepted.
  limit = if trouble == :sound { 0s } else { setup.model.line.reply_limit * 4 + 500ms }
  expect outcomes[limit / tick..].all(outcome => outcome == trouble.outcome)
}

test "a camera that has stopped reporting its position is found out between presses" {
  var studio = heading_for_area()
  for i in 0..20s / tick {
    if i % (2s / tick) == 0 { studio.driver.stop() }
    received = studio.camera.advance(tick)
    sent = studio.driver.step(studio.camera.now, received) else continue
    if sent.bytes() is not [0x81, 0x09, ..] { studio.camera.write(sent.bytes()) }
  }

  expect studio.driver.outcome == :no_answer
}

test "presses that happen to cut each clear short aren't taken for a fault" {
  var studio = heading_for_area()
  interval = tick * each(110..130)
  studio.lose_messages(1.0)
  _ = keep_pressing(edit studio, interval, 20ms)
  studio.lose_messages(0.0)
  expect keep_pressing(edit studio, interval, 10s).all(outcome => outcome == :stopped)
}
