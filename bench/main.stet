// Times the planner in halls with more and more private areas, and the driver as it follows the
// plans and is steered by hand.

import gentlecam { Area, Driver, Obstacle, View }
import random
import ../simulator { Camera, sample_model, sample_speeds }

const home = View { pan: -16500, tilt: 0, zoom: 16384 }
const wall = Area { left: -16000, right: -15900, bottom: -4000, top: 10000 }
const moves = 30
const pushes_per_minute = 1200

fn random_area(edit rng: random.Rng) -> Area {
  (left, bottom) = (rng.between(-15000, 16000), rng.between(-3000, 8000))
  Area { left, right: left + rng.below(1000), bottom, top: bottom + rng.below(1000) }
}

// Returns the number of steps.
fn run_until_ready(edit driver: Driver, edit camera: Camera) -> ignorable Int {
  var steps = 0
  while driver.status() != :ready {
    received = camera.advance(2ms)
    if driver.step(camera.now, received) is some(frame) { camera.write(frame.bytes()) }
    steps += 1
  }

  steps
}

fn time_hall(area_count: Size) {
  var rng = random.new(1)
  var camera = Camera.new(home)
  var driver = Driver.new(sample_model, sample_speeds)
  areas = List.filled_by(area_count, _ => random_area(edit rng))
  driver.set_private_areas(areas)
  run_until_ready(edit driver, edit camera)

  // The wall goes up at the end, and mustn't be in the last picture.
  var walled = Driver.new(sample_model)
  walled.set_private_areas(areas + [wall])

  var planning = List<Duration>(), stepping = 0s, steps = 0, arrivals = 0
  while planning.size < moves {
    view = View {
      pan: rng.between(-16000, 16000),
      tilt: rng.between(-2000, 8000),
      zoom: rng.below(16385),
    }

    walled.save("next", view) catch _ { continue }
    driver.save("next", view)
    start = Clock.monotonic()
    driver.recall("next")
    planned = Clock.monotonic()
    steps += run_until_ready(edit driver, edit camera)
    stepping += Clock.monotonic() - planned
    planning.push(planned - start)
    if driver.outcome == :arrived { arrivals += 1 }
  }

  planning.sort()
  Console.print(
    "{area_count} areas: {arrivals} of {moves} moves arrived, in {camera.now.seconds()} simulated seconds"
  )
  Console.print("  a plan takes {planning[moves / 2]}, and at most {planning[moves - 1]}")
  Console.print("  a step takes {stepping.micros() * 1000 / steps} ns, with the simulator's")

  // The search is longest when it has to try everything.
  driver.set_private_areas(areas + [wall])
  start = Clock.monotonic()
  _ = driver.move_to(home) catch Obstacle.no_route {
    Console.print("  finding that there's no route takes {Clock.monotonic() - start}")
  }
}

// Steers for an hour, and breaks off for a move once a minute.
fn time_steering(area_count: Size) {
  var rng = random.new(1)
  var camera = Camera.new(home)
  var driver = Driver.new(sample_model, sample_speeds)
  driver.set_private_areas(List.filled_by(area_count, _ => random_area(edit rng)))
  run_until_ready(edit driver, edit camera)

  var minutes = List<Duration>(), changes = List<Duration>(), push = [0; 3]
  for _ in 0..60 {
    start = Clock.monotonic()
    for i in 0..pushes_per_minute {
      if i % 100 == 0 {
        push = [rng.between(-70, 100), rng.between(-100, 100), rng.between(-100, 70)]
      }

      driver.steer(push[0], push[1], push[2])
      for _ in 0..1m / pushes_per_minute / 2ms {
        received = camera.advance(2ms)
        if driver.step(camera.now, received) is some(frame) { camera.write(frame.bytes()) }
      }
    }

    steered = Clock.monotonic()
    driver.move_to(home)
    changes.push(Clock.monotonic() - steered)
    minutes.push(steered - start)
    driver.steer(0, 0, 0)
  }

  changes.sort()
  (first, last) = (minutes[0] / pushes_per_minute, minutes[59] / pushes_per_minute)
  Console.print("  a push takes {first} at first, and {last} after an hour")
  Console.print("  a change of course takes {changes[30]}, and at most {changes[59]}")
}

fn main() {
  for area_count in [5, 50, 200] {
    time_hall(area_count)
    time_steering(area_count)
  }
}
