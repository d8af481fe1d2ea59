// A short service, filmed by the simulated camera. The family pew is private, and lies between the
// lectern and the font.

import gentlecam { Area, Driver, View }
import ../simulator { Camera, sample_model }

const hall = View { pan: -5500, tilt: 500, zoom: 0 }
const family_pew = Area { left: 0, right: 2000, bottom: -2800, top: 300 }

// This is the loop that every program needs. With a real camera, `advance` is a short read from the
// serial port, `write` writes to it, and `now` is the time since the program started.
fn run_until_ready(edit driver: Driver, edit camera: Camera) -> ignorable List<View> {
  var footage = List<View>()
  while driver.status() != :ready {
    received = camera.advance(2ms)
    if driver.step(camera.now, received) is some(frame) { camera.write(frame.bytes()) }
    footage.push(camera.view())
  }

  footage
}

fn main() {
  var camera = Camera.new(hall), driver = Driver.new(sample_model)
  driver.set_private_areas([family_pew])
  driver.save("Hall", hall)
  driver.save("Lectern", View { pan: -3000, tilt: -700, zoom: 6000 })
  driver.save("Font", View { pan: 5500, tilt: -1100, zoom: 4000 })
  driver.save("Choir", View { pan: 7000, tilt: 2200, zoom: 9000 })
  run_until_ready(edit driver, edit camera)

  driver.calibrate()
  run_until_ready(edit driver, edit camera)
  Console.print("After {camera.now.seconds()} s: {outcome(driver)}")

  driver.recall("Hall")
  run_until_ready(edit driver, edit camera)

  var footage = List<View>()
  for name in ["Lectern", "Font", "Choir"] {
    bytes_before = camera.bytes_written
    plan = driver.recall(name)
    footage.append(run_until_ready(edit driver, edit camera))
    Console.print(
      "{name}: {outcome(driver)} in {plan.duration()}, for {camera.bytes_written - bytes_before} bytes"
    )
  }

  _ = driver.move_to(View { pan: 1000, tilt: 0, zoom: 8000 }) catch e { Console.print("Pew: {e}") }
  draw_map(driver, footage)
}

fn outcome(driver: Driver) -> gentlecam.Outcome {
  driver.outcome else panic("a finished job has an outcome")
}

// Draws the path of the middle of the picture, with each saved view's initial.
fn draw_map(driver: Driver, footage: [View]) {
  for row in reverse -5..7 {
    var line = ""
    for column in -30..38 {
      cell = Area {
        left: column * 200,
        right: column * 200 + 199,
        bottom: row * 400,
        top: row * 400 + 399,
      }

      line.add(symbol(driver, footage, cell))
    }

    Console.print(line.trim_end())
  }
}

fn symbol(driver: Driver, footage: [View], cell: Area) -> Text {
  for name, view in driver.saved_views {
    if cell.has(view.pan, view.tilt) { return name.first_bytes(1) }
  }

  if footage.any(view => cell.has(view.pan, view.tilt)) { return "." }
  if family_pew.has(cell.left, cell.bottom) { "#" } else { " " }
}
