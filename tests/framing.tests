// A view is framed by steering up to a private area, and is then saved.

import ../gentlecam { Area, View }
import ./sluggish { camera_with }
import ./studio { Studio, at, ready_at }

// Lets go of the stick, and returns the view that the driver gives once the camera is at rest.
fn let_go(edit studio: Studio) -> View {
  studio.driver.steer(0, 0, 0)
  studio.finish()
  studio.driver.view(studio.camera.now) else panic("no view")
}

fn steered_toward(area: Area, start: View, push: (Int, Int, Int), lag: Duration) -> Studio {
  setup = camera_with(lag, 9600, each(1..=100))
  var studio = ready_at(start, setup, setup.speeds)
  studio.driver.set_private_areas([area])
  studio.hold(push, 15s)
  studio
}

test "a view that's zoomed out toward an area on the left can be saved and recalled" {
  set_time_limit(120s)
  area = Area { left: -2500, right: -1500, bottom: -500, top: 500 }
  var studio = steered_toward(area, at(0, 0, 10000), (0, 0, -100), 30ms)
  view = let_go(edit studio)
  expect view.zoom < 5300
  expect studio.driver.save("framed", view) succeeds

  studio.driver.move_to(at(3000, 1000, 10000))
  studio.finish()
  studio.driver.recall("framed")
  studio.finish()
  expect studio.driver.outcome == :arrived
}

test "so can one with the area below, or one that a sluggish camera is turned to" {
  set_time_limit(120s)
  (area, zoom, push, lag) = each(
    (Area { left: -5000, right: 5000, bottom: -3000, top: -1000 }, 10000, (0, 0, -100), 30ms),
    (Area { left: -1500, right: -500, bottom: -1000, top: 3000 }, 15000, (-100, 30, 0), 250ms),
  )

  var studio = steered_toward(area, at(0, 0, zoom), push, lag)
  view = let_go(edit studio)
  expect studio.driver.save("framed", view) succeeds
}
