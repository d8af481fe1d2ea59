// What several files of tests expect of a plan, or of a camera.

import codec
import ../gentlecam { Axis, Plan, Speeds }
import ../simulator { Setup }
import ./drawing { recalling }
import ./studio { Studio }

// Each axis that moves at all is still moving 200 ms before the plan ends.
pub fn expect_axes_together(plan: Plan) {
  for axis in Axis.all {
    end = plan.goal().along(axis)
    if plan.views.any(view => view.along(axis) != end) {
      expect plan.view_at(plan.duration() - 200ms).along(axis) != end
    }
  }
}

// Expects the next two requests to be the stops, apart from cancels that free a slot for them.
pub fn expect_stops_first(sent: [List<u8>]) {
  requests = sent.map(bytes => codec.hex(bytes)).filter(hex => hex is not "" | "8121ff" | "8122ff")
  expect requests.first_items(2).sorted() == ["8101040700ff", "8101060101010303ff"]
}

// Runs a calibration to its end.
pub fn expect_calibration_keeps_off(edit studio: Studio) {
  studio.finish()
  expect studio.driver.outcome is some(:calibrated | :no_room)
  expect not studio.has_filmed_any(studio.driver.private_areas)
}

// Tries each seed from 0 up to this many.
pub fn expect_99_of_100(seeds: Size, goes_well: fn(Int) -> Bool) {
  var misses = 0
  for seed in 0..seeds {
    if not goes_well(seed) { misses += 1 }
  }

  expect misses <= seeds / 100
}

// No drawn recall films an area, and 99 of 100 arrive. Those come from the left and below, with
// their axes together.
pub fn expect_drawn_recalls_arrive(setup: Setup, speeds: Speeds) {
  expect_99_of_100(200, seed => {
    (started, _) = recalling(Setup { ..setup, seed }, speeds) else panic("no route")
    var studio = started
    studio.finish()
    expect not studio.has_filmed_any(studio.driver.private_areas)
    if studio.driver.outcome != :arrived { return false }
    expect studio.came_from_left_and_below()
    expect studio.finishing_gap() <= 1.2s
    true
  })
}
