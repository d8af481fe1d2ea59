// A driver that's wired to a simulated camera, with a record of what the camera really saw.

import ../gentlecam { Area, Axis, Driver, Optics, Pace, Speeds, View }
import ../simulator { Camera, Setup, sample_model, sample_speeds }
import ./picture { really_shows }

pub const tick = 4ms

const sample_optics =
  Optics.new(sample_model.lens, sample_model.travel, sample_model.counts_per_degree)

// The footage has a view for each tick, and `planned` has one for each tick that had a plan.
pub data Studio {
  driver: Driver,
  camera: Camera,
  footage: List<View> = [],
  planned: List<View> = [],
}

pub fn at(pan: Int, tilt: Int, zoom: Int) -> View { View { pan, tilt, zoom } }

// The driver has only just been started. It's given these speeds, whatever the camera's true ones
// are.
pub fn Studio.new(start: View, setup: Setup = Setup {}, speeds: Speeds? = sample_speeds) -> Studio {
  Studio { driver: Driver.new(setup.model, speeds), camera: Camera.new(start, setup) }
}

pub fn ready_at(start: View, setup: Setup = Setup {}, speeds: Speeds? = sample_speeds) -> Studio {
  var studio = Studio.new(start, setup, speeds)
  studio.finish()
  studio.footage.clear()
  studio
}

// Returns the bytes that the driver wrote.
pub fn Studio.step(edit self) -> ignorable List<u8> {
  received = @camera.advance(tick)
  @footage.push(@camera.view())
  sent = @deliver(received)
  if @driver.planned_view(@camera.now) is some(view) { @planned.push(view) }
  sent
}

// The driver's half of a step, for a test that tampers with the replies. It records nothing.
pub fn Studio.deliver(edit self, received: [u8]) -> ignorable List<u8> {
  frame = @driver.step(@camera.now, received) else return []
  @camera.write(frame.bytes())
  copy frame.bytes()
}

pub fn Studio.run(edit self, time: Duration) {
  for _ in 0..time / tick { @step() }
}

// Repeats a push every 48 ms. Unless it may be refused, a refusal fails the test.
pub fn Studio.hold(
  edit self,
  push: (Int, Int, Int),
  time: Duration,
  pace: Pace = Pace {},
  may_be_refused: Bool = false,
) {
  for i in 0..time / tick {
    if i % (48ms / tick) == 0 {
      @driver.steer(push.0, push.1, push.2, pace) catch e {
        if not may_be_refused { fail e }
      }
    }

    @step()
  }
}

// Centers the stick, and waits until the driver is ready.
pub fn Studio.let_go(edit self) {
  @driver.steer(0, 0, 0)
  @finish()
}

// Each request and each reply has this chance of being lost.
pub fn Studio.lose_messages(edit self, chance: F64) {
  @camera.request_loss = chance
  @camera.reply_loss = chance
}

// As if its remote control had taken the camera there, and the driver hadn't asked since.
pub fn Studio.move_by_remote(edit self, view: View) {
  now = @camera.now
  @camera = Camera.new(view)
  _ = @camera.advance(now)
}

pub fn Studio.finish(edit self) {
  deadline = @camera.now + 10m
  while @driver.status() != :ready {
    if @camera.now > deadline { panic("the driver never became ready") }
    @step()
  }

  expect not @camera.is_moving()
}

// Where the driver says that the camera is.
pub fn Studio.reported(self) -> View { @driver.view(@camera.now) else panic("no view") }

// When an axis last moved, from the start of the footage.
pub fn Studio.last_motion(self, axis: Axis) -> Duration {
  end = @camera.view().along(axis)
  tick * (@footage.find_last_where(view => view.along(axis) != end) else panic("it never moved"))
}

// How long before the last axis the first one stopped, leaving out any that never moved.
pub fn Studio.finishing_gap(self) -> Duration {
  ends = Axis.all
    .filter(axis => @footage.any(view => view.along(axis) != @footage[0].along(axis)))
    .map(axis => @last_motion(axis))
  (ends.max() else 0s) - (ends.min() else 0s)
}

pub fn Studio.has_filmed(self, area: Area) -> Bool { @has_filmed_any([area]) }

// The real picture is slow to work out, so it's looked at every 20 ms.
pub fn Studio.has_filmed_any(self, areas: [Area]) -> Bool {
  @footage.any(view => areas.any(area => sample_model.lens.shows(view, area)))
    or really_shows(sample_model, @footage.chunks(20ms / tick).map(views => views[0]), areas)
}

pub fn Studio.planned_view(self) -> View { @planned.last() else panic("nothing was planned") }

// The most by which an axis's planned motion in one tenth of a second differs from that in the
// next.
pub fn Studio.sharpest_change(self) -> Int {
  tenth = 100ms / tick
  var sharpest = 0
  for i in tenth * 2..@planned.size {
    (a, b, c) = (@planned[i - tenth * 2], @planned[i - tenth], @planned[i])
    for axis in Axis.all {
      sharpest = max(sharpest, (a.along(axis) - 2 * b.along(axis) + c.along(axis)).abs())
    }
  }

  sharpest
}

// Whether the planned picture ever went from outside an area's margin to inside it. On its way
// out, it can cross the margin's stepped edge more than once between two of a plan's views.
pub fn Studio.has_entered_margin(self) -> Bool {
  @driver.private_areas.any(area => {
    is_near = @planned.map(view => sample_optics.is_near(sample_model.slack, view, area))
    var outside_for = 0s
    for near in is_near {
      if near and outside_for >= 20ms { return true }
      outside_for = if near { 0s } else { outside_for + tick }
    }

    false
  })
}

// How long the camera takes to come to rest for good. It runs the driver until it's ready.
pub fn Studio.time_to_rest(edit self) -> Duration {
  from = @footage.size
  @finish()
  tick * (@footage[from..].find_last_where(view => view != @camera.view()) else 0)
}

// Whether the head's last motion on this axis was to the right or upward.
fn ended_rising(footage: [View], axis: Axis) -> Bool {
  end = footage[footage.size - 1].along(axis)
  footage.last_where(view => view.along(axis) != end) is some(view) and view.along(axis) < end
}

pub fn Studio.came_from_left_and_below(self) -> Bool {
  ended_rising(@footage, :pan) and ended_rising(@footage, :tilt)
}
