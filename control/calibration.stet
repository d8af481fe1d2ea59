// Measures the speed of every step, and the camera's lag.
//
// A speed comes from two readings at rest and the time between two commands, so late replies can't
// spoil it. Each step gets a brief probe first, which shows how long it can safely run. A run goes
// whichever way has more room, and uses half of that at most.

import ../planning/geometry { Axis, View }
import ../planning/model { Model, Speed, Speeds, max_lag }
import ../planning/plan
import ../planning/route { Terrain }
import ./rig { Rig }

const probe_time = 100ms
const shortest_run = 250ms
const longest_run = 1.5s

// The zoom goes first. It ends up near its middle, which leaves the head more room than a wide
// view.
const order = [Axis.zoom, :pan, :tilt]

// Until it's probed, we suppose that an axis's first step takes this many seconds from end to end.
const slowest_crossing = 50

pub type Finding = pending | measured(Speeds) | no_room | implausible

// A position that was read during a run.
type Sighting { at: Duration, position: Int }

type Run {
  from: Int,
  length: Duration,
  started_at: Duration? = none,
  sighting: Sighting? = none,

  // If a message was lost, we don't know how long the motor ran.
  is_spoiled: Bool = false,
}

pub type Calibration {
  axes_done: Size = 0,
  speeds: [List<Speed>; 3] = [[], [], []],
  lags: List<Duration> = [],

  // The rough speed of the step that's being measured, once it has been probed.
  probed: Speed? = none,
  run: Run? = none,
}

pub fn Calibration.new() -> Calibration { Calibration {} }

// Call this at every step of the driver, for as long as it returns `pending`.
pub fn Calibration.advance(
  edit self,
  edit rig: Rig,
  model: Model,
  terrain: Terrain,
  now: Duration,
) -> Finding {
  axis = order[@axes_done]
  if edit @run is some(run) { run.watch(edit rig, axis, now) }
  rest = rig.resting_view() else return :pending
  if @run.take() is some(run)
      and not run.is_spoiled
      and not @record(run, axis, rest.along(axis), rig.changed_at) {
    return :implausible
  }

  if @start_run(edit rig, model, terrain, rest) { return :pending }

  // The axis has run out of steps, or of room for faster ones.
  if @speeds[Int(axis)].is_empty() { return :no_room }
  if @speeds[Int(axis)].all(speed => speed == 0) { return :implausible }
  @axes_done += 1
  @probed = none
  if @axes_done < order.size { return :pending }
  if @lags.is_empty() { return :no_room }

  // Rounding can take a lag a little out of its range.
  lag = @lags.sorted()[@lags.size / 2].clamp(0s, max_lag)

  // allow(slow-guard): This runs once, on a few dozen speeds.
  :measured(Speeds { pan: @speeds[0], tilt: @speeds[1], zoom: @speeds[2], lag })
}

fn Calibration.start_run(
  edit self,
  edit rig: Rig,
  model: Model,
  terrain: Terrain,
  rest: View,
) -> Bool {
  axis = order[@axes_done]
  step = @speeds[Int(axis)].size + 1
  if step > model.steps(axis) { return false }

  (low, high) = model.ends(axis)
  (below, above) = (room_toward(terrain, rest, axis, low), room_toward(terrain, rest, axis, high))
  expected = @probed else @speeds[Int(axis)].max() else ((high - low) / slowest_crossing)
  length = min(1s * max(below, above) / (2 * max(expected, 1)), longest_run)
  if length < shortest_run { return false }

  var steps = [0; 3]
  steps[Int(axis)] = step * ((if above >= below { high } else { low }) - rest.along(axis)).sign()
  rig.drive(steps)
  @run = Run { from: rest.along(axis), length: if @probed is none { probe_time } else { length } }
  true
}

// How far an axis can go toward this end without coming near a private area.
fn room_toward(terrain: Terrain, from: View, axis: Axis, end: Int) -> Size {
  span = end - from.along(axis)
  span.abs().partition_point(covered => {
    to = moved(from, axis, span.sign() * (covered + 1))
    plan.is_clear(terrain.lens, terrain.areas, [from, to])
  })
}

fn moved(view: View, axis: Axis, distance: Int) -> View {
  match axis {
    :pan => View { ..view, pan: view.pan + distance }
    :tilt => View { ..view, tilt: view.tilt + distance }
    :zoom => View { ..view, zoom: view.zoom + distance }
  }
}

fn Run.watch(edit self, edit rig: Rig, axis: Axis, now: Duration) {
  if not rig.is_in_step() and not @is_spoiled {
    @is_spoiled = true
    rig.stop()
  }

  is_running = rig.sent[Int(axis)] != 0
  if is_running { @started_at = rig.changed_at }
  started_at = @started_at else return
  if now >= started_at + @length { rig.drive([0; 3]) }

  // The lag matters most for the head, so that's where it's measured.
  reading = rig.reading(:head) else return
  is_mid_run = reading.asked_at > started_at and (is_running or reading.asked_at < rig.changed_at)
  if is_mid_run and axis != :zoom and reading.position is :head(pan, tilt) {
    @sighting = Sighting { at: reading.asked_at, position: if axis == :pan { pan } else { tilt } }
  }
}

// Returns false if the readings give a speed that no camera has.
fn Calibration.record(edit self, run: Run, axis: Axis, to: Int, stopped_at: Duration) -> Bool {
  started_at = run.started_at else panic("a run that wasn't spoiled has started")
  time = stopped_at - started_at
  distance = (to - run.from).abs()
  speed = Speed.of((1s * distance + time / 2) / time) else return false
  if @probed.take() is none {
    @probed = speed
    return true
  }

  @speeds[Int(axis)].push(speed)

  // The lag is the part of the time before a sighting that the distance doesn't account for.
  if run.sighting is some(seen) and seen.position != run.from and distance > 0 {
    @lags.push(seen.at - started_at - time * (seen.position - run.from).abs() / distance)
  }

  true
}
