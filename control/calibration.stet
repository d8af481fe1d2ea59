// Measures the speed of every step, the camera's lag, and how long it takes to complete a command.
//
// A speed comes from two readings at rest and the time between two commands, so late replies can't
// spoil it. Each step gets two brief probes first, which show how long it can safely run. A run
// goes whichever way has more room, and uses half of that at most. A probe is only made if it would
// keep off private areas even at a much higher speed than the steps before it.
//
// A speed only counts once three trials in a row agree on it. One jam could slow two of them alike,
// but to reach a third it has to stop the middle one altogether.

import ../line/visca { Unit }
import ../planning/geometry { Area, Axis, View }
import ../planning/model { Model, Speed, Speeds, max_lag }
import ../planning/planner { Planner }
import ./rig { Rig, Steps }

const probe_time = 100ms
const shortest_run = 250ms
const longest_run = 1.5s
const probes = 2
const agreeing_trials = 3

// This leaves room to start again after a jam or a false reading, twice over.
const most_trials = 12

// In counts per second, this is what one count of rounding does to a probe.
const probe_error = 1s / probe_time

// The same, for a run.
const run_error = 1s / shortest_run

// The zoom goes first. It ends up near its middle, which leaves the head more room than a wide
// view.
const order = [Axis.zoom, :pan, :tilt]

// Until an axis has moved, we suppose that its step takes this many seconds from end to end.
const slowest_crossing = 50

// An untried step is taken to be at most this many times as fast as the fastest before it. The
// first that moves is taken to need at least this many seconds from end to end.
const greatest_jump = 4
const quickest_first_crossing = 16

// A run only ends at one of the driver's steps, which may come this much later.
const step_delay = 20ms

pub type Finding = pending | measured(Speeds) | no_room | implausible

// A position that was read during a run.
type Sighting { at: Duration, position: Int }

type Run {
  // Where the camera was at rest, and where the room that it's heading into ends.
  from: View,
  limit: View,
  length: Duration,
  started_at: Duration? = none,
  sighting: Sighting? = none,

  // If a message was lost, we don't know how long the motor ran.
  is_spoiled: Bool = false,
}

pub type Calibration {
  axes_done: Size = 0,
  speeds: [List<Speed>; 3] = [[], [], []],
  lags: List<Duration> = [],

  // How long each run's stop took to complete.
  head_completions: List<Duration> = [],
  lens_completions: List<Duration> = [],

  // What each probe and run has said so far of the step that's being measured.
  trials: List<Speed> = [],
  run: Run? = none,
}

pub fn Calibration.new() -> Calibration { Calibration {} }

fn Calibration.axis(self) -> Axis { order[@axes_done] }

// The motors are only driven during a run, and only into its room, which is clear of every area.
pub spec fn Calibration.keeps_off(self, planner: Planner, areas: [Area], wanted: Steps) -> Bool {
  run = @run else return wanted == [0; 3]
  (wanted == [0; 3] or run.is_driven_by(wanted))
    and every area in areas { planner.gives_berth(run.from, run.limit, area) }
}

spec fn Run.is_driven_by(self, steps: Steps) -> Bool {
  steps[0].sign() == (@limit.pan - @from.pan).sign()
    and steps[1].sign() == (@limit.tilt - @from.tilt).sign()
    and steps[2].sign() == (@limit.zoom - @from.zoom).sign()
}

spec fn Run.room(self) -> Int {
  (@limit.pan - @from.pan).abs()
    + (@limit.tilt - @from.tilt).abs()
    + (@limit.zoom - @from.zoom).abs()
}

spec fn Run.has_room_for(self, speed: Int) -> Bool {
  2 * speed * @length.micros() <= @room() * 1_000_000
}

// Call this at every step of the driver, for as long as it returns `pending`.
pub fn Calibration.advance(
  edit self,
  edit rig: Rig,
  planner: Planner,
  areas: [Area],
  now: Duration,
) -> Finding {
  proved require @keeps_off(planner, areas, rig.wanted)

  claim @keeps_off(planner, areas, rig.wanted)
  claim result is :pending or rig.wanted == [0; 3]
  claim every unit: Unit {
    if (old rig.link).owes_stop(unit) { rig.link.owes_stop(unit) }
  }

  axis = @axis()
  if edit @run is some(run) { run.watch(edit rig, axis, now) }
  rest = rig.resting_view(speeds: none) else return :pending
  if @run.take() is some(run) and not run.is_spoiled {
    if not @record(run, axis, rest.along(axis), rig.changed_at) { return :implausible }
    @record_completion(rig)
  }

  if @start_run(edit rig, planner, areas) { :pending } else { @finish_axis() }
}

fn Calibration.record_completion(edit self, rig: Rig) {
  time = (rig.still_since else panic("it's at rest")) - rig.changed_at
  if @axis() == :zoom { @lens_completions.push(time) } else { @head_completions.push(time) }
}

// The axis has run out of steps, or of room for faster ones.
fn Calibration.finish_axis(edit self) -> Finding {
  if @speeds[Int(@axis())].is_empty() { return :no_room }
  if @speeds[Int(@axis())].all(speed => speed == 0) { return :implausible }
  @axes_done += 1
  @trials.clear()
  if @axes_done < order.size { return :pending }
  if @lags.is_empty() { :no_room } else { :measured(@measured_speeds()) }
}

fn Calibration.measured_speeds(self) -> Speeds {
  // Rounding can take a lag a little out of its range.
  lag = median(@lags).clamp(0s, max_lag)

  // allow(slow-guard): This runs once, on a few dozen speeds.
  Speeds {
    pan: @speeds[0],
    tilt: @speeds[1],
    zoom: @speeds[2],
    lag,
    head_completion: median(@head_completions),
    lens_completion: median(@lens_completions),
  }
}

fn median(times: [Duration]) -> Duration { times.sorted()[times.size / 2] }

// Returns false if the axis has no step left, or no room for its next one.
fn Calibration.start_run(edit self, edit rig: Rig, planner: Planner, areas: [Area]) -> Bool {
  claim if result {
    @run is some(run)
      and (old rig).resting_view(speeds: none) == run.from
      and @keeps_off(planner, areas, rig.wanted)
  } else {
    identical(self, old self) and identical(rig, old rig)
  }

  // A run would use no more than half of its room, at any speed that its axis has shown.
  claim if result and @run is some(run) {
    (every speed in @speeds[Int(order[@axes_done])] { run.has_room_for(speed) })
      and every speed in @trials { run.has_room_for(speed) }
  }

  claim if result and @run is some(run) {
    run.has_room_for((old self).expected_speed(planner.model))
  }

  rest = rig.resting_view(speeds: none) else return false
  axis = @axis()
  step = @speeds[Int(axis)].size + 1
  if step > planner.model.steps(axis) { return false }

  limit = roomiest_limit(planner, areas, rest, axis)
  room = limit.along(axis) - rest.along(axis)
  length = @run_length(planner.model, room.abs()) else return false

  // The motor runs on until its stop gets through. The rest of the room usually covers that, but a
  // step that has yet to be probed may be much faster than the run was timed for.
  reach = rig.link.longest_in_force(length + step_delay) * @highest_speed(planner.model) / 1s
  if not planner.is_clear(areas, rest, rest.moved_by(axis, reach * room.sign())) { return false }

  var steps = [0; 3]
  steps[Int(axis)] = step * room.sign()
  rig.drive(steps)
  @run = Run { from: rest, limit, length }
  true
}

fn Calibration.is_probing(self) -> Bool { @trials.size < probes }

// How long the next run lasts. Returns none if half of the room is too little to measure the step,
// and then there's no point in probing it either.
fn Calibration.run_length(self, model: Model, room: Size) -> Duration? {
  full_length = min(1s * room / (2 * max(@expected_speed(model), 1)), longest_run)
  if full_length < shortest_run { none } else if @is_probing() { probe_time } else { full_length }
}

// The speed that a run is timed by. A step is taken to be at least as fast as any before it, since
// a jam can slow a probe. Timing by `highest_speed` would leave out steps that there's room to
// measure.
fn Calibration.expected_speed(self, model: Model) -> Size {
  (low, high) = model.ends(@axis())
  fastest = max(@speeds[Int(@axis())].max() else 0, @trials.max() else 0)
  if fastest > 0 { fastest } else { (high - low) / slowest_crossing }
}

// The speed at which a run still has to keep off private areas. Until its probes have shown how
// fast a step is, that's as fast as we allow an untried one to be.
fn Calibration.highest_speed(self, model: Model) -> Size {
  if not @is_probing() { return @expected_speed(model) }
  (low, high) = model.ends(@axis())
  known = @speeds[Int(@axis())].max() else 0
  untried = if known > 0 { greatest_jump * known } else { (high - low) / quickest_first_crossing }
  max(untried, @expected_speed(model))
}

// Where the room ends, on whichever side an axis has more of it.
fn roomiest_limit(planner: Planner, areas: [Area], rest: View, axis: Axis) -> View {
  (low, high) = planner.model.ends(axis)
  from = rest.along(axis)
  (below, above) =
    (farthest(planner, areas, rest, axis, low), farthest(planner, areas, rest, axis, high))
  if (above.along(axis) - from).abs() >= (below.along(axis) - from).abs() { above } else { below }
}

// How far an axis can go toward this end without coming near a private area.
fn farthest(planner: Planner, areas: [Area], from: View, axis: Axis, end: Int) -> View {
  claim every other: Axis { other == axis or result.along(other) == from.along(other) }
  claim result == from or every area in areas { planner.gives_berth(from, result, area) }

  span = end - from.along(axis)
  room = span.abs().partition_point(covered => {
    planner.is_clear(areas, from, from.moved_by(axis, span.sign() * (covered + 1)))
  })

  from.moved_by(axis, span.sign() * room)
}

fn Run.watch(edit self, edit rig: Rig, axis: Axis, now: Duration) {
  if not rig.is_in_step() and not @is_spoiled {
    @is_spoiled = true
    rig.stop()
  }

  is_running = rig.sent[Int(axis)] != 0
  if is_running { @started_at = rig.changed_at }
  started_at = @started_at else return
  if now >= started_at + @length { rig.end_run() }

  // The lag matters most for the head, so that's where it's measured.
  reading = rig.reading(:head) else return
  is_mid_run = reading.asked_at > started_at and (is_running or reading.asked_at < rig.changed_at)
  if is_mid_run and axis != :zoom and reading.position is :head(pan, tilt) {
    @sighting = Sighting { at: reading.asked_at, position: if axis == :pan { pan } else { tilt } }
  }
}

// Returns false if the readings give a speed that no camera has, show a lasting jam or never agree.
fn Calibration.record(edit self, run: Run, axis: Axis, to: Int, stopped_at: Duration) -> Bool {
  started_at = run.started_at else panic("a run that wasn't spoiled has started")
  time = stopped_at - started_at
  from = run.from.along(axis)
  distance = (to - from).abs()
  speed = Speed.of((1s * distance + time / 2) / time) else return false
  @trials.push(speed)
  if not agree(@trials) { return @trials.size < most_trials }

  // A camera may not move at its first step, but if it doesn't at a later one, it has jammed.
  if speed == 0 and not @speeds[Int(axis)].is_empty() { return false }
  @trials.clear()
  @speeds[Int(axis)].push(speed)

  // The lag is the part of the time before a sighting that the distance doesn't account for.
  if run.sighting is some(seen) and seen.position != from and distance > 0 {
    @lags.push(seen.at - started_at - time * (seen.position - from).abs() / distance)
  }

  true
}

// Whether the last few trials are within a tenth of each other, apart from rounding. One that
// didn't move only agrees with another that didn't.
fn agree(trials: [Speed]) -> Bool {
  latest = trials.last_items(agreeing_trials)
  latest.size == agreeing_trials
    and latest.all(a => latest.all(b => a - b <= a / 10 + probe_error and (a == 0) == (b == 0)))
}

// The measured speeds, and the earlier ones of any steps that there was no room to try.
pub fn renewed(model: Model, earlier: Speeds, measured: Speeds) -> Speeds {
  // allow(slow-guard): This runs once, on a few dozen speeds.
  Speeds {
    ..measured,
    pan: renewed_steps(earlier.pan.first_items(model.pan_steps), measured.pan),
    tilt: renewed_steps(earlier.tilt.first_items(model.tilt_steps), measured.tilt),
    zoom: renewed_steps(earlier.zoom.first_items(model.zoom_steps), measured.zoom),
  }
}

// If any step has changed its speed, then those that weren't tried may have too.
fn renewed_steps(earlier: [Speed], measured: [Speed]) -> List<Speed> {
  claim result.size >= measured.size and result[..measured.size] == measured

  // An axis loses no step if all that were tried are within a tenth of what they were.
  claim if measured.size < earlier.size
      and every i in 0..measured.size { 10 * (measured[i] - earlier[i]).abs() <= earlier[i] } {
    result == measured + earlier[measured.size..]
  }

  // It keeps none if one is further off than that and rounding.
  claim if measured.size >= earlier.size
      or any i in 0..measured.size { 10 * (measured[i] - earlier[i]).abs() > earlier[i] + 40 } {
    result == measured
  }

  has_untried = measured.size < earlier.size
  if has_untried
      and measured.size.all_below(
        i => (measured[i] - earlier[i]).abs() <= earlier[i] / 10 + run_error
      ) {
    measured + earlier[measured.size..]
  } else {
    copy measured
  }
}
