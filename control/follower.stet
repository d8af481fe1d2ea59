// Chooses the speed steps that keep the camera on a plan.
//
// A plan's speed usually falls between two steps. An axis keeps to one of them until it has drifted
// a little off the plan, and then takes the other. That drift is too small to see, and allowing it
// is what keeps the commands few.

import ../planning/geometry { Axis, View, max_zoom }
import ../planning/model { Model, Speeds, neighbors, speed_of }
import ../planning/plan { Plan, view_interval }
import ../planning/planner { Arrival }
import ./rig { Steps }
import ./tracker { fine }

// The steps are chosen this often.
const tick = 20ms

// A plan's views are whole counts, so its speed is taken over this long on each side of now.
const speed_window = 100ms

// The speed is adjusted to make up any error over this long.
const catch_up_time = 400ms

// The drift that's allowed: 1/400 of the picture's width, or about the same effect in zoom.
const drifts_per_picture = 400
const zoom_drift = 28

// A part of a plan in which an axis goes just one way, which is 1 or -1. It's never driven the
// other way, even to correct an error, because that would move the slack to the other side.
type Stroke {
  way: Int = 0,

  // The index of its last view.
  end: Size = 0,

  // The fine position at which the axis began it.
  began_at: Int = 0,
}

// A fine position for each axis.
pub type Positions = [Int; 3]

pub type Verdict = drive(Steps) | finished | off_course

pub type Follower {
  pub readonly plan: Plan,
  arrival: Arrival,

  // The clock starts at the first tick, since planning takes time too.
  started_at: Duration? = none,
  next_tick: Duration = 0s,
  strokes: [Stroke; 3] = [Stroke {}; 3],
  steps: Steps = [0; 3],
}

pub fn Follower.new(take plan: Plan, arrival: Arrival) -> Follower { Follower { plan, arrival } }

pub fn Follower.steer(
  edit self,
  model: Model,
  speeds: Speeds,
  positions: Positions,
  now: Duration,
) -> Verdict {
  if now < @next_tick { return :drive(@steps) }
  @next_tick = now + tick
  started_at = @started_at else now
  @started_at = started_at
  elapsed = now - started_at

  target = @plan.view_at(elapsed)
  if has_strayed(model, target, positions) { return :off_course }

  (before, after) = (@plan.view_at(elapsed - speed_window), @plan.view_at(elapsed + speed_window))
  for i, axis in Axis.all {
    edit stroke = @strokes[i]
    while stroke.end <= elapsed / view_interval and stroke.end < @plan.views.size - 1 {
      stroke = next_stroke(@plan.views, axis, stroke.end, positions[i])
    }

    way = stroke.way
    end = @plan.views[stroke.end].along(axis)
    @steps[i] = way * choose_step(speeds.along(axis), max(@steps[i] * way, 0), Progress {
      speed: (after.along(axis) - before.along(axis)) * way * fine / (speed_window * 2).micros(),
      behind: (target.along(axis) * fine - positions[i]) * way,
      left: (end * fine - positions[i]) * way,
      drift: allowed_drift(model, axis, target, (end - target.along(axis)) * way),
    })
  }

  if elapsed >= @plan.duration() and @steps == [0; 3] { :finished } else { :drive(@steps) }
}

fn next_stroke(views: [View], axis: Axis, from: Size, position: Int) -> Stroke {
  var way = 0, end = from
  while end < views.size - 1 {
    next_way = (views[end + 1].along(axis) - views[end].along(axis)).sign()
    if next_way * way < 0 { break }
    if way == 0 { way = next_way }
    end += 1
  }

  Stroke { way, end, began_at: position }
}

// The allowance shrinks toward the end of a stroke, so that each axis gets there on time.
fn allowed_drift(model: Model, axis: Axis, target: View, counts_left: Int) -> Int {
  usual = if axis == :zoom {
    zoom_drift * fine
  } else {
    2 * model.lens.half_width(target.zoom) * fine / drifts_per_picture
  }

  max(min(usual, counts_left * fine / 2), fine)
}

// One axis's state, measured along its stroke. The speed is the plan's, and the rest are fine
// distances.
data Progress { speed: Int, behind: Int, left: Int, drift: Int }

fn choose_step(speeds: [model.Speed], current: Size, progress: Progress) -> Size {
  Progress { speed, behind, left, drift } = progress
  (slower, faster) = neighbors(speeds, max(speed + behind / catch_up_time.micros(), 0))
  step = if behind.abs() > drift {
    if behind > 0 { faster } else { slower }
  } else if speed_of(speeds, current) >= speed_of(speeds, faster) {
    faster
  } else {
    slower
  }

  // Stop now if that lands nearer to the end than stopping at the next tick would.
  if left <= speed_of(speeds, step) * tick.micros() { 0 } else { step }
}

// An error in zoom moves the edges of the picture too, so it counts against the same leeway.
fn has_strayed(model: Model, target: View, positions: Positions) -> Bool {
  // A prediction can run a little past the lens's end stops.
  zoom = (positions[2] / fine).clamp(0, max_zoom)
  swell = (model.lens.half_width(zoom) - model.lens.half_width(target.zoom)).abs()
  shift = max((positions[0] / fine - target.pan).abs(), (positions[1] / fine - target.tilt).abs())
  shift + swell > model.leeway(target.zoom)
}

// Whether the camera came to rest at the goal, and took up the slack on the way if it had to.
pub fn Follower.has_arrived(self, model: Model, rest: View) -> Bool {
  positions = [rest.pan * fine, rest.tilt * fine, rest.zoom * fine]
  took_up_slack = 2.all_below(i => positions[i] - @strokes[i].began_at >= model.slack * fine)
  not has_strayed(model, @plan.goal(), positions) and (@arrival == :direct or took_up_slack)
}
