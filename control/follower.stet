// Chooses the speed steps that keep the camera on a plan.
//
// A plan's speed usually falls between two steps. An axis keeps to one of them until it has drifted
// a little off the plan, and then takes the other. That drift is too small to see, and allowing it
// is what keeps the commands few.

import ../planning/course { Course }
import ../planning/easing { Pace }
import ../planning/geometry { Area, Axis, View, Zoom, max_zoom }
import ../planning/model { Model, Speed, Speeds, neighbors, speed_of }
import ../planning/optics { margin_covers }
import ../planning/plan { Plan, view_interval }
import ./rig { Positions, Steps }
import ./tracker { fine }

// The steps are chosen this often.
const tick = 20ms

// A plan's views are whole counts, so its speed is taken over this long on each side of now.
const speed_window = 100ms

// The speed is adjusted to make up any error over this long.
const catch_up_time = 400ms

// The drift that's allowed: 1/300 of the picture's width, or about the same effect in zoom.
const drifts_per_picture = 300
const zoom_drift = 36 * fine

// The most that a sluggish camera's zoom trails its plan, to keep a last nudge.
const zoom_trail = 110 * fine

// Plans and readings are rounded to whole counts, and a smaller drift would chase that noise.
const least_drift = 2 * fine

// An axis with no slow step already trails by a long nudge, and keeping more back would take it off
// course. So room is only kept while it and the nudge come to this many times `most_kept_back`. For
// the head that's 8 counts, about half of the sample lens's tightest leeway. The sample camera gets
// all of its room, and a head whose slowest step is much over twice as fast gets none.
const nudge_allowance = 4

// The times that depend on how soon a camera can be given another step. The shares of its
// sluggishness were found with the simulator.
data Timing {
  // A step may stay in force for this long, while the next command waits for a slot.
  braking: Duration,

  // A step lasts for about twice this long.
  half_step: Duration,

  // An axis keeps its last nudge until its stroke has this long to go, so that the axes finish
  // together.
  nudge: Duration,

  // A last nudge runs on for about this much longer than a prompt camera's.
  overrun: Duration,

  // If the lens takes its turn in a slot, a step can stay in force for this much longer again.
  holdup: Duration,
}

fn Timing.new(sluggishness: Duration) -> Timing {
  Timing {
    braking: 120ms + sluggishness * 4 / 5,
    half_step: tick * 2 + sluggishness / 2,
    nudge: 240ms + sluggishness * 3,
    overrun: sluggishness / 3,
    holdup: sluggishness,
  }
}

// An axis that has yet to make its last nudge goes for as small an error as a prompt camera's
// would. It may then go a little far, but otherwise it would have finished long before the others.
fn Timing.eager(self) -> Timing { Timing { ..self, half_step: tick * 2, overrun: 0s } }

// How far the slowest step may go before it can be stopped, in fine counts.
fn Timing.nudge_distance(self, speeds: [Speed]) -> Int { slowest(speeds) * @braking.micros() }

fn slowest(speeds: [Speed]) -> Speed { speed_of(speeds, neighbors(speeds, 0).1) }

// A motor that sticks just short of its goal never strays, so a move only gets this much extra
// time.
const overtime = 3s

// An axis keeps back a last nudge, so that it finishes with the others. Once that's due, this holds
// where the axis was at the time.
type Nudge = kept_back | due(Int) | unneeded

// A part of a plan in which an axis goes just one way, which is 1 or -1. It's never driven the
// other way, even to correct an error, because that would move the slack to the other side. But
// earlier motion can leave an axis past a stroke's end, and then that whole stroke is made from the
// other side.
type Stroke {
  way: Int = 0,

  // The index of its last view.
  end: Size = 0,

  // The fine position at which the axis began it.
  began_at: Int = 0,
  nudge: Nudge = :kept_back,

  // Where a lens is if it hasn't moved at all. It then can't finish early, and an eager nudge could
  // take it off the view.
  unmoved_at: Int? = none,
}

fn Stroke.owes_nudge(self, position: Int) -> Bool {
  @nudge is :due(from) and (position - from) * @way <= fine and @unmoved_at != position
}

pub type Verdict = drive(Steps) | finished | off_course

// What a course is for.
pub type Purpose =
  // These two have no goal, and end wherever they come to rest. They keep the view where the camera
  // was resting, if only the stick has moved it since.
  | steering(View?)
  | ease_out(View?)
  | move
  // A recall keeps the pace that was asked for, so that a repeat of it can be recognized.
  | recall(Pace)
  // A recall stays if the camera is already there. All that's left is to see where it reports.
  | stay(Pace)

pub fn Purpose.has_goal(self) -> Bool { self is :move | :recall(_) | :stay(_) }

pub fn Purpose.steered_from(self) -> View? {
  if self is :steering(origin) | :ease_out(origin) { origin } else { none }
}

pub type Follower {
  pub readonly course: Course,
  pub readonly purpose: Purpose,

  // The clock starts at the first tick, since planning takes time too.
  pub readonly started_at: Duration? = none,
  next_tick: Duration = 0s,
  strokes: [Stroke; 3] = [Stroke {}; 3],
  steps: Steps = [0; 3],
  has_changed_course: Bool = false,
  pub readonly is_finished: Bool = false,
}
  claim if @purpose is :stay(_) { @is_finished }

pub fn Follower.new(take course: Course, purpose: Purpose) -> Follower {
  Follower { course, purpose, is_finished: purpose is :stay(_) }
}

pub fn Follower.is_recalling(self, goal: View, pace: Pace) -> Bool {
  (@purpose == :recall(pace) or @purpose == :stay(pace)) and @course.plan.goal() == goal
}

pub fn Follower.is_heading_for_goal(self) -> Bool { @purpose.has_goal() and not @is_finished }

pub fn Follower.elapsed(self, now: Duration) -> Duration { now - (@started_at else now) }

// Changes to a course that carries on from this moment. The motors are running, so the clock can't
// wait for the next tick.
pub fn Follower.change_course(edit self, take course: Course, purpose: Purpose, now: Duration) {
  if @started_at is not none { @started_at = now - course.head_start }
  @course = course
  @purpose = purpose
  @strokes = [Stroke {}; 3]
  @has_changed_course = true
  @is_finished = purpose is :stay(_)
}

// Call this at every step of the driver, with the positions at which a new command would find the
// motors.
pub fn Follower.advance(
  edit self,
  model: Model,
  speeds: Speeds,
  positions: Positions,
  now: Duration,
) -> Verdict {
  proved require model.lens == @course.plan.optics.lens and model.slack == @course.plan.slack

  claim never allocates
  claim identical(@course, old @course) and @purpose == old @purpose
  claim if @purpose is :stay(_) { result is :finished }

  // Each time that it chooses steps, the real picture is off every area that the move began clear
  // of, as long as the motors are at these positions.
  claim if result is :drive(_) and now >= old @next_tick {
    every area in @course.plan.areas {
      @course.plan.optics.is_near(model.slack, @course.plan.views[0], area)
        or is_unseen(@course.plan, positions, area)
    }
  }

  @started_at = @started_at else now
  if @is_finished { return :finished }
  if now < @next_tick { return :drive(@steps) }
  @next_tick = now + tick
  elapsed = @elapsed(now)
  if is_off_course(model, @course.plan, positions, elapsed) { return :off_course }

  timing = Timing.new(model.sluggishness(speeds))
  @update_strokes(timing, speeds, positions, elapsed)
  @choose_steps(model, timing, speeds, positions, elapsed)
  @is_finished = elapsed >= @course.plan.duration() and @steps == [0; 3]
  if @is_finished { :finished } else { :drive(@steps) }
}

fn is_off_course(model: Model, plan: Plan, positions: Positions, elapsed: Duration) -> Bool {
  proved require model.lens == plan.optics.lens and model.slack == plan.slack

  claim if not result {
    every area in plan.areas {
      plan.optics.is_near(model.slack, plan.views[0], area) or is_unseen(plan, positions, area)
    }
  }

  target = plan.view_at(elapsed)
  if has_strayed(model, target, positions) { return true }
  prove every area in plan.areas {
    if not plan.optics.is_near(model.slack, target, area) { is_unseen(plan, positions, area) }
  } by {
    unseen_unless_strayed(model, plan, target, positions, area)
  }

  elapsed > plan.duration() + overtime
}

// Whether the area is out of the picture, wherever the head is within its slack.
spec fn is_unseen(plan: Plan, positions: Positions, area: Area) -> Bool {
  // A prediction can run a little past an end stop, but the head can't.
  (pan, tilt) =
    ((positions[0] / fine).clamp(-32768, 32767), (positions[1] / fine).clamp(-32768, 32767))
  zoom = (positions[2] / fine).clamp(0, max_zoom)
  every head: View {
    if head.zoom == zoom and max((head.pan - pan).abs(), (head.tilt - tilt).abs()) <= plan.slack {
      not plan.optics.shows(head, area)
    }
  }
}

proof fn unseen_unless_strayed(
  model: Model,
  plan: Plan,
  target: View,
  positions: Positions,
  area: Area,
) {
  require model.lens == plan.optics.lens, not has_strayed(model, target, positions)
  require not plan.optics.is_near(plan.slack, target, area)

  claim is_unseen(plan, positions, area)

  (pan, tilt) =
    ((positions[0] / fine).clamp(-32768, 32767), (positions[1] / fine).clamp(-32768, 32767))
  zoom = (positions[2] / fine).clamp(0, max_zoom)
  prove every head: View {
    if head.zoom == zoom and max((head.pan - pan).abs(), (head.tilt - tilt).abs()) <= plan.slack {
      not plan.optics.shows(head, area)
    }
  } by {
    margin_covers(plan.optics, plan.slack, target, area, head, swell(model, target.zoom, zoom))
  }
}

// Brings each axis to the stroke that the plan is in, and notes when its last nudge is due.
fn Follower.update_strokes(
  edit self,
  timing: Timing,
  speeds: Speeds,
  positions: Positions,
  elapsed: Duration,
) {
  for i, axis in Axis.all {
    while @strokes[i].end <= elapsed / view_interval
        and @strokes[i].end < @course.plan.views.size - 1 {
      @strokes[i] = @next_stroke(axis, positions[i], timing.nudge_distance(speeds.along(axis)))
    }

    edit stroke = @strokes[i]
    if stroke.nudge == :kept_back and view_interval * stroke.end - elapsed <= timing.nudge {
      stroke.nudge = :due(positions[i])
    }
  }
}

// The plan's next stroke, fitted to what the course is for and how it began. Those are only looked
// at here, so that following a stroke is the same for any course.
fn Follower.next_stroke(self, axis: Axis, position: Int, nudge_distance: Int) -> Stroke {
  views = @course.plan.views[..]
  var stroke = planned_stroke(views, axis, @strokes[Int(axis)].end, position)

  // With no goal, trailing for a last nudge would only use up a tight zoom's leeway.
  if not @purpose.has_goal() { stroke.nudge = :unneeded }
  if @has_changed_course {
    // The axis may be past the stroke's end. But steering begins new strokes all the time, and
    // would hunt after an error that's less than a nudge.
    tolerance = if @purpose.has_goal() { 0 } else { nudge_distance }
    to_go = views[stroke.end].along(axis) * fine - position
    if to_go.abs() > tolerance { stroke.way = to_go.sign() }
  } else if axis == :zoom {
    stroke.unmoved_at = views[0].zoom * fine
  }

  stroke
}

fn planned_stroke(views: [View], axis: Axis, from: Size, position: Int) -> Stroke {
  var way = 0, end = from
  while end < views.size - 1 {
    next_way = (views[end + 1].along(axis) - views[end].along(axis)).sign()
    if next_way * way < 0 { break }
    if way == 0 { way = next_way }
    end += 1
  }

  Stroke { way, end, began_at: position }
}

fn Follower.choose_steps(
  edit self,
  model: Model,
  timing: Timing,
  speeds: Speeds,
  positions: Positions,
  elapsed: Duration,
) {
  pan = @progress(model, timing, :pan, positions[0], elapsed)
  tilt = @progress(model, timing, :tilt, positions[1], elapsed)
  zoom = @progress(model, timing, :zoom, positions[2], elapsed)
  @steps[2] = zoom.next_step(speeds.zoom, zoom.drift)

  // Pan and tilt share a command, so when one has to change, the other can change early for free.
  if pan.next_step(speeds.pan, pan.drift) != @steps[0]
      or tilt.next_step(speeds.tilt, tilt.drift) != @steps[1] {
    @steps[0] = pan.next_step(speeds.pan, pan.drift / 3)
    @steps[1] = tilt.next_step(speeds.tilt, tilt.drift / 3)
  }
}

// One axis's state, measured along its stroke. The speed is the plan's, and the distances are fine
// ones.
data Progress {
  timing: Timing,
  axis: Axis,
  way: Int,
  step: Size,
  speed: Int,
  behind: Int,
  left: Int,
  is_ending: Bool,
  drift: Int,

  // How far the axis can trail the plan without being taken for off course.
  longest_trail: Int,
}

fn Follower.progress(
  self,
  model: Model,
  timing: Timing,
  axis: Axis,
  position: Int,
  elapsed: Duration,
) -> Progress {
  stroke = @strokes[Int(axis)]
  Stroke { way, end, .. } = stroke
  view = @course.plan.view_at(elapsed)
  (target, last) = (view.along(axis) * fine, @course.plan.views[end].along(axis) * fine)
  covered = @course.plan.view_at(elapsed + speed_window).along(axis)
    - @course.plan.view_at(elapsed - speed_window).along(axis)
    + @course.covered_before_start(axis, speed_window - elapsed)
  drift = if axis == :zoom {
    zoom_drift
  } else {
    max(2 * model.lens.half_width(view.zoom) * fine / drifts_per_picture, least_drift)
  }

  Progress {
    timing: if stroke.owes_nudge(position) { timing.eager() } else { timing },
    axis,
    way,
    step: max(@steps[Int(axis)] * way, 0),
    speed: covered * way * fine / (speed_window * 2).micros(),
    behind: (target - position) * way,
    left: max((last - position) * way, 0),
    is_ending: stroke.nudge != :kept_back,
    longest_trail: longest_trail(model, axis, view.zoom),

    // The allowance shrinks toward the end of a stroke, so that each axis gets there on time.
    drift: min(drift, (last - target) * way / 2 + fine),
  }
}

// The head is off course once it trails by the whole leeway. It drifts as well as trails, so a
// sixth of that is left over, which is more than its drift at any of the sample lens's zooms.
fn longest_trail(model: Model, axis: Axis, zoom: Zoom) -> Int {
  if axis == :zoom { zoom_trail } else { model.lens.leeway(zoom) * fine * 5 / 6 }
}

fn Progress.next_step(self, speeds: [Speed], drift: Int) -> Int {
  (slower, faster) = neighbors(speeds, max(@speed + @behind / catch_up_time.micros(), 0))

  // Even the briefest use of a distant step goes a long way, so that waits for a larger error.
  step = if speed_of(speeds, @step) >= speed_of(speeds, faster) {
    if -@behind > max(drift, @swing(speeds, slower)) { slower } else { faster }
  } else {
    if @behind > max(drift, @swing(speeds, faster)) { faster } else { slower }
  }

  @way * @braked(speeds, step)
}

// How far this step parts from the plan in half of the time that it lasts.
fn Progress.swing(self, speeds: [Speed], step: Size) -> Int {
  (speed_of(speeds, step) - @speed).abs() * @timing.half_step.micros()
}

// Slows a step that could carry the axis past the end of its stroke, which it couldn't come back
// from.
fn Progress.braked(self, speeds: [Speed], step: Size) -> Size {
  // Nearly always the end is far off, and that's quick to see.
  braking_distance = speed_of(speeds, step) * @timing.braking.micros()
  holdup_distance = speed_of(speeds, step) * @timing.holdup.micros()
  if braking_distance + holdup_distance + @most_kept_back() <= @left { return step }

  room = if @is_ending { @left } else { max(@left - @kept_back(speeds), 0) }
  if braking_distance <= room { return step }
  (safe, next) = neighbors(speeds, room / @timing.braking.micros())
  if safe != 0 or not @is_ending { return safe }

  // Creep on at the slowest step, for as long as that lands nearer. Changing to it takes up a slot,
  // which delays the stop.
  ticks = if @step == next { 1 } else { 3 }
  if speed_of(speeds, next) * (tick * ticks + @timing.overrun).micros() < @left { next } else { 0 }
}

// Braking can use up all of its room, so the last nudge needs some of its own. The axis trails the
// plan by that much, so it's kept too small to see.
fn Progress.kept_back(self, speeds: [Speed]) -> Int {
  nudge = @timing.nudge_distance(speeds)

  // A step that's held up mustn't use up that room either, as far as the axis can afford to trail.
  for_holdup = (@longest_trail - nudge).clamp(0, slowest(speeds) * @timing.holdup.micros())
  (nudge_allowance * @most_kept_back() - nudge).clamp(0, min(nudge, @most_kept_back())) + for_holdup
}

fn Progress.most_kept_back(self) -> Int {
  if @axis == :zoom { zoom_drift } else { least_drift }
}

// An error in zoom moves the edges of the picture too, so it counts against the same leeway.
fn has_strayed(model: Model, target: View, positions: Positions) -> Bool {
  // A prediction can run a little past the lens's end stops.
  zoom = (positions[2] / fine).clamp(0, max_zoom)
  shift = max((positions[0] / fine - target.pan).abs(), (positions[1] / fine - target.tilt).abs())
  shift + swell(model, target.zoom, zoom) > model.lens.leeway(target.zoom)
}

fn swell(model: Model, planned: Zoom, zoom: Zoom) -> Size {
  max(
    (model.lens.half_width(zoom) - model.lens.half_width(planned)).abs(),
    (model.lens.half_height(zoom) - model.lens.half_height(planned)).abs(),
  )
}

// Whether the camera came to rest at the goal, and took up the slack on the way if it had to.
pub fn Follower.has_arrived(self, model: Model, rest: View) -> Bool {
  if @purpose is :stay(_) { return model.is_on(rest, @course.plan.goal()) }
  positions = [rest.pan * fine, rest.tilt * fine, rest.zoom * fine]
  took_up_slack = 2.all_below(i => positions[i] - @strokes[i].began_at >= model.slack * fine)
  not has_strayed(model, @course.plan.goal(), positions)
    and (@purpose is not :recall(_) or took_up_slack)
}
