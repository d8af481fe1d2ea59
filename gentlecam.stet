// A driver that makes gentle moves with a pan, tilt and zoom camera.
//
// It does no input or output, and reads no clock. Call `step` every few milliseconds, with the time
// and the bytes that came from the camera, and write what it returns to the line.

pub module

import ./control/calibration { Calibration }
import ./control/follower { Follower, Purpose }
import ./control/rig { Rig }
import ./control/stick { Stick }
import ./line/link { Link }
import ./line/visca { Unit }
import ./planning/course { Course }
import ./planning/easing
import ./planning/geometry
import ./planning/model
import ./planning/optics
import ./planning/plan
import ./planning/planner { Arrival, Planner }
import ./planning/steering { Push }
import ./planning/takeover

pub type Extent = optics.Extent

pub type Patch = optics.Patch

pub type Margin = optics.Margin

pub type Optics = optics.Optics

pub type Angle = geometry.Angle
pub type Area = geometry.Area
pub type Axis = geometry.Axis
pub type CountsPerDegree = optics.CountsPerDegree
pub type Curve = geometry.Curve
pub type Frame = visca.Frame
pub type Lens = geometry.Lens
pub type Line = link.Line
pub type Model = model.Model
pub type Obstacle = planner.Obstacle
pub type Pace = easing.Pace
pub type PaceTime = easing.PaceTime
pub type Percent = steering.Percent
pub type Plan = plan.Plan
pub type Reach = geometry.Reach
pub type Slack = optics.Slack
pub type Speed = model.Speed
pub type Speeds = model.Speeds
pub type StepSpeeds = model.StepSpeeds
pub type View = geometry.View
pub type Zoom = geometry.Zoom

// The driver is settling until the camera has stopped and said where it is. It starts out that way.
pub type Status = settling | ready | calibrating | moving | steering

// The app should cut the stream on a fault, since the camera may then show anything.
pub table Outcome | is_fault: Bool | message: Str {
  arrived         | false          | "arrived"
  calibrated      | false          | "measured the camera's speeds"
  no_room         | false          | "there's no room here to measure the camera's speeds"
  stopped         | false          | "stopped on request"
  off_course      | true           | "stopped, because the camera didn't move as it was told"
  no_answer       | true           | "stopped, because the camera doesn't answer"
  refused         | true           | "stopped, because the camera refused a command"
  eased_to_rest   | false          | "eased to rest"
}

Outcome is Shown {
  fn text(self) -> Text { @message }
}

pub table Problem | message: Str {
  not_ready       | "the camera hasn't come to rest yet"
  not_calibrated  | "the camera's speeds haven't been measured"
  unknown_view    | "no view is saved under that name"
}

Problem is Shown {
  fn text(self) -> Text { @message }
}

type Job =
  | idle
  | calibrating(Calibration)
  // A calibration has ended and has its outcome, but the camera has yet to say where it rests.
  | checking_picture
  | moving(Follower)

fn Job.is_under_way(self) -> Bool { self is :calibrating(_) | :moving(_) }

// An untried step can be fast enough to reach an area, so the camera's reports are watched from the
// start of a calibration until it's at rest after it, however it ends.
fn Job.watches_picture(self) -> Bool { self is :calibrating(_) | :checking_picture }

// The earlier speeds may not cover every step that a calibration tries, so the rig does without
// them until it ends.
fn Job.usable(self, speeds: Speeds?) -> read Speeds? {
  from speeds

  if self is :calibrating(_) { none } else { speeds }
}

pub type Driver {
  planner: Planner,
  rig: Rig,
  job: Job = :idle,
  stick: Stick = Stick.new(),

  // The time of the latest step, which is when a request counts as made.
  now: Duration = 0s,
  pub readonly private_areas: List<Area> = [],
  pub readonly saved_views: Map<Text, View> = Map(),

  // Keep these, and pass them to `new` the next time, to do without calibrating.
  pub readonly speeds: Speeds?,

  // How the latest job ended, or a fault since then. It's none while a job is under way.
  pub readonly outcome: Outcome? = none,
}
  // The plan that's being followed was made for this camera, and for the areas that are marked now.
  claim if @job is :moving(following) {
    following.course.plan.areas == @private_areas
      and following.course.plan.optics == @planner.optics
      and following.course.plan.slack == @planner.model.slack
  }

  // A calibration only heads into room that's clear of the areas that are marked now.
  claim if @job is :calibrating(measuring) {
    measuring.keeps_off(@planner, @private_areas, @rig.wanted)
  }

  // It's watched until it has ended as a fault, or the camera is ready and shows no area.
  claim every pub method {
    if (old self).is_watching_picture() and not @is_watching_picture() {
      @has_fault() or (@status() == :ready and not @may_show_area())
    }
  }

  // With no job, every motor is meant to be at rest.
  claim if @has_no_job() { @rig.wanted == [0; 3] }

  // A recall's plan has a run-up. If the recall leaves the camera still instead, no motor is
  // wanted.
  claim if @job is :moving(following) and following.purpose is :recall(_) {
    has_run_up(following.course.plan, @planner.model.slack)
  }

  claim if @is_staying() { @rig.wanted == [0; 3] }

  // The stick is only in charge of motion that it began.
  claim if @stick.grip == :steering {
    @job is :moving(following) and following.purpose is :steering(_)
  }

  // No push is refused while the camera is following a plan.
  claim if @job is :moving(_) { @speeds is not none and @stick.grip != :waiting }

  // Whatever else is asked for, a stop stays owed until `step` returns it.
  claim every pub method except [step] {
    every unit: Unit {
      if (old self).owes_stop(unit) { @owes_stop(unit) }
    }
  }

  // A fault stays on show until the camera is ready again, and no request changes it.
  claim if @outcome is not none { @has_no_job() }
  claim every pub method {
    if (old self).has_fault() and (old self).status() != :ready { @has_fault() }
  }

  claim every pub method except [step] {
    if (old self).has_fault() and (old self).status() != :ready { @outcome == old @outcome }
  }

spec fn Driver.has_no_job(self) -> Bool { @job is :idle | :checking_picture }

spec fn Driver.is_watching_picture(self) -> Bool { @job is :calibrating(_) | :checking_picture }

spec fn Driver.has_fault(self) -> Bool { @outcome is some(:no_answer | :refused | :off_course) }

spec fn Driver.owes_stop(self, unit: Unit) -> Bool { @rig.link.owes_stop(unit) }

spec fn has_run_up(chosen: Plan, slack: Slack) -> Bool {
  planner.ends_rising(chosen.views, :pan, slack + 1)
    and planner.ends_rising(chosen.views, :tilt, slack + 1)
}

// A recall is leaving the camera still, and has yet to report its outcome.
spec fn Driver.is_staying(self) -> Bool {
  @job is :moving(following) and following.purpose is :stay(_)
}

spec fn Driver.is_recalling(self, view: View, pace: Pace) -> Bool {
  @job is :moving(following)
    and following.purpose is :recall(asked) | :stay(asked)
    and asked == pace
    and following.course.plan.goal() == view
}

// There's no job, nothing is waiting, and the head and the lens are each owed a stop.
spec fn Driver.owes_only_stops(self) -> Bool {
  @has_no_job() and every unit: Unit { @owes_stop(unit) and not @rig.link.is_waiting(unit) }
}

pub fn Driver.new(model: Model, speeds: Speeds? = none) -> Driver {
  Driver { planner: Planner.new(model), rig: Rig.new(model.line), speeds }
}

pub fn Driver.status(self) -> Status {
  match @job {
    :idle => if @resting_view() is none { :settling } else { :ready }
    :calibrating(_) => :calibrating
    :checking_picture => :settling
    :moving(_) if @stick.grip == :steering => :steering
    :moving(following) => if following.is_finished { :settling } else { :moving }
  }
}

// Starts measuring the camera's speeds, which moves it about for a few minutes. It keeps off
// private areas, and leaves out any fast steps that there's no room to try. Those keep their
// earlier speeds, unless their axis's other steps have changed. If it leaves an area in the picture
// all the same, it ends as off course.
pub fn Driver.calibrate(edit self) fails Problem {
  _ = @starting_view()
  @job = :calibrating(Calibration.new())
  @outcome = none
}

// Where the camera's motors are. Unless they're at rest, that's a prediction, which needs speeds.
pub fn Driver.view(self, now: Duration) -> View? {
  @resting_view() else @rig.predicted_view(@job.usable(@speeds), now)
}

fn Driver.resting_view(self) -> View? { @rig.resting_view(@job.usable(@speeds)) }

// Where the motion that's under way means the camera to be.
pub fn Driver.planned_view(self, now: Duration) -> View? {
  :moving(following) = @job else return none
  following.course.plan.view_at(following.elapsed(now))
}

// Replaces the private areas. If they've changed, that stops any job, since it didn't allow for
// them, and overrules a stick that's held.
pub fn Driver.set_private_areas(edit self, areas: [Area]) {
  claim @private_areas == areas
  claim if areas != old @private_areas {
    @has_overruled(old @stick) and ((old self).has_no_job() or @owes_only_stops())
  }

  if areas == @private_areas { return }
  @stick.note(:button)
  if @job.is_under_way() { @stop() }
  @private_areas = copy areas
}

// Saves a view, in place of any that has this name. It fails if the view couldn't be recalled.
pub fn Driver.save(edit self, name: Str, view: View) fails Obstacle {
  claim if succeeds { @saved_views.get(name) == view } else { identical(self, old self) }
  claim every other: Text {
    other == name or @saved_views.get(other) == (old @saved_views).get(other)
  }

  if @planner.obstacle_at(@private_areas, view, :with_run_up) is some(obstacle) { fail obstacle }
  @saved_views[name] = view
}

pub fn Driver.forget(edit self, name: Str) { @saved_views.retain((saved, _) => saved != name) }

// Starts a move to a saved view, which it approaches from the left and below. It takes over from
// any motion that's under way, unless that's a recall of the same view at the same pace. A camera
// that has already come to the view from that side is left still. Returns the plan.
pub fn Driver.recall(edit self, name: Str, pace: Pace = Pace {}) -> ignorable Plan
    fails Problem | Obstacle {
  claim if succeeds {
    @carries_on_from(old self, result) and (old @saved_views).get(name) == result.goal()
  }

  claim if fails { identical(self, old self) } else { @has_overruled(old @stick) }
  claim if succeeds { @is_following(result) and @is_recalling(result.goal(), pace) }

  // It makes a run-up, unless the camera is left still.
  claim if succeeds { @is_staying() or has_run_up(result, @planner.model.slack) }

  // That's only done for a camera that's at rest on the view, with its slack taken up.
  claim if @is_staying() and not (old self).is_staying() {
    succeeds
      and (old self).is_resting_at(result.views[0])
      and @planner.model.is_on(result.views[0], result.goal())
      and (old @rig).has_taken_up(@planner.model.slack, result.views[0])
      and result.duration() <= 1s
  }

  // A repeat is accepted, and changes nothing at all.
  claim if (old @saved_views).get(name) is some(view) and (old self).is_recalling(view, pace) {
    succeeds and identical(self, old self)
  }

  goal = @saved_views.get(name) else fail Problem.unknown_view
  if @job is :moving(following) and following.is_recalling(goal, pace) {
    return following.course.plan
  }

  course = @staying_course(goal, pace) else return @start_move(goal, pace, :with_run_up)
  planned = copy course.plan
  @follow(course, :stay(pace))
  planned
}

// Returns none unless the camera is ready, and is already where a recall would leave it. If it came
// from the right or above, it reports the same position, but its picture is off by the slack.
fn Driver.staying_course(self, goal: View, pace: Pace) -> Course? {
  if @job is not :idle { return none }
  rest = try @resting_view()
  if not @rig.has_taken_up(@planner.model.slack, rest) { return none }
  @planner.staying(@measured_speeds(), pace, @private_areas, rest, goal)
}

// Starts a move to any view, with no run-up. It takes over from any motion that's under way.
// Returns the plan.
pub fn Driver.move_to(edit self, goal: View, pace: Pace = Pace {}) -> ignorable Plan
    fails Problem | Obstacle {
  claim if succeeds { @carries_on_from(old self, result) and result.goal() == goal }

  claim if fails { identical(self, old self) } else { @has_overruled(old @stick) }
  claim if succeeds { @is_following(result) }

  @start_move(goal, pace, :direct)
}

// The camera has confirmed its stop, and has reported this view since.
spec fn Driver.is_resting_at(self, view: View) -> Bool { @job is :idle and @resting_view() == view }

// The plan begins where the camera was resting, or else the planned picture hasn't jumped.
spec fn Driver.carries_on_from(self, before: Driver, chosen: Plan) -> Bool {
  before.is_resting_at(chosen.views[0])
    or (before.job is :moving(_) and @planned_view(@now) == before.planned_view(@now))
}

spec fn Driver.has_overruled(self, before: Stick) -> Bool {
  before.grip == :released or @stick.grip == :overruled
}

spec fn Driver.is_following(self, chosen: Plan) -> Bool {
  @job is :moving(following) and identical(following.course.plan, chosen)
}

fn Driver.start_move(edit self, goal: View, pace: Pace, arrival: Arrival) -> Plan {
  chosen = if @job is :moving(following) {
    eased = following.course.eased_out(following.elapsed(@now))
    takeover.change_course(@planner, @measured_speeds(), pace, eased, goal, arrival)
  } else {
    start = @starting_view()
    @planner.plan(@measured_speeds(), pace, @private_areas, start, goal, arrival)
  }

  planned = copy chosen.plan
  @follow(chosen, if arrival == :with_run_up { :recall(pace) } else { :move })
  planned
}

// Passes on a joystick's push, as a percentage of each axis's top speed. Positive is right, up and
// in. A push lapses after half a second, so keep repeating it. If the stick was held as anything
// else took charge, pushes are ignored until it has been let go.
pub fn Driver.steer(edit self, pan: Percent, tilt: Percent, zoom: Percent, pace: Pace = Pace {})
    fails Problem | Obstacle {
  claim if fails { identical(self, Driver { ..old self, stick: @stick }) }

  // The driver always knows that the stick is held, and only letting go ends an overruling.
  claim (@stick.grip == :released) == ((pan, tilt, zoom) == (0, 0, 0))
  claim if old @stick.grip == :overruled { @stick.grip is :overruled | :released }
  claim if old @job is :moving(_) { @planned_view(@now) == (old self).planned_view(@now) }

  // A stick that's overruled, or that's centered and wasn't steering, has no effect on the camera.
  claim if old @stick.grip == :overruled
      or ((pan, tilt, zoom) == (0, 0, 0) and old @stick.grip != :steering) {
    identical(self, Driver { ..old self, stick: @stick })
  }

  push = Push { pan, tilt, zoom }
  if push == Push {} {
    if @stick.grip == :steering { @ease_out() }
    @stick.note(:letting_go)
    return
  }

  if @stick.grip == :overruled { return @stick.note(:push) }
  course = @steered_course(push, pace) catch e {
    @stick.note(:refused_push)
    fail e
  }

  @follow(course, :steering(@steering_origin()))
}

fn Driver.steered_course(self, push: Push, pace: Pace) -> Course {
  eased = if @job is :moving(following) {
    following.course.eased_out_in_step(following.elapsed(@now))
  } else {
    start = @starting_view()
    @planner.resting(@planner.limits(@measured_speeds(), pace), @private_areas, start)
  }

  limits = @planner.limits(@measured_speeds(), pace)
  steering.steer(@planner, limits, eased, push, @steering_origin())
}

fn Driver.steering_origin(self) -> View? {
  if @job is :moving(following) { following.purpose.steered_from() } else { @resting_view() }
}

// Every motion starts here, or takes over here from the one before.
fn Driver.follow(edit self, take course: Course, purpose: Purpose) {
  proved require course.is_for(@planner.optics, @planner.model.slack, @private_areas)
  proved require purpose is not :recall(_) or has_run_up(course.plan, @planner.model.slack)
  proved require purpose is not :stay(_) or @job is :idle
  proved require @speeds is not none

  @stick.note(if purpose is :steering(_) { :push } else { :button })
  if edit @job is :moving(following) {
    following.change_course(course, purpose, @now)
  } else {
    @job = :moving(Follower.new(course, purpose))
  }

  @outcome = none
}

fn Driver.measured_speeds(self) -> read Speeds { @speeds else fail Problem.not_calibrated }

fn Driver.starting_view(self) -> View {
  if @job is not :idle { fail Problem.not_ready }
  @resting_view() else fail Problem.not_ready
}

// Brings the camera gently to rest, along the path that it's on. It stops a calibration at once.
pub fn Driver.ease_out(edit self) {
  claim @has_overruled(old @stick)
  claim if (old self).has_no_job() { identical(self, Driver { ..old self, stick: @stick }) }
  claim if old @job is :calibrating(_) { @owes_only_stops() }
  claim if old @job is :moving(_) { @planned_view(@now) == (old self).planned_view(@now) }

  match @job {
    :calibrating(_) => @stop()
    :moving(following) if @stick.grip == :steering or following.is_heading_for_goal() => {
      eased = following.course.eased_out(following.elapsed(@now))
      @follow(eased, :ease_out(following.purpose.steered_from()))
    }
    // The camera is at rest, or is coming to rest already.
    :idle | :checking_picture | :moving(_) => @stick.note(:button)
  }
}

// Stops at once, with no easing. The stop goes ahead of every waiting command. If the outcome is a
// fault, it stays so until the camera is ready again.
pub fn Driver.stop(edit self) {
  claim @owes_only_stops() and @has_overruled(old @stick)

  @stick.note(:button)
  outcome = @outcome else :stopped
  @halt(if outcome.is_fault and @status() != :ready { outcome } else { :stopped })
}

fn Driver.halt(edit self, outcome: Outcome) {
  @rig.stop()
  @finish(outcome)
}

fn Driver.finish(edit self, outcome: Outcome) {
  proved require @rig.wanted == [0; 3]

  if @job.is_under_way() {
    @stick.note(if outcome.is_fault { :job_fails } else { :job_ends })
  }

  @job = if @job.watches_picture() { :checking_picture } else { :idle }
  @outcome = outcome
  if outcome == :off_course { @rig.doubt_approach(@now) }
}

// Takes the bytes that have come from the camera, and returns any to write to it at once. `now` is
// the time since any fixed moment in the past, and mustn't go backward.
pub fn Driver.step(edit self, now: Duration, received: [u8]) -> Frame? {
  // The bytes are those of the one request that the queue chose.
  claim Link.next.calls.size == 1
  claim last Link.next returned chosen
    and if chosen is some(request) {
      identical(result, visca.encode(request))
    } else {
      result is none
    }

  // While a stop is owed, they're a stop, or a cancel to free a slot. If there are none, that's
  // because the line or the camera can't take a stop yet.
  claim if (old self).owes_stop(:head) or (old self).owes_stop(:lens) {
    if result is some(frame) {
      visca.is_stop(frame) or visca.is_cancel(frame)
    } else {
      @rig.link.is_blocked(now)
    }
  }

  claim every unit: Unit {
    if (old self).owes_stop(unit) {
      @owes_stop(unit) or (result is some(frame) and visca.stops(frame, unit))
    }
  }

  // Once a job has ended, nothing moves the camera until the app starts another.
  claim if (old self).has_no_job() { @has_no_job() }
  claim if @has_no_job() and result is some(frame) { visca.moves_nothing(frame) }

  // Nor does a recall that leaves it still. That has only arrived if the camera reports the view.
  claim if (old self).is_staying() {
    (@is_staying() or @job is :idle)
      and (result is none or (result is some(frame) and visca.moves_nothing(frame)))
  }

  claim if old @job is :moving(following)
      and following.purpose is :stay(_)
      and @job is :idle
      and @outcome == :arrived {
    @resting_view() is some(rest) and @planner.model.is_on(rest, following.course.plan.goal())
  }

  // The camera isn't ready after a calibration until its picture has been checked, and that only
  // waits for it to report where it rests.
  claim if @is_watching_picture() {
    @status() != :ready and (@job is :calibrating(_) or @resting_view() is none)
  }

  @stick.wait(now - @now)
  @now = now
  match @rig.listen(@job.usable(@speeds), received, now) {
    some(:no_answer) => @halt(:no_answer)
    some(:refused) => @halt(:refused)
    none => @work(now)
  }

  @rig.speak(@job.usable(@speeds), now)
}

fn Driver.work(edit self, now: Duration) {
  // A move is only reported as arrived once the place where it came to rest has been checked.
  claim if not (old self).has_no_job() and @has_no_job() and @outcome == :arrived {
    Follower.has_arrived returned true
  }

  // A recall can be repeated for as long as it lasts.
  claim if @job is :moving(following) {
    old @job is :moving(before)
      and following.purpose == before.purpose
      and identical(following.course, before.course)
  }

  claim if (old self).has_no_job() { @has_no_job() }
  claim every unit: Unit {
    if (old self).owes_stop(unit) { @owes_stop(unit) }
  }

  match @job {
    :idle => {}
    :calibrating(_) | :checking_picture => @work_on_calibration(now)
    :moving(_) => @work_on_motion(now)
  }
}

fn Driver.work_on_calibration(edit self, now: Duration) {
  proved require @job.watches_picture()

  if @may_show_area() {
    @halt(:off_course)
    @job = :idle
    return
  }

  if edit @job is :calibrating(measuring) {
    match measuring.advance(edit @rig, @planner, @private_areas, now) {
      :pending => {}
      :no_room => @finish(:no_room)
      :implausible => @finish(:off_course)
      :measured(speeds) => {
        @speeds = if @speeds is some(earlier) {
          calibration.renewed(@planner.model, earlier, speeds)
        } else {
          speeds
        }

        @finish(:calibrated)
      }
    }
  }

  if @job is :checking_picture and @resting_view() is not none { @job = :idle }
}

// By the camera's latest report, and wherever the head is within its slack.
fn Driver.may_show_area(self) -> Bool {
  claim if not result and @rig.reported_view() is some(view) {
    every area in @private_areas { not @planner.optics.shows(view, area) }
  }

  view = @rig.reported_view() else return false
  picture = @planner.optics.cover(view, view, @planner.model.slack)
  prove every area in @private_areas {
    if not @planner.optics.meets(picture, area) { not @planner.optics.shows(view, area) }
  } by {
    optics.clear_within(@planner.optics, area, (view, view), @planner.model.slack, (view, view), 0)
  }

  @private_areas.any(area => @planner.optics.meets(picture, area))
}

fn Driver.work_on_motion(edit self, now: Duration) {
  :moving(following) = edit @job else panic("only a motion is followed")
  speeds = @speeds else panic("a move needs speeds to start")
  match following.advance(@planner.model, speeds, @rig.positions_ahead(now), now) {
    :drive(steps) => @rig.drive(steps)
    :off_course => @halt(:off_course)
    :finished => {
      @rig.drive([0; 3])

      // A move that turned no motor mustn't be judged by the report that it began from.
      @rig.doubt_readings_before(following.started_at else panic("it has finished"))
      rest = @rig.resting_view(speeds) else return
      success: Outcome = if following.purpose.has_goal() { :arrived } else { :eased_to_rest }
      @finish(if following.has_arrived(@planner.model, rest) { success } else { :off_course })
    }
  }
}
