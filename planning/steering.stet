// Turns a joystick's push into a course, which holds the push until it lapses and then eases to
// rest.
//
// At every moment, the camera has room to brake: all the views between where it is and where it
// would stop are clear. An axis only follows the push as far as that stays true, and otherwise it
// brakes.

import ./course { Course }
import ./easing { Limits }
import ./geometry { Area, Axis, View, Zoom }
import ./margins { clearance, head_error, keeps_away, run_up_length, steering_margin }
import ./plan { view_interval }
import ./planner { Planner }
import ./sample { Sample, Vector }

pub const push_lifetime = 500ms

// An axis brakes this much harder than it follows a push. So does a move, in the middle of its
// ramp, which leaves room to take over from one that's slowing for an end stop.
const braking_briskness = 1.25

// The parts of the way from braking to following the push that an axis tries.
const compromises = [1.0, 0.5, 0.25, 0.125]

// Steering allows for the lens coming to rest this far from its plan.
const lens_error = 128

pub type Percent = Int where -100 <= it <= 100
pub data Push { pan: Percent = 0, tilt: Percent = 0, zoom: Percent = 0 }

// Takes over from other motion, given how that would ease out. It follows the ease-out for as long
// as the camera is too fast for these limits, or has no room to brake but along its path. `origin`
// is where the steering set out from, if that was at rest.
pub fn steer(
  planner: Planner,
  limits: Limits,
  eased: Course,
  push: Push,
  origin: View? = none,
) -> Course {
  claim result.carries_on(eased, eased.head_start)

  helm = Helm { planner, limits, areas: eased.plan.areas, origin }
  lead_in = eased.lead_in()
  at = lead_in.find_where(sample => limits.allows(sample) and helm.has_room(sample, sample))
    else lead_in.size - 1

  // On the way out of a margin, a step in the picture's shape can take it back in, which no plan
  // may do. A briefer push then goes as far as it can.
  var time = push_lifetime - view_interval * at
  while time >= view_interval {
    if helm.samples_after(lead_in[at], push, time) is some(onward)
        and eased.handed_over(at, limits, lead_in[..at + 1] + onward) is some(course) {
      return course
    }

    time /= 2
  }

  eased
}

// A share is an axis's velocity as a part of its top speed, so it stays the same as the lens zooms.
data Helm { planner: read Planner, limits: read Limits, areas: [Area], origin: View? }

fn Helm.samples_after(self, first: Sample, push: Push, time: Duration) -> List<Sample>? {
  held = Vector { pan: F64(push.pan), tilt: F64(push.tilt), zoom: F64(push.zoom) } / 100
  var samples = List<Sample>(), sample = first
  loop {
    is_held = view_interval * samples.size < time
    if not is_held and sample.is_resting() { return samples }
    sample = try @next(sample, if is_held { held } else { Vector {} })
    samples.push(sample)
  }
}

fn Helm.next(self, sample: Sample, push: Vector) -> Sample? {
  zoom = sample.view.zoom
  shares = sample.velocity / @limits.top_speeds(zoom)
  var gap = push / max(@effort(push, zoom), 1.0) - shares
  var wanted = shares + @eased(gap, zoom)
  if @advanced(sample, wanted, Vector {} + 1) is some(free) and @has_room(sample, free) {
    return free
  }

  // Start with every axis braking, and let one after another follow the push as far as it can.
  var freedom = Vector {}
  for axis in Axis.all.sorted_by(axis => -gap.along(axis).abs()) {
    wanted = wanted.changed(axis, (shares + @eased(gap, zoom)).along(axis))
    part = compromises.first_where(part => {
      @advanced(sample, wanted, freedom.changed(axis, part)) is some(next)
        and @has_room(sample, next)
    }) else 0.0

    freedom = freedom.changed(axis, part)

    // The others mustn't wait to keep in step with an axis that's held back.
    if part < 1.0 { gap = gap.changed(axis, 0.0) }
  }

  @advanced(sample, wanted, freedom)
}

fn Helm.effort(self, shares: Vector, zoom: Zoom) -> F64 {
  @limits.effort(shares * @limits.top_speeds(zoom), zoom)
}

// As much of this change of shares as is gentle for one interval.
fn Helm.eased(self, change: Vector, zoom: Zoom) -> Vector {
  change / max(@effort(change, zoom) / @limits.ease_rate(), 1.0)
}

fn Helm.braking_rate(self) -> F64 { @limits.ease_rate() * braking_briskness }

// The next sample, if each axis brakes (a freedom of 0), takes its wanted share (1), or does
// something in between. Returns none if that's out of range.
fn Helm.advanced(self, sample: Sample, wanted: Vector, freedom: Vector) -> Sample? {
  zooming = @velocity(sample, wanted, freedom, sample.view.zoom).zoom
  zoom = try (sample.position.zoom + (sample.velocity.zoom + zooming) / 2.0).round().to_int()
  velocity = @velocity(sample, wanted, freedom, try Zoom.of(zoom))
  Sample.at(sample.position + (sample.velocity + velocity) / 2, velocity)
}

fn Helm.velocity(self, sample: Sample, wanted: Vector, freedom: Vector, zoom: Zoom) -> Vector {
  (before, top) = (@limits.top_speeds(sample.view.zoom), @limits.top_speeds(zoom))

  // Zooming out doesn't speed up an axis that's braking, or it would need more room than it has.
  braked = Vector.by_axis(axis => {
    share = sample.velocity.along(axis) / max(before.along(axis), top.along(axis))
    max(share.abs() - @braking_rate(), 0.0).copysign(share)
  })

  (wanted * freedom + braked * (1 - freedom)) * top
}

// Whether the camera can go on to the next sample, and brake from there.
fn Helm.has_room(self, sample: Sample, next: Sample) -> Bool {
  top = @limits.top_speeds(next.view.zoom)
  shares = next.velocity / top
  rest = next.position + Vector.by_axis(axis => @braking_distance(shares.along(axis))) * top

  // A camera that's outside its travel may come back, but goes no further out.
  is_within_travel = Axis.all.all(axis => {
    (low, high) = @planner.model.ends(axis)
    here = sample.position.along(axis)
    min(F64(low), here) <= rest.along(axis) <= max(F64(high), here)
  })

  is_within_travel and rest.nearest_view() is some(view) and @may_steer(sample.view, view)
}

// In intervals at top speed. It adds up just what `advanced` would cover.
fn Helm.braking_distance(self, share: F64) -> F64 {
  intervals = (share.abs() / @braking_rate()).floor()
  left = share.abs() - intervals * @braking_rate()
  ((intervals * (share.abs() + left) + left) / 2.0).copysign(share)
}

// Steering keeps the clearance that a goal needs, or as much of it as the camera has. So that a
// view which is framed beside an area can be saved, it also keeps room for a run-up, and for the
// camera to come to rest a little off its plan.
fn Helm.may_steer(self, from: View, to: View) -> Bool {
  Planner { model, optics } = @planner
  (wide_from, wide_to) = (from.moved_by(:zoom, -lens_error), to.moved_by(:zoom, -lens_error))
  margin = steering_margin(model, min(wide_from.zoom, wide_to.zoom))
  widest = optics.cover(wide_from, wide_to, margin)
  nearby = @areas.filter(area => optics.meets(widest, area))
  if nearby.is_empty() { return true }

  keeps_away(optics, nearby, from, to, zoom => clearance(model, zoom))
    and keeps_away(optics, nearby, wide_from, wide_to, zoom => steering_margin(model, zoom))
    and (@origin.map(rest => nearby.all(area => @stays_savable(area, rest, from, to))) else true)
}

// The origin may be within the steering margin, where going no nearer isn't enough: the camera can
// overshoot a step in the picture's shape, or be short on one axis as it passes an area's corner. A
// camera that lacks the room already isn't held to it, or it couldn't be steered away.
fn Helm.stays_savable(self, area: Area, origin: View, from: View, to: View) -> Bool {
  @can_save_all(area, @resting_places(origin, from, to))
    or not @can_save_all(area, (origin, origin))
    or not @can_save_all(area, @resting_places(origin, from, from))
}

// The lowest and highest positions at which the camera may really rest, if its plan ends between
// these two views. An axis that only goes away from its origin can't end up on the other side of
// it.
fn Helm.resting_places(self, origin: View, from: View, to: View) -> (View, View) {
  error = head_error(@planner.model, min(from.zoom, to.zoom))
  (furthest(origin, from, to, -1, error), furthest(origin, from, to, 1, error))
}

fn furthest(origin: View, from: View, to: View, way: Int, error: Int) -> View {
  var view = origin
  for axis in Axis.all {
    (start, a, b) = (origin.along(axis) * way, from.along(axis) * way, to.along(axis) * way)
    var end = max(a, b) + if axis == :zoom { lens_error } else { error }
    if b <= a <= start { end = min(end, start) }
    view = view.moved_by(axis, (end - start) * way)
  }

  view
}

// Whether the area leaves room to save every view from the lowest to the highest. One shape for
// many tilts is larger than any of theirs, so it takes as many at a time as are clear together.
fn Helm.can_save_all(self, area: Area, views: (View, View)) -> Bool {
  (low, high) = views
  (run_up, span) = (run_up_length(@planner.model, low.zoom), high.tilt - low.tilt)
  var done = 0
  while done <= span {
    turn = low.moved_by(:pan, -run_up).moved_by(:tilt, done - run_up)
    clear = (span + 1 - done).partition_point(i => {
      @planner.is_clear([area], turn, high.moved_by(:tilt, done + i - span))
    })

    if clear == 0 { return false }
    done += clear
  }

  true
}
