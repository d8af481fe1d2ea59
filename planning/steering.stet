// Turns a joystick's push into a course, which holds the push until it lapses and then eases to
// rest.
//
// At every moment, the camera has room to brake: all the views between where it is and where it
// would stop are clear. An axis only follows the push as far as that stays true, and otherwise it
// brakes.

import ./course { Course }
import ./easing { Limits }
import ./geometry { Area, Axis, View, Zoom }
import ./plan { view_interval }
import ./planner { Planner }
import ./sample { Sample, Vector }

pub const push_lifetime = 500ms

// An axis brakes this much harder than it follows a push. So does a move, in the middle of its
// ramp, which leaves room to take over from one that's slowing for an end stop.
const braking_briskness = 1.25

// The parts of the way from braking to following the push that an axis tries.
const compromises = [1.0, 0.5, 0.25, 0.125]

pub type Percent = Int where -100 <= it <= 100
pub data Push { pan: Percent = 0, tilt: Percent = 0, zoom: Percent = 0 }

// Takes over from other motion, given how that would ease out. It follows the ease-out for as long
// as the camera is too fast for these limits, or has no room to brake but along its path. `origin`
// is where the steering set out from, if that was at rest.
pub fn steer(
  planner: Planner,
  limits: Limits,
  eased: Course,
  push: Push,
  origin: View? = none,
) -> Course {
  claim result.carries_on(eased, eased.head_start)

  helm = Helm { planner, limits, areas: eased.plan.areas, origin }
  lead_in = eased.lead_in()
  at = lead_in.find_where(sample => limits.allows(sample) and helm.has_room(sample, sample))
    else lead_in.size - 1

  // On the way out of a margin, a step in the picture's shape can take it back in, which no plan
  // may do. A briefer push then goes as far as it can.
  var time = push_lifetime - view_interval * at
  while time >= view_interval {
    if helm.samples_after(lead_in[at], push, time) is some(onward)
        and eased.handed_over(at, limits, lead_in[..at + 1] + onward) is some(course) {
      return course
    }

    time /= 2
  }

  eased
}

// A share is an axis's velocity as a part of its top speed, so it stays the same as the lens zooms.
data Helm { planner: read Planner, limits: read Limits, areas: [Area], origin: View? }

fn Helm.samples_after(self, first: Sample, push: Push, time: Duration) -> List<Sample>? {
  held = Vector { pan: F64(push.pan), tilt: F64(push.tilt), zoom: F64(push.zoom) } / 100
  var samples = List<Sample>(), sample = first
  loop {
    is_held = view_interval * samples.size < time
    if not is_held and sample.is_resting() { return samples }
    sample = try @next(sample, if is_held { held } else { Vector {} })
    samples.push(sample)
  }
}

fn Helm.next(self, sample: Sample, push: Vector) -> Sample? {
  zoom = sample.view.zoom
  shares = sample.velocity / @limits.top_speeds(zoom)
  var gap = push / max(@effort(push, zoom), 1.0) - shares
  var wanted = shares + @eased(gap, zoom)
  if @advanced(sample, wanted, Vector {} + 1) is some(free) and @has_room(sample, free) {
    return free
  }

  // Start with every axis braking, and let one after another follow the push as far as it can.
  var freedom = Vector {}
  for axis in Axis.all.sorted_by(axis => -gap.along(axis).abs()) {
    wanted = wanted.changed(axis, (shares + @eased(gap, zoom)).along(axis))
    part = compromises.first_where(part => {
      @advanced(sample, wanted, freedom.changed(axis, part)) is some(next)
        and @has_room(sample, next)
    }) else 0.0

    freedom = freedom.changed(axis, part)

    // The others mustn't wait to keep in step with an axis that's held back.
    if part < 1.0 { gap = gap.changed(axis, 0.0) }
  }

  @advanced(sample, wanted, freedom)
}

fn Helm.effort(self, shares: Vector, zoom: Zoom) -> F64 {
  @limits.effort(shares * @limits.top_speeds(zoom), zoom)
}

// As much of this change of shares as is gentle for one interval.
fn Helm.eased(self, change: Vector, zoom: Zoom) -> Vector {
  change / max(@effort(change, zoom) / @limits.ease_rate(), 1.0)
}

fn Helm.braking_rate(self) -> F64 { @limits.ease_rate() * braking_briskness }

// The next sample, if each axis brakes (a freedom of 0), takes its wanted share (1), or does
// something in between. Returns none if that's out of range.
fn Helm.advanced(self, sample: Sample, wanted: Vector, freedom: Vector) -> Sample? {
  zooming = @velocity(sample, wanted, freedom, sample.view.zoom).zoom
  zoom = try (sample.position.zoom + (sample.velocity.zoom + zooming) / 2.0).round().to_int()
  velocity = @velocity(sample, wanted, freedom, try Zoom.of(zoom))
  Sample.at(sample.position + (sample.velocity + velocity) / 2, velocity)
}

fn Helm.velocity(self, sample: Sample, wanted: Vector, freedom: Vector, zoom: Zoom) -> Vector {
  (before, top) = (@limits.top_speeds(sample.view.zoom), @limits.top_speeds(zoom))

  // Zooming out doesn't speed up an axis that's braking, or it would need more room than it has.
  braked = Vector.by_axis(axis => {
    share = sample.velocity.along(axis) / max(before.along(axis), top.along(axis))
    max(share.abs() - @braking_rate(), 0.0).copysign(share)
  })

  (wanted * freedom + braked * (1 - freedom)) * top
}

// Whether the camera can go on to the next sample, and brake from there.
fn Helm.has_room(self, sample: Sample, next: Sample) -> Bool {
  top = @limits.top_speeds(next.view.zoom)
  shares = next.velocity / top
  rest = next.position + Vector.by_axis(axis => @braking_distance(shares.along(axis))) * top

  // A camera that's outside its travel may come back, but goes no further out.
  is_within_travel = Axis.all.all(axis => {
    (low, high) = @planner.model.ends(axis)
    here = sample.position.along(axis)
    min(F64(low), here) <= rest.along(axis) <= max(F64(high), here)
  })

  is_within_travel
    and rest.nearest_view() is some(view)
    and @planner.may_steer(@areas, @origin, sample.view, view)
}

// In intervals at top speed. It adds up just what `advanced` would cover.
fn Helm.braking_distance(self, share: F64) -> F64 {
  intervals = (share.abs() / @braking_rate()).floor()
  left = share.abs() - intervals * @braking_rate()
  ((intervals * (share.abs() + left) + left) / 2.0).copysign(share)
}
