// A plan, with all that another motion needs to take over from it.

import ./easing { Limits }
import ./geometry { Area, Axis }
import ./optics { Optics, Slack }
import ./plan { Plan, view_interval }
import ./sample { Sample, views_of }

// A course that takes over may begin by slowing within the old one's limits, up to this sample.
data Handover { limits: Limits, until: Size }

pub type Course {
  pub readonly plan: Plan,
  pub readonly samples: List<Sample>,
  limits: Limits,
  handover: Handover? = none,

  // How much of the plan has already gone by when it takes over.
  pub readonly head_start: Duration = 0s,
}
  claim @plan.views == views_of(@samples)
  claim 0s <= @head_start < view_interval

pub spec fn Course.is_for(self, optics: Optics, slack: Slack, areas: [Area]) -> Bool {
  @plan.optics == optics and @plan.slack == slack and @plan.areas == areas
}

// It's for the same camera and areas as the earlier course, and takes over at that one's view.
pub spec fn Course.carries_on(self, earlier: Course, elapsed: Duration) -> Bool {
  @is_for(earlier.plan.optics, earlier.plan.slack, earlier.plan.areas)
    and @head_start <= max(elapsed, 0s)
    and @plan.view_at(@head_start) == earlier.plan.view_at(elapsed)
}

// Returns none if these samples don't pass a plan's privacy check.
pub fn Course.checked(
  optics: Optics,
  slack: Slack,
  areas: [Area],
  limits: Limits,
  take samples: List<Sample>,
) -> Course? {
  require not samples.is_empty()

  // Even a plan that goes nowhere has a first view and a last.
  if samples.size < 2 { samples.push(samples[0]) }
  Course { plan: try Plan.checked(optics, slack, areas, views_of(samples)), samples, limits }
}

// How far an axis went in this much time before the plan began, going by its first speed.
pub fn Course.covered_before_start(self, axis: Axis, time: Duration) -> Int {
  if time <= 0s { return 0 }
  counts = @samples[0].velocity.along(axis) * in_intervals(time)
  counts.round().to_int() else panic("a speed is finite")
}

fn in_intervals(time: Duration) -> F64 { F64(time.micros()) / F64(view_interval.micros()) }

// The course that comes gently to rest from this moment. It keeps to this one's path, which is
// known to be clear, where going straight on from a bend might not be.
pub fn Course.eased_out(self, elapsed: Duration) -> Course {
  claim result.carries_on(self, elapsed)

  moment = elapsed.clamp(0s, @plan.duration())
  (place, limits) = (in_intervals(moment), @limits_at(moment))
  first = Sample { ..@sample_at(place), view: @plan.view_at(moment) }
  @replanned(limits, [first] + @slowing(limits, place)) else @eased_out_in_step(moment)
}

// An ease-out that begins with this course's own samples, from the latest that has gone by. If the
// path only just clears a corner, other views along it can fail the check, so it keeps these until
// that's past.
pub fn Course.eased_out_in_step(self, elapsed: Duration) -> Course {
  claim result.carries_on(self, elapsed)

  moment = elapsed.clamp(0s, @plan.duration())
  (latest, limits) = (moment / view_interval, @limits_at(moment))
  for until in min(latest + 1, @samples.size - 1)..@samples.size {
    samples = @samples[latest..until + 1] + @slowing(limits, F64(until))
    eased = @replanned(limits, samples) else continue
    return Course { ..eased, head_start: moment - view_interval * latest }
  }

  panic("the rest of this course has passed the check")
}

fn Course.limits_at(self, moment: Duration) -> Limits {
  if @handover is some(earlier) and moment < view_interval * earlier.until {
    earlier.limits
  } else {
    @limits
  }
}

// The samples of an ease-out at which other motion could take over. Only the last is at rest.
pub fn Course.lead_in(self) -> [Sample] {
  ahead = @samples[@samples_gone()..]
  if ahead[0].is_resting() { ahead[..1] } else { ahead }
}

fn Course.samples_gone(self) -> Size {
  if @head_start > 0s { 1 } else { 0 }
}

// The course that takes the place of this ease-out. Its samples are the lead-in's up to `until`,
// and keep to new limits from there. Returns none if they don't pass a plan's privacy check.
pub fn Course.handed_over(self, until: Size, limits: Limits, samples: [Sample]) -> Course? {
  proved require samples.first()?.view == @lead_in()[0].view

  claim if result is some(next) {
    next.carries_on(self, @head_start) and next.plan.goal() == samples.last()?.view
  }

  course = try @replanned(limits, @samples[..@samples_gone()] + samples)
  handover = Handover { limits: @limits, until: @samples_gone() + until }
  Course { ..course, handover, head_start: @head_start }
}

fn Course.replanned(self, limits: Limits, take samples: List<Sample>) -> Course? {
  Course.checked(@plan.optics, @plan.slack, @plan.areas, limits, samples)
}

// The samples after this place on the path, as the effort falls steadily to nothing. Where the
// course itself slows more quickly, they slow with it. The two aren't added, or requests that came
// close together would make the camera stop ever more sharply.
fn Course.slowing(self, limits: Limits, from: F64) -> List<Sample> {
  var samples = List<Sample>(), place = from, effort = @effort_at(limits, from)
  while effort > 0.0 {
    rate = @rate_at(limits, place, effort)
    effort = max(effort - limits.ease_rate(), 0.0)
    place += (rate + @rate_at(limits, place + rate, effort)) / 2.0
    effort = min(effort, @effort_at(limits, place))
    sample = @sample_at(place)
    samples.push(Sample { ..sample, velocity: sample.velocity * @rate_at(limits, place, effort) })
  }

  samples
}

// How many of this course's intervals go by in one, at no more than this effort.
fn Course.rate_at(self, limits: Limits, place: F64, effort: F64) -> F64 {
  if effort == 0.0 { 0.0 } else { effort / max(@effort_at(limits, place), effort) }
}

fn Course.effort_at(self, limits: Limits, place: F64) -> F64 {
  sample = @sample_at(place)
  limits.effort(sample.velocity, sample.view.zoom)
}

// A place is an index, which needn't be whole. Past the end, the course is at rest.
fn Course.sample_at(self, place: F64) -> Sample {
  i = place.floor().to_int() else panic("a place is finite")
  if i >= @samples.size - 1 { return @samples[@samples.size - 1] }
  @samples[i].toward(@samples[i + 1], place - F64(i))
}
