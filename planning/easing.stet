// Puts a route on a clock. Each straight leg speeds up, cruises and slows down with all its axes in
// step, and one leg's slowing overlaps the next one's start, which rounds the corner.

import ./geometry { Axis, Lens, View, Zoom, max_zoom }
import ./model { Speeds }
import ./plan { view_interval }
import ./sample { Sample, Vector, views_of }

// A plan uses only this much of a motor's top speed, so that the motor can catch up if it's behind.
const headroom = 0.8

// The speed limit is worked out at this many places along a leg.
const leg_pieces = 128

// In seconds. A shorter ramp leaves time for too few commands to be smooth.
const shortest_ramp = 0.55

// Turning from one way to another may change the speed this much faster than starting does. A
// rounded right angle changes it 1.4 times as fast.
const turn_briskness = 1.25

// Rounding can take a motion's effort a little over 1.
const most_effort = 1.02

// An axis may get to the end of a leg this many intervals before the others.
const early_intervals = 10

// A plan takes memory for each moment of a move, so these times are at most a minute.
const longest_pace_time = 1m
pub type PaceTime = Duration where 1s <= it <= longest_pace_time

pub data Pace {
  // The least time that a spot takes to cross the picture, at any zoom.
  crossing_time: PaceTime = 3s,

  // The least time to zoom from one end to the other.
  zoom_time: PaceTime = 7s,

  // The time to reach full speed, and to slow down again.
  ease_time: PaceTime = 1.2s,
}

// This pace, or a slower one if the camera can't be corrected often enough to keep to it. The
// factors were found with the simulator. They keep what one step can stray within the leeway.
pub fn Pace.slowed_for(self, sluggishness: Duration) -> Pace {
  claim result.crossing_time >= @crossing_time
    and result.zoom_time >= @zoom_time
    and result.ease_time >= @ease_time

  claim if sluggishness == 0s { result == self }

  Pace {
    crossing_time: (sluggishness * 35).clamp(@crossing_time, longest_pace_time),
    zoom_time: (sluggishness * 70).clamp(@zoom_time, longest_pace_time),
    ease_time: (sluggishness * 8).clamp(@ease_time, longest_pace_time),
  }
}

// The limits for one camera at one pace. Its speeds are per second.
pub type Limits { lens: Lens, pictures: F64, pan: F64, tilt: F64, zoom: F64, ease_time: PaceTime }

pub fn Limits.new(lens: Lens, speeds: Speeds, pace: Pace) -> Limits {
  Limits {
    lens,
    pictures: 1.0 / pace.crossing_time.float_seconds(),
    pan: headroom * F64(speeds.fastest(:pan)),
    tilt: headroom * F64(speeds.fastest(:tilt)),
    zoom: min(
      headroom * F64(speeds.fastest(:zoom)),
      F64(max_zoom) / pace.zoom_time.float_seconds(),
    ),
    ease_time: pace.ease_time,
  }
}

// The seconds from a to b at full speed, if the picture kept the width that it has `part` of the
// way along. This is what slows the camera as the lens zooms in.
pub fn Limits.seconds(self, a: View, b: View, part: F64) -> F64 {
  @seconds_for(Vector.of(b) - Vector.of(a), mix(a.zoom, b.zoom, part))
}

fn Limits.seconds_for(self, way: Vector, zoom: Zoom) -> F64 {
  Vector { pan, tilt, .. } = way
  turning = @turning(zoom)
  zooming = way.zoom / @zoom
  gentle = ((pan * pan + tilt * tilt) / (turning * turning) + zooming * zooming).sqrt()
  max(gentle, max(pan.abs() / @pan, tilt.abs() / @tilt))
}

fn Limits.turning(self, zoom: Zoom) -> F64 { 2.0 * F64(@lens.half_width(zoom)) * @pictures }

// The most that each axis covers in an interval, if it moves alone.
pub fn Limits.top_speeds(self, zoom: Zoom) -> Vector {
  turning = @turning(zoom)
  Vector { pan: min(turning, @pan), tilt: min(turning, @tilt), zoom: @zoom }
    * view_interval.float_seconds()
}

// How much of the full speed this velocity uses, where 1 is all of it.
pub fn Limits.effort(self, velocity: Vector, zoom: Zoom) -> F64 {
  @seconds_for(velocity, zoom) / view_interval.float_seconds()
}

pub fn Limits.allows(self, sample: Sample) -> Bool {
  @effort(sample.velocity, sample.view.zoom) <= most_effort
}

// The effort that's gained or lost in an interval, to go between rest and full speed in the ease
// time.
pub fn Limits.ease_rate(self) -> F64 { view_interval.float_seconds() / @ease_time.float_seconds() }

pub fn part_way(a: View, b: View, part: F64) -> View {
  View {
    pan: mix(a.pan, b.pan, part),
    tilt: mix(a.tilt, b.tilt, part),
    zoom: mix(a.zoom, b.zoom, part),
  }
}

fn mix(from: Int, to: Int, part: F64) -> Int {
  (F64(from) + F64(to - from) * part).round().to_int(min(from, to), max(from, to))
    else panic("a part is from 0 to 1")
}

// A straight way from rest to rest. Its times are in intervals.
type Leg {
  start: Sample,
  end: View,

  // When each piece would begin at full speed, in seconds.
  marks: [F64; leg_pieces + 1],
  rise: Size,
  slows_at: Size,
  fall: Size,
} where 1 <= rise <= slows_at and fall >= 1

// Unless it's given a rise, a leg takes as long to speed up as to slow down.
fn Leg.new(limits: Limits, start: Sample, end: View, given_rise: Size? = none) -> Leg {
  // A piece keeps to the limit at its slower end.
  var marks = [0.0; leg_pieces + 1], before = limits.seconds(start.view, end, 0.0)
  for i in 0..leg_pieces {
    after = limits.seconds(start.view, end, F64(i + 1) / F64(leg_pieces))
    marks[i + 1] = marks[i] + max(before, after) / F64(leg_pieces)
    before = after
  }

  // A short leg never reaches full speed, and accelerates no harder than a long one.
  length = marks[leg_pieces]
  ease = limits.ease_time.float_seconds()
  falling = if given_rise is some(intervals) {
    half_rise = (view_interval * intervals).float_seconds() / 2.0
    (half_rise * half_rise + 2.0 * length * ease).sqrt() - half_rise
  } else {
    (length * ease).sqrt()
  }

  fall = intervals_in(falling.clamp(shortest_ramp, ease))
  rise = given_rise else fall
  lost = (view_interval * (rise - fall)).float_seconds() / 2.0
  Leg { start, end, marks, rise, slows_at: max(intervals_in(max(length + lost, 0.0)), rise), fall }
}

// The intervals that the leg would take if it cruised all the way.
fn Leg.span(self) -> F64 { F64(@slows_at) + F64(@fall - @rise) / 2.0 }

fn Leg.way(self) -> Vector { Vector.of(@end) - @start.position }

fn Leg.cruise(self, piece: Size) -> Vector {
  piece_time = @marks[piece + 1] - @marks[piece]
  @way() * (@marks[leg_pieces] / (piece_time * F64(leg_pieces) * @span()))
}

fn Leg.samples(self) -> List<Sample> {
  claim result.size == @slows_at + @fall + 1
  claim result[0].view == @start.view and result[result.size - 1].view == @end

  var samples: List<Sample> = [@start], piece = 0
  for tick in 1..@slows_at + @fall {
    distance = ramp_distance(tick, @rise) - ramp_distance(tick - @slows_at, @fall)
    done = @marks[leg_pieces] * distance / @span()
    while piece < leg_pieces - 1 and @marks[piece + 1] <= done { piece += 1 }
    part =
      (F64(piece) + (done - @marks[piece]) / (@marks[piece + 1] - @marks[piece])) / F64(leg_pieces)
    samples.push(Sample {
      view: part_way(@start.view, @end, part),
      position: @start.position + @way() * part,
      velocity: @cruise(piece) * (ramp_speed(tick, @rise) - ramp_speed(tick - @slows_at, @fall)),
    })
  }

  samples.push(Sample.resting(@end))
  samples
}

// Rounding can bring an axis with little to do to its end early, so its last count has to wait.
pub fn hold_last_counts(edit samples: [Sample], may_stray: fn([View]) -> Bool) {
  require not samples.is_empty()

  claim samples[0].view == old samples[0].view
  claim samples[samples.size - 1].view == (old samples)[samples.size - 1].view

  last = samples.size - 1
  for axis in Axis.all {
    end = samples[last].view.along(axis)
    from = samples.find_last_where(sample => sample.view.along(axis) != end) else continue
    if last - from <= early_intervals { continue }

    var ending = copy samples[from..]
    short = ending[0].view.along(axis)
    for i in 1..ending.size - 1 {
      ending[i].view =
        ending[i].view.moved_to(axis, short) else panic("another view has this position")
    }

    if may_stray(views_of(ending)) { samples[from..].copy_from(ending) }
  }
}

fn intervals_in(seconds: F64) -> Size {
  (seconds / view_interval.float_seconds()).ceil().to_int() else panic("a leg's time is finite")
}

// How far something has gone if its speed rose from 0 to 1, and then stayed there. The rise is
// halfway between a straight line and an S curve. A full S curve ends in a crawl that's too slow
// for any step, which makes an axis with little to do stop well before the others.
fn ramp_distance(tick: Int, ramp: Size) -> F64 {
  if tick <= 0 { return 0.0 }
  if tick >= ramp { return F64(tick) - F64(ramp) / 2.0 }
  part = F64(tick) / F64(ramp)
  straight = part * part / 2.0
  curved = part * part * part * (1.0 - part / 2.0)
  F64(ramp) * (straight + curved) / 2.0
}

fn ramp_speed(tick: Int, ramp: Size) -> F64 {
  if tick <= 0 { return 0.0 }
  if tick >= ramp { return 1.0 }
  part = F64(tick) / F64(ramp)
  (part + part * part * (3.0 - 2.0 * part)) / 2.0
}

// The samples for a plan along this route. They only leave its legs as far as `may_stray` allows,
// and if a corner can't be cut at all, the camera comes to rest there.
pub fn ease(limits: Limits, route: [View], may_stray: fn([View]) -> Bool) -> List<Sample> {
  require not route.is_empty()

  claim result.first()?.view == route[0] and result.last()?.view == route[route.size - 1]

  with_legs([Sample.resting(route[0])], 0, limits, route, may_stray)
}

// The samples that close a gap of a few counts in a second, whatever the pace.
pub fn close_gap(
  limits: Limits,
  from: View,
  to: View,
  may_stray: fn([View]) -> Bool,
) -> List<Sample> {
  if from == to { return [Sample.resting(from)] }
  ramp = 500ms / view_interval
  leg = Leg { ..Leg.new(limits, Sample.resting(from), to), rise: ramp, slows_at: ramp, fall: ramp }
  var samples = leg.samples()
  hold_last_counts(edit samples, may_stray)
  samples
}

// Adds a route's legs to samples that end at its start, and that take `fall` intervals to slow
// down.
fn with_legs(
  take samples: List<Sample>,
  fall: Size,
  limits: Limits,
  route: [View],
  may_stray: fn([View]) -> Bool,
) -> List<Sample> {
  require fall < samples.size and route.first() == samples[samples.size - 1].view

  claim result.size >= old samples.size
  claim result.first()?.view == old samples[0].view and result.last()?.view == route.last()

  var last_fall = fall
  for i in 1..route.size {
    invariant samples.last()?.view == route[i - 1]

    if route[i] == route[i - 1] { continue }
    leg = Leg.new(limits, Sample.resting(route[i - 1]), route[i])
    var next = leg.samples()
    if i == route.size - 1 { hold_last_counts(edit next, may_stray) }
    var overlap = min(last_fall, leg.rise)
    while overlap > 0 {
      invariant overlap <= leg.rise

      from = samples.size - 1 - overlap
      if blend(samples[from..], next[..overlap + 1]) is some(curve) and may_stray(views_of(curve)) {
        samples[from..].copy_from(curve)
        break
      }

      overlap = overlap * 7 / 8
    }

    samples.extend(next[overlap + 1..])
    last_fall = leg.fall
  }

  samples
}

// The samples that turn a moving camera toward a route's first view, and go on along the route.
// Returns none if that turn would be too fast, or would go where it may not.
pub fn join(
  limits: Limits,
  moving: Sample,
  route: [View],
  may_stray: fn([View]) -> Bool,
) -> List<Sample>? {
  require not route.is_empty()

  claim if result is some(joined) { joined.size >= 2 and joined.last()?.view == route.last() }

  leg = try joining_leg(limits, moving, route[0])
  var samples = leg.samples()
  for tick in 0..samples.size - 1 {
    to_go = F64(leg.rise) / 2.0 - F64(tick) + ramp_distance(tick, leg.rise)
    samples[tick] = try Sample.at(
      samples[tick].position - moving.velocity * to_go,
      samples[tick].velocity + moving.velocity * (1.0 - ramp_speed(tick, leg.rise)),
    )
  }

  is_gentle = samples[..leg.rise].all(sample => limits.allows(sample))
  if not (is_gentle and may_stray(views_of(samples))) { return none }
  with_legs(samples, leg.fall, limits, route, may_stray)
}

// The old motion fades just as a leg rises, as on a rounded corner, so the leg starts where that
// fading would end. The rise is the shortest that's gentle, and is next to nothing if the way stays
// the same.
fn joining_leg(limits: Limits, moving: Sample, end: View) -> Leg? {
  var rise = 1
  while view_interval * rise <= limits.ease_time * 2 {
    corner = try Sample.at(moving.position + moving.velocity * (F64(rise) / 2.0), Vector {})
    var longer = rise + rise / 16 + 1
    if corner.view != end {
      leg = Leg.new(limits, corner, end, rise)
      change =
        limits.effort(leg.cruise(0) - moving.velocity, max(moving.view.zoom, corner.view.zoom))
      needed = intervals_in(
        limits.ease_time.float_seconds() * max(min(change, 1.0), change / turn_briskness)
      )
      if needed <= rise { return leg }
      longer = min(longer, needed)
    }

    rise = longer
  }

  none
}

// Adds the motion of the next leg to the end of this one. Returns none if the sum is out of range.
fn blend(ending: [Sample], beginning: [Sample]) -> List<Sample>? {
  require ending.size == beginning.size

  claim if result is some(curve) {
    curve.size == ending.size and curve.first()?.view == ending.first()?.view
  }

  var curve = List<Sample>()
  for i, sample in ending { curve.push(try sample.plus(beginning[i], beginning[0])) }
  curve
}
