// Turns a start and a goal into a plan, with a margin around each private area.

import ./course { Course }
import ./easing { Limits, Pace }
import ./geometry { Area, Axis, View, Zoom, max_zoom, zoom_spacing }
import ./margins { berth, clearance, head_error, keeps_away, run_up_length, steering_margin }
import ./model { Model, Speeds }
import ./optics { Optics, clear_within }
import ./plan
import ./route { Terrain }
import ./sample { Sample, views_of }

// The zoom that's kept back for a route's last leg, so that the lens finishes along with the head.
const last_leg_zoom = 120

// A change of course tries to turn off at about this many places along an ease-out.
const turning_places = 8

// Steering allows for the lens coming to rest this far from its plan.
const lens_error = 128

pub table Obstacle | message: Str {
  out_of_reach     | "the camera can't turn that far"
  private_goal     | "that view shows a private area, or comes too close to one"
  private_start    | "the camera already shows a private area"
  no_route         | "private areas block every way to that view"
  no_run_up        | "there's no room to approach that view from the left and below"
  too_close        | "the way that was found comes too close to a private area"
}

Obstacle is Shown {
  fn text(self) -> Text { @message }
}

// With a run-up, a move ends by turning right and up, so the slack is always on the same side.
pub type Arrival = direct | with_run_up

// The views at which a move starts, bends and ends, and then those of its run-up, if that's
// separate.
data Itinerary { way: List<View>, run_up: List<View>? = none }

pub type Planner { pub readonly model: Model, pub readonly optics: Optics }
  claim @optics.lens == @model.lens

// Whether every view between these two keeps the area at least a berth from the picture.
pub spec fn Planner.gives_berth(self, a: View, b: View, area: Area) -> Bool {
  not @optics.meets(@optics.cover(a, b, berth(@model, min(a.zoom, b.zoom))), area)
}

pub fn Planner.new(model: Model) -> Planner {
  Planner { model, optics: Optics.new(model.lens, model.travel, model.counts_per_degree) }
}

// Whether every view between these two keeps its clearance from the areas.
pub fn Planner.is_clear(self, areas: [Area], a: View, b: View) -> Bool {
  claim if result {
    every area in areas { @gives_berth(a, b, area) }
  }

  widest = min(a.zoom, b.zoom)
  cover = @optics.cover(a, b, clearance(@model, widest))
  prove every area in areas {
    if not @optics.meets(cover, area) { @gives_berth(a, b, area) }
  } by {
    clear_within(@optics, area, (a, b), clearance(@model, widest), (a, b), berth(@model, widest))
  }

  not areas.any(area => @optics.meets(cover, area))
}

// Where the camera may go, with the margins allowed for.
fn Planner.terrain(self, areas: [Area]) -> Terrain {
  Terrain {
    optics: @optics,
    clearance: clearance(@model, _),
    travel: @model.travel,
    areas: areas.flat_map(area => @optics.places(area)),
  }
}

// Why no move can end at this view, wherever it starts.
pub fn Planner.obstacle_at(self, areas: [Area], goal: View, arrival: Arrival) -> Obstacle? {
  claim if result is none {
    @model.can_reach(goal) and every area in areas { @gives_berth(goal, goal, area) }
  }

  if not @model.can_reach(goal) { return :out_of_reach }
  if not @is_clear(areas, goal, goal) { return :private_goal }
  if arrival == :with_run_up and @run_up_start(areas, goal) is none { return :no_run_up }
  none
}

pub fn Planner.plan(
  self,
  speeds: Speeds,
  pace: Pace,
  areas: [Area],
  start: View,
  goal: View,
  arrival: Arrival,
) -> Course fails Obstacle {
  claim if succeeds {
    result.plan.optics == @optics
      and result.plan.slack == @model.slack
      and result.plan.areas == areas
  }

  claim if succeeds { result.plan.views[0] == start and result.plan.goal() == goal }
  claim if succeeds {
    every area in areas { @gives_berth(goal, goal, area) }
  }

  claim if succeeds and arrival == :with_run_up {
    ends_rising(result.plan.views, :pan, @model.slack + 1)
      and ends_rising(result.plan.views, :tilt, @model.slack + 1)
  }

  @from_rest(@limits(speeds, pace), areas, start, goal, arrival).0
}

// The course for a recall that leaves the camera still. Like any move's, it runs from where the
// camera is to the goal, though no motor follows it. Returns none if the camera isn't on the goal,
// or if anything stands in a recall's way.
pub fn Planner.staying(
  self,
  speeds: Speeds,
  pace: Pace,
  areas: [Area],
  start: View,
  goal: View,
) -> Course? {
  claim if result is some(course) {
    @model.is_on(start, goal)
      and course.is_for(@optics, @model.slack, areas)
      and course.plan.views[0] == start
      and course.plan.goal() == goal
      and course.plan.duration() <= 1s
      and every area in areas { @gives_berth(goal, goal, area) }
  }

  if not @model.is_on(start, goal) { return none }
  if @obstacle_at(areas, goal, :with_run_up) is not none { return none }
  limits = @limits(speeds, pace)
  @checked(limits, areas, easing.close_gap(limits, start, goal, curve => @may_stray(areas, curve)))
}

// Also returns the itineraries that it tried, since finding those is what takes the time.
fn Planner.from_rest(
  self,
  limits: Limits,
  areas: [Area],
  start: View,
  goal: View,
  arrival: Arrival,
) -> (Course, List<Itinerary>) fails Obstacle {
  if @obstacle_at(areas, goal, arrival) is some(obstacle) { fail obstacle }
  if areas.any(area => @optics.shows(start, area)) { fail :private_start }

  direct = @finishing_together(areas, @route(limits, areas, start, goal))
  var samples = @ease(limits, areas, direct)
  var tried: List<Itinerary> = [Itinerary { way: direct }]
  if arrival == :with_run_up and not @has_run_up(views_of(samples), goal) {
    turn = @run_up_start(areas, goal) else fail :no_run_up
    approach = @route(limits, areas, start, turn)
    whole = @finishing_together(areas, approach + [goal])
    (way, run_up) = (whole[..approach.size], whole[approach.size - 1..])
    tried.push(Itinerary { way, run_up })

    // The camera comes to rest before a run-up.
    samples = @ease(limits, areas, way)
    samples.extend(@ease(limits, areas, run_up))
    if not @has_run_up(views_of(samples), goal) { fail :no_run_up }
  }

  // Routing should keep well clear. If it hasn't, the service goes on without this move.
  (@checked(limits, areas, samples) else fail :too_close, tried)
}

// Plans a move that takes over from other motion, given how that would ease out. It turns off as
// early as it can, and at worst it comes to rest first.
pub fn Planner.change_course(
  self,
  speeds: Speeds,
  pace: Pace,
  eased: Course,
  goal: View,
  arrival: Arrival,
) -> Course fails Obstacle {
  claim if succeeds {
    result.carries_on(eased, eased.head_start) and result.plan.goal() == goal
  }

  claim if succeeds {
    every area in eased.plan.areas { @gives_berth(goal, goal, area) }
  }

  claim if succeeds and arrival == :with_run_up {
    ends_rising(result.plan.views, :pan, @model.slack + 1)
      and ends_rising(result.plan.views, :tilt, @model.slack + 1)
  }

  (limits, areas, lead_in) = (@limits(speeds, pace), eased.plan.areas[..], eased.lead_in())
  rest = lead_in.size - 1
  (from_rest, itineraries) = @from_rest(limits, areas, lead_in[rest].view, goal, arrival)

  // The old pace may be faster than this one allows.
  earliest =
    lead_in.find_where(sample => limits.allows(sample)) else panic("an ease-out ends at rest")
  for i in 0..turning_places {
    at = earliest + (rest - earliest) * i / turning_places
    if at == rest { break }
    for itinerary in itineraries {
      onward = @join(limits, areas, lead_in[at], itinerary) else continue
      if at + onward.size > rest + from_rest.samples.size { continue }
      if @taking_over(eased, at, limits, onward[1..], arrival) is some(course) { return course }
    }
  }

  @taking_over(eased, rest, limits, from_rest.samples[1..], arrival) else fail :too_close
}

// The samples along an itinerary, with a moving camera in place of its start.
fn Planner.join(
  self,
  limits: Limits,
  areas: [Area],
  moving: Sample,
  itinerary: Itinerary,
) -> List<Sample>? {
  var samples = try easing.join(limits, moving, itinerary.way[1..], curve => {
    (curve.size - 1).all_below(i => {
      @model.can_reach(curve[i + 1])
        and keeps_away(
          @optics,
          areas,
          curve[i],
          curve[i + 1],
          zoom => @optics.margin(@model.slack, zoom),
        )
    })
  })

  if itinerary.run_up is some(run_up) { samples.extend(@ease(limits, areas, run_up)) }
  samples
}

// The course that follows an ease-out's lead-in up to `until`, and then these samples. Returns none
// if it isn't fit to be a move.
fn Planner.taking_over(
  self,
  eased: Course,
  until: Size,
  limits: Limits,
  onward: [Sample],
  arrival: Arrival,
) -> Course? {
  var samples = eased.lead_in()[..until + 1] + onward

  // The old motion may be all that an axis needs, and it still has to finish with the others.
  easing.hold_last_counts(edit samples, curve => @may_stray(eased.plan.areas, curve))
  course = try eased.handed_over(until, limits, samples)
  if arrival == :direct or @has_run_up(course.plan.views, course.plan.goal()) {
    course
  } else {
    none
  }
}

// Steering keeps the clearance that a goal needs, or as much of it as the camera has. So that a
// view which is framed beside an area can be saved, it also keeps room for a run-up, and for the
// camera to come to rest a little off its plan. `origin` is where it set out from, if that was at
// rest.
pub fn Planner.may_steer(self, areas: [Area], origin: View?, from: View, to: View) -> Bool {
  (wide_from, wide_to) = (from.moved_by(:zoom, -lens_error), to.moved_by(:zoom, -lens_error))
  widest =
    @optics.cover(wide_from, wide_to, steering_margin(@model, min(wide_from.zoom, wide_to.zoom)))
  nearby = areas.filter(area => @optics.meets(widest, area))
  if nearby.is_empty() { return true }

  keeps_away(@optics, nearby, from, to, zoom => clearance(@model, zoom))
    and keeps_away(@optics, nearby, wide_from, wide_to, zoom => steering_margin(@model, zoom))
    and (origin.map(rest => nearby.all(area => @stays_savable(area, rest, from, to))) else true)
}

// The origin may be within the steering margin, where going no nearer isn't enough: the camera can
// overshoot a step in the picture's shape, or be short on one axis as it passes an area's corner. A
// camera that lacks the room already isn't held to it, or it couldn't be steered away.
fn Planner.stays_savable(self, area: Area, origin: View, from: View, to: View) -> Bool {
  @can_save_all(area, @resting_places(origin, from, to))
    or not @can_save_all(area, (origin, origin))
    or not @can_save_all(area, @resting_places(origin, from, from))
}

// The lowest and highest positions at which the camera may really rest, if its plan ends between
// these two views. An axis that only goes away from its origin can't end up on the other side of
// it.
fn Planner.resting_places(self, origin: View, from: View, to: View) -> (View, View) {
  error = head_error(@model, min(from.zoom, to.zoom))
  (furthest(origin, from, to, -1, error), furthest(origin, from, to, 1, error))
}

fn furthest(origin: View, from: View, to: View, way: Int, error: Int) -> View {
  var view = origin
  for axis in Axis.all {
    (start, a, b) = (origin.along(axis) * way, from.along(axis) * way, to.along(axis) * way)
    var end = max(a, b) + if axis == :zoom { lens_error } else { error }
    if b <= a <= start { end = min(end, start) }
    view = view.moved_by(axis, (end - start) * way)
  }

  view
}

// Whether the area leaves room to save every view from the lowest to the highest. One shape for
// many tilts is larger than any of theirs, so it takes as many at a time as are clear together.
fn Planner.can_save_all(self, area: Area, views: (View, View)) -> Bool {
  (low, high) = views
  (run_up, span) = (run_up_length(@model, low.zoom), high.tilt - low.tilt)
  var done = 0
  while done <= span {
    turn = low.moved_by(:pan, -run_up).moved_by(:tilt, done - run_up)
    clear = (span + 1 - done).partition_point(i => {
      @is_clear([area], turn, high.moved_by(:tilt, done + i - span))
    })

    if clear == 0 { return false }
    done += clear
  }

  true
}

// A course that stays at this view, for steering to take over from.
pub fn Planner.resting(self, limits: Limits, areas: [Area], view: View) -> Course fails Obstacle {
  @checked(limits, areas, [Sample.resting(view)]) else fail :private_start
}

pub fn Planner.limits(self, speeds: Speeds, pace: Pace) -> Limits {
  Limits.new(@model.lens, speeds, pace.slowed_for(@model.sluggishness(speeds)))
}

fn Planner.checked(self, limits: Limits, areas: [Area], take samples: List<Sample>) -> Course? {
  Course.checked(@optics, @model.slack, areas, limits, samples)
}

// The views at which a move starts, bends and ends.
fn Planner.route(self, limits: Limits, areas: [Area], start: View, goal: View) -> List<View>
    fails Obstacle {
  claim if succeeds { result.first() == start and result.last() == goal }

  terrain = @terrain(areas)
  for exit in @exits(limits, terrain, areas, start) {
    rest = route.find(terrain, limits, exit, goal) else continue
    return if exit == start { rest } else { [start] + rest }
  }

  fail :no_route
}

// The head needs as much as a run-up, since it doesn't turn at all until the slack is taken up.
fn Planner.finishing_together(self, areas: [Area], take way: List<View>) -> List<View> {
  claim result.size >= old way.size
  claim result.first() == (old way).first() and result.last() == (old way).last()

  (terrain, goal) = (@terrain(areas), way[way.size - 1])
  for axis in Axis.all {
    distance = if axis == :zoom { last_leg_zoom } else { run_up_length(@model, goal.zoom) }
    way = route.keep_back(terrain, way, axis, distance)
  }

  way
}

fn Planner.ease(self, limits: Limits, areas: [Area], way: [View]) -> List<Sample> {
  easing.ease(limits, way, curve => @may_stray(areas, curve))
}

fn Planner.may_stray(self, areas: [Area], curve: [View]) -> Bool {
  curve.all(view => @model.can_reach(view))
    and plan.keeps_margins(@optics, @model.slack, areas, curve)
}

// A stop can leave the camera inside an area's margin. These are the nearby views from which a
// route can begin, and that it can reach without showing the area or entering another's margin.
fn Planner.exits(self, limits: Limits, terrain: Terrain, areas: [Area], start: View) -> List<View> {
  if terrain.allows(start) { return [start] }

  // A remote control can also take it outside the travel that the model allows.
  pan = start.pan.clamp(@model.travel.left, @model.travel.right)
  tilt = start.tilt.clamp(@model.travel.bottom, @model.travel.top)
  zoom = start.zoom
  (bare, padded) = (@optics.extent(zoom, tilt, tilt, 0), terrain.extent(zoom, tilt, tilt))
  pan_step = padded.sideways - bare.sideways + 2
  tilt_step = max(padded.below - bare.below, padded.above - bare.above) + 2
  var exits = List<View>()
  for tighter in [zoom, min(zoom + zoom_spacing, max_zoom), max_zoom] {
    for (right, up) in [
      (0, 0),
      (1, 0),
      (-1, 0),
      (0, 1),
      (0, -1),
      (1, 1),
      (1, -1),
      (-1, 1),
      (-1, -1),
    ] {
      exit = terrain.place(pan + right * pan_step, tilt + up * tilt_step, tighter) else continue
      if @checked(limits, areas, @ease(limits, areas, [start, exit])) is not none {
        exits.push(exit)
      }
    }

    if not exits.is_empty() { break }
  }

  exits
}

fn Planner.run_up_start(self, areas: [Area], goal: View) -> View? {
  (pan, tilt) =
    (goal.pan - run_up_length(@model, goal.zoom), goal.tilt - run_up_length(@model, goal.zoom))
  if not @model.travel.has(pan, tilt) { return none }
  turn = View { ..goal, pan, tilt }
  if @is_clear(areas, turn, goal) { turn } else { none }
}

fn Planner.has_run_up(self, views: [View], goal: View) -> Bool {
  rises_at_end(views, :pan, run_up_length(@model, goal.zoom))
    and rises_at_end(views, :tilt, run_up_length(@model, goal.zoom))
}

fn rises_at_end(views: [View], axis: Axis, distance: Int) -> Bool {
  claim if result { ends_rising(views, axis, distance) }

  for i in reverse 0..views.size - 1 {
    if views[i].along(axis) > views[i + 1].along(axis) { return false }
    if views[views.size - 1].along(axis) - views[i].along(axis) >= distance { return true }
  }

  false
}

// From some view on, the axis never goes back, and it gains at least this distance.
pub spec fn ends_rising(views: [View], axis: Axis, distance: Int) -> Bool {
  any i in 0..views.size {
    views[views.size - 1].along(axis) - views[i].along(axis) >= distance
      and every j in i..views.size - 1 { views[j].along(axis) <= views[j + 1].along(axis) }
  }
}
