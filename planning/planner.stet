// Plans a move from rest, which keeps its clearance from each private area. takeover.stet and
// steering.stet build on this for a camera that's moving.

import ./course { Course }
import ./easing { Limits, Pace }
import ./geometry { Area, Axis, View, Zoom, max_zoom, zoom_spacing }
import ./margins { berth, clearance, run_up_length }
import ./model { Model, Speeds }
import ./optics { Optics, clear_within }
import ./plan
import ./route { Terrain }
import ./sample { Sample, views_of }

// The zoom that's kept back for a route's last leg, so that the lens finishes along with the head.
const last_leg_zoom = 120

pub table Obstacle | message: Str {
  out_of_reach     | "the camera can't turn that far"
  private_goal     | "that view shows a private area, or comes too close to one"
  private_start    | "the camera already shows a private area"
  no_route         | "private areas block every way to that view"
  no_run_up        | "there's no room to approach that view from the left and below"
  too_close        | "the way that was found comes too close to a private area"
}

Obstacle is Shown {
  fn text(self) -> Text { @message }
}

// With a run-up, a move ends by turning right and up, so the slack is always on the same side.
pub type Arrival = direct | with_run_up

// The views at which a move starts, bends and ends, and then those of its run-up, if that's
// separate.
internal data Itinerary { way: List<View>, run_up: List<View>? = none }

pub type Planner { pub readonly model: Model, pub readonly optics: Optics }
  claim @optics.lens == @model.lens

// Whether every view between these two keeps the area at least a berth from the picture.
pub spec fn Planner.gives_berth(self, a: View, b: View, area: Area) -> Bool {
  not @optics.meets(@optics.cover(a, b, berth(@model, min(a.zoom, b.zoom))), area)
}

pub fn Planner.new(model: Model) -> Planner {
  Planner { model, optics: Optics.new(model.lens, model.travel, model.counts_per_degree) }
}

// Whether every view between these two keeps its clearance from the areas.
pub fn Planner.is_clear(self, areas: [Area], a: View, b: View) -> Bool {
  claim if result {
    every area in areas { @gives_berth(a, b, area) }
  }

  widest = min(a.zoom, b.zoom)
  cover = @optics.cover(a, b, clearance(@model, widest))
  prove every area in areas {
    if not @optics.meets(cover, area) { @gives_berth(a, b, area) }
  } by {
    clear_within(@optics, area, (a, b), clearance(@model, widest), (a, b), berth(@model, widest))
  }

  not areas.any(area => @optics.meets(cover, area))
}

// Where the camera may go, with the margins allowed for.
fn Planner.terrain(self, areas: [Area]) -> Terrain {
  Terrain {
    optics: @optics,
    clearance: clearance(@model, _),
    travel: @model.travel,
    areas: areas.flat_map(area => @optics.places(area)),
  }
}

// Why no move can end at this view, wherever it starts.
pub fn Planner.obstacle_at(self, areas: [Area], goal: View, arrival: Arrival) -> Obstacle? {
  claim if result is none {
    @model.can_reach(goal) and every area in areas { @gives_berth(goal, goal, area) }
  }

  if not @model.can_reach(goal) { return :out_of_reach }
  if not @is_clear(areas, goal, goal) { return :private_goal }
  if arrival == :with_run_up and @run_up_start(areas, goal) is none { return :no_run_up }
  none
}

pub fn Planner.plan(
  self,
  speeds: Speeds,
  pace: Pace,
  areas: [Area],
  start: View,
  goal: View,
  arrival: Arrival,
) -> Course fails Obstacle {
  claim if succeeds {
    result.plan.optics == @optics
      and result.plan.slack == @model.slack
      and result.plan.areas == areas
  }

  claim if succeeds { result.plan.views[0] == start and result.plan.goal() == goal }
  claim if succeeds {
    every area in areas { @gives_berth(goal, goal, area) }
  }

  claim if succeeds and arrival == :with_run_up {
    ends_rising(result.plan.views, :pan, @model.slack + 1)
      and ends_rising(result.plan.views, :tilt, @model.slack + 1)
  }

  @from_rest(@limits(speeds, pace), areas, start, goal, arrival).0
}

// The course for a recall that leaves the camera still. Like any move's, it runs from where the
// camera is to the goal, though no motor follows it. Returns none if the camera isn't on the goal,
// or if anything stands in a recall's way.
pub fn Planner.staying(
  self,
  speeds: Speeds,
  pace: Pace,
  areas: [Area],
  start: View,
  goal: View,
) -> Course? {
  claim if result is some(course) {
    @model.is_on(start, goal)
      and course.is_for(@optics, @model.slack, areas)
      and course.plan.views[0] == start
      and course.plan.goal() == goal
      and course.plan.duration() <= 1s
      and every area in areas { @gives_berth(goal, goal, area) }
  }

  if not @model.is_on(start, goal) { return none }
  if @obstacle_at(areas, goal, :with_run_up) is not none { return none }
  limits = @limits(speeds, pace)
  @checked(limits, areas, easing.close_gap(limits, start, goal, curve => @may_stray(areas, curve)))
}

// Also returns the itineraries that it tried, since finding those is what takes the time.
internal fn Planner.from_rest(
  self,
  limits: Limits,
  areas: [Area],
  start: View,
  goal: View,
  arrival: Arrival,
) -> (Course, List<Itinerary>) fails Obstacle {
  if @obstacle_at(areas, goal, arrival) is some(obstacle) { fail obstacle }
  if areas.any(area => @optics.shows(start, area)) { fail :private_start }

  direct = @finishing_together(areas, @route(limits, areas, start, goal))
  var samples = @ease(limits, areas, direct)
  var tried: List<Itinerary> = [Itinerary { way: direct }]
  if arrival == :with_run_up and not @has_run_up(views_of(samples), goal) {
    turn = @run_up_start(areas, goal) else fail :no_run_up
    approach = @route(limits, areas, start, turn)
    whole = @finishing_together(areas, approach + [goal])
    (way, run_up) = (whole[..approach.size], whole[approach.size - 1..])
    tried.push(Itinerary { way, run_up })

    // The camera comes to rest before a run-up.
    samples = @ease(limits, areas, way)
    samples.extend(@ease(limits, areas, run_up))
    if not @has_run_up(views_of(samples), goal) { fail :no_run_up }
  }

  // Routing should keep well clear. If it hasn't, the service goes on without this move.
  (@checked(limits, areas, samples) else fail :too_close, tried)
}

// A course that stays at this view, for steering to take over from.
pub fn Planner.resting(self, limits: Limits, areas: [Area], view: View) -> Course fails Obstacle {
  @checked(limits, areas, [Sample.resting(view)]) else fail :private_start
}

pub fn Planner.limits(self, speeds: Speeds, pace: Pace) -> Limits {
  Limits.new(@model.lens, speeds, pace.slowed_for(@model.sluggishness(speeds)))
}

fn Planner.checked(self, limits: Limits, areas: [Area], take samples: List<Sample>) -> Course? {
  Course.checked(@optics, @model.slack, areas, limits, samples)
}

// The views at which a move starts, bends and ends.
fn Planner.route(self, limits: Limits, areas: [Area], start: View, goal: View) -> List<View>
    fails Obstacle {
  claim if succeeds { result.first() == start and result.last() == goal }

  terrain = @terrain(areas)
  for exit in @exits(limits, terrain, areas, start) {
    rest = route.find(terrain, limits, exit, goal) else continue
    return if exit == start { rest } else { [start] + rest }
  }

  fail :no_route
}

// The head needs as much as a run-up, since it doesn't turn at all until the slack is taken up.
fn Planner.finishing_together(self, areas: [Area], take way: List<View>) -> List<View> {
  claim result.size >= old way.size
  claim result.first() == (old way).first() and result.last() == (old way).last()

  (terrain, goal) = (@terrain(areas), way[way.size - 1])
  for axis in Axis.all {
    distance = if axis == :zoom { last_leg_zoom } else { run_up_length(@model, goal.zoom) }
    way = route.keep_back(terrain, way, axis, distance)
  }

  way
}

internal fn Planner.ease(self, limits: Limits, areas: [Area], way: [View]) -> List<Sample> {
  easing.ease(limits, way, curve => @may_stray(areas, curve))
}

internal fn Planner.may_stray(self, areas: [Area], curve: [View]) -> Bool {
  curve.all(view => @model.can_reach(view))
    and plan.keeps_margins(@optics, @model.slack, areas, curve)
}

// A stop can leave the camera inside an area's margin. These are the nearby views from which a
// route can begin, and that it can reach without showing the area or entering another's margin.
fn Planner.exits(self, limits: Limits, terrain: Terrain, areas: [Area], start: View) -> List<View> {
  if terrain.allows(start) { return [start] }

  // A remote control can also take it outside the travel that the model allows.
  pan = start.pan.clamp(@model.travel.left, @model.travel.right)
  tilt = start.tilt.clamp(@model.travel.bottom, @model.travel.top)
  zoom = start.zoom
  (bare, padded) = (@optics.extent(zoom, tilt, tilt, 0), terrain.extent(zoom, tilt, tilt))
  pan_step = padded.sideways - bare.sideways + 2
  tilt_step = max(padded.below - bare.below, padded.above - bare.above) + 2
  var exits = List<View>()
  for tighter in [zoom, min(zoom + zoom_spacing, max_zoom), max_zoom] {
    for (right, up) in [
      (0, 0),
      (1, 0),
      (-1, 0),
      (0, 1),
      (0, -1),
      (1, 1),
      (1, -1),
      (-1, 1),
      (-1, -1),
    ] {
      exit = terrain.place(pan + right * pan_step, tilt + up * tilt_step, tighter) else continue
      if @checked(limits, areas, @ease(limits, areas, [start, exit])) is not none {
        exits.push(exit)
      }
    }

    if not exits.is_empty() { break }
  }

  exits
}

fn Planner.run_up_start(self, areas: [Area], goal: View) -> View? {
  (pan, tilt) =
    (goal.pan - run_up_length(@model, goal.zoom), goal.tilt - run_up_length(@model, goal.zoom))
  if not @model.travel.has(pan, tilt) { return none }
  turn = View { ..goal, pan, tilt }
  if @is_clear(areas, turn, goal) { turn } else { none }
}

internal fn Planner.has_run_up(self, views: [View], goal: View) -> Bool {
  rises_at_end(views, :pan, run_up_length(@model, goal.zoom))
    and rises_at_end(views, :tilt, run_up_length(@model, goal.zoom))
}

fn rises_at_end(views: [View], axis: Axis, distance: Int) -> Bool {
  claim if result { ends_rising(views, axis, distance) }

  for i in reverse 0..views.size - 1 {
    if views[i].along(axis) > views[i + 1].along(axis) { return false }
    if views[views.size - 1].along(axis) - views[i].along(axis) >= distance { return true }
  }

  false
}

// From some view on, the axis never goes back, and it gains at least this distance.
pub spec fn ends_rising(views: [View], axis: Axis, distance: Int) -> Bool {
  any i in 0..views.size {
    views[views.size - 1].along(axis) - views[i].along(axis) >= distance
      and every j in i..views.size - 1 { views[j].along(axis) <= views[j + 1].along(axis) }
  }
}
