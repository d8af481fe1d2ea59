// Finds a quick way around the private areas.
//
// At one zoom, the views that show an area form a rectangle, and a shortest route only bends at the
// corners of those. Zooming in shrinks the rectangles, and may open a gap. So this is an A* search
// over the corners at several zooms, of which the last is the tightest that the lens has.

import ./easing { Limits }
import ./geometry { Area, Axis, Lens, View, Zoom, max_zoom, zoom_spacing }

// A route may take this many seconds longer to save a bend, or to keep an axis from finishing
// early.
const bend_cost = 0.5
const early_finish_cost = 5.0

pub data Terrain { lens: Lens, travel: Area, areas: [Area] }

pub fn Terrain.allows(self, view: View) -> Bool {
  @travel.has(view.pan, view.tilt) and not @areas.any(area => @lens.shows(view, area))
}

// Whether the straight line between two views keeps every area out of the picture, to within a
// count.
pub fn Terrain.is_open(self, a: View, b: View) -> Bool {
  (wide, tight) = if a.zoom <= b.zoom { (a, b) } else { (b, a) }
  (width, height) = (@lens.half_width(wide.zoom), @lens.half_height(wide.zoom))
  (across, up) = (b.pan - a.pan, b.tilt - a.tilt)

  // Nearly every area is clear even of the widest picture, along pan, along tilt or at right angles
  // to the line, and that's quick to see. Distances are doubled, so that middles are whole numbers.
  not @areas.any(area => {
    (pan, tilt) = (area.left + area.right - a.pan - b.pan, area.bottom + area.top - a.tilt - b.tilt)
    (pan_span, tilt_span) =
      (area.right - area.left + 2 * width, area.top - area.bottom + 2 * height)
    is_near = (pan.abs() <= pan_span + across.abs())
      & (tilt.abs() <= tilt_span + up.abs())
      & ((pan * up - tilt * across).abs() <= pan_span * up.abs() + tilt_span * across.abs())
    is_near and crosses(@lens, wide, tight, area)
  })
}

// Between two of the lens's listed zooms, each edge of the picture moves at a steady rate. So on
// each such stretch, this narrows down the part during which all four edges overlap the area.
fn crosses(lens: Lens, wide: View, tight: View, area: Area) -> Bool {
  var zoom = wide.zoom, before = overlaps(lens, wide, tight, area, zoom, 0.0)
  loop {
    zoom = min(zoom.round_down(zoom_spacing) + zoom_spacing, tight.zoom)
    part = if zoom == tight.zoom {
      1.0
    } else {
      F64(zoom - wide.zoom) / F64(tight.zoom - wide.zoom)
    }

    after = overlaps(lens, wide, tight, area, zoom, part)
    if all_overlap_at_once(before, after) { return true }
    if zoom == tight.zoom { return false }
    before = after
  }
}

// How far each edge of the picture is past the facing edge of the area, `part` of the way from a to
// b.
fn overlaps(lens: Lens, a: View, b: View, area: Area, zoom: Zoom, part: F64) -> [F64; 4] {
  pan = F64(a.pan) + F64(b.pan - a.pan) * part
  tilt = F64(a.tilt) + F64(b.tilt - a.tilt) * part
  (width, height) = (lens.half_width(zoom), lens.half_height(zoom))
  [
    pan + F64(width - area.left),
    F64(area.right + width) - pan,
    tilt + F64(height - area.bottom),
    F64(area.top + height) - tilt,
  ]
}

fn all_overlap_at_once(before: [F64; 4], after: [F64; 4]) -> Bool {
  var from = 0.0, until = 1.0
  for edge in 0..4 {
    (first, last) = (before[edge], after[edge])
    if first < 0.0 and last < 0.0 { return false }
    if first < 0.0 { from = max(from, first / (first - last)) }
    if last < 0.0 { until = min(until, first / (first - last)) }
  }

  from <= until
}

type Node { view: View, estimate: F64, cost: F64 = F64.infinity(), parent: Size? = none }

// Returns the views at which a route starts, bends and ends. It's straight if it can be.
pub fn find(terrain: Terrain, limits: Limits, start: View, goal: View) -> List<View>? {
  claim if result is some(route) { route.first() == start and route.last() == goal }

  if terrain.is_open(start, goal) { return [start, goal] }

  widest = min(start.zoom, goal.zoom)
  var open = waypoints(terrain, start, goal).map(view => Node {
    view,
    estimate: limits.seconds(View { ..view, zoom: widest }, View { ..goal, zoom: widest }, 0.0),
  })

  var reached: List<Node> = [Node { view: start, estimate: 0.0, cost: 0.0 }]
  loop {
    invariant every node in reached { node.parent is not none or node.view == start }

    index = reached.size - 1
    here = reached[index]
    if here.view == goal { return trace_back(reached) }

    // Most lines are blocked, and usually by an area that's close by, so those are tried first.
    nearest_first = terrain.areas.sorted_by(area => distance(here.view, area))
    nearby = Terrain { ..terrain, areas: nearest_first }

    // Testing a line costs the most, so that's left until the line would be of use.
    for edit next in open {
      if here.cost + bend_cost >= next.cost { continue }
      var cost = here.cost + bend_cost + leg_seconds(limits, here.view, next.view)
      if next.view == goal {
        cost += early_finish_cost * F64(finished_axes(start, here.view, goal))
      }

      if cost < next.cost and nearby.is_open(here.view, next.view) {
        next.cost = cost
        next.parent = index
      }
    }

    best = open.swap_remove(try open.find_min_by(node => node.cost + node.estimate))
    if best.parent is none { return none }
    reached.push(best)
  }
}

fn distance(view: View, area: Area) -> Int {
  (view.pan.clamp(area.left, area.right) - view.pan).abs()
    + (view.tilt.clamp(area.bottom, area.top) - view.tilt).abs()
}

// By Simpson's rule.
fn leg_seconds(limits: Limits, a: View, b: View) -> F64 {
  (limits.seconds(a, b, 0.0) + 4.0 * limits.seconds(a, b, 0.5) + limits.seconds(a, b, 1.0)) / 6.0
}

fn finished_axes(start: View, here: View, goal: View) -> Int {
  Axis.all.count(
    axis => start.along(axis) != goal.along(axis) and here.along(axis) == goal.along(axis)
  )
}

fn trace_back(reached: [Node]) -> List<View> {
  require not reached.is_empty()

  claim result.last() == reached[reached.size - 1].view
  claim any node in reached { node.parent is none and result.first() == node.view }

  var route = List<View>(), next: Size? = reached.size - 1
  while next is some(index) {
    invariant if route.is_empty() {
      next == reached.size - 1
    } else {
      route[0] == reached[reached.size - 1].view
        and any node in reached { node.parent == next and route.last() == node.view }
    }

    route.push(reached[index].view)
    next = reached[index].parent
  }

  route.reversed()
}

fn waypoints(terrain: Terrain, start: View, goal: View) -> List<View> {
  var views = List<View>()
  for zoom in zoom_levels(min(start.zoom, goal.zoom), max(start.zoom, goal.zoom)) {
    for end in [start, goal] {
      if terrain.place(end.pan, end.tilt, zoom) is some(view) { views.push(view) }
    }

    for area in terrain.areas { add_corners(edit views, terrain, area, zoom) }
  }

  views
}

fn zoom_levels(wide: Zoom, tight: Zoom) -> List<Zoom> {
  var levels = List<Zoom>()
  for quarters in 0..=4 { levels.push(wide + (tight - wide) * quarters / 4) }
  for eighths in [1, 2, 4, 8] { levels.push(tight + (max_zoom - tight) * eighths / 8) }
  levels.dedup()
  levels
}

// A corner is given a berth where there's room, so that the bend can be rounded. A narrow gap may
// need the exact corner, so the tightest zoom has both.
fn add_corners(edit views: List<View>, terrain: Terrain, area: Area, zoom: Zoom) {
  (width, height) = (terrain.lens.half_width(zoom), terrain.lens.half_height(zoom))
  berth = width / 8
  for (pan, pan_berth) in [(area.left - width - 1, -berth), (area.right + width + 1, berth)] {
    for (tilt, tilt_berth) in [(area.bottom - height - 1, -berth), (area.top + height + 1, berth)] {
      roomy = terrain.place(pan + pan_berth, tilt + tilt_berth, zoom)
      if roomy is some(view) { views.push(view) }
      if (roomy is none or zoom == max_zoom) and terrain.place(pan, tilt, zoom) is some(view) {
        views.push(view)
      }
    }
  }
}

// The view at this position, if the camera can reach it and it shows nothing private.
pub fn Terrain.place(self, pan: Int, tilt: Int, zoom: Zoom) -> View? {
  if not @travel.has(pan, tilt) { return none }
  view = View { pan, tilt, zoom }
  if @allows(view) { view } else { none }
}

// Shifts a route's last bends, so that an axis doesn't finish before the last leg. That leg gets
// `distance` of the axis's motion, or all of it if there's less. If areas leave no room for that,
// the route stays as it is.
pub fn keep_back(terrain: Terrain, route: [View], axis: Axis, distance: Size) -> List<View> {
  require route.size >= 2

  claim result.size >= route.size and result[0] == route[0] and result.last() == route.last()

  last = route.size - 1
  goal = route[last].along(axis)
  far = route.find_last_where(view => (view.along(axis) - goal).abs() >= distance) else 0
  if far >= last - 1 { return copy route }

  offset = (route[far].along(axis) - goal).clamp(-distance, distance)
  if shifted(terrain, route, far + 1, axis, goal + offset) is some(changed) { return changed }

  // Otherwise the axis steps aside and comes back, at the last bend or at a new one.
  aside = if offset < 0 { -distance } else { distance }
  longer = route[..last] + [halfway(route[last - 1], route[last]), route[last]]
  shifted(terrain, route, last - 1, axis, goal + aside)
    else shifted(terrain, route, last - 1, axis, goal - aside)
    else shifted(terrain, longer, last, axis, goal + aside)
    else shifted(terrain, longer, last, axis, goal - aside)
    else copy route
}

fn halfway(a: View, b: View) -> View {
  View { pan: (a.pan + b.pan) / 2, tilt: (a.tilt + b.tilt) / 2, zoom: (a.zoom + b.zoom) / 2 }
}

// The route with an axis at this position at every bend from `first` on, unless that blocks a leg.
fn shifted(terrain: Terrain, route: [View], first: Size, axis: Axis, position: Int) -> List<View>? {
  require 1 <= first < route.size

  claim if result is some(changed) {
    changed.size == route.size and changed[0] == route[0] and changed.last() == route.last()
  }

  var changed = copy route
  for i in first..route.size - 1 { changed[i] = try route[i].moved_to(axis, position) }
  for i in first..route.size {
    (from, to) = (changed[i - 1], changed[i])
    is_unchanged = from == route[i - 1] and to == route[i]
    if not (is_unchanged or (terrain.allows(to) and terrain.is_open(from, to))) { return none }
  }

  changed
}
