// Finds a quick way around the private areas.
//
// At one zoom, the views that show an area form a rectangle, whose sides flare out as the tilt gets
// steeper. A shortest route only bends at the corners of those. Zooming in shrinks them, and may
// open a gap. So this is an A* search over the corners at several zooms, of which the last is the
// tightest that the lens has.

import ./easing { Limits, part_way }
import ./geometry { Angle, Area, Axis, View, Zoom, max_zoom }
import ./optics { Extent, Margin, Optics, Patch }

// A route may take this many seconds longer to save a bend, or to keep an axis from finishing
// early.
const bend_cost = 0.5
const early_finish_cost = 5.0

// With this many pieces, none of any line is over a count long.
const line_pieces = 65536

// An area is listed once for each place where it lies, so pan needn't go round here.
pub data Terrain {
  optics: read Optics,
  clearance: fn(Zoom) -> Margin,
  travel: Area,
  areas: List<Patch>,
}

pub fn Terrain.extent(self, zoom: Zoom, lowest: Angle, highest: Angle) -> Extent {
  @optics.extent(zoom, lowest, highest, @clearance(zoom))
}

pub fn Terrain.allows(self, view: View) -> Bool {
  extent = @extent(view.zoom, view.tilt, view.tilt)
  @travel.has(view.pan, view.tilt) and not @areas.any(area => sweeps(extent, view, view, area))
}

// Whether the straight line between two views keeps every area out of the picture, to within a
// count.
pub fn Terrain.is_open(self, a: View, b: View) -> Bool {
  // Most lines are blocked even for the smallest picture on the way, and nearly every area is clear
  // even of the largest. Those are quick to see.
  smallest = @smallest(a, b)
  if @areas.any(area => sweeps(smallest, a, b, area)) { return false }
  largest = @largest(a, b)
  not @areas.any(area => sweeps(largest, a, b, area) and @crosses(a, b, 0, line_pieces, area))
}

fn Terrain.largest(self, a: View, b: View) -> Extent {
  @extent(min(a.zoom, b.zoom), min(a.tilt, b.tilt), max(a.tilt, b.tilt))
}

// With the tilts the wrong way round, each edge is given its least spill.
fn Terrain.smallest(self, a: View, b: View) -> Extent {
  @extent(max(a.zoom, b.zoom), max(a.tilt, b.tilt), min(a.tilt, b.tilt))
}

// Whether a picture of one size meets the area on the line from a to b. If it doesn't, they're
// apart along pan, along tilt or at right angles to the line.
fn sweeps(extent: Extent, a: View, b: View, area: Patch) -> Bool {
  // Distances are doubled, so that middles are whole numbers.
  (across, up) = (b.pan - a.pan, b.tilt - a.tilt)
  (bottom, top) = (area.bottom - extent.above, area.top + extent.below)
  (pan, tilt) = (area.left + area.right - a.pan - b.pan, bottom + top - a.tilt - b.tilt)
  (pan_span, tilt_span) = (area.right - area.left + 2 * extent.sideways, top - bottom)
  (pan.abs() <= pan_span + across.abs())
    & (tilt.abs() <= tilt_span + up.abs())
    & ((pan * up - tilt * across).abs() <= pan_span * up.abs() + tilt_span * across.abs())
}

// Halves a part of the line until its largest picture misses the area, or its smallest meets it.
fn Terrain.crosses(self, a: View, b: View, from: Size, until: Size, area: Patch) -> Bool {
  decreases until - from

  first = part_way(a, b, F64(from) / F64(line_pieces))
  last = part_way(a, b, F64(until) / F64(line_pieces))
  if not sweeps(@largest(first, last), first, last, area) { return false }
  if sweeps(@smallest(first, last), first, last, area) { return true }
  if until - from <= 1 { return false }
  middle = (from + until) / 2
  @crosses(a, b, from, middle, area) or @crosses(a, b, middle, until, area)
}

type Node { view: View, estimate: F64, cost: F64 = F64.infinity(), parent: Size? = none }

// Returns the views at which a route starts, bends and ends. It's straight if it can be.
pub fn find(terrain: Terrain, limits: Limits, start: View, goal: View) -> List<View>? {
  claim if result is some(route) { route.first() == start and route.last() == goal }

  if terrain.is_open(start, goal) { return [start, goal] }

  widest = min(start.zoom, goal.zoom)
  var open = waypoints(terrain, start, goal).map(view => Node {
    view,
    estimate: limits.seconds(View { ..view, zoom: widest }, View { ..goal, zoom: widest }, 0.0),
  })

  var reached: List<Node> = [Node { view: start, estimate: 0.0, cost: 0.0 }]
  loop {
    invariant every node in reached { node.parent is not none or node.view == start }

    index = reached.size - 1
    here = reached[index]
    if here.view == goal { return trace_back(reached) }

    // Most lines are blocked, and usually by an area that's close by, so those are tried first.
    nearest_first = terrain.areas.sorted_by(area => distance(here.view, area))
    nearby = Terrain { ..terrain, areas: nearest_first }

    // Testing a line costs the most, so that's left until the line would be of use.
    for edit next in open {
      if here.cost + bend_cost >= next.cost { continue }
      var cost = here.cost + bend_cost + leg_seconds(limits, here.view, next.view)
      if next.view == goal {
        cost += early_finish_cost * F64(finished_axes(start, here.view, goal))
      }

      if cost < next.cost and nearby.is_open(here.view, next.view) {
        next.cost = cost
        next.parent = index
      }
    }

    best = open.swap_remove(try open.find_min_by(node => node.cost + node.estimate))
    if best.parent is none { return none }
    reached.push(best)
  }
}

fn distance(view: View, area: Patch) -> Int {
  max(max(area.left - view.pan, view.pan - area.right), 0)
    + max(max(area.bottom - view.tilt, view.tilt - area.top), 0)
}

// By Simpson's rule.
fn leg_seconds(limits: Limits, a: View, b: View) -> F64 {
  (limits.seconds(a, b, 0.0) + 4.0 * limits.seconds(a, b, 0.5) + limits.seconds(a, b, 1.0)) / 6.0
}

fn finished_axes(start: View, here: View, goal: View) -> Int {
  Axis.all.count(
    axis => start.along(axis) != goal.along(axis) and here.along(axis) == goal.along(axis)
  )
}

fn trace_back(reached: [Node]) -> List<View> {
  require not reached.is_empty()

  claim result.last() == reached[reached.size - 1].view
  claim any node in reached { node.parent is none and result.first() == node.view }

  var route = List<View>(), next: Size? = reached.size - 1
  while next is some(index) {
    invariant if route.is_empty() {
      next == reached.size - 1
    } else {
      route[0] == reached[reached.size - 1].view
        and any node in reached { node.parent == next and route.last() == node.view }
    }

    route.push(reached[index].view)
    next = reached[index].parent
  }

  route.reversed()
}

fn waypoints(terrain: Terrain, start: View, goal: View) -> List<View> {
  var views = List<View>()
  for zoom in zoom_levels(min(start.zoom, goal.zoom), max(start.zoom, goal.zoom)) {
    for end in [start, goal] {
      if terrain.place(end.pan, end.tilt, zoom) is some(view) { views.push(view) }
    }

    for area in terrain.areas { add_corners(edit views, terrain, area, zoom) }
  }

  views
}

fn zoom_levels(wide: Zoom, tight: Zoom) -> List<Zoom> {
  var levels = List<Zoom>()
  for quarters in 0..=4 { levels.push(wide + (tight - wide) * quarters / 4) }
  for eighths in [1, 2, 4, 8] { levels.push(tight + (max_zoom - tight) * eighths / 8) }
  levels.dedup()
  levels
}

// A corner is passed a little wide where there's room, so that the bend can be rounded. A narrow
// gap may need the exact corner, so the tightest zoom has both.
fn add_corners(edit views: List<View>, terrain: Terrain, area: Patch, zoom: Zoom) {
  spare = terrain.extent(zoom, 0, 0).sideways / 8
  for right in [-1, 1] {
    for up in [-1, 1] {
      tilt = terrain.tilt_past(area, zoom, up) else continue
      roomy = terrain.place_beside(area, right, spare, tilt + up * spare, zoom)
      if roomy is some(view) { views.push(view) }
      if (roomy is none or zoom == max_zoom)
          and terrain.place_beside(area, right, 0, tilt, zoom) is some(view) {
        views.push(view)
      }
    }
  }
}

// The nearest tilt at which the picture passes above an area (1) or below it (-1). Tilting away
// makes the picture sag back toward the area, so this takes a few tries.
fn Terrain.tilt_past(self, area: Patch, zoom: Zoom, up: Int) -> Angle? {
  var tilt = try Angle.of(if up > 0 { area.top } else { area.bottom })
  loop {
    extent = @extent(zoom, tilt, tilt)
    needed = if up > 0 { area.top + extent.below + 1 } else { area.bottom - extent.above - 1 }
    if (needed - tilt) * up <= 0 { return tilt }
    tilt = try Angle.of(needed)
  }
}

// The view at this tilt whose picture passes to the right of an area (1) or to its left (-1).
fn Terrain.place_beside(self, area: Patch, right: Int, spare: Int, tilt: Int, zoom: Zoom) -> View? {
  angle = try Angle.of(tilt)
  gap = @extent(zoom, angle, angle).sideways + 1 + spare
  @place(if right > 0 { area.right + gap } else { area.left - gap }, tilt, zoom)
}

// The view at this position, if the camera can reach it and it shows nothing private.
pub fn Terrain.place(self, pan: Int, tilt: Int, zoom: Zoom) -> View? {
  if not @travel.has(pan, tilt) { return none }
  view = View { pan, tilt, zoom }
  if @allows(view) { view } else { none }
}

// Shifts a route's last bends, so that an axis doesn't finish before the last leg. That leg gets
// `distance` of the axis's motion, or all of it if there's less. If areas leave no room for that,
// the route stays as it is.
pub fn keep_back(terrain: Terrain, route: [View], axis: Axis, distance: Size) -> List<View> {
  require route.size >= 2

  claim result.size >= route.size and result[0] == route[0] and result.last() == route.last()

  last = route.size - 1
  goal = route[last].along(axis)
  far = route.find_last_where(view => (view.along(axis) - goal).abs() >= distance) else 0
  if far >= last - 1 { return copy route }

  offset = (route[far].along(axis) - goal).clamp(-distance, distance)
  if shifted(terrain, route, far + 1, axis, goal + offset) is some(changed) { return changed }

  // Otherwise the axis steps aside and comes back, at the last bend or at a new one.
  aside = if offset < 0 { -distance } else { distance }
  longer = route[..last] + [halfway(route[last - 1], route[last]), route[last]]
  shifted(terrain, route, last - 1, axis, goal + aside)
    else shifted(terrain, route, last - 1, axis, goal - aside)
    else shifted(terrain, longer, last, axis, goal + aside)
    else shifted(terrain, longer, last, axis, goal - aside)
    else copy route
}

fn halfway(a: View, b: View) -> View {
  View { pan: (a.pan + b.pan) / 2, tilt: (a.tilt + b.tilt) / 2, zoom: (a.zoom + b.zoom) / 2 }
}

// The route with an axis at this position at every bend from `first` on, unless that blocks a leg.
fn shifted(terrain: Terrain, route: [View], first: Size, axis: Axis, position: Int) -> List<View>? {
  require 1 <= first < route.size

  claim if result is some(changed) {
    changed.size == route.size and changed[0] == route[0] and changed.last() == route.last()
  }

  var changed = copy route
  for i in first..route.size - 1 { changed[i] = try route[i].moved_to(axis, position) }
  for i in first..route.size {
    (from, to) = (changed[i - 1], changed[i])
    is_unchanged = from == route[i - 1] and to == route[i]
    if not (is_unchanged or (terrain.allows(to) and terrain.is_open(from, to))) { return none }
  }

  changed
}
