// Which pans and tilts a picture covers, and whether that includes a private area.
//
// A real picture is a flat rectangle, square to where the camera looks. If it's level, it fits in
// the lens's upright rectangle of pan and tilt. If it's tilted, it spills out of that: its steeper
// corners reach further round, and its other corners sag toward level. The driver's shape is the
// upright rectangle with that spill added on, which is looked up in a table.

must only panic explicitly

import math { pi }
import ./geometry { Angle, Area, Lens, View, Zoom, curve_points, is_between, zooming_in_shows_less }

// It needn't be whole, and 14.4 is common.
pub type CountsPerDegree = F64 where it > 0.0 and it.is_finite()

// The table has a band for about each degree of tilt, from level to straight up or down.
const bands = 91

// This many counts get from any angle to any other.
const everywhere = 65536

// A turn needn't be a whole number of counts, so it's kept in these parts of one.
const parts = 1_000_000

type Counts = Int where 0 <= it <= everywhere
type Way = Int where it == 1 or it == -1
type Position = Int where -16 * everywhere <= it <= 16 * everywhere

// How far the head may be from a view, in pan and in tilt.
pub type Margin = Int where 0 <= it <= 32767

// This limit leaves room in a margin for more than the slack.
pub type Slack = Int where 0 <= it <= 8192

// For each of the lens's listed zooms and each band. A smaller or more level picture spills less.
type Spills = [[Counts; bands]; curve_points]
  where every row in 0..curve_points {
    every band in 0..bands {
      (every wider in 0..row { it[row][band] <= it[wider][band] })
        and every flatter in 0..band { it[row][flatter] <= it[row][band] }
    }
  }

// Like an area, but it can run past the range of an angle.
pub data Patch { left: Position, right: Position, bottom: Position, top: Position }

// How far a shape goes from the middle of the picture.
pub data Extent { sideways: Int, below: Int, above: Int }

pub type Optics {
  pub readonly lens: Lens,
  travel: Area,
  band_size: Counts,
  right_angle: Counts,
  turn: Int,
  widenings: Spills,
  sags: Spills,
} where band_size >= 1 and 1 <= turn <= 4 * everywhere * parts

pub fn Optics.new(lens: Lens, travel: Area, counts_per_degree: CountsPerDegree) -> Optics {
  claim result.lens == lens

  count = (1.0 / counts_per_degree).to_radians()
  band_size = counts_per_degree.ceil().to_int_clamped(1, everywhere)
  var widenings = [[Counts(0); bands]; curve_points], sags = [[Counts(0); bands]; curve_points]
  for row in reverse 0..curve_points {
    // A row is for every picture from its own size down to the next row's.
    next = min(row + 1, curve_points - 1)
    width = F64(lens.half_widths[row]) * count
    (height, least_height) =
      (F64(lens.half_heights[row]) * count, F64(lens.half_heights[next]) * count)
    for band in 0..bands {
      tilt = min(F64(band * band_size) * count, pi / 2.0)
      flatter = max(band - 1, 0)
      widenings[row][band] = max(
        in_counts(widening(width, height, tilt) / count),
        max(widenings[next][band], widenings[row][flatter]),
      )
      sags[row][band] = max(
        in_counts(sag(width, least_height, tilt) / count),
        max(sags[next][band], sags[row][flatter]),
      )
    }
  }

  Optics {
    lens,
    travel,
    band_size,
    right_angle: (90.0 * counts_per_degree).floor().to_int_clamped(0, everywhere),
    turn: (360.0 * counts_per_degree * F64(parts)).round()
      .to_int_clamped(1, 4 * everywhere * parts),
    widenings: Spills.of(widenings) else panic("each entry is at least its neighbors"),
    sags: Spills.of(sags) else panic("each entry is at least its neighbors"),
  }
}

// Rounds up, though not for a float's own rounding.
fn in_counts(spill: F64) -> Counts { (spill - 1e-6).ceil().to_int(0, everywhere) else everywhere }

// How much further round the steeper corners are than the middle of a side is when it's level, for
// any picture up to this half width and height. The angles are in radians.
fn widening(width: F64, height: F64, tilt: F64) -> F64 {
  // A picture that includes straight up or down has every pan in it.
  if tilt + height >= pi / 2.0 or width >= pi / 2.0 { return F64.infinity() }
  stretch = height.cos() / (tilt + height).cos()

  // Beyond a certain width, a picture gains less.
  worst = min(width, (1.0 / stretch.sqrt()).atan())
  (worst.tan() * stretch).atan() - worst
}

// How much nearer to level the other corners are than the middle of the edge between them.
fn sag(width: F64, height: F64, tilt: F64) -> F64 {
  // No flat picture is this wide, so it could show anything.
  if width >= pi / 2.0 { return F64.infinity() }
  edge = tilt - height
  if edge <= 0.0 { return 0.0 }
  edge - (edge.sin() / (width.tan() * height.cos()).hypot(1.0)).asin()
}

// The row for the tightest of the lens's listed zooms whose picture is at least this large.
fn Optics.row(self, width: Int, height: Int) -> Size {
  claim result < curve_points
  claim every i in 1..curve_points {
    (i <= result) == (@lens.half_widths[i] >= width and @lens.half_heights[i] >= height)
  }

  for i in 1..curve_points {
    if @lens.half_widths[i] < width or @lens.half_heights[i] < height { return i - 1 }
  }

  curve_points - 1
}

fn Optics.band(self, steepness: Position) -> Size {
  min(max(steepness, 0).ceil_div(@band_size), bands - 1)
}

// How far a picture of this half width and height spills out of its upright rectangle, if it's
// tilted by up to these amounts.
fn Optics.spill(self, width: Int, height: Int, up: Position, down: Position) -> Extent {
  claim 0 <= result.sideways <= everywhere
  claim 0 <= result.below <= everywhere + 2 * max(up, 0)
  claim 0 <= result.above <= everywhere + 2 * max(down, 0)

  row = @row(width, height)
  (upper, lower) = (@band(up), @band(down))

  // Past straight up or down, the picture comes back toward level on the far side.
  Extent {
    sideways: @widenings[row][max(upper, lower)],
    below: @sags[row][upper] + 2 * max(up - @right_angle, 0),
    above: @sags[row][lower] + 2 * max(down - @right_angle, 0),
  }
}

// How far the shape goes at this zoom, for any tilt from `lowest` to `highest` and with the head
// anywhere within the margin. Up to the leeway, the lens may use that margin to be wider instead.
pub fn Optics.extent(self, zoom: Zoom, lowest: Angle, highest: Angle, margin: Margin) -> Extent {
  // The shape always holds the lens's upright rectangle, and the margin around that.
  claim result.sideways >= @lens.half_width(zoom) + margin
  claim min(result.below, result.above) >= @lens.half_height(zoom) + margin

  (width, height) = (@lens.half_width(zoom), @lens.half_height(zoom))
  swell = min(margin, @lens.leeway(zoom))
  spill = @spill(width + swell, height + swell, highest + margin, margin - lowest)
  Extent {
    sideways: width + margin + spill.sideways,
    below: height + margin + spill.below,
    above: height + margin + spill.above,
  }
}

// All that any view between these two can show, in whatever order the axes move.
pub fn Optics.cover(self, a: View, b: View, margin: Margin) -> Patch {
  (lowest, highest) = (min(a.tilt, b.tilt), max(a.tilt, b.tilt))
  extent = @extent(min(a.zoom, b.zoom), lowest, highest, margin)
  Patch {
    left: min(a.pan, b.pan) - extent.sideways,
    right: max(a.pan, b.pan) + extent.sideways,
    bottom: lowest - extent.below,
    top: highest + extent.above,
  }
}

// Like `cover`, but an edge that's tilting away counts as it was. The table makes it sag back a
// little at each band, where the real edge only draws away, until the picture goes over the top.
pub fn Optics.cover_ahead(self, from: View, to: View, margin: Margin) -> Patch {
  cover = @cover(from, to, margin)
  if to.tilt == from.tilt or to.tilt.abs() + margin > @right_angle { return cover }
  untilted = @cover(from, View { ..to, tilt: from.tilt }, margin)
  if to.tilt > from.tilt {
    Patch { ..cover, bottom: untilted.bottom }
  } else {
    Patch { ..cover, top: untilted.top }
  }
}

fn as_patch(area: Area) -> Patch {
  Patch { left: area.left, right: area.right, bottom: area.bottom, top: area.top }
}

// Where an area lies if it's marked past straight up (1) or straight down (-1). That only counts as
// far as the camera could have looked, so that a huge tilt can still stand for all the way up.
fn Optics.far_side(self, area: Area, way: Way) -> Patch? {
  (near, far, end) = if way == 1 {
    (area.bottom, area.top, @travel.top)
  } else {
    (-area.top, -area.bottom, -@travel.bottom)
  }

  (from, to) = (max(near, @right_angle), min(far, end + @lens.half_heights[0]))
  if to <= @right_angle or from > to { return none }

  // Half a turn is within two counts above two right angles.
  half = 2 * @right_angle
  (least, most) = (half - to, half + 2 - from)
  Patch {
    left: area.left + half,
    right: area.right + half + 2,
    bottom: if way == 1 { least } else { -most },
    top: if way == 1 { most } else { -least },
  }
}

// The first and last number of turns by which `other` can go round to share a pan with the patch.
fn Optics.laps(self, patch: Patch, other: Patch) -> (Int, Int) {
  (
    ((patch.left - other.right) * parts).ceil_div(@turn),
    ((patch.right - other.left) * parts).floor_div(@turn),
  )
}

fn Optics.overlaps(self, patch: Patch, other: Patch) -> Bool {
  if patch.bottom > other.top or patch.top < other.bottom { return false }
  (first, last) = @laps(patch, other)
  first <= last
}

// Whether any part of the area is in the patch.
pub fn Optics.meets(self, patch: Patch, area: Area) -> Bool {
  @overlaps(patch, as_patch(area))
    or (@far_side(area, 1) is some(over) and @overlaps(patch, over))
    or (@far_side(area, -1) is some(under) and @overlaps(patch, under))
}

// How far the patch has to grow on every side to meet the area.
pub fn Optics.distance(self, patch: Patch, area: Area) -> Size {
  everywhere.partition_point(counts => {
    grown = patch.grown(counts) else return false
    not @meets(grown, area)
  })
}

fn Patch.grown(self, counts: Size) -> Patch? {
  Patch {
    left: try Position.of(@left - counts),
    right: try Position.of(@right + counts),
    bottom: try Position.of(@bottom - counts),
    top: try Position.of(@top + counts),
  }
}

// Every place where an area lies, for a camera that's within its travel. With these, a route can be
// found as if pan didn't go round.
pub fn Optics.places(self, area: Area) -> List<Patch> {
  half = 2 * @right_angle + 2
  around = Patch { ..as_patch(@travel), left: @travel.left - half, right: @travel.right + half }
  var places = List<Patch>()
  for side in [as_patch(area), @far_side(area, 1), @far_side(area, -1)] {
    patch = side else continue
    (first, last) = @laps(around, patch)
    for lap in first..=last {
      // A patch's edges are whole counts, so rounding inward changes no answer.
      left = Position.of(patch.left + (lap * @turn).ceil_div(parts))
      right = Position.of(patch.right + (lap * @turn).floor_div(parts))
      places.push(Patch {
        ..patch,
        left: left else panic("it's near the travel"),
        right: right else panic("it's near the travel"),
      })
    }
  }

  places
}

// Whether the spot at this pan and tilt is in the shape, or within a margin of it.
spec fn Optics.sees(self, view: View, margin: Margin, pan: Int, tilt: Int) -> Bool {
  extent = @extent(view.zoom, view.tilt, view.tilt, margin)
  -extent.below <= tilt - view.tilt <= extent.above and any lap: Int {
    ((pan - view.pan) * parts + lap * @turn).abs() <= extent.sideways * parts
  }
}

pub spec fn Optics.misses(self, view: View, margin: Margin, area: Area) -> Bool {
  every pan: Int {
    every tilt: Int { not (area.has(pan, tilt) and @sees(view, margin, pan, tilt)) }
  }
}

pub fn Optics.shows(self, view: View, area: Area) -> Bool { @may_show_between(view, view, area) }

// Whether any view between these two shows part of the area, in whatever order the axes move.
pub fn Optics.may_show_between(self, a: View, b: View, area: Area) -> Bool {
  @meets(@cover(a, b, 0), area)
}

// An area's margin is the slack and the leeway. That's as far as the real picture can be from a
// planned one. margins.stet has the wider distances that are kept around it.
pub fn Optics.margin(self, slack: Slack, zoom: Zoom) -> Margin { slack + @lens.leeway(zoom) }

pub fn Optics.is_near(self, slack: Slack, view: View, area: Area) -> Bool {
  @may_come_near(slack, view, view, area)
}

// Whether any view between these two is within an area's margin.
pub fn Optics.may_come_near(self, slack: Slack, a: View, b: View, area: Area) -> Bool {
  @meets(@surroundings(slack, a, b), area)
}

pub fn Optics.surroundings(self, slack: Slack, a: View, b: View) -> Patch {
  @cover(a, b, @margin(slack, min(a.zoom, b.zoom)))
}

proof fn spills_less(
  optics: Optics,
  size: (Int, Int),
  tilts: (Position, Position),
  larger: (Int, Int),
  steeper: (Position, Position),
) {
  require size.0 <= larger.0, size.1 <= larger.1, tilts.0 <= steeper.0, tilts.1 <= steeper.1

  spec less = optics.spill(size.0, size.1, tilts.0, tilts.1)
  spec more = optics.spill(larger.0, larger.1, steeper.0, steeper.1)

  claim less.sideways <= more.sideways and less.below <= more.below and less.above <= more.above
}

spec fn Patch.holds(self, inner: Patch) -> Bool {
  @left <= inner.left and inner.right <= @right and @bottom <= inner.bottom and inner.top <= @top
}

proof fn overlaps_less(optics: Optics, inner: Patch, outer: Patch, other: Patch) {
  require outer.holds(inner)

  claim if optics.overlaps(inner, other) { optics.overlaps(outer, other) }
}

proof fn meets_less(optics: Optics, inner: Patch, outer: Patch, area: Area) {
  require outer.holds(inner), not optics.meets(outer, area)

  claim not optics.meets(inner, area)

  overlaps_less(optics, inner, outer, as_patch(area))
}

// If an area is outside a margin on the way from a to b, it's outside any smaller margin on any
// part of that way.
pub proof fn clear_within(
  optics: Optics,
  area: Area,
  way: (View, View),
  margin: Margin,
  part: (View, View),
  smaller: Margin,
) {
  require not optics.meets(optics.cover(way.0, way.1, margin), area)
  require is_between(part.0, way.0, way.1), is_between(part.1, way.0, way.1), smaller <= margin

  claim not optics.meets(optics.cover(part.0, part.1, smaller), area)

  (lens, wide, tight) = (optics.lens, min(way.0.zoom, way.1.zoom), min(part.0.zoom, part.1.zoom))
  zooming_in_shows_less(lens.half_widths, wide, tight)
  zooming_in_shows_less(lens.half_heights, wide, tight)
  (swell, less_swell) = (min(margin, lens.leeway(wide)), min(smaller, lens.leeway(tight)))
  spills_less(
    optics,
    (lens.half_width(tight) + less_swell, lens.half_height(tight) + less_swell),
    (max(part.0.tilt, part.1.tilt) + smaller, smaller - min(part.0.tilt, part.1.tilt)),
    (lens.half_width(wide) + swell, lens.half_height(wide) + swell),
    (max(way.0.tilt, way.1.tilt) + margin, margin - min(way.0.tilt, way.1.tilt)),
  )
  meets_less(
    optics,
    optics.cover(part.0, part.1, smaller),
    optics.cover(way.0, way.1, margin),
    area,
  )
}

// If an area is outside a view's margin, then so is every spot in it.
proof fn sees_no_spot(optics: Optics, view: View, margin: Margin, area: Area) {
  require not optics.meets(optics.cover(view, view, margin), area)

  claim optics.misses(view, margin, area)
}

// An area only counts as near if one of its spots is, or its far side is.
pub proof fn near_sees_spot(optics: Optics, slack: Slack, view: View, area: Area) {
  require optics.is_near(slack, view, area)
  require optics.far_side(area, 1) is none, optics.far_side(area, -1) is none

  claim not optics.misses(view, optics.margin(slack, view.zoom), area)

  // The area's nearest spot decides.
  margin = optics.margin(slack, view.zoom)
  lap = optics.laps(optics.cover(view, view, margin), as_patch(area)).0
  pan = (view.pan - (lap * optics.turn).floor_div(parts)).clamp(area.left, area.right)
  tilt = view.tilt.clamp(area.bottom, area.top)
  sideways = optics.extent(view.zoom, view.tilt, view.tilt, margin).sideways
  prove ((pan - view.pan) * parts + lap * optics.turn).abs() <= sideways * parts
  prove area.has(pan, tilt) and optics.sees(view, margin, pan, tilt)
}

// If may_show_between says no, then no view in between sees any spot in the area.
pub proof fn unseen_between(optics: Optics, a: View, b: View, area: Area, view: View) {
  require not optics.may_show_between(a, b, area), is_between(view, a, b)

  claim not optics.shows(view, area) and optics.misses(view, 0, area)

  clear_within(optics, area, (a, b), 0, (view, view), 0)
  sees_no_spot(optics, view, 0, area)
}

// If may_come_near says no, then no view in between has any spot in the area within its margin.
pub proof fn far_between(optics: Optics, slack: Slack, a: View, b: View, area: Area, view: View) {
  require not optics.may_come_near(slack, a, b, area), is_between(view, a, b)

  claim not optics.is_near(slack, view, area)
  claim optics.misses(view, optics.margin(slack, view.zoom), area)
  claim not optics.may_show_between(a, b, area)

  margin = optics.margin(slack, min(a.zoom, b.zoom))
  zooming_in_shows_less(optics.lens.half_widths, min(a.zoom, b.zoom), view.zoom)
  clear_within(optics, area, (a, b), margin, (view, view), optics.margin(slack, view.zoom))
  clear_within(optics, area, (a, b), margin, (a, b), 0)
  sees_no_spot(optics, view, optics.margin(slack, view.zoom), area)
}

// A margin covers a head that's anywhere within it, less what a wider zoom has used of the leeway.
pub proof fn margin_covers(
  optics: Optics,
  slack: Slack,
  view: View,
  area: Area,
  head: View,
  swell: Size,
) {
  spec lens = optics.lens
  spec margin = optics.margin(slack, view.zoom)

  require not optics.is_near(slack, view, area), swell <= lens.leeway(view.zoom)
  require lens.half_width(head.zoom) <= lens.half_width(view.zoom) + swell
  require lens.half_height(head.zoom) <= lens.half_height(view.zoom) + swell
  require max((head.pan - view.pan).abs(), (head.tilt - view.tilt).abs()) + swell <= margin

  claim not optics.shows(head, area)

  leeway = lens.leeway(view.zoom)
  spills_less(
    optics,
    (lens.half_width(head.zoom), lens.half_height(head.zoom)),
    (head.tilt, -head.tilt),
    (lens.half_width(view.zoom) + leeway, lens.half_height(view.zoom) + leeway),
    (view.tilt + margin, margin - view.tilt),
  )
  meets_less(optics, optics.cover(head, head, 0), optics.cover(view, view, margin), area)
}
