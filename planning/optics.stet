// Which pans and tilts a picture covers, and whether that includes a private area.
//
// A real picture is a flat rectangle, square to where the camera looks. If it's level, it fits in
// the lens's upright rectangle of pan and tilt. If it's tilted, it spills out of that: its steeper
// corners reach further round, and its other corners sag toward level. The driver's shape is the
// upright rectangle with that spill added on, which is looked up in a table.

must only panic explicitly

import math { pi }
import ./geometry { Angle, Area, Lens, View, Zoom, curve_points }

// It needn't be whole, and 14.4 is common.
pub type CountsPerDegree = F64 where it > 0.0 and it.is_finite()

// The table has a band for about each degree of tilt, from level to straight up or down.
const bands = 91

// This many counts get from any angle to any other.
const everywhere = 65536

// A turn needn't be a whole number of counts, so it's kept in these parts of one.
const parts = 1_000_000

type Counts = Int where 0 <= it <= everywhere
type Way = Int where it == 1 or it == -1
type Position = Int where -16 * everywhere <= it <= 16 * everywhere

// How far the head may be from a view, in pan and in tilt.
pub type Margin = Int where 0 <= it <= 32767

// For each of the lens's listed zooms and each band. A smaller or more level picture spills less.
type Spills = [[Counts; bands]; curve_points]
  where every row in 0..curve_points {
    every band in 0..bands {
      (every wider in 0..row { it[row][band] <= it[wider][band] })
        and every flatter in 0..band { it[row][flatter] <= it[row][band] }
    }
  }

// Like an area, but it can run past the range of an angle.
pub data Patch { left: Position, right: Position, bottom: Position, top: Position }

// How far a shape goes from the middle of the picture.
pub data Extent { sideways: Int, below: Int, above: Int }

pub type Optics {
  pub readonly lens: Lens,
  travel: Area,
  band_size: Counts,
  right_angle: Counts,
  turn: Int,
  widenings: Spills,
  sags: Spills,
} where band_size >= 1 and 1 <= turn <= 4 * everywhere * parts

pub fn Optics.new(lens: Lens, travel: Area, counts_per_degree: CountsPerDegree) -> Optics {
  claim result.lens == lens

  count = (1.0 / counts_per_degree).to_radians()
  band_size = counts_per_degree.ceil().to_int_clamped(1, everywhere)
  var widenings = [[Counts(0); bands]; curve_points], sags = [[Counts(0); bands]; curve_points]
  for row in reverse 0..curve_points {
    // A row is for every picture from its own size down to the next row's.
    next = min(row + 1, curve_points - 1)
    width = F64(lens.half_widths[row]) * count
    (height, least_height) =
      (F64(lens.half_heights[row]) * count, F64(lens.half_heights[next]) * count)
    for band in 0..bands {
      tilt = min(F64(band * band_size) * count, pi / 2.0)
      flatter = max(band - 1, 0)
      widenings[row][band] = max(
        in_counts(widening(width, height, tilt) / count),
        max(widenings[next][band], widenings[row][flatter]),
      )
      sags[row][band] = max(
        in_counts(sag(width, least_height, tilt) / count),
        max(sags[next][band], sags[row][flatter]),
      )
    }
  }

  // allow(slow-guard): This runs once for each driver.
  Optics {
    lens,
    travel,
    band_size,
    right_angle: (90.0 * counts_per_degree).floor().to_int_clamped(0, everywhere),
    turn: (360.0 * counts_per_degree * F64(parts)).round()
      .to_int_clamped(1, 4 * everywhere * parts),
    widenings,
    sags,
  }
}

// Rounds up, though not for a float's own rounding.
fn in_counts(spill: F64) -> Counts { (spill - 1e-6).ceil().to_int(0, everywhere) else everywhere }

// How much further round the steeper corners are than the middle of a side is when it's level, for
// any picture up to this half width and height. The angles are in radians.
fn widening(width: F64, height: F64, tilt: F64) -> F64 {
  // A picture that includes straight up or down has every pan in it.
  if tilt + height >= pi / 2.0 or width >= pi / 2.0 { return F64.infinity() }
  stretch = height.cos() / (tilt + height).cos()

  // Beyond a certain width, a picture gains less.
  worst = min(width, (1.0 / stretch.sqrt()).atan())
  (worst.tan() * stretch).atan() - worst
}

// How much nearer to level the other corners are than the middle of the edge between them.
fn sag(width: F64, height: F64, tilt: F64) -> F64 {
  // No flat picture is this wide, so it could show anything.
  if width >= pi / 2.0 { return F64.infinity() }
  edge = tilt - height
  if edge <= 0.0 { return 0.0 }
  edge - (edge.sin() / (width.tan() * height.cos()).hypot(1.0)).asin()
}

// The row for the tightest of the lens's listed zooms whose picture is at least this large.
fn Optics.row(self, width: Int, height: Int) -> Size {
  claim result < curve_points
  claim every i in 1..curve_points {
    (i <= result) == (@lens.half_widths[i] >= width and @lens.half_heights[i] >= height)
  }

  for i in 1..curve_points {
    if @lens.half_widths[i] < width or @lens.half_heights[i] < height { return i - 1 }
  }

  curve_points - 1
}

fn Optics.band(self, steepness: Position) -> Size {
  min(max(steepness, 0).ceil_div(@band_size), bands - 1)
}

// Past straight up or down, the picture comes down again on the far side.
fn Optics.sag_at(self, row: Size, steepness: Position) -> Int {
  require row < curve_points

  @sags[row][@band(steepness)] + 2 * max(steepness - @right_angle, 0)
}

// How far the shape goes at this zoom, for any tilt from `lowest` to `highest` and with the head
// anywhere within the margin. Up to the leeway, the lens may use that margin to be wider instead.
pub fn Optics.extent(self, zoom: Zoom, lowest: Angle, highest: Angle, margin: Margin) -> Extent {
  // The shape always holds the lens's upright rectangle, and the margin around that.
  claim result.sideways >= @lens.half_width(zoom) + margin
  claim min(result.below, result.above) >= @lens.half_height(zoom) + margin

  (width, height) = (@lens.half_width(zoom), @lens.half_height(zoom))
  swell = min(margin, @lens.leeway(zoom))
  row = @row(width + swell, height + swell)
  (up, down) = (highest + margin, margin - lowest)
  Extent {
    sideways: width + margin + @widenings[row][@band(max(up, down))],
    below: height + margin + @sag_at(row, up),
    above: height + margin + @sag_at(row, down),
  }
}

// All that any view between these two can show, in whatever order the axes move.
pub fn Optics.cover(self, a: View, b: View, margin: Margin) -> Patch {
  (lowest, highest) = (min(a.tilt, b.tilt), max(a.tilt, b.tilt))
  extent = @extent(min(a.zoom, b.zoom), lowest, highest, margin)
  Patch {
    left: min(a.pan, b.pan) - extent.sideways,
    right: max(a.pan, b.pan) + extent.sideways,
    bottom: lowest - extent.below,
    top: highest + extent.above,
  }
}

fn as_patch(area: Area) -> Patch {
  Patch { left: area.left, right: area.right, bottom: area.bottom, top: area.top }
}

// Where an area lies if it's marked past straight up (1) or straight down (-1). That only counts as
// far as the camera could have looked, so that a huge tilt can still stand for all the way up.
fn Optics.far_side(self, area: Area, way: Way) -> Patch? {
  (near, far, end) = if way == 1 {
    (area.bottom, area.top, @travel.top)
  } else {
    (-area.top, -area.bottom, -@travel.bottom)
  }

  (from, to) = (max(near, @right_angle), min(far, end + @lens.half_heights[0]))
  if to <= @right_angle or from > to { return none }

  // Half a turn is within two counts above two right angles.
  half = 2 * @right_angle
  (least, most) = (half - to, half + 2 - from)
  Patch {
    left: area.left + half,
    right: area.right + half + 2,
    bottom: if way == 1 { least } else { -most },
    top: if way == 1 { most } else { -least },
  }
}

// The first and last number of turns by which `other` can go round to share a pan with the patch.
fn Optics.laps(self, patch: Patch, other: Patch) -> (Int, Int) {
  (
    ((patch.left - other.right) * parts).ceil_div(@turn),
    ((patch.right - other.left) * parts).floor_div(@turn),
  )
}

fn Optics.overlaps(self, patch: Patch, other: Patch) -> Bool {
  if patch.bottom > other.top or patch.top < other.bottom { return false }
  (first, last) = @laps(patch, other)
  first <= last
}

// Whether any part of the area is in the patch.
pub fn Optics.meets(self, patch: Patch, area: Area) -> Bool {
  @overlaps(patch, as_patch(area))
    or (@far_side(area, 1) is some(over) and @overlaps(patch, over))
    or (@far_side(area, -1) is some(under) and @overlaps(patch, under))
}

pub fn Optics.shows(self, view: View, area: Area) -> Bool { @meets(@cover(view, view, 0), area) }
