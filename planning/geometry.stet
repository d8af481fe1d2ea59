// What the camera sees from a position, and whether that includes a private area. A picture is
// taken to be an upright rectangle in pan and tilt.

must only panic explicitly

pub const max_zoom = 16384

// A lens is described at every multiple of this zoom.
pub const zoom_spacing = 1024
pub const curve_points = 17

// Angles are in the camera's own counts. They grow to the right and upward.
pub type Angle = Int where -32768 <= it <= 32767

// 0 is the widest.
pub type Zoom = Int where 0 <= it <= max_zoom

pub type Axis = pan | tilt | zoom
pub data View { pan: Angle, tilt: Angle, zoom: Zoom }

// An area includes its edges.
pub data Area { left: Angle, right: Angle, bottom: Angle, top: Angle }
  where left <= right and bottom <= top

// The angle from the middle of the picture to its edge.
pub type Reach = Int where 1 <= it <= 32767

// A reach at each of the zooms 0, 1024, … 16384. Zooming in never shows more.
pub type Curve = [Reach; curve_points]
  where every i in 0..curve_points {
    every j in 0..i { it[i] <= it[j] }
  }

pub data Lens { half_widths: Curve, half_heights: Curve }

pub fn View.along(self, axis: Axis) -> Int {
  match axis {
    :pan => @pan
    :tilt => @tilt
    :zoom => @zoom
  }
}

// This view with one axis somewhere else. Returns none if that's out of the axis's range.
pub fn View.moved_to(self, axis: Axis, position: Int) -> View? {
  match axis {
    :pan => View { ..self, pan: try Angle.of(position) }
    :tilt => View { ..self, tilt: try Angle.of(position) }
    :zoom => View { ..self, zoom: try Zoom.of(position) }
  }
}

pub fn Area.has(self, pan: Int, tilt: Int) -> Bool {
  @left <= pan <= @right and @bottom <= tilt <= @top
}

// A lens whose picture shrinks by the same factor for each unit of zoom.
pub fn Lens.even(half_width: Reach, half_height: Reach, magnification: F64) -> Lens {
  require magnification >= 1.0

  Lens {
    half_widths: even_curve(half_width, magnification),
    half_heights: even_curve(half_height, magnification),
  }
}

fn even_curve(widest: Reach, magnification: F64) -> Curve {
  var reaches = [widest; curve_points]
  for i in 1..curve_points {
    reach = F64(widest) / magnification.pow(F64(i) / F64(curve_points - 1))
    reaches[i] = reach.ceil().to_int(1, reaches[i - 1]) else panic("the magnification isn't finite")
  }

  reaches
}

pub fn Lens.half_width(self, zoom: Zoom) -> Reach { reach_at(@half_widths, zoom) }
pub fn Lens.half_height(self, zoom: Zoom) -> Reach { reach_at(@half_heights, zoom) }

fn reach_at(curve: Curve, zoom: Zoom) -> Reach {
  if zoom == max_zoom { return curve[curve_points - 1] }
  at = zoom / zoom_spacing
  curve[at] - (curve[at] - curve[at + 1]) * (zoom % zoom_spacing) / zoom_spacing
}

proof fn zooming_in_shows_less(curve: Curve, wide: Zoom, tight: Zoom) {
  require wide <= tight

  claim reach_at(curve, tight) <= reach_at(curve, wide)
}

// Whether a curve has the slack, a tenth of the width and 3 for rounding added to another's points.
pub spec fn is_padded(padded: Curve, bare: Curve, widths: Curve, slack: Size) -> Bool {
  every i in 0..curve_points { padded[i] >= bare[i] + slack + widths[i] / 10 + 3 }
}

// Then it has the slack and a tenth of the width between its points too.
pub proof fn padded_throughout(padded: Curve, bare: Curve, widths: Curve, slack: Size, zoom: Zoom) {
  require is_padded(padded, bare, widths, slack)

  claim reach_at(padded, zoom) >= reach_at(bare, zoom) + slack + reach_at(widths, zoom) / 10
}

// Whether the spot at this pan and tilt is in the picture.
pub spec fn Lens.sees(self, view: View, pan: Int, tilt: Int) -> Bool {
  (pan - view.pan).abs() <= @half_width(view.zoom)
    and (tilt - view.tilt).abs() <= @half_height(view.zoom)
}

// Whether each axis of a view is between those of two others.
pub spec fn is_between(view: View, a: View, b: View) -> Bool {
  min(a.pan, b.pan) <= view.pan <= max(a.pan, b.pan)
    and min(a.tilt, b.tilt) <= view.tilt <= max(a.tilt, b.tilt)
    and min(a.zoom, b.zoom) <= view.zoom <= max(a.zoom, b.zoom)
}

pub fn Lens.shows(self, view: View, area: Area) -> Bool { @may_show_between(view, view, area) }

// Whether any view between these two shows part of the area, in whatever order the axes move.
pub fn Lens.may_show_between(self, a: View, b: View, area: Area) -> Bool {
  widest = min(a.zoom, b.zoom)
  min(a.pan, b.pan) - @half_width(widest) <= area.right
    and max(a.pan, b.pan) + @half_width(widest) >= area.left
    and min(a.tilt, b.tilt) - @half_height(widest) <= area.top
    and max(a.tilt, b.tilt) + @half_height(widest) >= area.bottom
}

// If may_show_between says no, then no view in between sees any spot in the area.
pub proof fn unseen_between(lens: Lens, a: View, b: View, area: Area, view: View) {
  require not lens.may_show_between(a, b, area), is_between(view, a, b)

  claim not lens.shows(view, area)
  claim every pan: Int {
    every tilt: Int { not (area.has(pan, tilt) and lens.sees(view, pan, tilt)) }
  }

  zooming_in_shows_less(lens.half_widths, min(a.zoom, b.zoom), view.zoom)
  zooming_in_shows_less(lens.half_heights, min(a.zoom, b.zoom), view.zoom)
}

// How far the head may stray from a plan before the driver stops it: about 3% of the picture's
// width.
pub fn Lens.leeway(self, zoom: Zoom) -> Int { @half_width(zoom) / 16 + 5 }

// Whether the spot is in the picture, or within the slack and the leeway of its edges. That's as
// far as the real picture can be from a planned one.
pub spec fn Lens.nearly_sees(self, slack: Size, view: View, pan: Int, tilt: Int) -> Bool {
  (pan - view.pan).abs() <= @half_width(view.zoom) + slack + @leeway(view.zoom)
    and (tilt - view.tilt).abs() <= @half_height(view.zoom) + slack + @leeway(view.zoom)
}

pub fn Lens.is_near(self, slack: Size, view: View, area: Area) -> Bool {
  // The area's nearest spot decides.
  claim result == @nearly_sees(
    slack,
    view,
    view.pan.clamp(area.left, area.right),
    view.tilt.clamp(area.bottom, area.top),
  )

  @may_come_near(slack, view, view, area)
}

// Whether any view between these two is within an area's margin, which is the slack and the leeway.
pub fn Lens.may_come_near(self, slack: Size, a: View, b: View, area: Area) -> Bool {
  widest = min(a.zoom, b.zoom)
  margin = slack + @leeway(widest)
  min(a.pan, b.pan) - @half_width(widest) - margin <= area.right
    and max(a.pan, b.pan) + @half_width(widest) + margin >= area.left
    and min(a.tilt, b.tilt) - @half_height(widest) - margin <= area.top
    and max(a.tilt, b.tilt) + @half_height(widest) + margin >= area.bottom
}

// If may_come_near says no, then no view in between nearly sees any spot in the area.
pub proof fn far_between(lens: Lens, slack: Size, a: View, b: View, area: Area, view: View) {
  require not lens.may_come_near(slack, a, b, area), is_between(view, a, b)

  claim not lens.is_near(slack, view, area)
  claim every pan: Int {
    every tilt: Int {
      not (area.has(pan, tilt) and lens.nearly_sees(slack, view, pan, tilt))
    }
  }

  zooming_in_shows_less(lens.half_widths, min(a.zoom, b.zoom), view.zoom)
  zooming_in_shows_less(lens.half_heights, min(a.zoom, b.zoom), view.zoom)
}
