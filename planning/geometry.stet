// Views, areas, and the size of the picture at each zoom.

must only panic explicitly

pub const max_zoom = 16384

// A lens is described at every multiple of this zoom.
pub const zoom_spacing = 1024
pub const curve_points = 17

// Angles are in the camera's own counts. They grow to the right and upward.
pub type Angle = Int where -32768 <= it <= 32767

// 0 is the widest.
pub type Zoom = Int where 0 <= it <= max_zoom

pub type Axis = pan | tilt | zoom
pub data View { pan: Angle, tilt: Angle, zoom: Zoom }

// An area includes its edges.
pub data Area { left: Angle, right: Angle, bottom: Angle, top: Angle }
  where left <= right and bottom <= top

// The angle from the middle of the picture to the middle of an edge.
pub type Reach = Int where 1 <= it <= 32767

// A reach at each of the zooms 0, 1024, … 16384. Zooming in never shows more.
pub type Curve = [Reach; curve_points]
  where every i in 0..curve_points {
    every j in 0..i { it[i] <= it[j] }
  }

pub data Lens { half_widths: Curve, half_heights: Curve }

pub fn View.along(self, axis: Axis) -> Int {
  match axis {
    :pan => @pan
    :tilt => @tilt
    :zoom => @zoom
  }
}

// This view with one axis somewhere else. Returns none if that's out of the axis's range.
pub fn View.moved_to(self, axis: Axis, position: Int) -> View? {
  match axis {
    :pan => View { ..self, pan: try Angle.of(position) }
    :tilt => View { ..self, tilt: try Angle.of(position) }
    :zoom => View { ..self, zoom: try Zoom.of(position) }
  }
}

// This view with one axis moved by a distance, or as far as the axis's range goes.
pub fn View.moved_by(self, axis: Axis, distance: Int) -> View {
  match axis {
    :pan => View { ..self, pan: @pan + distance.clamp(-32768 - @pan, 32767 - @pan) }
    :tilt => View { ..self, tilt: @tilt + distance.clamp(-32768 - @tilt, 32767 - @tilt) }
    :zoom => View { ..self, zoom: @zoom + distance.clamp(-@zoom, max_zoom - @zoom) }
  }
}

pub fn Area.has(self, pan: Int, tilt: Int) -> Bool {
  @left <= pan <= @right and @bottom <= tilt <= @top
}

// A lens whose picture shrinks by the same factor for each unit of zoom.
pub fn Lens.even(half_width: Reach, half_height: Reach, magnification: F64) -> Lens {
  require magnification >= 1.0

  Lens {
    half_widths: even_curve(half_width, magnification),
    half_heights: even_curve(half_height, magnification),
  }
}

fn even_curve(widest: Reach, magnification: F64) -> Curve {
  var reaches = [widest; curve_points]
  for i in 1..curve_points {
    reach = F64(widest) / magnification.pow(F64(i) / F64(curve_points - 1))
    reaches[i] = reach.ceil().to_int(1, reaches[i - 1]) else panic("the magnification isn't finite")
  }

  reaches
}

pub fn Lens.half_width(self, zoom: Zoom) -> Reach { reach_at(@half_widths, zoom) }
pub fn Lens.half_height(self, zoom: Zoom) -> Reach { reach_at(@half_heights, zoom) }

fn reach_at(curve: Curve, zoom: Zoom) -> Reach {
  if zoom == max_zoom { return curve[curve_points - 1] }
  at = zoom / zoom_spacing
  curve[at] - (curve[at] - curve[at + 1]) * (zoom % zoom_spacing) / zoom_spacing
}

pub proof fn zooming_in_shows_less(curve: Curve, wide: Zoom, tight: Zoom) {
  require wide <= tight

  claim reach_at(curve, tight) <= reach_at(curve, wide)
}

// Whether each axis of a view is between those of two others.
pub spec fn is_between(view: View, a: View, b: View) -> Bool {
  min(a.pan, b.pan) <= view.pan <= max(a.pan, b.pan)
    and min(a.tilt, b.tilt) <= view.tilt <= max(a.tilt, b.tilt)
    and min(a.zoom, b.zoom) <= view.zoom <= max(a.zoom, b.zoom)
}

// Whether an area is in the lens's upright rectangle. A tilted picture shows more than that, so the
// driver goes by `Optics`.
pub fn Lens.shows(self, view: View, area: Area) -> Bool {
  view.pan - @half_width(view.zoom) <= area.right
    and view.pan + @half_width(view.zoom) >= area.left
    and view.tilt - @half_height(view.zoom) <= area.top
    and view.tilt + @half_height(view.zoom) >= area.bottom
}

// How far the head may stray from a plan before the driver stops it: about 3% of the picture's
// width.
pub fn Lens.leeway(self, zoom: Zoom) -> Int { @half_width(zoom) / 16 + 5 }
