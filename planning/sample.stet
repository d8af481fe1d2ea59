// One moment of a planned motion. A tight view turns by a count or less from one moment to the
// next, so whole counts say too little for another motion to carry on from it.

import ./geometry { Angle, Axis, View, Zoom }

// A number of counts for each axis, which needn't be whole.
pub data Vector { pan: F64 = 0.0, tilt: F64 = 0.0, zoom: F64 = 0.0 }

pub Vector is vector

pub fn Vector.of(view: View) -> Vector {
  Vector { pan: F64(view.pan), tilt: F64(view.tilt), zoom: F64(view.zoom) }
}

pub fn Vector.along(self, axis: Axis) -> F64 {
  match axis {
    :pan => @pan
    :tilt => @tilt
    :zoom => @zoom
  }
}

pub fn Vector.by_axis(counts: fn(Axis) -> F64) -> Vector {
  Vector { pan: counts(:pan), tilt: counts(:tilt), zoom: counts(:zoom) }
}

pub fn Vector.changed(self, axis: Axis, counts: F64) -> Vector {
  Vector.by_axis(other => if other == axis { counts } else { @along(other) })
}

pub fn Vector.times(self, other: Vector) -> Vector {
  Vector { pan: @pan * other.pan, tilt: @tilt * other.tilt, zoom: @zoom * other.zoom }
}

pub fn Vector.over(self, other: Vector) -> Vector {
  Vector { pan: @pan / other.pan, tilt: @tilt / other.tilt, zoom: @zoom / other.zoom }
}

// Returns none if this position is out of range.
pub fn Vector.nearest_view(self) -> View? {
  View {
    pan: try Angle.of(try @pan.round().to_int()),
    tilt: try Angle.of(try @tilt.round().to_int()),
    zoom: try Zoom.of(try @zoom.round().to_int()),
  }
}

// The view is the position, to within a count or so. The velocity is per interval of a plan.
pub data Sample { view: View, position: Vector, velocity: Vector }

pub fn Sample.resting(view: View) -> Sample {
  Sample { view, position: Vector.of(view), velocity: Vector {} }
}

pub fn Sample.at(position: Vector, velocity: Vector) -> Sample? {
  Sample { view: try position.nearest_view(), position, velocity }
}

pub fn Sample.is_resting(self) -> Bool { @velocity == Vector {} }

// The moment that's this part of the way to the next one. Its view is between their views, since
// those are what a plan has checked.
pub fn Sample.toward(self, next: Sample, part: F64) -> Sample {
  position = @position + (next.position - @position) * part
  Sample {
    view: View {
      pan: nearest_between(position.pan, @view.pan, next.view.pan),
      tilt: nearest_between(position.tilt, @view.tilt, next.view.tilt),
      zoom: nearest_between(position.zoom, @view.zoom, next.view.zoom),
    },
    position,
    velocity: @velocity + (next.velocity - @velocity) * part,
  }
}

fn nearest_between(position: F64, a: Int, b: Int) -> Int {
  position.round().to_int_clamped(min(a, b), max(a, b))
}

// Adds the way that another motion has come since its first sample. Returns none if the sum is out
// of range.
pub fn Sample.plus(self, other: Sample, first: Sample) -> Sample? {
  Sample {
    view: View {
      pan: try Angle.of(@view.pan + other.view.pan - first.view.pan),
      tilt: try Angle.of(@view.tilt + other.view.tilt - first.view.tilt),
      zoom: try Zoom.of(@view.zoom + other.view.zoom - first.view.zoom),
    },
    position: @position + other.position - first.position,
    velocity: @velocity + other.velocity,
  }
}

pub fn views_of(samples: [Sample]) -> List<View> { samples.map(sample => sample.view) }
