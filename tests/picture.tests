// What a camera really sees, worked out ray by ray and with none of the driver's code. The picture
// is a flat rectangle, square to where the camera looks.

import ../gentlecam { Area, Model, View }

// The outline is looked at in this many places on each side of an edge's middle.
const edge_samples = 4

// A pan and a tilt, in counts.
pub data Spot { pan: F64, tilt: F64 }

// The angle of a count is in radians. The half width and height are those of a rectangle that's at
// a distance of 1.
pub data Picture { middle: Spot, count: F64, half_width: F64, half_height: F64 }

pub fn picture_at(model: Model, view: View) -> Picture {
  count = (1.0 / model.counts_per_degree).to_radians()
  Picture {
    middle: Spot { pan: F64(view.pan), tilt: F64(view.tilt) },
    count,
    half_width: (F64(model.lens.half_width(view.zoom)) * count).tan(),
    half_height: (F64(model.lens.half_height(view.zoom)) * count).tan(),
  }
}

// The spot at this place in the picture, whose edges are at -1 and 1.
pub fn Picture.spot(self, across: F64, up: F64) -> Spot {
  (x, y, tilt) = (across * @half_width, up * @half_height, @middle.tilt * @count)
  (ahead, above) = (tilt.cos() - y * tilt.sin(), tilt.sin() + y * tilt.cos())
  Spot { pan: @middle.pan + x.atan2(ahead) / @count, tilt: above.atan2(x.hypot(ahead)) / @count }
}

pub fn Picture.has(self, spot: Spot) -> Bool {
  (pan, tilt, aim) = ((spot.pan - @middle.pan) * @count, spot.tilt * @count, @middle.tilt * @count)
  (x, ahead, above) = (pan.sin() * tilt.cos(), pan.cos() * tilt.cos(), tilt.sin())
  (y, depth) = (above * aim.cos() - ahead * aim.sin(), ahead * aim.cos() + above * aim.sin())

  // Rounding mustn't lose a spot that's on the outline.
  x.abs() <= @half_width * depth + 1e-12 and y.abs() <= @half_height * depth + 1e-12
}

pub fn Picture.outline(self) -> List<Spot> {
  var spots = List<Spot>()
  for i in -edge_samples..=edge_samples {
    part = F64(i) / F64(edge_samples)
    for edge in [-1.0, 1.0] { spots.extend([@spot(part, edge), @spot(edge, part)]) }
  }

  spots
}

// The least area that holds the outline.
pub fn Picture.bounds(self) -> Area {
  pans = @outline().map(spot => whole(spot.pan)).sorted()
  tilts = @outline().map(spot => whole(spot.tilt)).sorted()
  Area { left: pans[0], right: pans[pans.size - 1], bottom: tilts[0], top: tilts[tilts.size - 1] }
}

pub fn whole(counts: F64) -> Int { counts.round().to_int() else panic("an angle is finite") }

// The spot of an area that's nearest to this one in pan and tilt, either way round.
fn Picture.nearest(self, area: Area, spot: Spot) -> Spot {
  turn = 360.0.to_radians() / @count
  pan = spot.pan - turn * ((spot.pan - F64(area.left + area.right) / 2.0) / turn).round()
  Spot {
    pan: pan.clamp(F64(area.left), F64(area.right)),
    tilt: spot.tilt.clamp(F64(area.bottom), F64(area.top)),
  }
}

// Whether an area is too far from the middle for even a corner to reach, which is quick to see.
fn Picture.is_far_from(self, area: Area) -> Bool {
  spot = @nearest(area, @middle)
  turn = ((spot.pan - @middle.pan) * @count).cos().acos()
  sideways = (min(turn, 90.0.to_radians()).sin() * (@middle.tilt * @count).cos().abs()).asin()
  max(sideways, (spot.tilt - @middle.tilt).abs() * @count) > @half_width.hypot(@half_height).atan()
}

fn Picture.shows_any(self, areas: [Area]) -> Bool {
  nearby = areas.filter(area => not @is_far_from(area))
  if nearby.is_empty() { return false }
  spots = @outline() + [@middle]
  nearby.any(area => spots.any(spot => @has(@nearest(area, spot))))
}

pub fn really_shows(model: Model, views: [View], areas: [Area]) -> Bool {
  var changes = copy views
  changes.dedup()
  changes.any(view => picture_at(model, view).shows_any(areas))
}
