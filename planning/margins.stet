// How far the picture is kept from a private area. There are four distances, and each shrinks as
// the lens zooms in. From the inside out:
//
// - The margin is the slack and the leeway, which is as far as the real picture can be from a
//   planned one. No plan enters it. It's `Optics.margin`, since the privacy check goes by it.
// - The berth is what the claims promise for a goal and for a calibration's room. No code goes by
//   it. It's wider than the margin, except for a picture that's under about 270 counts across.
// - The clearance holds both of those. It's what goals, routes and calibrations really keep.
// - The steering margin holds the clearance, and room to save the view that steering rests at.

import ./geometry { Area, View, Zoom }
import ./model { Model }
import ./optics { Margin, Optics }

// The slack, and 5% of the picture's width.
pub spec fn berth(model: Model, zoom: Zoom) -> Int {
  model.slack + model.lens.half_width(zoom) / 10
}

// This allows for slack, for straying from the plan, and for the distance between one planned view
// and the next.
pub fn clearance(model: Model, zoom: Zoom) -> Margin {
  claim result >= berth(model, zoom)
  claim every optics: Optics {
    if optics.lens == model.lens { result >= optics.margin(model.slack, zoom) }
  }

  model.slack + model.lens.leeway(zoom) + model.lens.half_width(zoom) / 25 + 5
}

pub fn steering_margin(model: Model, zoom: Zoom) -> Margin {
  claim result > clearance(model, zoom)

  clearance(model, zoom) + run_up_length(model, zoom) + head_error(model, zoom)
}

// More than the slack, by enough to cover how far the camera may be from where the run-up begins.
pub fn run_up_length(model: Model, zoom: Zoom) -> Int {
  model.slack + model.lens.half_width(zoom) / 80 + 10
}

// How far the head may come to rest from its plan. That's its share of the leeway, and the lens's
// error takes about as much.
pub fn head_error(model: Model, zoom: Zoom) -> Int { model.lens.leeway(zoom) / 2 }

// Whether every view between these two keeps each area outside the margin for its zoom. An area
// that's within it at `from` just mustn't come any nearer.
pub fn keeps_away(
  optics: Optics,
  areas: [Area],
  from: View,
  to: View,
  margin_at: fn(Zoom) -> Margin,
) -> Bool {
  cover = optics.cover_ahead(from, to, margin_at(min(from.zoom, to.zoom)))
  areas.all(area => {
    if not optics.meets(cover, area) { return true }
    if not optics.meets(optics.cover(from, from, margin_at(from.zoom)), area) { return false }
    optics.distance(optics.cover_ahead(from, to, 0), area)
      >= optics.distance(optics.cover(from, from, 0), area)
  })
}
