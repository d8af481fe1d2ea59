import random
import ../simulator { sample_model }
import ../tests/picture { Spot, picture_at, whole }
import ./geometry { max_zoom }
import ./model { Model }

fn optics_of(model: Model) -> Optics {
  Optics.new(model.lens, model.travel, model.counts_per_degree)
}

const sample = optics_of(sample_model)

fn spot(pan: Int, tilt: Int) -> Area { Area { left: pan, right: pan, bottom: tilt, top: tilt } }

fn shows_spot(view_tilt: Int, zoom: Int, pan: Int, tilt: Int) -> Bool {
  sample.shows(View { pan: 0, tilt: view_tilt, zoom }, spot(pan, tilt))
}

test shows_spot {
  // A level picture is the lens's own rectangle.
  0, 0, 3200, 1800         => true
  0, 0, 3201, 0            => false
  0, 0, 0, -1801           => false
  // A tilted one is wider, and sags toward level alone.
  -2800, 0, 4055, -3820    => true
  -2800, 0, 4056, -3820    => false
  -2800, 0, 2700, -860     => true
  -2800, 0, 0, -4601       => false
  -2800, 16384, 183, -2880 => true
  -2800, 16384, 184, -2880 => false
  // Pan goes round.
  0, 0, 32767, 0           => false
  7500, 0, 18000, 8800     => true
  9000, 0, 18000, 5000     => false
}

test "a turn needn't be a whole number of counts" {
  odd = Optics.new(Lens.even(100, 60, 1.0), sample_model.travel, 14.401)
  view = View { pan: 0, tilt: 0, zoom: 0 }

  // Six turns are 31106.16 counts.
  expect odd.shows(view, spot(each(31007, 31206, -31007), 0))
  expect not odd.shows(view, spot(each(31006, 31207, -31006), 0))
}

test "an area that's marked past straight up lies on the far side, if the camera can look there" {
  view = View { pan: 18000, tilt: 3000, zoom: max_zoom }
  tall = Area { left: -100, right: 100, bottom: 0, top: 32767 }
  flipping = Model { ..sample_model, travel: Area { ..sample_model.travel, top: 21000 } }
  expect optics_of(flipping).shows(view, tall) and not sample.shows(view, tall)
}

// Any flat lens, on a head that can turn all the way round and over the top.
fn draw_model(edit rng: random.Rng) -> Model {
  counts_per_degree = [14.4, 13.333, 100.0, 5.0 + rng.float() * 170.0][rng.below(4)]
  (width, height) = (whole(counts_per_degree * 89.0), whole(counts_per_degree * 60.0))
  half_turn = whole(counts_per_degree * 180.0)
  Model {
    lens: Lens.even(1 + rng.below(width), 1 + rng.below(height), 1.0 + rng.float() * 40.0),
    counts_per_degree,
    travel: Area { left: -32000, right: 32000, bottom: -half_turn, top: half_turn },
    slack: 0,
  }
}

fn draw_view(edit rng: random.Rng, model: Model) -> View {
  View {
    pan: rng.between(model.travel.left, model.travel.right),
    tilt: rng.between(model.travel.bottom, model.travel.top) >> rng.below(3),
    zoom: rng.below(max_zoom + 1) >> rng.below(3),
  }
}

test "the shape holds the outline of the real picture, at any pan, tilt and zoom" (seed: Int) {
  var rng = random.new(seed)
  model = draw_model(edit rng)
  optics = optics_of(model)
  for _ in 0..200 {
    view = draw_view(edit rng, model)
    cover = optics.cover(view, view, 0)
    for real in picture_at(model, view).outline() {
      expect F64(cover.left) - 0.001 <= real.pan <= F64(cover.right) + 0.001
      expect F64(cover.bottom) - 0.001 <= real.tilt <= F64(cover.top) + 0.001
    }
  }
}

test "any spot that's really in the picture is shown, whatever its pan and tilt" (seed: Int) {
  var rng = random.new(seed)
  model = draw_model(edit rng)
  optics = optics_of(model)
  for _ in 0..50 {
    view = draw_view(edit rng, model)
    real = picture_at(model, view)
    for _ in 0..200 {
      View { pan, tilt, .. } = draw_view(edit rng, model)
      if real.has(Spot { pan: F64(pan), tilt: F64(tilt) }) {
        expect optics.shows(view, spot(pan, tilt))
      }
    }
  }
}

test "a picture meets an area just when it covers one of the area's places" (seed: Int) {
  var rng = random.new(seed)
  model = draw_model(edit rng)
  optics = optics_of(model)
  for _ in 0..200 {
    View { pan, tilt, .. } = draw_view(edit rng, model)
    area = Area { left: pan, right: pan + rng.below(700), bottom: tilt, top: tilt + rng.below(700) }
    view = draw_view(edit rng, model)
    cover = optics.cover(view, view, 0)
    expect optics.shows(view, area) == optics.places(area).any(place => {
      cover.left <= place.right
        and cover.right >= place.left
        and cover.bottom <= place.top
        and cover.top >= place.bottom
    })
  }
}

test "any model has optics, whose shape holds the upright rectangle" (model: Model, view: View) {
  corner = spot(
    min(view.pan + model.lens.half_width(view.zoom), 32767),
    min(view.tilt + model.lens.half_height(view.zoom), 32767),
  )

  expect optics_of(model).shows(view, corner)
}

test "an area between two clear views may be shown" {
  pew = Area { left: 4000, right: 5000, bottom: -500, top: 500 }
  a = View { pan: 0, tilt: 0, zoom: 8192 }
  b = View { pan: 9000, tilt: 0, zoom: 8192 }
  expect not sample.shows(a, pew) and not sample.shows(b, pew)
  expect sample.may_show_between(a, b, pew)
}
