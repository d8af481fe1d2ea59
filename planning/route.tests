import random
import ../simulator { sample_model, sample_speeds }

const lens = sample_model.lens
const limits = Limits.new(lens, sample_speeds, easing.Pace {})
const left = View { pan: -8000, tilt: 0, zoom: 2000 }
const right = View { pan: 8000, tilt: 0, zoom: 2000 }

const sample = Optics.new(lens, sample_model.travel, sample_model.counts_per_degree)

fn no_clearance(_zoom: Zoom) -> Margin { 0 }

fn among(areas: [Area], travel: Area = sample_model.travel) -> Terrain {
  Terrain {
    optics: sample,
    clearance: no_clearance,
    travel,
    areas: areas.flat_map(area => sample.places(area)),
  }
}

fn wall(bottom: Int, top: Int) -> Area { Area { left: -500, right: 500, bottom, top } }

test "a route is straight if nothing is in the way" {
  expect find(among([wall(5000, 6000)]), limits, left, right) == [left, right]
}

test "a route goes over an area that there's no room to go under" {
  route = find(among([wall(-2900, 500)]), limits, left, right) else panic("no route")
  expect route.size == 4
  expect route[1..3].all(view => view.zoom == 2000 and view.tilt > 500 + lens.half_height(2000))
}

test "a route zooms in to get through a narrow gap" {
  route =
    find(among([wall(-4000, -500), wall(500, 10000)]), limits, left, right) else panic("no route")
  expect route.any(view => lens.half_height(view.zoom) < 500)
}

test "there's no route through a wall" {
  expect find(among([wall(-4000, 10000)]), limits, left, right) is none
}

test "a route leaves some of its zoom for the last leg, though zooming out first would be quicker" {
  start = View { ..left, zoom: 6000 }
  route = find(among([wall(-2900, 500)]), limits, start, right) else panic("no route")
  expect route[route.size - 2].zoom >= right.zoom + 1000
}

// The tilts of a route along these pans, once it keeps back 100 counts of tilt.
fn kept_tilts(tilts: [Int], areas: [Area] = []) -> List<Int> {
  route = List.filled_by(tilts.size, i => View { pan: 4000 * i, tilt: tilts[i], zoom: max_zoom })
  keep_back(among(areas), route, :tilt, 100).map(view => Int(view.tilt))
}

test kept_tilts {
  [0, 900]           => [0, 900]
  [0, 800, 900]      => [0, 800, 900]
  [0, 900, 900]      => [0, 800, 900]
  [0, 950, 901, 900] => [0, 800, 800, 900]
  [0, 900, 0, 0]     => [0, 900, 100, 0]
  [0, 30, 30]        => [0, 0, 30]
  [0, 0, 0]          => [0, 0, 0]
}

test "keeping back an axis never shows an area" {
  // The picture is 90 high on each side, so these only just miss a bend at (4000, 900).
  below = Area { left: 4000, right: 4100, bottom: 700, top: 800 }
  above = Area { ..below, bottom: 1000, top: 1100 }
  expect kept_tilts([900, 900, 900, 900], [below]) == [900, 900, 900, 900]
  expect kept_tilts([880, 900, 900], [below]) == [880, 1000, 900]
  expect kept_tilts([910, 900, 900], [below, above]) == [910, 900, 900]

  // Where the gap is a little wider, the axis steps aside after it, at a new bend.
  expect kept_tilts([880, 900, 900], [below, Area { ..above, bottom: 1030 }])
    == [880, 900, 1000, 900]
}

fn random_view(edit rng: random.Rng) -> View {
  View { pan: rng.below(12000) - 6000, tilt: rng.below(6000) - 3000, zoom: rng.below(max_zoom + 1) }
}

// The plain version, which looks from many places along the line.
fn is_seen_along(a: View, b: View, area: Area) -> Bool {
  4001.any_below(
    i => sample.shows(
      View {
        pan: a.pan + (b.pan - a.pan) * i / 4000,
        tilt: a.tilt + (b.tilt - a.tilt) * i / 4000,
        zoom: a.zoom + (b.zoom - a.zoom) * i / 4000,
      },
      area,
    )
  )
}

fn square(reach: Int) -> Area {
  Area { left: -reach, right: reach, bottom: -reach, top: reach }
}

test "the test of a line agrees with looking all along it" (seed: Int) {
  var rng = random.new(seed)
  (a, b) = (random_view(edit rng), random_view(edit rng))

  // An edge of the picture moves up to 6 counts from one look to the next.
  if among([square(500)]).is_open(a, b) {
    expect not is_seen_along(a, b, square(497))
  } else {
    expect is_seen_along(a, b, square(508))
  }
}

// A maze is a grid of cells, each far larger than the tightest picture.
const cells = 6
const cell_size = 1000

fn middle_of(cell: Int) -> View {
  View { pan: cell % cells * cell_size + 500, tilt: cell / cells * cell_size + 500, zoom: 15000 }
}

fn area_of(cell: Int) -> Area {
  View { pan, tilt, .. } = middle_of(cell)
  Area { left: pan - 500, right: pan + 500, bottom: tilt - 500, top: tilt + 500 }
}

fn flood(walls: [Int]) -> List<Int> {
  var wet: List<Int> = [0], done = 0
  while done < wet.size {
    from = wet[done]
    done += 1
    for cell in 0..cells * cells {
      distance = (cell % cells - from % cells).abs() + (cell / cells - from / cells).abs()
      if distance == 1 and not walls.has(cell) { wet.push_unique(cell) }
    }
  }

  wet
}

test "a maze has a route exactly when a flood gets through it" (seed: Int) {
  var rng = random.new(seed)
  last = cells * cells - 1
  walls = List.filled_by(12, _ => 1 + rng.below(last - 1))
  areas = walls.map(area_of)
  size = cells * cell_size
  maze = among(areas, Area { left: 0, right: size, bottom: 0, top: size })
  route = find(maze, limits, middle_of(0), middle_of(last))
  expect (route is not none) == flood(walls).has(last)
}
