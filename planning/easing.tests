import ../simulator { sample_model, sample_speeds }
import ../tests/studio { at }

const limits = Limits.new(sample_model.lens, sample_speeds, Pace {})

fn along(route: [View]) -> List<View> { views_of(ease(limits, route, _ => true)) }

// The counts per second that the head turns over the 100 ms from view i.
fn turn_rate(views: [View], i: Size) -> Int {
  (pan, tilt) = (views[i + 5].pan - views[i].pan, views[i + 5].tilt - views[i].tilt)
  (pan * pan + tilt * tilt).isqrt() * 10
}

test "a pan eases in, cruises at a third of a picture a second, and eases out" {
  views = along([at(0, 0, 0), at(6390, 0, 0)])
  expect view_interval * (views.size - 1) == 4.2s
  expect turn_rate(views, 0) == 50 and turn_rate(views, views.size - 6) == 50
  expect turn_rate(views, views.size / 2) == 2130
}

test "the head slows as the lens zooms in" {
  views = along([at(0, 0, 0), at(6000, 1000, 16384)])
  for i in 0..views.size - 5 {
    expect turn_rate(views, i) <= sample_model.lens.half_width(views[i].zoom) * 2 / 3 + 15
  }
}

test "the axes keep in step all the way" {
  for view in along([at(0, 0, 0), at(4000, -1000, 8000)]) {
    expect (view.pan + 4 * view.tilt).abs() <= 2 and (view.zoom - 2 * view.pan).abs() <= 1
  }
}

test "an axis with a few counts to go ends with the others, if it may wait" {
  route = [at(0, 0, 0), at(16000, 3, 0)]
  views = along(route)
  expect views[views.size - 2].tilt == 2 and views.last() == route[1]
  expect ease(limits, route, _ => false)[views.size - 50].view.tilt == 3
}

test "a slow motor sets the pace" {
  slow = Limits.new(sample_model.lens, Speeds { ..sample_speeds, tilt: [100] }, Pace {})
  views = views_of(ease(slow, [at(0, 0, 0), at(0, 800, 0)], _ => true))
  expect turn_rate(views, views.size / 2) == 80
}

test "a corner is rounded without stopping, unless that's forbidden" {
  route = [at(0, 0, 0), at(6000, 0, 0), at(6000, 6000, 0)]
  rounded = along(route)
  expect not rounded.has(route[1]) and rounded.last() == route[2]
  expect turn_rate(rounded, rounded.size / 2) > 1400
  expect views_of(ease(limits, route, _ => false)).has(route[1])
}

test "any route is eased from its first view to its last" (a: View, b: View, c: View) {
  views = along([a, b, c])
  expect views[0] == a and views.last() == c
}

test "a sample's position is close to its view, and its velocity leads to the next" {
  samples = ease(limits, [at(0, 0, 0), at(6000, 900, 5000), at(5000, 3, 16384)], _ => true)
  for i in 1..samples.size {
    (before, sample) = (samples[i - 1], samples[i])
    rounding = sample.position - Vector.of(sample.view)
    slip = sample.position - before.position - (before.velocity + sample.velocity) / 2
    expect [rounding.pan, rounding.tilt, rounding.zoom].all(counts => counts.abs() <= 1.0)
    expect [slip.pan, slip.tilt, slip.zoom].all(counts => counts.abs() <= 0.2)
  }
}
