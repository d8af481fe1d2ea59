import ../simulator { sample_model }

const wide = Optics.new(geometry.Lens.even(3200, 1800, 16.0), sample_model.travel, 100.0)
const pew = Area { left: 4000, right: 5000, bottom: -500, top: 500 }

test "a plan goes straight between its views, and rests at its ends" {
  start = View { pan: 0, tilt: 100, zoom: 0 }
  goal = View { pan: -40, tilt: 120, zoom: 8 }
  plan = Plan.checked(wide, 15, [pew], [start, start, goal]) else panic("refused")
  expect plan.duration() == 40ms
  expect plan.view_at(-1s) == start
  expect plan.view_at(25ms) == View { pan: -10, tilt: 105, zoom: 2 }
  expect plan.view_at(each(40ms, 24h)) == goal
}

test "views that jump over a private area make no plan" {
  views = [View { pan: 0, tilt: 0, zoom: 8192 }, View { pan: 9000, tilt: 0, zoom: 8192 }]
  expect Plan.checked(wide, 15, [pew], copy views[..]) is none
}

test "views that zoom out onto a private area make no plan" {
  views = [View { pan: 2000, tilt: 0, zoom: 8192 }, View { pan: 2000, tilt: 0, zoom: 0 }]
  expect Plan.checked(wide, 15, [pew], copy views[..]) is none
}

// The picture touches the pew from pan 800. The margin is 15 for slack and 205 for leeway, and a
// picture that's tilted by that much is 48 wider.
fn makes_plan(pans: [Int]) -> Bool {
  Plan.checked(wide, 15, [pew], pans.map(pan => View { pan, tilt: 0, zoom: 0 })) is not none
}

test makes_plan {
  [0, 531]        => true
  [0, 532]        => false
  [799, 600, 0]   => true
  [799, 531, 532] => false
  [799, 800, 0]   => false
}
