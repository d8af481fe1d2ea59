const lens = Lens.even(3200, 1800, 16.0)
const pew = Area { left: 4000, right: 5000, bottom: -500, top: 500 }

test "a plan goes straight between its views, and rests at its ends" {
  start = View { pan: 0, tilt: 100, zoom: 0 }
  goal = View { pan: -40, tilt: 120, zoom: 8 }
  plan = Plan.checked(lens, [pew], [start, start, goal]) else panic("refused")
  expect plan.duration() == 40ms
  expect plan.view_at(-1s) == start
  expect plan.view_at(25ms) == View { pan: -10, tilt: 105, zoom: 2 }
  expect plan.view_at(each(40ms, 24h)) == goal
}

test "views that jump over a private area make no plan" {
  views = [View { pan: 0, tilt: 0, zoom: 8192 }, View { pan: 9000, tilt: 0, zoom: 8192 }]
  expect Plan.checked(lens, [pew], copy views[..]) is none
}

test "views that zoom out onto a private area make no plan" {
  views = [View { pan: 2000, tilt: 0, zoom: 8192 }, View { pan: 2000, tilt: 0, zoom: 0 }]
  expect Plan.checked(lens, [pew], copy views[..]) is none
}
