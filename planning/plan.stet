// A plan says where the camera should look at each instant of a move. The only way to make one is
// to pass the privacy check here, so no bug in routing or easing can plan a view of a private area.

import ./geometry { Area, Lens, View, is_between, unseen_between }

// A plan holds a view for each multiple of this time, and goes straight from one to the next.
pub const view_interval = 20ms
const interval_micros = view_interval.micros()

pub type Plan {
  pub readonly lens: Lens,
  pub readonly areas: List<Area>,
  pub readonly views: List<View>,
} where views.size >= 2
  claim every i in 1..@views.size {
    every area in @areas { not @lens.may_show_between(@views[i - 1], @views[i], area) }
  }

// Returns none if the camera could see one of the areas on its way through these views.
pub fn Plan.checked(lens: Lens, areas: [Area], take views: List<View>) -> Plan? {
  require views.size >= 2

  claim if result is some(plan) {
    plan.lens == lens and plan.areas == areas and plan.views == old views
  }

  if is_clear(lens, areas, views) { Plan { lens, areas: copy areas, views } } else { none }
}

pub fn is_clear(lens: Lens, areas: [Area], views: [View]) -> Bool {
  claim result == every i in 1..views.size {
    every area in areas { not lens.may_show_between(views[i - 1], views[i], area) }
  }

  for i in 1..views.size {
    if areas.any(area => lens.may_show_between(views[i - 1], views[i], area)) { return false }
  }

  true
}

pub fn Plan.duration(self) -> Duration { view_interval * (@views.size - 1) }
pub fn Plan.goal(self) -> View { @views[@views.size - 1] }

// Before the start this is the first view, and after the end it's the goal.
pub fn Plan.view_at(self, elapsed: Duration) -> View {
  claim every area in @areas { not @lens.shows(result, area) }

  // Nobody who sits anywhere in a private area is in the picture.
  claim every area in @areas {
    every pan: Int {
      every tilt: Int { not (area.has(pan, tilt) and @lens.sees(result, pan, tilt)) }
    }
  }

  micros = max(elapsed.micros(), 0)
  i = min(micros / interval_micros + 1, @views.size - 1)
  part = min(micros - (i - 1) * interval_micros, interval_micros)
  (a, b) = (@views[i - 1], @views[i])
  view = View {
    pan: part_way(a.pan, b.pan, part),
    tilt: part_way(a.tilt, b.tilt, part),
    zoom: part_way(a.zoom, b.zoom, part),
  }

  prove every area in @areas { not @lens.shows(view, area) } by {
    unseen_between(@lens, a, b, area, view)
  }

  view
}

fn part_way(from: Int, to: Int, micros: Int) -> Int {
  require 0 <= micros <= interval_micros

  claim min(from, to) <= result <= max(from, to)

  from + (to - from) * micros / interval_micros
}
