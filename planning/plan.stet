// A plan says where the camera should look at each instant of a move. The only way to make one is
// to pass the privacy check here, so no bug in routing or easing can plan a view of a private area,
// or one that leaves no room for the camera's errors.

import ./geometry { Area, Lens, View, far_between, unseen_between }
import ./model { Slack }

// A plan holds a view for each multiple of this time, and goes straight from one to the next.
pub const view_interval = 20ms
const interval_micros = view_interval.micros()

pub type Plan {
  pub readonly lens: Lens,
  pub readonly slack: Slack,
  pub readonly areas: List<Area>,
  pub readonly views: List<View>,
} where views.size >= 2
  claim every i in 1..@views.size {
    every area in @areas { not @lens.may_show_between(@views[i - 1], @views[i], area) }
  }

  // A plan may begin within an area's margin, but it never enters one.
  claim every i in 1..@views.size {
    every area in @areas {
      not enters_margin(@lens, @slack, @views[i - 1], @views[i], area)
    }
  }

spec fn enters_margin(lens: Lens, slack: Slack, from: View, to: View, area: Area) -> Bool {
  not lens.is_near(slack, from, area) and lens.may_come_near(slack, from, to, area)
}

// Returns none if the camera could see one of the areas on its way through these views, or could
// enter one's margin.
pub fn Plan.checked(lens: Lens, slack: Slack, areas: [Area], take views: List<View>) -> Plan? {
  require views.size >= 2

  claim if result is some(plan) {
    plan.lens == lens and plan.slack == slack and plan.areas == areas and plan.views == old views
  }

  for i in 1..views.size {
    if not areas.all(area => is_safe_step(lens, slack, views[i - 1], views[i], area)) {
      return none
    }
  }

  Plan { lens, slack, areas: copy areas, views }
}

fn is_safe_step(lens: Lens, slack: Slack, from: View, to: View, area: Area) -> Bool {
  not lens.may_come_near(slack, from, to, area)
    or (lens.is_near(slack, from, area) and not lens.may_show_between(from, to, area))
}

// Whether the way through these views stays outside every area's margin.
pub fn keeps_margins(lens: Lens, slack: Slack, areas: [Area], views: [View]) -> Bool {
  for i in 1..views.size {
    if areas.any(area => lens.may_come_near(slack, views[i - 1], views[i], area)) { return false }
  }

  true
}

pub fn is_clear(lens: Lens, areas: [Area], views: [View]) -> Bool {
  claim result == every i in 1..views.size {
    every area in areas { not lens.may_show_between(views[i - 1], views[i], area) }
  }

  for i in 1..views.size {
    if areas.any(area => lens.may_show_between(views[i - 1], views[i], area)) { return false }
  }

  true
}

pub fn Plan.duration(self) -> Duration { view_interval * (@views.size - 1) }
pub fn Plan.goal(self) -> View { @views[@views.size - 1] }

// Before the start this is the first view, and after the end it's the goal.
pub fn Plan.view_at(self, elapsed: Duration) -> View {
  claim if elapsed <= 0s { result == @views[0] }
  claim if elapsed.micros() >= interval_micros * (@views.size - 1) {
    result == @views[@views.size - 1]
  }

  claim every area in @areas { not @lens.shows(result, area) }

  // Nobody who sits anywhere in a private area is in the picture.
  claim every area in @areas {
    every pan: Int {
      every tilt: Int { not (area.has(pan, tilt) and @lens.sees(result, pan, tilt)) }
    }
  }

  claim every area in @areas {
    @lens.is_near(@slack, @views[0], area) or not @lens.is_near(@slack, result, area)
  }

  // Nor are they within the slack and the leeway of it, unless they were when the move began.
  claim every area in @areas {
    if not @lens.is_near(@slack, @views[0], area) {
      every pan: Int {
        every tilt: Int {
          not (area.has(pan, tilt) and @lens.nearly_sees(@slack, result, pan, tilt))
        }
      }
    }
  }

  micros = max(elapsed.micros(), 0)
  i = min(micros / interval_micros + 1, @views.size - 1)
  part = min(micros - (i - 1) * interval_micros, interval_micros)
  (a, b) = (@views[i - 1], @views[i])
  view = View {
    pan: part_way(a.pan, b.pan, part),
    tilt: part_way(a.tilt, b.tilt, part),
    zoom: part_way(a.zoom, b.zoom, part),
  }

  prove every area in @areas { not @lens.shows(view, area) } by {
    unseen_between(@lens, a, b, area, view)
  }

  prove every area in @areas {
    if not @lens.is_near(@slack, @views[0], area) { not @lens.is_near(@slack, view, area) }
  } by {
    stays_out_of_margin(self, area, i - 1)
    far_between(@lens, @slack, a, b, area, view)
  }

  view
}

proof fn stays_out_of_margin(plan: Plan, area: Area, i: Size) {
  require plan.areas.has(area), i < plan.views.size
  require not plan.lens.is_near(plan.slack, plan.views[0], area)

  claim not plan.lens.is_near(plan.slack, plan.views[i], area)

  if i > 0 {
    stays_out_of_margin(plan, area, i - 1)
    far_between(plan.lens, plan.slack, plan.views[i - 1], plan.views[i], area, plan.views[i])
  }
}

fn part_way(from: Int, to: Int, micros: Int) -> Int {
  require 0 <= micros <= interval_micros

  claim min(from, to) <= result <= max(from, to)

  from + (to - from) * micros / interval_micros
}
