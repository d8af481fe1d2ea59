// A plan says where the camera should look at each instant of a move. The only way to make one is
// to pass the privacy check here, so no bug in routing or easing can plan a view of a private area,
// or one that leaves no room for the camera's errors.

import ./geometry { Area, View }
import ./optics { Optics, Slack, far_between, unseen_between }

// A plan holds a view for each multiple of this time, and goes straight from one to the next.
pub const view_interval = 20ms
const interval_micros = view_interval.micros()

pub type Plan {
  pub readonly optics: Optics,
  pub readonly slack: Slack,
  pub readonly areas: List<Area>,
  pub readonly views: List<View>,
} where views.size >= 2
  claim every i in 1..@views.size {
    every area in @areas { not @optics.may_show_between(@views[i - 1], @views[i], area) }
  }

  // A plan may begin within an area's margin, but it never enters one.
  claim every i in 1..@views.size {
    every area in @areas {
      not enters_margin(@optics, @slack, @views[i - 1], @views[i], area)
    }
  }

spec fn enters_margin(optics: Optics, slack: Slack, from: View, to: View, area: Area) -> Bool {
  not optics.is_near(slack, from, area) and optics.may_come_near(slack, from, to, area)
}

// Returns none if the camera could see one of the areas on its way through these views, or could
// enter one's margin.
pub fn Plan.checked(optics: Optics, slack: Slack, areas: [Area], take views: List<View>) -> Plan? {
  require views.size >= 2

  claim if result is some(plan) {
    plan.optics == optics
      and plan.slack == slack
      and plan.areas == areas
      and plan.views == old views
  }

  for i in 1..views.size {
    if not is_safe_step(optics, slack, areas, views[i - 1], views[i]) { return none }
  }

  Plan { optics, slack, areas: copy areas, views }
}

fn is_safe_step(optics: Optics, slack: Slack, areas: [Area], from: View, to: View) -> Bool {
  claim if result {
    every area in areas {
      not optics.may_show_between(from, to, area)
        and not enters_margin(optics, slack, from, to, area)
    }
  }

  near = optics.surroundings(slack, from, to)
  prove every area in areas {
    if not optics.meets(near, area) { not optics.may_show_between(from, to, area) }
  } by {
    far_between(optics, slack, from, to, area, from)
  }

  areas.all(area => {
    not optics.meets(near, area)
      or (optics.is_near(slack, from, area) and not optics.may_show_between(from, to, area))
  })
}

// Whether the way through these views stays outside every area's margin.
pub fn keeps_margins(optics: Optics, slack: Slack, areas: [Area], views: [View]) -> Bool {
  for i in 1..views.size {
    near = optics.surroundings(slack, views[i - 1], views[i])
    if areas.any(area => optics.meets(near, area)) { return false }
  }

  true
}

pub fn Plan.duration(self) -> Duration { view_interval * (@views.size - 1) }
pub fn Plan.goal(self) -> View { @views[@views.size - 1] }

// Before the start this is the first view, and after the end it's the goal.
pub fn Plan.view_at(self, elapsed: Duration) -> View {
  claim if elapsed <= 0s { result == @views[0] }
  claim if elapsed.micros() >= interval_micros * (@views.size - 1) {
    result == @views[@views.size - 1]
  }

  claim every area in @areas { not @optics.shows(result, area) }

  // Nobody who sits anywhere in a private area is in the picture.
  claim every area in @areas { @optics.misses(result, 0, area) }

  claim every area in @areas {
    @optics.is_near(@slack, @views[0], area) or not @optics.is_near(@slack, result, area)
  }

  // Nor are they within the slack and the leeway of it, unless they were when the move began.
  claim every area in @areas {
    if not @optics.is_near(@slack, @views[0], area) {
      @optics.misses(result, @optics.margin(@slack, result.zoom), area)
    }
  }

  micros = max(elapsed.micros(), 0)
  i = min(micros / interval_micros + 1, @views.size - 1)
  part = min(micros - (i - 1) * interval_micros, interval_micros)
  (a, b) = (@views[i - 1], @views[i])
  view = View {
    pan: position_after(a.pan, b.pan, part),
    tilt: position_after(a.tilt, b.tilt, part),
    zoom: position_after(a.zoom, b.zoom, part),
  }

  prove every area in @areas {
    not @optics.shows(view, area) and @optics.misses(view, 0, area)
  } by {
    unseen_between(@optics, a, b, area, view)
  }

  prove every area in @areas {
    if not @optics.is_near(@slack, @views[0], area) {
      not @optics.is_near(@slack, view, area)
        and @optics.misses(view, @optics.margin(@slack, view.zoom), area)
    }
  } by {
    stays_out_of_margin(self, area, i - 1)
    far_between(@optics, @slack, a, b, area, view)
  }

  view
}

proof fn stays_out_of_margin(plan: Plan, area: Area, i: Size) {
  require plan.areas.has(area), i < plan.views.size
  require not plan.optics.is_near(plan.slack, plan.views[0], area)

  claim not plan.optics.is_near(plan.slack, plan.views[i], area)

  if i > 0 {
    stays_out_of_margin(plan, area, i - 1)
    far_between(plan.optics, plan.slack, plan.views[i - 1], plan.views[i], area, plan.views[i])
  }
}

// Where an axis is, this far into the interval between two views.
fn position_after(from: Int, to: Int, micros: Int) -> Int {
  require 0 <= micros <= interval_micros

  claim min(from, to) <= result <= max(from, to)

  from + (to - from) * micros / interval_micros
}
