// Turns a new goal into a course that takes over from the motion that's under way.

import ./course { Course }
import ./easing { Limits, Pace }
import ./geometry { Area, View }
import ./margins { keeps_away }
import ./model { Speeds }
import ./planner { Arrival, Itinerary, Obstacle, Planner, ends_rising }
import ./sample { Sample }

// A change of course tries to turn off at about this many places along an ease-out.
const turning_places = 8

// Plans a move that takes over from other motion, given how that would ease out. It turns off as
// early as it can, and at worst it comes to rest first.
pub fn change_course(
  planner: Planner,
  speeds: Speeds,
  pace: Pace,
  eased: Course,
  goal: View,
  arrival: Arrival,
) -> Course fails Obstacle {
  claim if succeeds {
    result.carries_on(eased, eased.head_start) and result.plan.goal() == goal
  }

  claim if succeeds {
    every area in eased.plan.areas { planner.gives_berth(goal, goal, area) }
  }

  claim if succeeds and arrival == :with_run_up {
    ends_rising(result.plan.views, :pan, planner.model.slack + 1)
      and ends_rising(result.plan.views, :tilt, planner.model.slack + 1)
  }

  (limits, areas, lead_in) = (planner.limits(speeds, pace), eased.plan.areas[..], eased.lead_in())
  rest = lead_in.size - 1
  (from_rest, itineraries) = planner.from_rest(limits, areas, lead_in[rest].view, goal, arrival)

  // The old pace may be faster than this one allows.
  earliest =
    lead_in.find_where(sample => limits.allows(sample)) else panic("an ease-out ends at rest")
  for i in 0..turning_places {
    at = earliest + (rest - earliest) * i / turning_places
    if at == rest { break }
    for itinerary in itineraries {
      onward = join(planner, limits, areas, lead_in[at], itinerary) else continue
      if at + onward.size > rest + from_rest.samples.size { continue }
      if taking_over(planner, eased, at, limits, onward[1..], arrival) is some(course) {
        return course
      }
    }
  }

  taking_over(planner, eased, rest, limits, from_rest.samples[1..], arrival) else fail :too_close
}

// The samples along an itinerary, with a moving camera in place of its start.
fn join(
  planner: Planner,
  limits: Limits,
  areas: [Area],
  moving: Sample,
  itinerary: Itinerary,
) -> List<Sample>? {
  var samples = try easing.join(limits, moving, itinerary.way[1..], curve => {
    (curve.size - 1).all_below(i => {
      planner.model.can_reach(curve[i + 1])
        and keeps_away(
          planner.optics,
          areas,
          curve[i],
          curve[i + 1],
          zoom => planner.optics.margin(planner.model.slack, zoom),
        )
    })
  })

  if itinerary.run_up is some(run_up) { samples.extend(planner.ease(limits, areas, run_up)) }
  samples
}

// The course that follows an ease-out's lead-in up to `until`, and then these samples. Returns none
// if it isn't fit to be a move.
fn taking_over(
  planner: Planner,
  eased: Course,
  until: Size,
  limits: Limits,
  onward: [Sample],
  arrival: Arrival,
) -> Course? {
  var samples = eased.lead_in()[..until + 1] + onward

  // The old motion may be all that an axis needs, and it still has to finish with the others.
  easing.hold_last_counts(edit samples, curve => planner.may_stray(eased.plan.areas, curve))
  course = try eased.handed_over(until, limits, samples)
  if arrival == :direct or planner.has_run_up(course.plan.views, course.plan.goal()) {
    course
  } else {
    none
  }
}
