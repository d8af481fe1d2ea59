import random
import ../simulator { sample_model, sample_speeds }
import ../tests/drawing { area_anywhere, view_anywhere }

const sample_planner = Planner.new(sample_model)

fn changed(eased: Course, goal: View, arrival: Arrival, pace: Pace = Pace {}) -> Course {
  change_course(sample_planner, sample_speeds, pace, eased, goal, arrival)
}

fn random_pace(edit rng: random.Rng) -> Pace {
  Pace { crossing_time: 1s * rng.between(1, 6), ease_time: 100ms * rng.between(10, 40) }
}

fn random_moment(edit rng: random.Rng, course: Course) -> Duration {
  1us * rng.below(course.plan.duration().micros())
}

test "a change of course is accepted if easing out and moving on would be, and is no slower" (
  seed: Int,
  arrival: Arrival,
) {
  var rng = random.new(seed)
  areas = List.filled_by(5, _ => area_anywhere(edit rng))
  (old_pace, pace) = (random_pace(edit rng), random_pace(edit rng))
  (start, first, goal) = (view_anywhere(edit rng), view_anywhere(edit rng), view_anywhere(edit rng))
  course = sample_planner.plan(sample_speeds, old_pace, areas, start, first, :direct) catch _ {
    return
  }

  eased = course.eased_out(random_moment(edit rng, course))
  expect eased.plan.duration() <= old_pace.ease_time + 100ms

  onward = sample_planner.plan(
    sample_speeds,
    pace,
    areas,
    eased.plan.goal(),
    goal,
    arrival,
  ) catch _ {
    return
  }

  found = changed(eased, goal, arrival, pace).plan
  expect found.goal() == goal and found.duration() <= eased.plan.duration() + onward.plan.duration()
}

test "the speed never dips on the way to a goal that lies further the same way" (seed: Int) {
  var rng = random.new(seed)
  (start, goal) = (view_anywhere(edit rng), view_anywhere(edit rng))
  further = easing.part_way(start, goal, rng.float().powi(3))
  first = easing.part_way(start, further, rng.float())
  course = sample_planner.plan(sample_speeds, Pace {}, [], start, first, :direct)
  limits = sample_planner.limits(sample_speeds, Pace {})
  efforts = changed(course.eased_out(random_moment(edit rng, course)), further, :direct).samples
    .map(sample => limits.effort(sample.velocity, sample.view.zoom))

  var highest = 0.0
  for effort in efforts[..efforts.find_max_by(effort => effort) else 0] {
    highest = max(highest, effort)
    expect effort >= highest - 0.05
  }
}
