import ../planning/planner { Arrival, Planner }
import ../simulator { sample_model, sample_speeds }

const home = View { pan: 0, tilt: 0, zoom: 0 }

fn toward(goal: View, arrival: Arrival = :direct) -> Follower {
  Follower.new(
    Planner.new(sample_model).plan(sample_speeds, Pace {}, [], home, goal, arrival),
    if arrival == :direct { :move } else { :recall(Pace {}) },
  )
}

// The steps at each tick, for motors that obey at once.
fn Follower.run(edit self) -> List<Steps> {
  var positions = [0; 3], history = List<Steps>()
  loop {
    verdict = @advance(sample_model, sample_speeds, positions, tick * history.size)
    :drive(steps) = verdict else {
      expect verdict == :finished
      return history
    }

    history.push(steps)
    for i, axis in Axis.all {
      positions[i] += steps[i].sign() * speed_of(sample_speeds.along(axis), steps[i].abs())
        * tick.micros()
    }
  }
}

test "a cruise mixes just the two steps on either side of its speed" {
  var follower = toward(View { ..home, pan: 16000 })
  history = follower.run()
  var cruise = history[100..history.size - 100].map(steps => steps[0])
  cruise.dedup()

  // 2133 counts a second is between 2050 and 2600.
  expect Set.of(cruise) == Set.of([14, 15])
  expect cruise.size <= 20
}

test "an axis that has nowhere to go is never driven, and no axis backs up" {
  var follower = toward(View { pan: -3000, tilt: 0, zoom: 5000 })
  expect follower.run().all(steps => steps[0] <= 0 and steps[1] == 0 and steps[2] >= 0)
}

test "a camera that doesn't move is soon off course" {
  var follower = toward(each(View { ..home, pan: 5000 }, View { ..home, zoom: 5000 }))
  expect follower.advance(sample_model, sample_speeds, [0; 3], 0s) is :drive(_)
  expect follower.advance(sample_model, sample_speeds, [0; 3], 1s) == :off_course
}

test "a run-up that was shorter than the slack isn't an arrival" {
  var follower = toward(home, :with_run_up)
  _ = follower.run()
  expect follower.has_arrived(sample_model, home)
  expect not follower.has_arrived(sample_model, View { ..home, pan: -60 })
}

test "an error in zoom counts by whichever edge of the picture it moves more" {
  upright = Model { ..sample_model, lens: geometry.Lens.even(1000, 4000, 20.0) }
  target = View { ..home, zoom: 1000 }
  expect not has_strayed(upright, target, [0, 0, 950 * fine])
  expect has_strayed(upright, target, [0, 0, 800 * fine])
}
