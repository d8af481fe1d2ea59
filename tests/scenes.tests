// The cameras, areas, views and pushes that several files of tests share.

import ../gentlecam { Area, Line, Model, Pace, Speed, Speeds, View }
import ../simulator { Setup, sample_model, sample_speeds }
import ./studio { Studio, at, ready_at }

pub fn camera_with(lag: Duration, baud: Int, seed: Int = 1) -> Setup {
  Setup {
    model: Model { ..sample_model, line: Line { baud } },
    speeds: Speeds { ..sample_speeds, lag },
    seed,
  }
}

pub fn scaled(speeds: [Speed], percent: Int) -> List<Speed> {
  speeds.map(speed => Speed(speed * percent / 100))
}

pub const pew: Area = Area { left: -500, right: 500, bottom: -2900, top: 500 }
pub const wall: Area = Area { left: 8000, right: 9000, bottom: -3000, top: 9000 }
pub const full_right: (Int, Int, Int) = (100, 0, 0)
pub const lectern: View = at(1000, 500, 4000)
pub const slow: Pace = Pace { crossing_time: 12s }

// The camera is to the left of the lectern, and below it.
pub fn before_lectern(setup: Setup = Setup {}) -> Studio {
  var studio = ready_at(at(-2000, -500, 3000), setup, setup.speeds)
  studio.driver.save("lectern", lectern)
  studio
}

// The lectern has just been recalled.
pub fn at_lectern(setup: Setup = Setup {}) -> Studio {
  var studio = before_lectern(setup)
  studio.driver.recall("lectern")
  studio.finish()
  studio
}
