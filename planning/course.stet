// A plan, with all that another motion needs to take over from it.

import ./geometry { Area }
import ./optics { Optics, Slack }
import ./plan { Plan }
import ./sample { Sample, views_of }

pub type Course { pub readonly plan: Plan, pub readonly samples: List<Sample> }
  claim @plan.views == views_of(@samples)

// Returns none if these samples don't pass a plan's privacy check.
pub fn Course.checked(
  optics: Optics,
  slack: Slack,
  areas: [Area],
  take samples: List<Sample>,
) -> Course? {
  require samples.size >= 2

  Course { plan: try Plan.checked(optics, slack, areas, views_of(samples)), samples }
}
