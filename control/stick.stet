// Whether the joystick is in charge of the camera.

import ../planning/steering { push_lifetime }

// Planning a move can keep the app from passing on pushes for a while, and that mustn't pass for
// letting go. So the time between two steps counts as this much at most.
const longest_gap = 100ms

// A stick is waiting if it's held, and its pushes have all been refused. It's overruled if it was
// held when something else took charge, and it hasn't been let go since.
pub type Grip = released | waiting | steering | overruled

// A button is any request that takes charge: a recall, a move, an ease-out, a stop or a change of
// areas. A job fails if it ends as a fault.
pub type Event = push | refused_push | letting_go | button | job_ends | job_fails

// This is the only place where a stick is overruled. One that's waiting for a calibration to end
// may go on to steer, unless that's by a fault.
table grip_after(grip: Grip, event: Event) -> Grip {
  _                     | :letting_go           => :released
  :overruled            | _                     => :overruled
  _                     | :push                 => :steering
  :released or :waiting | :refused_push         => :waiting
  :steering             | :refused_push         => :steering
  :released             | _                     => :released
  _                     | :button or :job_fails => :overruled
  :steering             | :job_ends             => :overruled
  :waiting              | :job_ends             => :waiting
}

pub type Stick { pub readonly grip: Grip = :released, quiet_for: Duration = 0s }

pub fn Stick.new() -> Stick { Stick {} }

pub fn Stick.note(edit self, event: Event) {
  @grip = grip_after(@grip, event)
  if event is :push | :refused_push { @quiet_for = 0s }
}

pub fn Stick.wait(edit self, gap: Duration) {
  if @grip == :released { return }
  @quiet_for += min(gap, longest_gap)
  if @quiet_for >= push_lifetime { @note(:letting_go) }
}
