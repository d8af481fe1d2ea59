// Whether the joystick is in charge of the camera.

import ../planning/steering { push_lifetime }

// Planning a move can keep the app from passing on pushes for a while, and that mustn't pass for
// letting go. So the time between two steps counts as this much at most.
const longest_gap = 100ms

// A stick is waiting if it's held, and its pushes have all been refused. It's overruled if it was
// held when something else took charge, and it hasn't been let go since.
pub type Grip = released | waiting | steering | overruled

pub type Stick { pub readonly grip: Grip = :released, quiet_for: Duration = 0s }

pub fn Stick.new() -> Stick { Stick {} }

pub fn Stick.push(edit self) {
  if @grip != :overruled { @grip = :steering }
  @quiet_for = 0s
}

pub fn Stick.push_in_vain(edit self) {
  if @grip == :released { @grip = :waiting }
  @quiet_for = 0s
}

pub fn Stick.release(edit self) { @grip = :released }

pub fn Stick.overrule(edit self) {
  if @grip != :released { @grip = :overruled }
}

pub fn Stick.wait(edit self, gap: Duration) {
  if @grip == :released { return }
  @quiet_for += min(gap, longest_gap)
  if @quiet_for >= push_lifetime { @release() }
}
