// Tells whether a pan or tilt motor has taken up its slack by going right or up, as it does in a
// run-up. A position reading can't show that, but a series of them can. Predictions aren't used,
// since a jammed motor would fool them.

pub type Approach {
  // The lowest reading since the motor may last have gone left or down.
  lowest: Int? = none,

  // A reading that was asked for before this time may be from before it went that way.
  counts_from: Duration = 0s,

  // Where the motor was found at rest, if it hasn't been driven since.
  rested_at: Int? = none,
}

pub fn Approach.new() -> Approach { Approach {} }

pub fn Approach.note_step(edit self, step: Int, takes_effect_at: Duration) {
  if step != 0 { @rested_at = none }
  if step < 0 { @start_over(takes_effect_at) }
}

pub fn Approach.start_over(edit self, from: Duration) {
  @lowest = none
  @counts_from = max(@counts_from, from)
}

pub fn Approach.note_reading(edit self, position: Int, asked_at: Duration, is_at_rest: Bool) {
  if asked_at < @counts_from { return }

  // The remote control has turned it, and may have ended by going either way.
  if @rested_at is some(rest) and rest != position { @lowest = none }
  @lowest = min(@lowest else position, position)
  if is_at_rest { @rested_at = position }
}

pub fn Approach.has_taken_up(self, slack: Int, position: Int) -> Bool {
  @lowest is some(lowest) and position - lowest >= slack
}
