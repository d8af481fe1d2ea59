// Predicts where one motor is, from the speeds that it was given and its latest position reading.
//
// It counts a speed from when its command arrives, so it says where the motor will be once the
// camera's lag has passed. That's the soonest that a new command could change anything.

// A fine position is in millionths of a count, which is what a speed times microseconds gives.
pub const fine = 1_000_000

// A speed changes at most once in 20 ms, so this covers the longest lag.
const history_size = 32

type Stretch { since: Duration = 0s, distance: Int = 0, speed: Int = 0 }

pub type Tracker {
  history: [Stretch; history_size] = [Stretch {}; history_size],
  newest: Size = 0,

  // The distance covered when the camera took the reading that's on its way.
  distance_at_reading: Int = 0,

  // The position that distances are counted from.
  origin: Int = 0,
} where newest < history_size

pub fn Tracker.new() -> Tracker { Tracker {} }

pub fn Tracker.set_speed(edit self, speed: Int, at: Duration) {
  distance = @distance_at(at)
  @newest = (@newest + 1) % history_size
  @history[@newest] = Stretch { since: at, distance, speed }
}

// Notes which moment the next reading will describe, so that it doesn't matter how late that comes.
pub fn Tracker.await_reading(edit self, of: Duration) { @distance_at_reading = @distance_at(of) }

pub fn Tracker.correct(edit self, reading: Int) { @origin = reading * fine - @distance_at_reading }

pub fn Tracker.fine_position(self, at: Duration) -> Int { @origin + @distance_at(at) }

fn Tracker.distance_at(self, at: Duration) -> Int {
  var index = @newest
  for _ in 1..history_size {
    if @history[index].since <= at { break }
    index = (index + history_size - 1) % history_size
  }

  stretch = @history[index]
  stretch.distance + stretch.speed * (at - stretch.since).micros()
}
