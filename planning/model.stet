// What the driver knows about a camera: its data sheet, and its measured speeds.

import ../line/link { Line }
import ../line/visca { max_head_step, max_lens_step }
import ./geometry { Area, Axis, Lens, View, Zoom, max_zoom }
import ./optics { CountsPerDegree, Slack }

// This limit leaves room to add margins to a picture, within the protocol's range of angles.
const widest_reach = 16384

// How close a camera has to be to count as on a view, in hundredths of a degree and counts of zoom.
const angle_tolerance = 8.0
const zoom_tolerance = 60

pub data Model {
  lens: Lens,

  // For both pan and tilt. Tilt 0 is level.
  counts_per_degree: CountsPerDegree,

  // Where the middle of the picture can point.
  travel: Area,

  // The most that a pan or tilt motor can turn, after it reverses, before the head follows.
  slack: Slack,

  // How many speed steps each axis has.
  pan_steps: Int = 24,
  tilt_steps: Int = 20,
  zoom_steps: Int = 8,
  line: Line = Line {},
}
  where 1 <= pan_steps <= max_head_step
    and 1 <= tilt_steps <= max_head_step
    and 1 <= zoom_steps <= max_lens_step
    and max(lens.half_widths[0], lens.half_heights[0]) <= widest_reach

// The lowest and highest position of an axis.
pub fn Model.ends(self, axis: Axis) -> (Int, Int) {
  match axis {
    :pan => (@travel.left, @travel.right)
    :tilt => (@travel.bottom, @travel.top)
    :zoom => (0, max_zoom)
  }
}

pub fn Model.steps(self, axis: Axis) -> Int {
  match axis {
    :pan => @pan_steps
    :tilt => @tilt_steps
    :zoom => @zoom_steps
  }
}

pub fn Model.can_reach(self, view: View) -> Bool { @travel.has(view.pan, view.tilt) }

pub fn Model.is_on(self, reported: View, view: View) -> Bool {
  claim if @counts_per_degree == 100.0 {
    result
      == ((reported.pan - view.pan).abs() <= 8
        and (reported.tilt - view.tilt).abs() <= 8
        and (reported.zoom - view.zoom).abs() <= 60)
  }

  counts = max((reported.pan - view.pan).abs(), (reported.tilt - view.tilt).abs())
  F64(counts) * 100.0 <= angle_tolerance * @counts_per_degree
    and (reported.zoom - view.zoom).abs() <= zoom_tolerance
}

// This is only here because other packages can call it. The driver itself asks the lens.
pub fn Model.leeway(self, zoom: Zoom) -> Int { @lens.leeway(zoom) }

// In counts per second. The fastest crosses the protocol's whole range in a second.
pub type Speed = Int where 0 <= it <= 65535

// The speeds of steps 1, 2 and so on. They needn't be evenly spaced, or even in order.
pub type StepSpeeds = List<Speed> where it.size <= max_head_step and it.any(speed => speed > 0)

// The driver remembers its commands for long enough to allow for this much lag.
pub const max_lag = 500ms

pub data Speeds {
  pan: StepSpeeds,
  tilt: StepSpeeds,
  zoom: StepSpeeds,

  // How long after a command arrives its effect starts to show in position readings.
  lag: Duration,

  // How long after a command arrives its completion is heard. Zero is taken for prompt.
  head_completion: Duration = 0s,
  lens_completion: Duration = 0s,
} where zoom.size <= max_lens_step and 0s <= lag <= max_lag

// A camera is prompt if its lag and a round trip on its line come to no more than this.
const prompt_response = 60ms

// It also has to complete its commands within these times, which are 20 ms over the sample
// camera's.
const prompt_head_completion = 80ms
const prompt_lens_completion = 125ms

// How much longer than a prompt camera this one takes over a command. Its slots are busy in the
// meantime, so a step can stay in force for about that much longer too.
pub fn Model.sluggishness(self, speeds: Speeds) -> Duration {
  to_complete = max(
    speeds.head_completion - prompt_head_completion,
    speeds.lens_completion - prompt_lens_completion,
  )

  max(max(speeds.lag + @line.round_trip() - prompt_response, to_complete), 0s)
}

pub fn Speeds.along(self, axis: Axis) -> [Speed] {
  match axis {
    :pan => @pan
    :tilt => @tilt
    :zoom => @zoom
  }
}

pub fn Speeds.fastest(self, axis: Axis) -> Speed {
  @along(axis).max() else panic("every axis has a step")
}

// Step 0 is at rest.
pub fn speed_of(speeds: [Speed], step: Size) -> Speed {
  require step <= speeds.size

  if step == 0 { 0 } else { speeds[step - 1] }
}

// The two steps to mix for a speed between theirs. If no step is faster, both are the fastest.
pub fn neighbors(speeds: [Speed], wanted: Size) -> (Size, Size) {
  claim result.0 <= speeds.size and result.1 <= speeds.size
  claim speed_of(speeds, result.0) <= wanted
  claim if speeds.any(speed => speed > wanted) {
    speed_of(speeds, result.1) > wanted
  } else {
    result.1 == result.0
  }

  // No step is closer, on either side.
  claim every speed in speeds {
    speed <= speed_of(speeds, result.0) or (speed > wanted and speed >= speed_of(speeds, result.1))
  }

  var slower: Size = 0, faster: Size = 0
  for at, speed in speeds {
    if speed_of(speeds, slower) < speed <= wanted { slower = at + 1 }
    if speed > wanted and (faster == 0 or speed < speed_of(speeds, faster)) { faster = at + 1 }
  }

  (slower, if faster == 0 { slower } else { faster })
}
