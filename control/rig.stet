// The camera as the driver sees it: three motors that can be given steps, and whose positions can
// be had at any time.
//
// The driver keeps the camera's speeds, and lends them to the calls that need them. Without them,
// the rig predicts nothing, only knows its readings, and allows for the longest lag.

import ../line/link { Line, Link, Reading }
import ../line/visca { Decoder, Frame, Reply, Unit }
import ../planning/geometry { Angle, Axis, View, max_zoom }
import ../planning/model { Speeds, max_lag, speed_of }
import ./approach { Approach }
import ./tracker { Tracker, fine }
import ./watchdog { Fault, Watchdog }

// At rest, readings only serve to notice a lost camera, or one that was moved by its remote
// control.
const resting_interval = 2s

table moving_interval(unit: Unit) -> Duration {
  :head => 300ms
  :lens => 600ms
}

// A signed step for each axis.
pub type Steps = [Int; 3]

// A fine position for each axis.
pub type Positions = [Int; 3]

pub type Rig {
  pub readonly link: Link,
  decoder: Decoder = Decoder.new(),
  trackers: [Tracker; 3] = [Tracker.new(); 3],
  approaches: [Approach; 2] = [Approach.new(); 2],
  readings: [Reading?; 2] = [none, none],
  watchdog: Watchdog = Watchdog.new(),
  pub readonly wanted: Steps = [0; 3],

  // When the camera confirmed that all its motors had stopped.
  pub readonly still_since: Duration? = none,

  // A resting view has to be reported after this time too, however long the motors have been still.
  doubted_until: Duration = 0s,

  // The steps that were last sent, and when the latest change to them reaches the camera.
  pub readonly sent: Steps = [0; 3],
  pub readonly changed_at: Duration = 0s,
}
  claim @link.latest(:head) is :turn(pan, tilt) and pan == @wanted[0] and tilt == @wanted[1]
  claim @link.latest(:lens) is :zoom(step) and step == @wanted[2]
  claim @still_since is none or @wanted == [0; 3]

pub fn Rig.new(line: Line) -> Rig { Rig { link: Link.new(line) } }

pub fn Rig.is_in_step(self) -> Bool { @link.is_in_step() }
pub fn Rig.reading(self, unit: Unit) -> Reading? { @readings[Int(unit)] }

// Where the motors will be by the time a command that's sent now takes effect.
pub fn Rig.positions_ahead(self, now: Duration) -> Positions {
  @positions(now + @link.delivery_time())
}

fn Rig.positions(self, at: Duration) -> Positions {
  [@trackers[0].fine_position(at), @trackers[1].fine_position(at), @trackers[2].fine_position(at)]
}

pub fn Rig.predicted_view(self, speeds: read Speeds?, now: Duration) -> View? {
  if @readings.has(none) { return none }
  [pan, tilt, zoom] = @positions(now - (try speeds).lag)

  // A prediction can run a little past the lens's end stops.
  View {
    pan: try Angle.of(pan / fine),
    tilt: try Angle.of(tilt / fine),
    zoom: (zoom / fine).clamp(0, max_zoom),
  }
}

// Where the camera is, if it has stopped and has reported its position since.
pub fn Rig.resting_view(self, speeds: read Speeds?) -> View? {
  claim if result is some(view) {
    @wanted == [0; 3]
      and @still_since is some(stopped_at)
      and @reading(:head) is some(head)
      and @reading(:lens) is some(lens)
      and min(head.asked_at, lens.asked_at) >= max(stopped_at, @doubted_until)
      and (head.position is :head(pan, tilt) and view.pan == pan and view.tilt == tilt)
      and (lens.position is :lens(zoom) and view.zoom == min(Int(zoom), max_zoom))
  }

  settled_at = try @settled_at(speeds)
  if min(try @reading(:head)?.asked_at, try @reading(:lens)?.asked_at) < settled_at { return none }
  @reported_view()
}

// What the camera last said, whether or not it was moving.
pub fn Rig.reported_view(self) -> View? {
  (head, lens) = (try @reading(:head), try @reading(:lens))
  (:head(pan, tilt), :lens(zoom)) =
    (head.position, lens.position) else panic("readings are kept by their unit")

  // A higher zoom is a digital one, which only crops the picture.
  View { pan, tilt, zoom: min(Int(zoom), max_zoom) }
}

// The time from which a reading shows where the camera rests.
fn Rig.settled_at(self, speeds: read Speeds?) -> Duration? {
  max(try @still_since, @doubted_until) + longest_lag(speeds)
}

fn longest_lag(speeds: read Speeds?) -> Duration { speeds?.lag else max_lag }

// Whether the head is known to have come to this resting view from the left and below, by enough to
// take up the slack.
pub fn Rig.has_taken_up(self, slack: Int, rest: View) -> Bool {
  @approaches[0].has_taken_up(slack, rest.pan) and @approaches[1].has_taken_up(slack, rest.tilt)
}

// Something else may have turned the head, so the way that it came is no longer known.
pub fn Rig.doubt_approach(edit self, now: Duration) {
  for edit approach in @approaches { approach.start_over(now) }
}

// From now on, a resting view has to have been reported after this time.
pub fn Rig.doubt_readings_before(edit self, time: Duration) {
  @doubted_until = max(@doubted_until, time)
}

pub fn Rig.drive(edit self, steps: Steps) {
  if steps == @wanted { return }
  @wanted = steps
  @still_since = none
  @link.submit(:turn(steps[0], steps[1]))
  @link.submit(:zoom(steps[2]))
}

// Unlike `stop`, this cancels nothing. Unlike `drive`, it doesn't wait for the lens to complete its
// last command.
pub fn Rig.end_run(edit self) {
  @drive([0; 3])
  @link.hurry_lens_stop()
}

pub fn Rig.stop(edit self) {
  @wanted = [0; 3]
  @still_since = none
  @link.stop()
}

// Takes in what the camera has sent, and notices what it hasn't.
pub fn Rig.listen(edit self, speeds: read Speeds?, received: [u8], now: Duration) -> Fault? {
  claim never allocates
  claim @wanted == old @wanted
  claim every unit: Unit {
    if (old @link).owes_stop(unit) { @link.owes_stop(unit) }
  }

  for byte in received {
    if @decoder.push(byte) is some(reply) { @note_reply(speeds, reply, now) }
  }

  if @link.expire(now) { @watchdog.note_unanswered_clear() }
  @watchdog.check(@link, now)
}

fn Rig.note_reply(edit self, speeds: read Speeds?, reply: Reply, now: Duration) {
  @watchdog.note_reply(reply)
  match @link.receive(reply, now) {
    some(:reading(reading)) => @note_reading(speeds, reading)
    some(:refused) => @watchdog.note_refusal()
    some(:recovered) => @watchdog.note_answered_clear()
    some(:completed(_)) | none => {}
  }

  if @has_unconfirmed_stop() and @link.is_idle() { @still_since = now }
}

fn Rig.has_unconfirmed_stop(self) -> Bool { @wanted == [0; 3] and @still_since is none }

fn Rig.note_reading(edit self, speeds: read Speeds?, reading: Reading) {
  if not @has_unconfirmed_stop() { @watchdog.note_progress() }
  @readings[Int(reading.position.unit())] = reading
  match reading.position {
    :head(pan, tilt) => {
      @trackers[0].correct(pan)
      @trackers[1].correct(tilt)
      is_at_rest = @settled_at(speeds) is some(settled_at) and reading.asked_at >= settled_at
      @approaches[0].note_reading(pan, reading.asked_at, is_at_rest)
      @approaches[1].note_reading(tilt, reading.asked_at, is_at_rest)
    }
    :lens(zoom) => @trackers[2].correct(zoom)
  }
}

// Returns what to write to the line now.
pub fn Rig.speak(edit self, speeds: read Speeds?, now: Duration) -> Frame? {
  claim never allocates
  claim @wanted == old @wanted
  claim if @wanted == [0; 3] and result is some(frame) { visca.moves_nothing(frame) }
  claim if (old @link).owes_stop(:head) or (old @link).owes_stop(:lens) {
    if result is some(frame) {
      visca.is_stop(frame) or visca.is_cancel(frame)
    } else {
      @link.is_blocked(now)
    }
  }

  claim every unit: Unit {
    if (old @link).owes_stop(unit) {
      @link.owes_stop(unit) or (result is some(frame) and visca.stops(frame, unit))
    }
  }

  was_clearing = @link.is_clearing()
  request = try @link.next(now, @unit_to_ask(@settled_at(speeds), now))
  @watchdog.note_request(request, is_during_clear: was_clearing)
  match request {
    :run(:turn(pan, tilt)) => {
      @note_step(speeds, :pan, pan)
      @note_step(speeds, :tilt, tilt)
      takes_effect_at = @link.free_at + longest_lag(speeds)
      @approaches[0].note_step(pan, takes_effect_at)
      @approaches[1].note_step(tilt, takes_effect_at)
    }
    :run(:zoom(step)) => @note_step(speeds, :zoom, step)
    :ask(_) => {
      moment = @link.free_at - (speeds?.lag else 0s)
      for edit tracker in @trackers { tracker.await_reading(moment) }
    }
    :clear | :cancel(_) => {}
  }

  visca.encode(request)
}

fn Rig.note_step(edit self, speeds: read Speeds?, axis: Axis, step: Int) {
  if step == @sent[Int(axis)] { return }
  @sent[Int(axis)] = step
  @changed_at = @link.free_at
  if speeds is some(known) {
    @trackers[Int(axis)].set_speed(
      step.sign() * speed_of(known.along(axis), step.abs()),
      @changed_at,
    )
  }
}

fn Rig.unit_to_ask(self, settled_at: Duration?, now: Duration) -> Unit? {
  (head, lens) = (@reading_due(:head, settled_at, now), @reading_due(:lens, settled_at, now))
  if now < min(head, lens) { none } else if head <= lens { :head } else { :lens }
}

fn Rig.reading_due(self, unit: Unit, settled_at: Duration?, now: Duration) -> Duration {
  match (@reading(unit)?.asked_at, settled_at) {
    (some(asked_at), some(settled)) if asked_at >= settled => asked_at + resting_interval
    (_, some(settled)) => settled
    (some(asked_at), none) => asked_at + moving_interval(unit)
    (none, none) => now
  }
}
