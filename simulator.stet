// A camera and its serial line, for trying the driver without hardware. It has uneven speed steps,
// slack gears, two command slots and late position replies.
//
// It reads and writes the protocol with its own code, so that it doesn't share the driver's
// mistakes.

pub module

import random
import ./gentlecam { Area, Axis, Lens, Model, Speeds, View }

// Positions are kept in millionths of a count, which is what a speed times microseconds gives.
const scale = 1_000_000

// The picture is 64 degrees wide, or 3.2 when zoomed in.
pub const sample_model: Model = Model {
  lens: Lens.even(3200, 1800, 20.0),
  counts_per_degree: 100.0,
  travel: Area { left: -17000, right: 17000, bottom: -3000, top: 9000 },
  slack: 15,
}

pub const sample_speeds: Speeds = Speeds {
  pan: [
    35, 80, 110, 210, 260, 420, 500, 540, 790, 1050, 1150, 1500, 1900, 2050, 2600, 3100, 3300, 4100,
    4900, 5400, 6500, 7400, 8800, 10000,
  ],
  tilt: [
    30, 55, 125, 160, 290, 340, 520, 700, 760, 1020, 1300, 1420, 1850, 2300, 2500, 3100, 3700, 4300,
    5200, 6000,
  ],
  zoom: [260, 480, 600, 1150, 1700, 2100, 3400, 5200],
  lag: 30ms,
}

pub data Setup {
  model: Model = sample_model,

  // The true speeds, which the driver has to measure.
  speeds: Speeds = sample_speeds,

  // How long a command keeps its slot after it takes effect.
  head_hold: Duration = 25ms,
  lens_hold: Duration = 70ms,

  // A position reply is late by this, and by a random part of the jitter.
  reply_delay: Duration = 60ms,
  reply_jitter: Duration = 100ms,
  seed: Int = 1,
} where head_hold >= 0s and lens_hold >= 0s and reply_delay >= 0s and reply_jitter >= 0s

// The load trails the shaft by up to half of the slack, on either side.
type Motor { shaft: Int, load: Int, speed: Int = 0 }
type Drive = turn(Int, Int) | zoom(Int)

type Happening =
  | request_arrives(List<u8>)
  | takes_effect(Size, Drive)
  | completes(Size)
  | position_is_ready(List<u8>)
  | byte_arrives(u8)

pub type Camera {
  setup: Setup,
  rng: random.Rng,
  motors: List<Motor>,
  is_slot_taken: [Bool; 2] = [false, false],

  // In order of time.
  agenda: List<(Duration, Happening)> = [],
  requests_end: Duration = 0s,
  replies_end: Duration = 0s,
  pub readonly now: Duration = 0s,
  pub readonly bytes_written: Int = 0,

  // Counts the commands that arrived while both slots were taken.
  pub readonly overflows: Int = 0,

  // Faults, which can be changed at any time. A loss is a chance from 0 to 1.
  pub request_loss: F64 = 0.0,
  pub reply_loss: F64 = 0.0,
  pub is_jammed: Bool = false,
  pub is_in_standby: Bool = false,
}

pub fn Camera.new(start: View, setup: Setup = Setup {}) -> Camera {
  require setup.model.can_reach(start)

  motors = Axis.all.map(axis => Motor {
    shaft: start.along(axis) * scale,
    load: start.along(axis) * scale,
  })

  Camera { setup, rng: random.new(setup.seed), motors }
}

// Where the camera really looks. Because of the slack, that isn't quite what it reports.
pub fn Camera.view(self) -> View {
  View {
    pan: to_counts(@motors[0].load),
    tilt: to_counts(@motors[1].load),
    zoom: to_counts(@motors[2].load),
  }
}

pub fn Camera.is_moving(self) -> Bool { @motors.any(motor => motor.speed != 0) }

fn to_counts(scaled: Int) -> Int { (scaled + scale / 2).floor_div(scale) }

// Puts one whole request on the line.
pub fn Camera.write(edit self, request: [u8]) {
  @bytes_written += request.size
  @requests_end = max(@requests_end, @now) + @byte_time() * request.size
  if not @rng.chance(@request_loss) { @schedule(@requests_end, :request_arrives(copy request)) }
}

// Lets time pass, and returns the bytes that came back from the camera in that time.
pub fn Camera.advance(edit self, time: Duration) -> List<u8> {
  require time >= 0s

  end = @now + time
  var received = List<u8>()
  while not @agenda.is_empty() and @agenda[0].0 <= end {
    (at, happening) = @agenda.remove(0)
    @run_motors_until(at)
    match happening {
      :request_arrives(request) => @handle(request)
      :takes_effect(slot, drive) => @apply(slot, drive)
      :completes(slot) => {
        @is_slot_taken[slot] = false
        @reply([u8(0x51 + slot)])
      }
      :position_is_ready(body) => @reply(body)
      :byte_arrives(byte) => received.push(byte)
    }
  }

  @run_motors_until(end)
  received
}

fn Camera.run_motors_until(edit self, time: Duration) {
  micros = (time - @now).micros()
  @now = time
  if @is_jammed { return }
  for axis in Axis.all {
    (low, high) = @setup.model.ends(axis)
    play = if axis == :zoom { 0 } else { Int(@setup.model.slack) * scale / 2 }
    edit motor = @motors[Int(axis)]
    motor.shaft = (motor.shaft + motor.speed * micros).clamp(low * scale, high * scale)
    motor.load = motor.load.clamp(motor.shaft - play, motor.shaft + play)
  }
}

fn Camera.handle(edit self, request: [u8]) {
  match request {
    [0x81, 0x01, 0x06, 0x01, pan, tilt, pan_way, tilt_way, 0xff] => {
      @accept(@read_turn(pan, tilt, pan_way, tilt_way))
    }
    [0x81, 0x01, 0x04, 0x07, action, 0xff] => @accept(@read_zoom(action))
    [0x81, 0x09, 0x06, 0x12, 0xff] => @report([:pan, :tilt])
    [0x81, 0x09, 0x04, 0x47, 0xff] => @report([:zoom])
    [0x81, 0x21, 0xff] => @cancel(0)
    [0x81, 0x22, 0xff] => @cancel(1)
    [0x81, 0x01, 0x00, 0x01, 0xff] => {
      @empty_slot(0)
      @empty_slot(1)
      @agenda.retain(entry => entry.1 is not :position_is_ready(_))
      @reply([0x50])
    }
    else => @reply([0x60, 0x02])
  }
}

fn Camera.read_turn(self, pan: u8, tilt: u8, pan_way: u8, tilt_way: u8) -> Drive? {
  pan_speed = try @setup.speeds.pan.get(Int(pan) - 1)
  tilt_speed = try @setup.speeds.tilt.get(Int(tilt) - 1)
  rightward = try [-1, 1, 0].get(Int(pan_way) - 1)
  upward = try [1, -1, 0].get(Int(tilt_way) - 1)
  :turn(pan_speed * rightward, tilt_speed * upward)
}

fn Camera.read_zoom(self, action: u8) -> Drive? {
  match action {
    0 => :zoom(0)
    0x20..=0x27 => :zoom(try @setup.speeds.zoom.get(action - 0x20))
    0x30..=0x37 => :zoom(-(try @setup.speeds.zoom.get(action - 0x30)))
    else => none
  }
}

fn Camera.accept(edit self, command: Drive?) {
  drive = command else return @reply([0x60, 0x02])
  slot = @is_slot_taken.find(false) else {
    @overflows += 1
    return @reply([0x60, 0x03])
  }

  if @is_in_standby { return @reply([u8(0x61 + slot), 0x41]) }
  @is_slot_taken[slot] = true
  @reply([u8(0x41 + slot)])

  // The camera doesn't react at quite the same moment each time.
  @schedule(@now + @setup.speeds.lag + @random_time(2ms), :takes_effect(slot, drive))
}

fn Camera.apply(edit self, slot: Size, drive: Drive) {
  match drive {
    :turn(pan, tilt) => {
      @motors[0].speed = pan
      @motors[1].speed = tilt
      @schedule(@now + @setup.head_hold, :completes(slot))
    }
    :zoom(speed) => {
      @motors[2].speed = speed
      @schedule(@now + @setup.lens_hold, :completes(slot))
    }
  }
}

fn Camera.cancel(edit self, slot: Size) {
  @reply([u8(0x61 + slot), if @is_slot_taken[slot] { 0x04 } else { 0x05 }])
  @empty_slot(slot)
}

fn Camera.empty_slot(edit self, slot: Size) {
  @is_slot_taken[slot] = false
  @agenda.retain(
    entry => not (entry.1 is :takes_effect(held, _) | :completes(held) and held == slot)
  )
}

// The position is read at once, and is out of date by the time it's sent.
fn Camera.report(edit self, axes: [Axis]) {
  var body: List<u8> = [0x50]
  for axis in axes {
    counts = u16.wrap(to_counts(@motors[Int(axis)].shaft))
    for shift in [12, 8, 4, 0] { body.push(u8((counts >> shift) & 0xf)) }
  }

  @schedule(@now + @setup.reply_delay + @random_time(@setup.reply_jitter), :position_is_ready(body))
}

fn Camera.reply(edit self, body: [u8]) {
  if @rng.chance(@reply_loss) { return }
  for byte in concat([[0x90], body, [0xff]]) {
    @replies_end = max(@replies_end, @now) + @byte_time()
    @schedule(@replies_end, :byte_arrives(byte))
  }
}

fn Camera.schedule(edit self, at: Duration, take happening: Happening) {
  @agenda.insert(@agenda.partition_point(entry => entry.0 <= at), (at, happening))
}

fn Camera.byte_time(self) -> Duration { 10s / @setup.model.line.baud }

fn Camera.random_time(edit self, limit: Duration) -> Duration {
  1us * @rng.below(limit.micros() + 1)
}
