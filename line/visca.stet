// The part of the VISCA protocol that the driver speaks, to one camera at address 1.

must not panic

const terminator: u8 = 0xff
const reply_header: u8 = 0x90
pub const longest_request = 9
const longest_reply_body = 9

pub const max_head_step = 24
pub const max_lens_step = 8

// A speed step. 0 is at rest, and a positive step goes right, goes up or zooms in.
pub type HeadStep = Int where -max_head_step <= it <= max_head_step
pub type LensStep = Int where -max_lens_step <= it <= max_lens_step

// The head pans and tilts, and the lens zooms. Each command or inquiry is about one of them.
pub type Unit = head | lens

// The camera holds a command in one of two slots, which the wire numbers 1 and 2.
pub type Slot = Int where 0 <= it <= 1

// The motors keep a command's speeds until the next command for the same unit.
pub type Command = turn(HeadStep, HeadStep) | zoom(LensStep)

// Only `run` takes a slot. `clear` empties both slots, and drops any inquiry.
pub type Request = run(Command) | ask(Unit) | cancel(Slot) | clear

pub type Position = head(i16, i16) | lens(u16)

pub type Reply =
  | accepted(Slot)
  | completed(Slot)
  | canceled(Slot)
  | nothing_to_cancel
  | refused
  | cleared
  | position(Position)

pub fn Unit.stop(self) -> Command {
  match self {
    :head => :turn(0, 0)
    :lens => :zoom(0)
  }
}

pub fn Command.unit(self) -> Unit {
  match self {
    :turn(_, _) => :head
    :zoom(_) => :lens
  }
}

pub fn Command.is_stop(self) -> Bool { self is :turn(0, 0) | :zoom(0) }

pub fn Position.unit(self) -> Unit {
  match self {
    :head(_, _) => :head
    :lens(_) => :lens
  }
}

// The bytes of one request, held without the heap.
pub type Frame { buffer: [u8; longest_request], pub readonly size: Size }
  where size <= longest_request

pub fn Frame.bytes(self) -> [u8] { @buffer[..@size] }

// What a camera makes of a frame. These are spelled out from the protocol, apart from `encode`.
pub spec fn stops(sent: Frame, unit: Unit) -> Bool {
  match unit {
    :head => sent.bytes() is [0x81, 0x01, 0x06, 0x01, 0x01, 0x01, 0x03, 0x03, 0xff]
    :lens => sent.bytes() is [0x81, 0x01, 0x04, 0x07, 0x00, 0xff]
  }
}

pub spec fn is_stop(sent: Frame) -> Bool { stops(sent, :head) or stops(sent, :lens) }
pub spec fn is_cancel(sent: Frame) -> Bool { sent.bytes() is [0x81, 0x21 | 0x22, 0xff] }

// Whether it's a stop, a cancel, an inquiry or a clear, none of which can start a motor.
pub spec fn moves_nothing(sent: Frame) -> Bool {
  is_stop(sent)
    or is_cancel(sent)
    or sent.bytes() is [0x81, 0x09, _, _, 0xff] | [0x81, 0x01, 0x00, 0x01, 0xff]
}

pub fn encode(request: Request) -> Frame {
  claim never allocates
  claim every unit: Unit { stops(result, unit) == (request == :run(unit.stop())) }
  claim is_cancel(result) == (request is :cancel(_))
  claim moves_nothing(result) != (request is :run(command) and not command.is_stop())

  match request {
    :run(:turn(pan, tilt)) => {
      pan_way: u8 = if pan < 0 { 1 } else if pan > 0 { 2 } else { 3 }
      tilt_way: u8 = if tilt > 0 { 1 } else if tilt < 0 { 2 } else { 3 }
      frame([0x01, 0x06, 0x01, speed_byte(pan), speed_byte(tilt), pan_way, tilt_way])
    }
    :run(:zoom(step)) => {
      action = if step > 0 { 0x20 + step - 1 } else if step < 0 { 0x30 - step - 1 } else { 0 }
      frame([0x01, 0x04, 0x07, u8(action)])
    }
    :ask(:head) => frame([0x09, 0x06, 0x12])
    :ask(:lens) => frame([0x09, 0x04, 0x47])
    :cancel(slot) => frame([u8(0x21 + slot)])
    :clear => frame([0x01, 0x00, 0x01])
  }
}

// The protocol has no speed 0, even for an axis that's told to stop.
fn speed_byte(step: HeadStep) -> u8 { u8(max(step.abs(), 1)) }

fn frame(body: [u8]) -> Frame {
  require body.size <= longest_request - 2

  var buffer = [terminator; longest_request]
  buffer[0] = 0x81
  buffer[1..1 + body.size].copy_from(body)
  Frame { buffer, size: body.size + 2 }
}

// Finds replies in the camera's bytes, however they're split up.
pub type Decoder {
  body: [u8; longest_reply_body] = [0; longest_reply_body],
  size: Size = 0,
  is_in_reply: Bool = false,
} where size <= longest_reply_body

pub fn Decoder.new() -> Decoder { Decoder {} }

// Returns the reply that this byte ends. A damaged reply is dropped, and so counts as a lost one.
pub fn Decoder.push(edit self, byte: u8) -> Reply? {
  claim never allocates

  if byte == reply_header {
    @size = 0
    @is_in_reply = true
  } else if @is_in_reply and byte == terminator {
    @is_in_reply = false
    return parse(@body[..@size])
  } else if @is_in_reply and @size < longest_reply_body {
    @body[@size] = byte
    @size += 1
  } else {
    @is_in_reply = false
  }

  none
}

fn parse(body: [u8]) -> Reply? {
  match body {
    [0x41] => :accepted(0)
    [0x42] => :accepted(1)
    [0x50] => :cleared
    [0x51] => :completed(0)
    [0x52] => :completed(1)
    [0x61, 0x04] => :canceled(0)
    [0x62, 0x04] => :canceled(1)
    [0x60..=0x62, 0x05] => :nothing_to_cancel
    [0x60..=0x62, _] => :refused
    [0x50, _, _, _, _] => :position(:lens(try nibbles(body[1..5])))
    [0x50, _, _, _, _, _, _, _, _] => {
      :position(:head(i16.wrap(try nibbles(body[1..5])), i16.wrap(try nibbles(body[5..9]))))
    }
    else => none
  }
}

// A 16-bit number travels as four bytes of four bits each, highest first.
fn nibbles(bytes: [u8]) -> u16? {
  spread = try bytes.be32(0)
  if (spread & 0xf0f0_f0f0) != 0 { return none }
  pairs = spread | (spread >> 4)
  u16(((pairs >> 8) & 0xff00) | (pairs & 0xff))
}
