// Decides what goes down the line next, and keeps track of what's in the camera's two slots.
//
// A reply doesn't say which request it answers, so only one command is ever unacknowledged, and
// only one inquiry unanswered. If a reply is overdue or doesn't fit, the link doesn't guess. It
// forgets the slots, has the camera clear them, and sends the latest commands again. But a clear
// also wipes out a stop that the camera has yet to act on, so a requested stop is given its time
// first.

import ./visca { Command, Position, Reply, Request, Slot, Unit }

// A byte has a start bit and a stop bit.
const bits_per_byte = 10

// A short reply may have to wait behind a position reply, and together they're at most this long.
const reply_backlog_bytes = 15

pub data Line {
  baud: Int = 9600,

  // How long the camera may take to acknowledge a request, before it counts as lost.
  acknowledgment_limit: Duration = 80ms,

  // The same, for a completion or a position.
  reply_limit: Duration = 400ms,
} where baud > 0 and acknowledgment_limit > 0s and reply_limit > 0s

pub data Reading { position: Position, asked_at: Duration }
pub type Event = completed(Command) | reading(Reading) | refused | recovered

// When the link is lost, it holds the time to send a clear or to repeat a stop, and then the
// clear's deadline.
type Sync = in_step | lost(Duration) | clearing(Duration)
type Pending { command: Command, deadline: Duration }
type Inquiry { unit: Unit, asked_at: Duration, deadline: Duration }

// A newer speed makes an older one pointless, so at most one command waits for each unit.
type Queue {
  latest: Command,
  is_waiting: Bool = false,
  owes_stop: Bool = false,

  // If a requested stop has been sent and not confirmed, the camera may need until then to obey it.
  stops_by: Duration? = none,
}

pub type Link {
  line: Line,
  sync: Sync = :lost(0s),
  queues: [Queue; 2] = [Queue { latest: :turn(0, 0) }, Queue { latest: :zoom(0) }],
  last_sent: Command = :zoom(0),
  unacknowledged: Pending? = none,
  slots: [Pending?; 2] = [none, none],
  is_canceling: Bool = false,

  // Whether `stop` has been called, and no new command has been submitted since. A move's own stops
  // are ordinary commands, and don't count as requested.
  is_stop_requested: Bool = false,
  inquiry: Inquiry? = none,

  // A command whose slot completed while another command was unacknowledged. If two replies were
  // lost, that completion is really the newer command's, so it's only reported once the
  // acknowledgment comes.
  held: Command? = none,

  // When the last byte of the latest request reaches the camera. Nothing is sent before then, so a
  // stop can't get stuck behind other requests in the serial port's buffer.
  pub readonly free_at: Duration = 0s,
}
  // Only a reply can put a command in a slot.
  claim every pub method except [receive] {
    every slot: Slot {
      @occupant(slot) is none or @occupant(slot) == (old self).occupant(slot)
    }
  }

  // Only `next` can settle a stop that's owed, and only `submit` and `stop` change what's wanted.
  claim every pub method except [next] {
    every unit: Unit {
      if (old self).owes_stop(unit) { @owes_stop(unit) }
    }
  }

  claim every pub method except [submit, stop] {
    every unit: Unit { @latest(unit) == (old self).latest(unit) }
  }

fn Line.time_for(self, bytes: Size) -> Duration { 1s * bytes * bits_per_byte / @baud }

// The longest that the line takes to carry a request, and its acknowledgment back.
pub fn Line.round_trip(self) -> Duration { @time_for(visca.longest_request + reply_backlog_bytes) }

pub fn Link.new(line: Line) -> Link { Link { line } }

// The longest that a request takes to reach the camera.
pub fn Link.delivery_time(self) -> Duration { @line.time_for(visca.longest_request) }

// The longest that a command stays in force, if a hurried stop is asked for this long after it
// arrived. The stop waits for that command's acknowledgment, and for an inquiry that's on the line.
pub fn Link.longest_in_force(self, time: Duration) -> Duration {
  max(time, @line.acknowledgment_limit) + @line.round_trip() + @delivery_time()
}

// The longest that a stop takes to get a slot and to complete, with time for a second try.
pub fn Link.stop_time_limit(self) -> Duration { (@line.reply_limit + @line.round_trip()) * 2 }

// Whether a requested stop is yet to be sent, or to be sent again.
pub fn Link.owes_requested_stop(self) -> Bool {
  @is_stop_requested and @queues.any(queue => queue.owes_stop)
}

pub fn Link.is_in_step(self) -> Bool { @sync is :in_step }
pub fn Link.is_clearing(self) -> Bool { @sync is :clearing(_) }
pub fn Link.owes_stop(self, unit: Unit) -> Bool { @queues[Int(unit)].owes_stop }
pub fn Link.is_waiting(self, unit: Unit) -> Bool { @queues[Int(unit)].is_waiting }
pub fn Link.occupant(self, slot: Slot) -> Command? { @slots[slot]?.command }

pub spec fn Link.latest(self, unit: Unit) -> Command { @queues[Int(unit)].latest }

// Whether the line is busy, or the camera has yet to acknowledge a command or to free a slot.
pub spec fn Link.is_blocked(self, now: Duration) -> Bool {
  now < @free_at or (@is_in_step() and (@unacknowledged is not none or not @slots.has(none)))
}

// Whether the camera has completed every command.
pub fn Link.is_idle(self) -> Bool {
  @is_in_step()
    and @unacknowledged is none
    and @slots.all(slot => slot is none)
    and @queues.all(queue => not queue.is_waiting and not queue.owes_stop)
}

// Queues a command in place of any that's waiting for its unit. A repeat costs no bytes.
pub fn Link.submit(edit self, command: Command) {
  claim every unit: Unit { @owes_stop(unit) == (old self).owes_stop(unit) }

  claim every unit: Unit {
    @latest(unit) == if unit == command.unit() { command } else { (old self).latest(unit) }
  }

  edit queue = @queues[Int(command.unit())]
  if queue.latest == command { return }
  queue.latest = command
  queue.is_waiting = true
  @is_stop_requested = false
}

// Stops both units. The waiting commands are dropped, since they'd start the motors again.
pub fn Link.stop(edit self) {
  claim every unit: Unit {
    @owes_stop(unit) and not @is_waiting(unit) and @latest(unit) == unit.stop()
  }

  @is_stop_requested = true
  @queues = [
    Queue { latest: :turn(0, 0), owes_stop: true },
    Queue { latest: :zoom(0), owes_stop: true },
  ]
}

// Lets a stop that's waiting for the lens take the slot that's usually left for the head.
pub fn Link.hurry_lens_stop(edit self) {
  edit queue = @queues[Int(Unit.lens)]
  if queue.is_waiting and queue.latest.is_stop() {
    queue.is_waiting = false
    queue.owes_stop = true
  }
}

// Returns the request to send now. `ask` is a unit to inquire about, if the line has nothing better
// to do.
pub fn Link.next(edit self, now: Duration, ask: Unit? = none) -> Request? {
  // While a stop is owed, all that goes out is that stop, or a cancel that frees a slot for it.
  claim if (old self).owes_stop(:head) or (old self).owes_stop(:lens) {
    result is none | some(:run(:turn(0, 0)) | :run(:zoom(0)) | :cancel(_))
  }

  // It goes as soon as the line is free and the camera can take it, or can't be heard.
  claim if ((old self).owes_stop(:head) or (old self).owes_stop(:lens))
      and now >= old @free_at
      and (not (old self).is_in_step()
        or (old @unacknowledged is none and (old @slots).has(none))) {
    result is some(:run(:turn(0, 0)) | :run(:zoom(0)))
  }

  // A stop stays owed until it's sent.
  claim every unit: Unit {
    if (old self).owes_stop(unit) { @owes_stop(unit) or result == :run(unit.stop()) }
  }

  // Only one command awaits its acknowledgment at a time, and it's the one that was sent.
  claim if @is_in_step() and result is some(:run(command)) {
    old @unacknowledged is none and @unacknowledged?.command == command
  } else {
    @unacknowledged == old @unacknowledged
  }

  // No command goes out but a stop or the latest one.
  claim if result is some(:run(command)) {
    command.is_stop() or command == @latest(:head) or command == @latest(:lens)
  }

  // Sending never changes which command a slot holds.
  claim @slots == old @slots

  if now < @free_at { return none }
  request = try @choose(now, ask)
  @free_at = now + @line.time_for(visca.encode(request).size)
  match request {
    :run(command) => @note_sent(command)
    :ask(unit) => {
      @inquiry = Inquiry { unit, asked_at: @free_at, deadline: @deadline(@line.reply_limit) }
    }
    :cancel(_) => @is_canceling = true
    :clear => @sync = :clearing(@deadline(@line.acknowledgment_limit))
  }

  request
}

fn Link.choose(self, now: Duration, ask: Unit?) -> Request? {
  // The head stops first, but repeated stop requests mustn't keep the lens from its turn.
  if @owes_stop(:lens) and @last_sent == :turn(0, 0) { return @way_to_stop(:lens) }
  if @owes_stop(:head) { return @way_to_stop(:head) }
  if @owes_stop(:lens) { return @way_to_stop(:lens) }
  match @sync {
    :lost(clear_at) => return if now < clear_at or @may_yet_obey_stop(now) { none } else { :clear }
    :clearing(_) => return none
    :in_step => {}
  }

  if @unacknowledged is none and @has_free_slot() and @unit_to_serve() is some(unit) {
    return :run(@queues[Int(unit)].latest)
  }

  if @inquiry is none { :ask(try ask) } else { none }
}

// Whether the camera may still be about to obey a requested stop that was sent. A move has no time
// to wait for its own stops, which are sent again after a clear like its other commands.
fn Link.may_yet_obey_stop(self, now: Duration) -> Bool {
  @is_stop_requested and @queues.any(queue => queue.may_yet_obey_stop(now))
}

fn Queue.may_yet_obey_stop(self, now: Duration) -> Bool { @stops_by is some(time) and now < time }

fn Link.way_to_stop(self, unit: Unit) -> Request? {
  // A camera that we can't hear may still hear us, so a stop doesn't wait for the link to recover.
  if not @is_in_step() { return :run(unit.stop()) }
  if @unacknowledged is not none { return none }
  if @has_free_slot() { return :run(unit.stop()) }
  if @is_canceling { return none }
  if @holds_motion(0) { :cancel(0) } else if @holds_motion(1) { :cancel(1) } else { none }
}

fn Link.has_free_slot(self) -> Bool { @slots[0] is none or @slots[1] is none }

fn Link.holds_motion(self, slot: Slot) -> Bool {
  @occupant(slot) is some(command) and not command.is_stop()
}

// The units take turns, so that a busy head can't starve the lens.
fn Link.unit_to_serve(self) -> Unit? {
  last = @last_sent.unit()
  other: Unit = if last == :head { :lens } else { :head }
  if @may_serve(other) { other } else if @may_serve(last) { last } else { none }
}

// A zoom is slow to complete and a late turn is easy to see, so the lens leaves a slot for the
// head.
fn Link.may_serve(self, unit: Unit) -> Bool {
  has_zoom = @occupant(0) is some(:zoom(_)) or @occupant(1) is some(:zoom(_))
  @is_waiting(unit) and not (unit == :lens and has_zoom)
}

fn Link.note_sent(edit self, command: Command) {
  @last_sent = command
  stops_by = @deadline(@line.reply_limit)
  edit queue = @queues[Int(command.unit())]
  if queue.owes_stop { queue.owes_stop = false } else { queue.is_waiting = false }
  if @is_stop_requested { queue.stops_by = queue.stops_by else stops_by }
  deadline = @deadline(@line.acknowledgment_limit)
  if @is_in_step() {
    @unacknowledged = Pending { command, deadline }
  } else {
    @sync = :lost(deadline)
  }
}

fn Link.deadline(self, limit: Duration) -> Duration {
  @free_at + limit + @line.time_for(reply_backlog_bytes)
}

spec fn Link.completes(self, reply: Reply, command: Command) -> Bool {
  reply is :completed(slot) and @occupant(slot) == command
}

pub fn Link.receive(edit self, reply: Reply, now: Duration) -> Event? {
  // A command is reported as completed only by a completion for its own slot, now or when it was
  // held.
  claim if result is some(:completed(command)) {
    (old self).completes(reply, command)
      or (reply is :accepted(_) and old @held == command and @held is none)
  }

  claim if @held is some(command) { (old self).completes(reply, command) or old @held == command }

  // Such a completion frees the slot, and is always reported or held.
  claim if (old self).is_in_step()
      and reply is :completed(slot)
      and (old self).occupant(slot) is some(command) {
    @occupant(slot) is none
      and if old @unacknowledged is none {
        result == :completed(command)
      } else {
        result is none and @held == command
      }
  }

  // A slot gets a new command only when the camera names that slot in its acknowledgment.
  claim every slot: Slot {
    @occupant(slot) is none
      or @occupant(slot) == (old self).occupant(slot)
      or (reply == :accepted(slot) and @occupant(slot) == (old @unacknowledged)?.command)
  }

  claim every unit: Unit {
    if (old self).owes_stop(unit) { @owes_stop(unit) }
  }

  if not @is_in_step() {
    if not (reply is :cleared and @is_clearing()) { return none }
    @recover()
    return :recovered
  }

  match reply {
    :accepted(slot) if @slots[slot] is none and @unacknowledged is some(sent) => {
      @slots[slot] = Pending { command: sent.command, deadline: now + @line.reply_limit }
      @unacknowledged = none
      if @held.take() is some(command) { return :completed(command) }
    }
    :completed(slot) if @occupant(slot) is some(command) => {
      @vacate(slot)
      if command.is_stop() { @queues[Int(command.unit())].stops_by = none }
      if @unacknowledged is none { return :completed(command) }
      @held = command
    }
    :canceled(slot) if @holds_motion(slot) => @vacate(slot)
    // The command completed while our cancel was on its way.
    :nothing_to_cancel => {}
    :position(position) if @inquiry is some(inquiry) and inquiry.unit == position.unit() => {
      @inquiry = none
      return :reading(Reading { position, asked_at: inquiry.asked_at })
    }
    :refused => {
      // A camera in standby refuses everything, so pause before trying again.
      @lose_track(now + @line.acknowledgment_limit)
      return :refused
    }
    else => @lose_track(now)
  }

  none
}

// Gives up on overdue replies. Returns true if one of them is the answer to a clear.
pub fn Link.expire(edit self, now: Duration) -> Bool {
  claim every unit: Unit {
    if (old self).owes_stop(unit) { @owes_stop(unit) }
  }

  if @sync is :clearing(deadline) and now > deadline {
    @lose_track(now)
    return true
  }

  if is_overdue(@unacknowledged, now)
      or @slots.any(slot => is_overdue(slot, now))
      or (@inquiry is some(inquiry) and now > inquiry.deadline) {
    @lose_track(now)
  }

  // The clear has to wait, but the stop may have been lost, so it's repeated in the meantime.
  if @sync is :lost(clear_at) and now >= clear_at and @may_yet_obey_stop(now) {
    for edit queue in @queues {
      if queue.may_yet_obey_stop(now) { queue.owes_stop = true }
    }
  }

  false
}

fn is_overdue(pending: Pending?, now: Duration) -> Bool {
  pending is some(sent) and now > sent.deadline
}

fn Link.vacate(edit self, slot: Slot) {
  @slots[slot] = none
  @is_canceling = false
}

fn Link.lose_track(edit self, clear_at: Duration) {
  @sync = :lost(clear_at)
  @unacknowledged = none
  @slots = [none, none]
  @is_canceling = false
  @inquiry = none
  @held = none
}

fn Link.recover(edit self) {
  @sync = :in_step
  for edit queue in @queues {
    if queue.latest.is_stop() { queue.owes_stop = true }
    queue.is_waiting = not queue.latest.is_stop()
    queue.stops_by = none
  }
}
