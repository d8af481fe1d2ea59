// Decides when a camera has stopped answering, or refuses what it's told. A silent camera is found
// in three ways, since each misses what the next one catches:
//
// 1. It leaves several clears in a row unanswered.
// 2. It answers its clears, and yet never reports a position or confirms a stop in time.
// 3. It completes no command for too long after a stop request. Stops go ahead of clears, so while
//    Stop is pressed again and again, there may be no clears to count.

import ../line/link { Link }
import ../line/visca { Reply, Request }

// One lost clear is just noise. This many in a row mean that the camera can't be heard.
const clears_before_silence = 3

// The camera gets this many clears that lead nowhere.
const max_fruitless_clears = 6

pub type Fault = no_answer | refused

// This fault is reported unless a command completes by the deadline, however many stops follow.
type Suspicion { fault: Fault, deadline: Duration }

pub type Watchdog {
  // One field for each of the three ways.
  unanswered_clears: Size = 0,
  fruitless_clears: Size = 0,
  suspicion: Suspicion? = none,

  // What has happened since the last check.
  has_missed_clear: Bool = false,
  was_refused: Bool = false,
}

pub fn Watchdog.new() -> Watchdog { Watchdog {} }

pub fn Watchdog.note_answered_clear(edit self) { @unanswered_clears = 0 }

pub fn Watchdog.note_unanswered_clear(edit self) {
  @unanswered_clears += 1
  @has_missed_clear = true
}

// Only a stop is sent during a clear. It cuts that short, which is no fault of the camera's, so
// that clear doesn't count.
pub fn Watchdog.note_request(edit self, request: Request, is_during_clear: Bool) {
  if request is :clear {
    @fruitless_clears += 1
  } else if is_during_clear and @fruitless_clears > 0 {
    @fruitless_clears -= 1
  }
}

// The camera has reported a position, and has no stop left to confirm.
pub fn Watchdog.note_progress(edit self) { @fruitless_clears = 0 }

// Takes every reply, even one that the link ignores because it has lost track. A refusal may then
// only mean that the slots are full, so it just gives a suspicion its name.
pub fn Watchdog.note_reply(edit self, reply: Reply) {
  if reply is :completed(_) { @suspicion = none }
  if reply is :refused and edit @suspicion is some(suspicion) { suspicion.fault = :refused }
}

// The link was in step when the camera refused, so that's a fault at once.
pub fn Watchdog.note_refusal(edit self) { @was_refused = true }

// Call this at every step, once the replies have been noted.
pub fn Watchdog.check(edit self, link: Link, now: Duration) -> Fault? {
  fault = @fault(now)
  @has_missed_clear = false
  @was_refused = false
  if fault is not none {
    @fruitless_clears = 0
    @suspicion = none
  } else if @suspicion is none and link.owes_requested_stop() {
    @suspicion = Suspicion { fault: :no_answer, deadline: now + link.stop_time_limit() }
  }

  fault
}

fn Watchdog.fault(self, now: Duration) -> Fault? {
  if @has_missed_clear and @unanswered_clears >= clears_before_silence { return :no_answer }
  if @suspicion is some(suspicion) and now > suspicion.deadline { return suspicion.fault }
  if @was_refused { return :refused }
  if @fruitless_clears > max_fruitless_clears { :no_answer } else { none }
}
