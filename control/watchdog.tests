import ../line/link { Line }

const quiet_link = Link.new(Line {})

test "the third unanswered clear in a row is a fault, and so is each one after it" {
  var watchdog = Watchdog.new()
  for attempt in 1..=4 {
    watchdog.note_unanswered_clear()
    expect (watchdog.check(quiet_link, 0s) == :no_answer) == (attempt >= 3)
    expect watchdog.check(quiet_link, 0s) is none
  }

  watchdog.note_answered_clear()
  watchdog.note_unanswered_clear()
  expect watchdog.check(quiet_link, 0s) is none
}

type Interruption = nothing | progress | stop

test "the seventh clear is a fault, unless the camera got somewhere or a stop cut one short" {
  var watchdog = Watchdog.new()
  for _ in 0..6 { watchdog.note_request(:clear, is_during_clear: false) }
  expect watchdog.check(quiet_link, 0s) is none

  interruption = each(Interruption.all)
  match interruption {
    :nothing => {}
    :progress => watchdog.note_progress()
    :stop => watchdog.note_request(:run(:zoom(0)), is_during_clear: true)
  }

  watchdog.note_request(:clear, is_during_clear: false)
  expect (watchdog.check(quiet_link, 0s) == :no_answer) == (interruption == :nothing)
}

// The fault by this time, if Stop was pressed at first and this reply has come since.
fn fault_after_stop(reply: Reply, time: Duration) -> Fault? {
  var watchdog = Watchdog.new(), stopped = Link.new(Line {})
  stopped.stop()
  expect watchdog.check(stopped, 0s) is none
  watchdog.note_reply(reply)
  watchdog.check(stopped, time)
}

test fault_after_stop {
  :accepted(0), 850ms  => none
  :accepted(0), 851ms  => :no_answer
  :refused, 850ms      => none
  :refused, 851ms      => :refused
  :completed(0), 851ms => none
}
