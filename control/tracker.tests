test "a position follows the speeds that were set" {
  var tracker = Tracker.new()
  tracker.correct(500)
  tracker.set_speed(100, 1s)
  tracker.set_speed(-40, 2s)
  expect tracker.fine_position(0.5s) == 500 * fine
  expect tracker.fine_position(1.5s) == 550 * fine
  expect tracker.fine_position(3s) == 560 * fine
}

test "a late reading corrects the past, and the motion since then is kept" {
  var tracker = Tracker.new()
  tracker.set_speed(100, 0s)
  tracker.await_reading(1s)

  // There are more changes than the history holds, and they average 100.
  for i in 0..100 {
    tracker.set_speed(if i % 2 == 0 { 50 } else { 150 }, 1s + 20ms * i)
  }

  tracker.correct(90)
  expect tracker.fine_position(3s) == 290 * fine
}
