const slack = 15

// A motor that was found at rest at 0, and has been driven right to rest at 100.
fn after_run_up() -> Approach {
  var approach = Approach.new()
  approach.note_reading(0, 0s, true)
  approach.note_step(1, 1s)
  approach.note_step(0, 2s)
  approach.note_reading(100, 3s, true)
  approach
}

test "a motor has to be seen gaining the whole slack" {
  var approach = Approach.new()
  expect not approach.has_taken_up(slack, 100)
  approach.note_reading(100, 0s, true)
  expect not approach.has_taken_up(slack, 114) and approach.has_taken_up(slack, 115)
}

test "slack stays taken up at rest, and while the motor goes further the same way" {
  var approach = after_run_up()
  approach.note_step(0, 4s)
  approach.note_reading(100, 5s, true)
  expect approach.has_taken_up(slack, 100)
  approach.note_step(1, 6s)
  approach.note_reading(101, 7s, true)
  expect approach.has_taken_up(slack, 101)
}

test "a step the other way lets out the slack, and readings from before it acts don't count" {
  var approach = after_run_up()
  approach.note_step(1, 4s)
  approach.note_step(-1, 5s)
  approach.note_reading(200, 4.9s, false)
  approach.note_reading(230, 6s, true)
  expect not approach.has_taken_up(slack, 230) and approach.has_taken_up(slack, 245)
}

test "after a turn that the driver didn't ask for, the slack doesn't count as taken up" {
  var approach = after_run_up()
  position = each(99, 101, 700)
  approach.note_reading(position, 5s, true)
  expect not approach.has_taken_up(slack, position)
}
