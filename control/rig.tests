import ../simulator { Camera, sample_speeds }

const home = View { pan: -100, tilt: 200, zoom: 3000 }

fn Rig.run(edit self, edit camera: Camera, time: Duration) -> ignorable Fault? {
  var fault: Fault? = none
  for _ in 0..time / 2ms {
    received = camera.advance(2ms)
    fault = @listen(received, camera.now) else fault
    if @speak(camera.now) is some(frame) { camera.write(frame.bytes()) }
  }

  fault
}

test "the rig finds out where the camera is, and then says little" {
  var camera = Camera.new(home), rig = Rig.new(Line {}, sample_speeds)
  expect rig.resting_view() is none
  expect rig.run(edit camera, 1s) is none
  expect rig.resting_view() == home
  before = camera.bytes_written
  rig.run(edit camera, 10s)
  expect camera.bytes_written - before == 50
}

test "the prediction is right between late replies" {
  var camera = Camera.new(home), rig = Rig.new(Line {}, sample_speeds)
  rig.run(edit camera, 1s)
  for step in [9, 3, 12, 5, 10] {
    rig.drive([step, 0, 2])
    expect rig.resting_view() is none
    rig.run(edit camera, 250ms)
    predicted = rig.predicted_view(camera.now) else panic("no prediction")

    // The head trails its motor by half of the slack.
    expect (predicted.pan - 7 - camera.view().pan).abs() <= 4
  }
}

test "a silent camera and one in standby are both noticed" {
  var camera = Camera.new(home), rig = Rig.new(Line {}, none)
  camera.reply_loss = 1.0
  expect rig.run(edit camera, 1s) == :no_answer
  camera.reply_loss = 0.0
  camera.is_in_standby = true
  expect rig.run(edit camera, 1s) == :refused
  camera.is_in_standby = false
  rig.run(edit camera, 2s)
  expect rig.resting_view() == home
}
