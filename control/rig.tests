import ../simulator { Camera, sample_speeds }

const home = View { pan: -100, tilt: 200, zoom: 3000 }

fn Rig.run(
  edit self,
  edit camera: Camera,
  time: Duration,
  speeds: Speeds? = sample_speeds,
) -> ignorable Fault? {
  var fault: Fault? = none
  for _ in 0..time / 2ms {
    received = camera.advance(2ms)
    fault = @listen(speeds, received, camera.now) else fault
    if @speak(speeds, camera.now) is some(frame) { camera.write(frame.bytes()) }
  }

  fault
}

test "the rig finds out where the camera is, and then says little" {
  var camera = Camera.new(home), rig = Rig.new(Line {})
  expect rig.resting_view(sample_speeds) is none
  expect rig.run(edit camera, 1s) is none
  expect rig.resting_view(sample_speeds) == home
  before = camera.bytes_written
  rig.run(edit camera, 10s)
  expect camera.bytes_written - before == 50
}

test "the prediction is right between late replies" {
  var camera = Camera.new(home), rig = Rig.new(Line {})
  rig.run(edit camera, 1s)
  for step in [9, 3, 12, 5, 10] {
    rig.drive([step, 0, 2])
    expect rig.resting_view(sample_speeds) is none
    rig.run(edit camera, 250ms)
    predicted = rig.predicted_view(sample_speeds, camera.now) else panic("no prediction")

    // The head trails its motor by half of the slack.
    expect (predicted.pan - 7 - camera.view().pan).abs() <= 4
  }
}

test "a silent camera and one in standby are both noticed" {
  var camera = Camera.new(home), rig = Rig.new(Line {})
  camera.reply_loss = 1.0
  expect rig.run(edit camera, 1s, speeds: none) == :no_answer
  camera.reply_loss = 0.0
  camera.is_in_standby = true
  expect rig.run(edit camera, 1s, speeds: none) == :refused
  camera.is_in_standby = false
  rig.run(edit camera, 2s, speeds: none)
  expect rig.resting_view(speeds: none) == home
}
