import ./simulator { sample_model }
import ./tests/studio { Studio, at, ready_at }

// The course is all that steering keeps, and its size is also the work that a push takes.
test "after an hour of steering, the driver holds no more than after a minute" {
  set_time_limit(120s)
  var studio = ready_at(at(0, 0, 0)), largest = [0; 60]
  for edit size in largest {
    for i in 0..150 {
      way = if i % 30 < 15 { 1 } else { -1 }
      studio.driver.steer(way * 100, way * 30, way * 50)
      studio.run(400ms)
      :moving(following) = studio.driver.job else panic("the steering has ended")
      size = max(size, following.course.samples.size)
    }

    studio.footage.clear()
    studio.planned.clear()
  }

  expect largest.all(size => size <= largest[0] + 1) and largest[0] <= 90
}

fn has_taken_up_slack(studio: Studio) -> Bool {
  rest = studio.driver.resting_view() else panic("it isn't at rest")
  studio.driver.rig.has_taken_up(sample_model.slack, rest)
}

test "the rig knows when a move has left the slack as a recall does" {
  var studio = ready_at(at(0, 0, 4000))
  expect not has_taken_up_slack(studio)
  (pan, tilt) = (each(-500, 0, 8, 500), each(-500, 0, 8, 500))
  studio.driver.move_to(at(pan, tilt, 4000))
  studio.finish()
  expect has_taken_up_slack(studio) == (pan == 500 and tilt == 500)

  studio.driver.save("font", at(-300, -300, 4000))
  studio.driver.recall("font")
  studio.finish()
  expect has_taken_up_slack(studio)
}
