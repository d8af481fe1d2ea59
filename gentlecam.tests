import ./tests/studio { at, ready_at }

// The course is all that steering keeps, and its size is also the work that a push takes.
test "after an hour of steering, the driver holds no more than after a minute" {
  set_time_limit(120s)
  var studio = ready_at(at(0, 0, 0)), largest = [0; 60]
  for edit size in largest {
    for i in 0..150 {
      way = if i % 30 < 15 { 1 } else { -1 }
      studio.driver.steer(way * 100, way * 30, way * 50)
      studio.run(400ms)
      :moving(following) = studio.driver.job else panic("the steering has ended")
      size = max(size, following.course.samples.size)
    }

    studio.footage.clear()
    studio.planned.clear()
  }

  expect largest.all(size => size <= largest[0] + 1) and largest[0] <= 90
}
