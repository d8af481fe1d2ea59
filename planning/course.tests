import ../simulator { sample_model, sample_speeds }
import ./easing { Pace }
import ./geometry { View }

const wide = Optics.new(sample_model.lens, sample_model.travel, 100.0)
const usual = Limits.new(sample_model.lens, sample_speeds, Pace {})

test "a course that clears a corner by one count can be eased out of at any moment" {
  samples = easing.ease(
    usual,
    [View { pan: -4000, tilt: -3000, zoom: 0 }, View { pan: 4000, tilt: 3000, zoom: 0 }],
    _ => true,
  )
  near = wide.surroundings(15, samples[149].view, samples[150].view)
  next = wide.surroundings(15, samples[150].view, samples[151].view)
  corner = Area { left: near.right + 1, right: 9000, bottom: -9000, top: next.bottom - 1 }
  course = Course.checked(wide, 15, [corner], usual, samples) else panic("refused")

  var delayed = 0
  for ms in 1500..3100 by 3 {
    eased = course.eased_out(1ms * ms)
    expect eased.plan.view_at(eased.head_start) == course.plan.view_at(1ms * ms)
    expect eased.plan.duration() <= 2s
    if eased.head_start > 0s { delayed += 1 }
  }

  expect delayed > 0
}
