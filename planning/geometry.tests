const lens = Lens.even(3200, 1800, 16.0)
const pew = Area { left: 4000, right: 5000, bottom: -500, top: 500 }

test "the picture narrows as the lens zooms in" {
  expect [0, 4096, 8192, 16384].map(zoom => lens.half_width(zoom)) == [3200, 1600, 800, 200]
  expect lens.half_width(1024) < lens.half_width(512) < lens.half_width(0)
  expect lens.half_height(8192) == 450
}

fn shows_pew(pan: Angle, tilt: Angle, zoom: Zoom) -> Bool {
  lens.shows(View { pan, tilt, zoom }, pew)
}

test shows_pew {
  799, 0, 0      => false
  800, 0, 0      => true
  800, 0, 4096   => false
  8200, 0, 0     => true
  8201, 0, 0     => false
  4500, 2300, 0  => true
  4500, 2301, 0  => false
  4500, -2300, 0 => true
  4500, -2301, 0 => false
  4500, 0, 16384 => true
}
