import ../simulator { sample_model, sample_speeds }

test renewed_steps {
  [100, 200, 400], [95, 215]      => [95, 215, 400]
  [100, 200, 400], [100, 170]     => [100, 170]
  [100, 200, 400], [125]          => [125]
  [100, 200], [100, 200, 400]     => [100, 200, 400]
  [100, 200, 400], [50, 100, 200] => [50, 100, 200]
  // Rounding is a large part of a coarse camera's slow steps.
  [0, 16, 45, 110], [0, 19]       => [0, 19, 45, 110]
}

test "no earlier speed is kept for a step that the camera doesn't have" {
  measured = Speeds { ..sample_speeds, pan: [35, 80], lag: 40ms, lens_completion: 300ms }
  found = renewed(Model { ..sample_model, pan_steps: 3 }, sample_speeds, measured)
  expect found == Speeds { ..measured, pan: [35, 80, 110] }
}
