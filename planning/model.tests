test neighbors {
  [30, 90, 400], 0    => (0, 1)
  [30, 90, 400], 29   => (0, 1)
  [30, 90, 400], 90   => (2, 3)
  [30, 90, 400], 999  => (3, 3)
  [0, 90, 90, 60], 10 => (0, 4)
  [0, 90, 90, 60], 70 => (4, 2)
}
