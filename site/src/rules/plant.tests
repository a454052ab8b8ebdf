test "a hedge of an odd length is just that long, and is centered on its place" {
  across = hedge(300, 200, 61, 26).corners().map(corner => corner.x)
  down = hedge(300, 200, 26, 419).corners().map(corner => corner.y)
  expect across.min() == 269_500 and across.max() == 330_500
  expect down.min() == -9_500 and down.max() == 409_500
}
