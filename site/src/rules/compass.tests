expect at(10, 10).moved(0, 4) == at(10, 6)
expect at(10, 10).moved(6, 4) == at(14, 10)
expect heading(-1) == 23 and heading(25) == 1

test "a stride is one pace long, at 15° for each step of its heading" (toward: Heading) {
  angle = (15.0 * F64(toward)).to_radians()
  expect F64(stride(toward).x).is_near(1000.0 * angle.sin(), 0.5)
  expect F64(stride(toward).y).is_near(-1000.0 * angle.cos(), 0.5)
}
