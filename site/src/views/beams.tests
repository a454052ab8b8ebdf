import ../rules/compass { at }
import ../rules/level { entry_toward }

test "wherever a sound field has a mirror, its sun is on its beam's line, and inside the picture" {
  sun = each(6..=18)
  for x in 103..=617 by 2 {
    for y in 103..=617 by 257 {
      expect_sun_whole(x, y, sun)
      expect_sun_whole(y, x, sun)
    }
  }
}

// The picture reaches 394 from the field's middle, with corners of radius 26. Rays reach 16.
fn expect_sun_whole(x: Int, y: Int, sun: Int) {
  lens =
    lens_place(Leg { from: entry_toward(at(x, y), sun), toward: sun, paces: 1, lands_on: :fence })
  (across, down) = ((lens.x - 360.0).abs(), (lens.y - 360.0).abs())
  expect max(across - 368.0, 0.0).hypot(max(down - 368.0, 0.0)) + 16.0 < 26.0
  expect max(across, down) > 370.5
  expect (lens - Vector { x: F64(x), y: F64(y) }).cross(Vector.from_point(stride(sun))).abs() < 0.01
}
