// Why rounding doesn't spoil the measuring of a blow.
part of ball

spec fn is_unit(axis: Vector) -> Bool {
  is_small(axis, 1.0) and (axis.dot(axis) - 1.0).abs() <= 0.0004
}

proof fn axis_is_unit(mirror: Mirror) { claim is_unit(axis_of(mirror)) }

// From the nearest point of the mirror's middle line to the ball.
spec fn gap(from_pivot: Vector, axis: Vector) -> Vector {
  from_pivot - axis * from_pivot.dot(axis).clamp(-50.0, 50.0)
}

proof fn gap_is_square(from_pivot: Vector, axis: Vector) {
  require is_small(from_pivot, 65.0), is_unit(axis)
  claim is_small(gap(from_pivot, axis), 116.0)
  claim (axis.cross(gap(from_pivot, axis)) - axis.cross(from_pivot)).abs() <= 1e-9
  claim if from_pivot.dot(axis).abs() <= 50.0 { axis.dot(gap(from_pivot, axis)).abs() <= 0.0201 }
}

proof fn length_splits(vector: Vector, axis: Vector) {
  spec split = axis.dot(vector) * axis.dot(vector) + axis.cross(vector) * axis.cross(vector)

  require is_small(vector, 3000.0), is_unit(axis)

  claim (vector.dot(vector) * axis.dot(axis) - split).abs() <= 1e-6
}

spec fn force_across(away: Vector, velocity: Vector, axis: Vector) -> F64 {
  axis.cross(away * (velocity.dot(away) / away.dot(away)))
}

proof fn force_never_pulls(away: Vector, velocity: Vector, axis: Vector) {
  require is_small(away, 15.1),
    is_small(velocity, 1001.0),
    is_unit(axis),
    axis.cross(away).abs() >= 0.99
  require is_closing(velocity, away / away.length())
  claim force_across(away, velocity, axis).abs() <= 1e7
  claim if axis.cross(away) >= 0.0 { force_across(away, velocity, axis) <= 0.01 }
  claim if axis.cross(away) <= 0.0 { force_across(away, velocity, axis) >= -0.01 }

  length_splits(away, axis)
  prove axis.cross(away) * axis.cross(away) >= 0.98
  prove away.dot(away) >= 0.9
  prove 0.9 <= away.length() <= 22.0
  prove -1e6 <= velocity.dot(away / away.length()) <= 0.0
  prove (velocity.dot(away / away.length()) * away.length() - velocity.dot(away)).abs() <= 1e-7
  prove velocity.dot(away) <= 1e-6
  share = velocity.dot(away) / away.dot(away)
  prove -40_000.0 <= share <= 1e-5
  prove (force_across(away, velocity, axis) - axis.cross(away) * share).abs() <= 1e-6
}

proof fn force_is_crossing_speed(away: Vector, velocity: Vector, axis: Vector) {
  require is_small(away, 15.1), is_small(velocity, 1001.0), is_unit(axis)
  require axis.dot(away).abs() <= 0.0201, axis.cross(away).abs() >= 9.99
  claim (force_across(away, velocity, axis) - axis.cross(velocity)).abs() <= 6.4

  length_splits(away, axis)
  prove away.dot(away) >= 99.0
  error = axis.dot(away) * away.cross(velocity) / away.dot(away)
  prove (force_across(away, velocity, axis) - axis.cross(velocity) + error).abs() <= 1e-6
}

proof fn short_is_small(vector: Vector) {
  require is_small(vector, 116.0), vector.length() < 15.0
  claim is_small(vector, 15.1)
}

proof fn force_is_true(from_pivot: Vector, velocity: Vector, axis: Vector) {
  spec away = gap(from_pivot, axis)
  spec force = force_across(away, velocity, axis).round().to_int_clamped(-30_000, 30_000)

  require is_small(from_pivot, 65.0), is_small(velocity, 1001.0), is_unit(axis)
  require away.length() < 15.0, is_closing(velocity, away / away.length())

  claim if axis.cross(from_pivot) >= 1.0 { force <= 0 }
  claim if axis.cross(from_pivot) <= -1.0 { force >= 0 }
  claim if from_pivot.dot(axis).abs() <= 50.0 and axis.cross(from_pivot).abs() >= 10.0 {
    (F64(force) - axis.cross(velocity)).abs() <= 7.0
  }

  gap_is_square(from_pivot, axis)
  short_is_small(away)
  if axis.cross(from_pivot).abs() >= 1.0 {
    force_never_pulls(away, velocity, axis)
    rounding_keeps_its_sign(force_across(away, velocity, axis))
  }

  if from_pivot.dot(axis).abs() <= 50.0 and axis.cross(from_pivot).abs() >= 10.0 {
    force_is_crossing_speed(away, velocity, axis)
    prove axis.cross(velocity).abs() <= 2003.0
    rounding_keeps_it_near(force_across(away, velocity, axis), axis.cross(velocity))
  }
}

proof fn rounding_keeps_its_sign(force: F64) {
  spec rounded = force.round().to_int_clamped(-30_000, 30_000)

  require force.abs() <= 1e7

  claim if force <= 0.01 { rounded <= 0 }
  claim if force >= -0.01 { rounded >= 0 }
}

proof fn rounding_keeps_it_near(force: F64, speed: F64) {
  require force.abs() <= 1e7, speed.abs() <= 2003.0, (force - speed).abs() <= 6.4
  claim (F64(force.round().to_int_clamped(-30_000, 30_000)) - speed).abs() <= 7.0

  prove force.abs() <= 2010.0
  prove (F64(force.round().to_int_clamped(-30_000, 30_000)) - force).abs() <= 0.501
}

proof fn blow_is_true(ball: Ball, mirror: Mirror) {
  spec axis = Vector.from_point(stride(mirror.notch))
  spec from_pivot = ball.position - Vector.from_point(mirror.pivot)
  spec away = gap(from_pivot, axis)
  spec lever = from_pivot.dot(axis).clamp(-50.0, 50.0).round().to_int_clamped(-50, 50)
  spec force = force_across(away, ball.velocity, axis).round().to_int_clamped(-30_000, 30_000)
  spec is_blow = not (away.length() >= 15.0)
    and is_small(ball.velocity, 1001.0)
    and is_closing(ball.velocity, away / away.length())

  require is_small(from_pivot, 65.0)

  claim if is_blow { is_true_blow(lever, force, ball, mirror) }

  if not is_blow { return }
  axis_is_unit(mirror)
  gap_is_square(from_pivot, axis)
  prove away.length() < 15.0
  force_is_true(from_pivot, ball.velocity, axis)
  prove (F64(lever) - from_pivot.dot(axis).clamp(-50.0, 50.0)).abs() <= 0.501
}

// How far a ball that has sunk into the glass is moved, to lie against it.
spec fn shove(away: Vector) -> Vector { away / away.length() * (15.0 - away.length()) }

proof fn shove_is_square(away: Vector, axis: Vector) {
  require is_small(away, 15.1), away.length() < 15.0, is_unit(axis)
  require axis.dot(away).abs() <= 0.0201, axis.cross(away).abs() >= 9.99
  claim is_small(shove(away), 10.0) and axis.dot(shove(away)).abs() <= 0.02

  length_splits(away, axis)
  prove away.dot(away) >= 99.0
  prove (axis.dot(shove(away)) - axis.dot(away) / away.length() * (15.0 - away.length())).abs()
    <= 1e-6
}

proof fn is_past_the_brass(from_pivot: Vector, axis: Vector) {
  spec lengthwise = axis.dot(from_pivot).abs()

  require is_small(from_pivot, 100.0), is_unit(axis)
  require lengthwise >= 24.0 or (lengthwise >= 20.0 and axis.cross(from_pivot).abs() >= 14.0)

  claim from_pivot.length() > 23.25

  length_splits(from_pivot, axis)
}

proof fn speed_limits_its_parts(velocity: Vector, axis: Vector) {
  require is_small(velocity, 1001.0), velocity.dot(velocity) <= 1001.0 * 1001.0, is_unit(axis)
  claim axis.dot(velocity).abs() <= 1002.0 and axis.cross(velocity).abs() <= 1002.0

  length_splits(velocity, axis)
}

proof fn a_tick_is_short(ball: Ball, mirror: Mirror) {
  require is_in_play(ball, mirror)
  claim (along(ball.coasted(), mirror) - along(ball, mirror)).abs() <= 4.2
  claim (across(ball.coasted(), mirror) - across(ball, mirror)).abs() <= 4.2

  axis = axis_of(mirror)
  axis_is_unit(mirror)
  speed_limits_its_parts(ball.velocity, axis)
  prove (
    along(ball.coasted(), mirror) - along(ball, mirror) - axis.dot(ball.velocity) / 240.0
  ).abs() <= 1e-6
  prove (
    across(ball.coasted(), mirror) - across(ball, mirror) - axis.cross(ball.velocity) / 240.0
  ).abs() <= 1e-6
}

proof fn shoving_adds_up(place: Vector, shoved: Vector, pivot: Vector, axis: Vector) {
  require is_small(place, 1005.0), is_small(shoved, 10.0), is_small(pivot, 1000.0), is_unit(axis)
  require is_small(place - pivot, 65.0),
    (place - pivot).dot(axis).abs() >= 25.0,
    axis.dot(shoved).abs() <= 0.02
  claim (place + shoved - pivot).length() > 23.25

  prove is_small((place + shoved - pivot) - (place - pivot), 11.0)
  prove (axis.dot(place + shoved - pivot) - (place - pivot).dot(axis) - axis.dot(shoved)).abs()
    <= 1e-6

  is_past_the_brass(place + shoved - pivot, axis)
}

proof fn starts_clear_of_the_brass(ball: Ball, mirror: Mirror) {
  require lands_on_outer_half(ball, mirror),
    is_small(ball.coasted().position - pivot_of(mirror), 65.0)
  claim (ball.position - pivot_of(mirror)).length() > 23.25
  claim across(ball.coasted(), mirror).abs() >= 10.0 and is_small(ball.coasted().position, 1005.0)

  axis_is_unit(mirror)
  a_tick_is_short(ball, mirror)
  prove along(ball, mirror).abs() <= 4001.0 and across(ball, mirror).abs() <= 4001.0
  prove across(ball.coasted(), mirror).abs() <= 131.0
  prove along(ball, mirror).abs() >= 20.5
  prove identical(axis_of(mirror).dot(ball.position - pivot_of(mirror)), along(ball, mirror))
  is_past_the_brass(ball.position - pivot_of(mirror), axis_of(mirror))
}

proof fn outer_half_is_clear(ball: Ball, mirror: Mirror) {
  spec sunk = ball.coasted().position
  spec away = gap(sunk - pivot_of(mirror), axis_of(mirror))

  require lands_on_outer_half(ball, mirror),
    is_small(sunk - pivot_of(mirror), 65.0),
    not (away.length() >= 15.0)

  claim (ball.position - pivot_of(mirror)).length() > 23.25
  claim (sunk + shove(away) - pivot_of(mirror)).length() > 23.25

  (axis, pivot) = (axis_of(mirror), pivot_of(mirror))
  axis_is_unit(mirror)
  starts_clear_of_the_brass(ball, mirror)
  gap_is_square(sunk - pivot, axis)
  short_is_small(away)
  shove_is_square(away, axis)
  shoving_adds_up(sunk, shove(away), pivot, axis)
}

proof fn slowing_is_slight(component: F64, velocity: Vector) {
  spec speed = velocity.length()
  spec slower = speed - (rolling_friction + drag * speed) * tick

  require is_small(velocity, 1001.0),
    identical(component, velocity.x) or identical(component, velocity.y)

  claim if slower > 0.0 {
    (component * (slower / speed) - component).abs() <= 4.0
  } else {
    component.abs() <= 4.0
  }

  prove 0.0 <= speed <= 1416.0
  prove component * component <= velocity.dot(velocity) + 1e-6
  prove component * component <= speed * speed + 1e-5
  if slower > 0.0 {
    prove speed >= 0.5
    prove (component / speed) * (component / speed) <= 1.001
    prove (component / speed).abs() <= 1.01
    prove 0.0 <= speed - slower <= 3.8
    prove (component * (slower / speed) - component + component / speed * (speed - slower)).abs()
      <= 1e-6
  } else {
    prove speed <= 0.6
  }
}

proof fn firm_blow_gives_clicks(blow: Blow, ball: Ball, mirror: Mirror) {
  require lands_firmly_on_outer_half(ball, mirror),
    is_small(ball.coasted().position - pivot_of(mirror), 65.0)
  claim lands_on_outer_half(ball, mirror)
  claim if blow is :on_glass(lever, force) and is_true_blow(lever, force, ball.coasted(), mirror) {
    blow.clicks() != 0
  }

  starts_clear_of_the_brass(ball, mirror)
  axis_is_unit(mirror)
  if blow is :on_glass(lever, force) and is_true_blow(lever, force, ball.coasted(), mirror) {
    prove F64(lever).abs() >= 24.4
    prove F64(force).abs() >= 290.0
    prove lever.abs() >= 25 and Int(force).abs() >= 290
  }
}
