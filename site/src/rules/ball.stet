// The rubber ball: how it rolls, what it runs into, and how hard.
import ./compass { Point, stride }
import ./impact {
  across, along, axis_of, crossing, is_in_play, is_small, is_true_blow, lands_firmly_on_outer_half,
  lands_on_outer_half, pivot_of,
}
import ./mirror { Blow, Mirror, arm_length, half_thickness, hub_outline, hub_radius }
import ./plant { Kind, Plant, Prop, field_size }
import ./vector { Vector }

part proofs/ball

pub const radius = 12.0

// The width of the line that's drawn round the ball. Half of it lies outside the radius.
pub const ball_outline = 1.0

// Time moves in fixed ticks, so a shot goes the same way on every screen. At its fastest, the ball
// goes less than half its radius in one, and so can't jump through anything that stands still.
pub const ticks_a_second = 240
const tick = 1.0 / F64(ticks_a_second)

const rolling_friction = 130.0
const drag = 0.55
const springiness = 0.82

// The work of turning a mirror comes out of the ball's bounce.
const spring_lost_per_click = 0.11

pub type Target = fence | prop(Kind) | mirror(index: Size, blow: Blow)

pub data Bump { target: Target, place: Vector, speed: F64 }

pub data Ball { position: Vector, velocity: Vector = Vector {} }

pub fn Ball.is_rolling(self) -> Bool { @velocity != Vector {} }

// A player goes by what the page draws, so both outlines count.
pub fn Ball.touches_brass(self, mirror: Mirror) -> Bool {
  claim result == ((@position - Vector.from_point(mirror.pivot)).length() <= 23.25)

  reach = radius + ball_outline / 2.0 + F64(hub_radius) + hub_outline / 2.0
  (@position - Vector.from_point(mirror.pivot)).length() <= reach
}

// Moves the ball on by one tick, and says what it bounced off.
pub fn Ball.roll(edit self, plant: Plant) -> Bump? {
  // A blow gives a true account of where this tick took the ball, and of how fast it was going.
  claim if result is some(bump) and bump.target is :mirror(index, blow) {
    index < plant.mirrors.size
      and if blow is :on_glass(lever, force) and is_in_play(old self, plant.mirrors[index]) {
        is_true_blow(lever, force, (old self).coasted(), plant.mirrors[index])
      }
  }

  // A ball that lands on an outer half of the glass is clear of the brass.
  claim if result is some(bump) and bump.target is :mirror(index, blow) {
    if lands_on_outer_half(old self, plant.mirrors[index]) { not blow.is_on_pivot() }
  }

  claim if result is some(bump) and bump.target is :mirror(index, blow) {
    if lands_firmly_on_outer_half(old self, plant.mirrors[index]) { blow.clicks() != 0 }
  }

  before = self
  self = @coasted()

  touch = try @deepest_touch(plant)
  @position += touch.normal * touch.depth

  // A mirror that swings into the ball only shoves it aside.
  speed = -@velocity.dot(touch.normal)
  if speed <= 0.0 { return none }

  // The ball strikes somewhere within this tick, so brass that it touches at either end counts.
  var target = touch.target
  if touch.target is :mirror(index, blow) {
    mirror = plant.mirrors[index]
    proof if lands_on_outer_half(before, mirror) { outer_half_is_clear(before, mirror) }
    proof if lands_firmly_on_outer_half(before, mirror) {
      firm_blow_gives_clicks(blow, before, mirror)
    }

    if before.touches_brass(mirror) or @touches_brass(mirror) { target = :mirror(index, :on_pivot) }
  }

  clicks = if target is :mirror(_, blow) { blow.clicks().abs() } else { 0 }
  @velocity += touch.normal * (speed * (1.0 + springiness - spring_lost_per_click * F64(clicks)))
  Bump { target, place: @position - touch.normal * radius, speed }
}

// The ball a tick later, if nothing were in its way.
pub fn Ball.coasted(self) -> Ball {
  claim if is_small(@position, 1000.0) and is_small(@velocity, 1001.0) {
    is_small(result.position - (@position + @velocity / 240.0), 1e-9)
  }

  claim if is_small(@velocity, 1001.0) { is_small(result.velocity, 1001.0) }
  claim if is_small(@velocity, 1001.0) { is_small(result.velocity - @velocity, 4.0) }

  proof if is_small(@velocity, 1001.0) {
    slowing_is_slight(@velocity.x, @velocity)
    slowing_is_slight(@velocity.y, @velocity)
  }

  speed = @velocity.length()
  slower = speed - (rolling_friction + drag * speed) * tick
  Ball {
    position: @position + @velocity * tick,
    velocity: if slower > 0.0 { @velocity * (slower / speed) } else { Vector {} },
  }
}

// Whether a tick would take the ball's middle to within a pace of the mirror's middle line, or
// past it. It would then be pushed out on the wrong side.
pub fn Ball.would_slip_through(self, mirror: Mirror) -> Bool {
  touch = @mirror_touch(mirror, 0) else return false
  touch.depth - @velocity.dot(touch.normal) * tick > radius + F64(half_thickness) - 1.0
}

// `normal` points from the target to the ball, which has sunk into it by `depth`.
data Touch { target: Target, normal: Vector, depth: F64 }

fn Ball.deepest_touch(self, plant: Plant) -> Touch? {
  // The brass isn't a cushion of its own, so the ball passes over it to the glass.
  claim result?.target is not some(:mirror(_, :on_pivot))
  claim if result is some(touch) and touch.target is :mirror(index, _) {
    index < plant.mirrors.size and identical(result, @mirror_touch(plant.mirrors[index], index))
  }

  var deepest = @fence_touch()
  for prop in plant.props { deepest = deeper(deepest, @prop_touch(prop)) }
  for index, mirror in plant.mirrors { deepest = deeper(deepest, @mirror_touch(mirror, index)) }
  deepest
}

fn deeper(first: Touch?, second: Touch?) -> Touch? {
  challenger = second else return first
  if first is some(touch) and touch.depth >= challenger.depth { first } else { second }
}

fn Ball.fence_touch(self) -> Touch? {
  far = F64(field_size) - radius
  across = Vector { x: @position.x.clamp(radius, far) - @position.x }
  down = Vector { y: @position.y.clamp(radius, far) - @position.y }
  push = if across.length() > down.length() { across } else { down }
  depth = push.length()
  if depth == 0.0 { return none }
  Touch { target: :fence, normal: push / depth, depth }
}

fn Ball.prop_touch(self, prop: Prop) -> Touch? {
  if not @is_within(prop.center, F64(prop.width) / 2.0, F64(prop.height) / 2.0) { return none }

  corners = prop.corners().map(corner => Vector.from_point(corner))
  var deepest: Touch? = none
  for i, corner in corners {
    away = @position - @position.nearest_on_line(corner, corners[(i + 1) % corners.size])
    deepest = deeper(deepest, touch_at(away, radius, :prop(prop.kind)))
  }

  deepest
}

spec fn is_closing(velocity: Vector, normal: Vector) -> Bool { not (-velocity.dot(normal) <= 0.0) }

fn Ball.mirror_touch(self, mirror: Mirror, index: Size) -> Touch? {
  claim if result is some(touch)
      and is_small(@velocity, 1001.0)
      and is_closing(@velocity, touch.normal) {
    touch.target is :mirror(struck, :on_glass(lever, force))
      and struck == index
      and is_true_blow(lever, force, self, mirror)
  }

  reach = F64(arm_length + half_thickness)
  if not @is_within(mirror.pivot, reach, reach) { return none }

  axis = Vector.from_point(stride(mirror.notch))
  from_pivot = @position - Vector.from_point(mirror.pivot)
  lever = from_pivot.dot(axis).clamp(-F64(arm_length), F64(arm_length))
  away = from_pivot - axis * lever

  // Only the part of the push that's across the glass can turn it.
  push = away * (@velocity.dot(away) / away.dot(away))
  blow = Blow.on_glass(
    lever: lever.round().to_int_clamped(-arm_length, arm_length),
    force: i16(axis.cross(push).round().to_int_clamped(-30_000, 30_000)),
  )

  proof blow_is_true(self, mirror)
  touch_at(away, radius + F64(half_thickness), :mirror(index, blow))
}

// A quick test of whether the ball is near a box, which spares most of the exact ones.
fn Ball.is_within(self, center: Point, half_width: F64, half_height: F64) -> Bool {
  away = @position - Vector.from_point(center)
  away.x.abs() < half_width + radius and away.y.abs() < half_height + radius
}

// `away` runs from the target's nearest point to the middle of the ball.
fn touch_at(away: Vector, reach: F64, target: Target) -> Touch? {
  distance = away.length()
  if distance >= reach or distance == 0.0 { return none }
  Touch { target, normal: away / distance, depth: reach - distance }
}
