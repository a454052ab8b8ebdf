// Why light can'thousandths get into a thing without meeting one of its walls.
part of plant

// Places here are in millionths of a pace from the middle of a thing.
type Pair = (Int, Int)

// A straight course, which starts at (x, y) and takes steps of (dx, dy).
spec data Course { x: Int, y: Int, dx: Int, dy: Int, steps: Int }

spec fn course_from(center: Point, from: Point, toward: Heading, thousandths: Int) -> Course {
  (x, y) = offset_from(center, from)
  Course { x, y, dx: stride(toward).x, dy: stride(toward).y, steps: thousandths }
}

spec fn offset_from(center: Point, point: Point) -> Pair {
  (1000 * (point.x - center.x), 1000 * (point.y - center.y))
}

spec fn Course.place(self, steps: Int) -> Pair { (@x + @dx * steps, @y + @dy * steps) }

// It's negative outside the side that leaves `corner` clockwise, in the direction `run`.
spec fn Course.depth(self, steps: Int, corner: Pair, run: Pair) -> Int {
  run.0 * (@place(steps).1 - corner.1) - run.1 * (@place(steps).0 - corner.0)
}

// Its sign says on which hand the course passes a corner.
spec fn Course.hand(self, corner: Pair) -> Int { @dx * (corner.1 - @y) - @dy * (corner.0 - @x) }

spec fn Course.enters(self, corner: Pair, next: Pair, run: Pair) -> Bool {
  is_in_line = @hand(corner) <= 0 <= @hand(next) or @hand(next) <= 0 <= @hand(corner)
  is_in_line and @depth(0, corner, run) < 0 <= @depth(@steps, corner, run)
}

proof fn entering_meets(
  wall: Wall,
  center: Point,
  run: Pair,
  length: Int,
  from: Point,
  toward: Heading,
  paces: Int,
  thousandths: Int,
) {
  spec course = course_from(center, from, toward, thousandths)
  spec corner = offset_from(center, wall.from)

  require 0 <= thousandths <= 1000 * paces, length > 0
  require wall.to.x - wall.from.x == run.0 * length, wall.to.y - wall.from.y == run.1 * length

  claim if course.enters(corner, offset_from(center, wall.to), run) {
    meets(from, toward, paces, wall)
  }

  (before, inside, after) = (
    course.depth(0, corner, run),
    course.depth(thousandths, corner, run),
    course.depth(1000 * paces, corner, run),
  )
  rate = run.0 * course.dy - run.1 * course.dx
  prove inside == before + rate * thousandths and after == before + rate * 1000 * paces
  prove if before < 0 <= inside { after >= 0 }
  (x, y) = (from.x + stride(toward).x * paces, from.y + stride(toward).y * paces)
  prove 1000 * side(wall, from.x, from.y) == length * before
  prove 1000 * side(wall, x, y) == length * after
  prove if before < 0 <= after { side(wall, from.x, from.y) < 0 <= side(wall, x, y) }
}

pub proof fn fence_is_sealed(from: Point, toward: Heading, paces: Int, thousandths: Int) {
  require 0 <= thousandths <= 1000 * paces
  require not is_in_fence(spot_at(from)), is_in_fence(spot_along(from, toward, thousandths))
  claim any wall in fence() { meets(from, toward, paces, wall) }
}

spec fn is_in_octagon(place: Pair, wide: Int, tall: Int, bevel: Int) -> Bool {
  (x, y) = place
  slant = wide + tall - bevel
  is_in_box(place, wide, tall) and -slant <= x + y <= slant and -slant <= x - y <= slant
}

spec fn is_in_box(place: Pair, wide: Int, tall: Int) -> Bool {
  -wide <= place.0 <= wide and -tall <= place.1 <= tall
}

proof fn octagon_is_entered(course: Course, toward: Heading, wide: Int, tall: Int, bevel: Int) {
  require 0 < bevel < wide, bevel < tall, course.steps >= 0
  require course.dx == stride(toward).x, course.dy == stride(toward).y
  require not is_in_octagon(course.place(0), wide, tall, bevel)
  require is_in_octagon(course.place(course.steps), wide, tall, bevel)
  claim course.enters((bevel - wide, -tall), (wide - bevel, -tall), (1, 0))
      or course.enters((wide - bevel, -tall), (wide, bevel - tall), (1, 1))
      or course.enters((wide, bevel - tall), (wide, tall - bevel), (0, 1))
      or course.enters((wide, tall - bevel), (wide - bevel, tall), (-1, 1))
      or course.enters((wide - bevel, tall), (bevel - wide, tall), (-1, 0))
      or course.enters((bevel - wide, tall), (-wide, tall - bevel), (-1, -1))
      or course.enters((-wide, tall - bevel), (-wide, bevel - tall), (0, -1))
      or course.enters((-wide, bevel - tall), (bevel - wide, -tall), (1, -1)) by {
    cases toward
  }
}

proof fn box_is_entered(course: Course, wide: Int, tall: Int) {
  require wide > 0, tall > 0, course.steps >= 0
  require not is_in_box(course.place(0), wide, tall)
  require is_in_box(course.place(course.steps), wide, tall)
  claim course.enters((-wide, -tall), (wide, -tall), (1, 0))
    or course.enters((wide, -tall), (wide, tall), (0, 1))
    or course.enters((wide, tall), (-wide, tall), (-1, 0))
    or course.enters((-wide, tall), (-wide, -tall), (0, -1))
}

proof fn prop_is_sealed(prop: Prop, from: Point, toward: Heading, paces: Int, thousandths: Int) {
  require 0 <= thousandths <= 1000 * paces
  require not is_in_prop(spot_at(from), prop),
    is_in_prop(spot_along(from, toward, thousandths), prop)
  claim any wall in prop_walls(prop) { meets(from, toward, paces, wall) }

  walls = prop_walls(prop)
  (top, flank, corner) =
    (1000 * (prop.width - 2 * prop.bevel), 1000 * (prop.height - 2 * prop.bevel), 1000 * prop.bevel)
  octagon_is_entered(
    course_from(prop.center, from, toward, thousandths),
    toward,
    500_000 * prop.width,
    500_000 * prop.height,
    1_000_000 * prop.bevel,
  )
  entering_meets(walls[0], prop.center, (1, 0), top, from, toward, paces, thousandths)
  entering_meets(walls[1], prop.center, (1, 1), corner, from, toward, paces, thousandths)
  entering_meets(walls[2], prop.center, (0, 1), flank, from, toward, paces, thousandths)
  entering_meets(walls[3], prop.center, (-1, 1), corner, from, toward, paces, thousandths)
  entering_meets(walls[4], prop.center, (-1, 0), top, from, toward, paces, thousandths)
  entering_meets(walls[5], prop.center, (-1, -1), corner, from, toward, paces, thousandths)
  entering_meets(walls[6], prop.center, (0, -1), flank, from, toward, paces, thousandths)
  entering_meets(walls[7], prop.center, (1, -1), corner, from, toward, paces, thousandths)
}

// The course as a mirror sees it, with x along its glass and y across. A mirror is then a box.
spec fn Course.turned(self, axis: Point) -> Course {
  Course {
    x: axis.x * @x + axis.y * @y,
    y: axis.x * @y - axis.y * @x,
    dx: axis.x * @dx + axis.y * @dy,
    dy: axis.x * @dy - axis.y * @dx,
    steps: @steps,
  }
}

spec fn turned_back(axis: Point, place: Pair) -> Pair {
  (axis.x * place.0 - axis.y * place.1, axis.y * place.0 + axis.x * place.1)
}

proof fn turning_keeps_entry(course: Course, axis: Point, corner: Pair, next: Pair, run: Pair) {
  spec scale = axis.x * axis.x + axis.y * axis.y
  spec seen = course.turned(axis)
  spec seen_corner = (scale * corner.0, scale * corner.1)
  spec seen_next = (scale * next.0, scale * next.1)

  require scale > 0

  claim if seen.enters(seen_corner, seen_next, run) {
    course.enters(turned_back(axis, corner), turned_back(axis, next), turned_back(axis, run))
  }

  prove seen.depth(0, seen_corner, run)
    == course.depth(0, turned_back(axis, corner), turned_back(axis, run))
  prove seen.depth(course.steps, seen_corner, run)
    == course.depth(course.steps, turned_back(axis, corner), turned_back(axis, run))
  prove seen.hand(seen_corner) == scale * course.hand(turned_back(axis, corner))
  prove seen.hand(seen_next) == scale * course.hand(turned_back(axis, next))
  scaling_keeps_sign(scale, course.hand(turned_back(axis, corner)))
  scaling_keeps_sign(scale, course.hand(turned_back(axis, next)))
}

proof fn scaling_keeps_sign(scale: Int, number: Int) {
  require scale > 0
  claim (scale * number < 0) == (number < 0) and (scale * number > 0) == (number > 0)
}

proof fn mirror_is_sealed(
  mirror: Mirror,
  index: Size,
  from: Point,
  toward: Heading,
  paces: Int,
  thousandths: Int,
) {
  require 0 <= thousandths <= 1000 * paces
  require not is_in_mirror(spot_at(from), mirror),
    is_in_mirror(spot_along(from, toward, thousandths), mirror)
  claim any wall in mirror_walls(mirror, index) { meets(from, toward, paces, wall) }

  walls = mirror_walls(mirror, index)
  axis = stride(mirror.notch)
  scale = axis.x * axis.x + axis.y * axis.y
  prove scale > 0 and stride(heading(mirror.notch + 6)) == Point { x: -axis.y, y: axis.x }

  course = course_from(mirror.pivot, from, toward, thousandths)
  box_is_entered(course.turned(axis), 50_000 * scale, 3000 * scale)
  turning_keeps_entry(course, axis, (50_000, -3000), (50_000, 3000), (0, 1))
  turning_keeps_entry(course, axis, (-50_000, 3000), (-50_000, -3000), (0, -1))
  turning_keeps_entry(course, axis, (-50_000, -3000), (50_000, -3000), (1, 0))
  turning_keeps_entry(course, axis, (50_000, 3000), (-50_000, 3000), (-1, 0))
  entering_meets(walls[0], mirror.pivot, (-axis.y, axis.x), 6, from, toward, paces, thousandths)
  entering_meets(walls[1], mirror.pivot, (axis.y, -axis.x), 6, from, toward, paces, thousandths)
  entering_meets(walls[2], mirror.pivot, (axis.x, axis.y), 100, from, toward, paces, thousandths)
  entering_meets(walls[3], mirror.pivot, (-axis.x, -axis.y), 100, from, toward, paces, thousandths)
}
