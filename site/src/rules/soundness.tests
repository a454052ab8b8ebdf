import random
import ./day { levels }
import ./layout { Fixture, Lie, Paces, Shape, dogleg, first_light, place }
import ./level { lets_each_beam_in }
import ./model { gap_between, gap_to_fence, outline_of }

fn with_b_at(x: Paces, y: Paces, sunlit: Bool = true) -> List<Flaw> {
  var layout = dogleg()
  layout.mirrors[1] = Stand { place: place(x, y), start: 12, sunlit }
  flaws(layout)
}

expect with_b_at(103, 504) == [] and with_b_at(102, 504) == [:near_fence(:mirror(1))]
expect with_b_at(110, 410) == [] and with_b_at(110, 409) == [:sunbeams_too_near(0, 1)]
expect with_b_at(110, 380) == [:sunbeams_too_near(0, 1)]
expect with_b_at(144, 380, sunlit: false) == []
expect with_b_at(145, 380, sunlit: false) == [:too_near(:mirror(1), :mirror(0))]

test "a field that starts won, or has no sunbeam, is unsound for just that reason" {
  var layout = first_light()
  layout.mirrors[0].start = 9
  expect flaws(layout) == [:starts_won] and SoundLayout.of(layout) is none
  layout.mirrors[0].sunlit = false
  expect flaws(layout) == [:no_sunbeam] and SoundLayout.of(layout) is none
}

test "a copy of any level is sound" {
  layout = Layout.of_level(levels[each(0..9)])
  expect SoundLayout.of(layout)?.layout == layout
}

test "a gap is measured to a prop's cut corner, and to the half pace of an odd hedge" {
  var layout = first_light()

  // The tower's and the tank's boxes are 4 paces apart each way, and their outlines 31.8.
  layout.move(:prop(1), place(253, 73))
  expect flaws(layout) == []
  layout.move(:prop(1), place(255, 74))
  expect flaws(layout) == [:too_near(:prop(1), :tower)]

  layout = first_light()
  layout.props[2] = Fixture { place: place(660, 590), shape: :hedge(:across, 60) }
  expect flaws(layout) == []
  layout.props[2].shape = :hedge(:across, 61)
  expect flaws(layout) == [:near_fence(:prop(2))]
}

// The model works in floating point, so a gap of just 30 is left to the cases above.
fn expect_flawed(found: [Flaw], flaw: Flaw, gap: F64, slack: F64 = 1e-6) {
  if (gap - 30.0).abs() > slack { expect found.has(flaw) == (gap < 30.0) }
}

fn expect_gaps_as_modeled(layout: Layout) {
  (found, pieces) = (flaws(layout), layout.pieces())
  for index, piece in pieces {
    outline = outline_of(layout, piece)
    expect_flawed(found, :near_fence(piece), gap_to_fence(outline))
    for other in pieces[..index] {
      expect_flawed(found, :too_near(piece, other), gap_between(outline, outline_of(layout, other)))
    }
  }
}

test "pieces are too near just when a plain model's outlines are" (layout: Layout) {
  expect_gaps_as_modeled(layout)
}

test "that holds all the way round the tower and another prop" (mover: Fixture, still: Fixture) {
  var layout = first_light()
  layout.props = [Fixture { ..still, place: place(360, 360) }, mover]
  for step in 0..40 {
    layout.move(
      :prop(1),
      place((mover.place.x + 97 * step) % 721, (mover.place.y + 59 * step) % 721),
    )
    layout.tee = place(layout.props[1].place.y, layout.props[1].place.x)
    expect_gaps_as_modeled(layout)
  }
}

test "under any sun, two sunbeams are too near just when their lines are" (sun: Sun, from: Place) {
  var layout = dogleg()
  layout.sun = sun
  angle = (15.0 * F64(sun)).to_radians()
  for x in 0..=720 by 9 {
    layout.move(:mirror(1), place(x, from.y))
    gap = (F64(x - 320) * angle.cos() + F64(from.y - 380) * angle.sin()).abs()

    // The rules round their sines.
    expect_flawed(flaws(layout), :sunbeams_too_near(0, 1), gap, slack: 0.15)
  }
}

// Few generated layouts are sound, so this changes one at random, and keeps what leaves it sound.
pub fn scattered(seed: u64) -> Layout {
  var rng = random.new(seed), layout = first_light()
  for _ in 0..200 {
    var tried = copy layout
    spot = place(rng.below(721), rng.below(721))
    pieces = layout.pieces()
    shapes: List<Shape> = [:tank, :shed, :hedge(Lie.all[rng.below(2)], 60 + rng.below(361))]
    match rng.below(8) {
      0 => tried.sun = 6 + rng.below(13)
      1 | 2 | 3 if layout.has_room_for_mirror() => tried.mirrors.push(Stand {
        place: spot,
        start: 1 + rng.below(12),
        sunlit: rng.below(4) > 0,
      })
      4 if layout.has_room_for_prop() =>
        tried.props.push(Fixture { place: spot, shape: shapes[rng.below(3)] })
      else => tried.move(pieces[rng.below(pieces.size)], spot)
    }

    if flaws(tried).is_empty() { layout = tried }
  }

  layout
}

test "those fields come to have many mirrors and props" {
  layouts = List.filled_by(20, seed => scattered(u64(seed)))
  expect layouts.any(layout => layout.mirrors.size >= 4)
  expect layouts.any(layout => layout.props.size == 8)
}

test "a sound field lets each beam in, and takes a shot" (seed: u64) {
  layout = scattered(seed)
  expect lets_each_beam_in(layout.plant()) and layout.start().can_shoot()
}
