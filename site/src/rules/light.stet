// Traces each sunbeam from mirror to mirror, and credits those that reach the tower.
import ./compass { Heading, Point, heading, stride }
import ./mirror { Notch }
import ./plant { Plant, Wall, walls_seal_everything }
import ./ray { Leg, cast, is_true_leg, meets, meets_nothing }
import ./solid { is_in_prop, is_open, spot_along, spot_at }

// A beam that's still bouncing after this many legs has faded away.
const most_legs = 24

fn reflected(toward: Heading, notch: Notch) -> Heading {
  // It leaves at the same angle to the glass as it came in.
  claim ((result - notch) - (notch - toward)) % 24 == 0

  heading(2 * notch - toward)
}

// Light keeps its pace along the glass, and is turned back across it, to within a thousandth.
pub proof fn reflection_mirrors_the_stride(toward: Heading, notch: Notch) {
  spec glass = stride(notch)
  spec coming = stride(toward)
  spec going = stride(reflected(toward, notch))
  claim (glass.x * (going.x - coming.x) + glass.y * (going.y - coming.y)).abs() <= 1000
    and (glass.x * (going.y + coming.y) - glass.y * (going.x + coming.x)).abs() <= 1000
}

pub data Beam { legs: List<Leg> }

pub fn Beam.reaches_tower(self) -> Bool {
  @legs.last() is some(leg) and leg.lands_on == :prop(:tower)
}

spec fn bounces_into(before: Leg, after: Leg) -> Bool {
  before.lands_on is :glass(_, notch)
    and spot_at(after.from) == spot_along(before.from, before.toward, 1000 * before.paces)
    and after.toward == reflected(before.toward, notch)
}

// The beam starts where the sun comes in, goes through nothing, and only bends at a mirror's glass.
pub spec fn is_true_beam(beam: Beam, entry: Point, sun: Heading, walls: [Wall]) -> Bool {
  legs = beam.legs
  starts_at_entry = if legs.size > 0 { legs[0].from == entry and legs[0].toward == sun }
  is_unblocked = every leg in legs { is_true_leg(leg, walls) }
  is_unbroken = every i in 1..legs.size { bounces_into(legs[i - 1], legs[i]) }
  starts_at_entry and is_unblocked and is_unbroken
}

// The beam isn't given up on while it still has somewhere to go, unless it has faded.
spec fn is_followed_out(beam: Beam, entry: Point, sun: Heading, walls: [Wall]) -> Bool {
  last = beam.legs.last() else return meets_nothing(entry, sun, walls)
  :glass(_, notch) = last.lands_on else return true
  beam.legs.size == 24 or meets_nothing(last.end(), reflected(last.toward, notch), walls)
}

// No part of the leg touches the fence, a prop or a mirror.
spec fn is_in_the_open(leg: Leg, plant: Plant) -> Bool {
  every thousandths in 0..=1000 * leg.paces {
    is_open(spot_along(leg.from, leg.toward, thousandths), plant)
  }
}

proof fn true_beam_stays_in_the_open(beam: Beam, entry: Point, plant: Plant, legs: Int) {
  require is_true_beam(beam, entry, plant.sun, plant.walls()), is_open(spot_at(entry), plant)
  require 0 <= legs <= beam.legs.size
  claim every leg in beam.legs[..legs] { is_in_the_open(leg, plant) }

  if legs == 0 { return }
  true_beam_stays_in_the_open(beam, entry, plant, legs - 1)
  leg = beam.legs[legs - 1]
  if legs > 1 {
    before = beam.legs[legs - 2]
    prove is_in_the_open(before, plant) and bounces_into(before, leg)

    // So this leg starts on open ground, where that one ended.
    prove is_open(spot_along(before.from, before.toward, 1000 * before.paces), plant)
  }

  prove every thousandths in 0..=1000 * leg.paces {
    is_open(spot_along(leg.from, leg.toward, thousandths), plant)
  } by {
    walls_seal_everything(plant, leg.from, leg.toward, leg.paces, thousandths)
  }
}

// One more pace would take the leg across a line between two points of a tower.
spec fn ends_at_a_tower(leg: Leg, plant: Plant) -> Bool {
  any wall in plant.walls() {
    meets(leg.from, leg.toward, leg.paces + 1, wall) and any prop in plant.props {
      prop.kind == :tower
        and is_in_prop(spot_at(wall.from), prop)
        and is_in_prop(spot_at(wall.to), prop)
    }
  }
}

fn trace_beam(entry: Point, sun: Heading, walls: [Wall]) -> Beam {
  claim is_true_beam(result, entry, sun, walls)
  claim is_followed_out(result, entry, sun, walls)

  var legs = List<Leg>(), from = entry, toward = sun
  while legs.size < most_legs {
    // Without these two, the proof takes a long search.
    invariant is_true_beam(Beam { legs }, entry, sun, walls)
    invariant if legs.last() is some(last) {
      last.lands_on is :glass(_, notch)
        and toward == reflected(last.toward, notch)
        and spot_at(from) == spot_along(last.from, last.toward, 1000 * last.paces)
    } else {
      from == entry and toward == sun
    }

    leg = cast(from, toward, walls) else break
    legs.push(leg)
    :glass(_, notch) = leg.lands_on else break
    from = leg.end()
    toward = reflected(toward, notch)
  }

  Beam { legs }
}

// `credited` has the positions in `beams` of those that count.
pub type Light { pub readonly beams: List<Beam>, pub readonly credited: List<Int> }
  // No beam is credited twice.
  claim every later in 0..@credited.size {
    every earlier in 0..later { @credited[earlier] < @credited[later] }
  }
  // A beam is credited if it reaches the tower, and only then.
  claim every index in @credited { 0 <= index < @beams.size and @beams[index].reaches_tower() }
  claim every index, beam in @beams {
    @credited.has(index) == (beam.legs.last()?.lands_on is some(:prop(:tower)))
  }
  claim @credited.size == @beams.count(beam => beam.reaches_tower())

pub fn Light.new(plant: Plant) -> Light {
  claim result.beams.size == plant.sunbeams.size
  claim every index, beam in result.beams {
    is_true_beam(beam, plant.sunbeams[index], plant.sun, plant.walls())
      and is_followed_out(beam, plant.sunbeams[index], plant.sun, plant.walls())
  }

  // A beam that comes in on open ground passes through nothing, and only counts at a real tower.
  claim every index, beam in result.beams {
    if is_open(spot_at(plant.sunbeams[index]), plant) {
      every leg in beam.legs { is_in_the_open(leg, plant) }
    }
  } by {
    true_beam_stays_in_the_open(beam, plant.sunbeams[index], plant, beam.legs.size)
  }

  claim every index in result.credited {
    result.beams[index].legs.last() is some(leg) and ends_at_a_tower(leg, plant)
  }

  walls = plant.walls()
  beams = plant.sunbeams.map(entry => trace_beam(entry, plant.sun, walls))
  var credited = List<Int>()
  for index, beam in beams {
    if beam.reaches_tower() { credited.push(index) }
  }

  Light { beams, credited }
}

pub fn Light.is_complete(self) -> Bool {
  claim result == @beams.all(beam => beam.reaches_tower())

  @credited.size == @beams.size
}
