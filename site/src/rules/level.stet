// A level is a plant at one hour of the day, with a place for the ball and a par.
import ./aim { Aim }
import ./compass { Heading, Point, at, heading, pace, stride }
import ./layout { Place, Stand, starting_plant }
import ./mirror { Mirror, Notch }
import ./plant { Plant, Prop, fence, fence_is_sealed, field_size }
import ./ray { cast }
import ./round { Round }
import ./solid { is_in_fence, is_in_mirror, is_in_prop, spot_at }
import ./vector { Vector }

// A mirror as a level gives it. `start` is where the motors left it, and `charted` is where the
// keeper's chart says that it belongs. One that's `sunlit` has a sunbeam aimed at its pivot.
pub data Post { x: Int, y: Int, start: Notch, charted: Notch, sunlit: Bool = true }

pub data Level {
  name: Text,
  hour: Text,
  story: Text,
  par: Int,
  sun: Heading,
  posts: List<Post>,
  props: List<Prop>,
  tee: Point,
  record: List<Aim>,  // The keeper's own best round.
}

// Its mirrors as they start.
pub fn Level.stands(self) -> List<Stand> {
  @posts.map(post => Stand {
    place: Place { x: post.x, y: post.y },
    start: post.start,
    sunlit: post.sunlit,
  })
}

pub fn Level.plant(self) -> Plant { starting_plant(@sun, @stands(), @props) }

pub fn Level.start(self) -> Round { Round(@plant(), Vector.from_point(@tee)) }

pub fn Level.beam_count(self) -> Int { @posts.count(post => post.sunlit) }

// Where the sun has to come through the fence to shine on a point. In the workshop, that point may
// be on the fence itself.
pub fn entry_toward(point: Point, sun: Heading) -> Point {
  // It's on the line through the point, and within a pace of the fence.
  claim stride(sun).x * (result.y - point.y) == stride(sun).y * (result.x - point.x)
  claim if not is_in_fence(spot_at(point)) {
    not is_in_fence(spot_at(result))
      and (min(result.x, result.y) <= 1000 or max(result.x, result.y) >= 719_000)
  }

  proof if not is_in_fence(spot_at(point)) {
    fence_is_sealed(point, heading(sun + 12), 2000, 2_000_000)
  }

  leg = cast(point, heading(sun + 12), fence()) else return point
  proof if not is_in_fence(spot_at(point)) and is_in_fence(spot_at(leg.end())) {
    fence_is_sealed(point, leg.toward, leg.paces, 1000 * leg.paces)
  }

  leg.end()
}

// The claims about light are for beams that come in on open ground, and tell beams apart by their
// place in the list. This says whether a plant gives them that, however its mirrors are turned.
pub fn lets_each_beam_in(plant: Plant) -> Bool {
  claim if result {
    every entry in plant.sunbeams { is_always_open(entry, plant) }
  }

  claim if result {
    every later in 0..plant.sunbeams.size {
      every earlier in 0..later { plant.sunbeams[earlier] != plant.sunbeams[later] }
    }
  }

  for index, entry in plant.sunbeams {
    if plant.sunbeams[..index].has(entry) or not has_room(entry, plant) { return false }
  }

  true
}

pub spec fn is_always_open(point: Point, plant: Plant) -> Bool {
  not is_in_fence(spot_at(point))
    and (every prop in plant.props { not is_in_prop(spot_at(point), prop) })
    and every mirror in plant.mirrors {
      every notch: Notch {
        not is_in_mirror(spot_at(point), Mirror(mirror.pivot, notch))
      }
    }
}

// No part of a mirror is this many paces from its pivot.
const mirror_reach = 51

fn has_room(point: Point, plant: Plant) -> Bool {
  claim if result { is_always_open(point, plant) }

  0 < point.x < field_size * pace
    and 0 < point.y < field_size * pace
    and plant.props.all(prop => is_outside(point, prop.center, prop.width, prop.height))
    and plant.mirrors.all(mirror => is_clear_of(point, mirror.pivot))
}

fn is_clear_of(point: Point, pivot: Point) -> Bool {
  claim every notch: Notch {
    if result { not is_in_mirror(spot_at(point), Mirror(pivot, notch)) }
  }

  is_outside(point, pivot, 2 * mirror_reach, 2 * mirror_reach)
}

fn is_outside(point: Point, center: Point, width: Int, height: Int) -> Bool {
  2 * (point.x - center.x).abs() > width * pace or 2 * (point.y - center.y).abs() > height * pace
}
