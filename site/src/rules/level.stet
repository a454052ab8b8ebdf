// A level is a plant at one hour of the day, with a place for the ball and a par.
import ./aim { Aim }
import ./compass { Heading, Point, at, heading }
import ./mirror { Mirror, Notch }
import ./plant { Plant, Prop, fence }
import ./ray { cast }
import ./round { Round }
import ./vector { Vector }

// A mirror as a level gives it. `start` is where the motors left it, and `charted` is where the
// keeper's chart says that it belongs. One that's `sunlit` has a sunbeam aimed at its pivot.
pub data Post { x: Int, y: Int, start: Notch, charted: Notch, sunlit: Bool = true }

pub data Level {
  name: Text,
  hour: Text,
  story: Text,
  par: Int,
  sun: Heading,
  posts: List<Post>,
  props: List<Prop>,
  tee: Point,
  record: List<Aim>,  // The keeper's own best round.
}

pub fn Level.plant(self) -> Plant {
  Plant {
    sun: @sun,
    sunbeams: @posts
      .filter(post => post.sunlit)
      .map(post => entry_toward(at(post.x, post.y), @sun)),
    mirrors: @posts.map(post => Mirror(at(post.x, post.y), post.start)),
    props: @props,
  }
}

pub fn Level.start(self) -> Round { Round(@plant(), Vector.from_point(@tee)) }

pub fn Level.beam_count(self) -> Int { @posts.count(post => post.sunlit) }

// Where the sun has to come through the fence to shine on a point.
fn entry_toward(point: Point, sun: Heading) -> Point {
  leg = cast(point, heading(sun + 12), fence()) else panic("a mirror is outside the fence")
  leg.end()
}
