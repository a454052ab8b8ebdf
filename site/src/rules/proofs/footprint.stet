// Why measuring between two middles is measuring from edge to edge.
part of footprint

// Whether a spot, in half paces, is in the box that the rim goes round.
spec fn Footprint.holds(self, x: Int, y: Int) -> Bool {
  (across, down) = (@wide - (x - @x).abs(), @tall - (y - @y).abs())
  across >= 0 and down >= 0 and across + down >= @bevel
}

// If two pieces aren't near, then no spot of one is near any spot of the other.
pub proof fn keeps_every_spot_apart(
  first: Footprint,
  second: Footprint,
  paces: Int,
  from: (Int, Int),
  to: (Int, Int),
) {
  spec across = (from.0 - to.0).abs()
  spec down = (from.1 - to.1).abs()
  spec reach = 2 * paces + first.rim + second.rim

  require paces > 0, first.holds(from.0, from.1), second.holds(to.0, to.1)

  claim first.is_near(second, paces) or across * across + down * down >= reach * reach

  out = (first.x - second.x).abs() - first.wide - second.wide
  up = (first.y - second.y).abs() - first.tall - second.tall
  bevel = first.bevel + second.bevel
  prove across >= out and down >= up and across + down >= out + up + bevel
  if out - up >= bevel {
    beyond_a_corner(max(out, 0), max(up + bevel, 0), across, down)
  } else if up - out >= bevel {
    beyond_a_corner(max(up, 0), max(out + bevel, 0), down, across)
  } else {
    slant = max(out + up + bevel, 0)
    prove slant * slant <= (across + down) * (across + down)
  }
}

proof fn beyond_a_corner(long: Int, short: Int, across: Int, down: Int) {
  require 0 <= short <= long <= across, down >= 0, across + down >= long + short
  claim across * across + down * down >= long * long + short * short
}
