// One attempt at a plant, from the first shot until every beam is on the tower.
import ./aim { Aim }
import ./ball { Ball, Bump }
import ./impact { is_in_play, is_true_blow, lands_firmly_on_outer_half }
import ./light { Light }
import ./mirror { Mirror, notch_after }
import ./plant { Plant }
import ./vector { Vector }

const ticks_per_click = 13

// Other files can't write these fields, so only `tick` ever turns a mirror in play.
pub type Round {
  pub readonly plant: Plant,
  pub readonly ball: Ball,
  pub readonly shots: Int = 0,
  pub readonly ticks: Int = 0,  // Since the last shot.
}

pub fn Round.new(plant: Plant, tee: Vector) -> Round {
  Round { plant, ball: Ball { position: tee } }
}

pub fn Round.is_moving(self) -> Bool {
  // The claims on a win and on a forecast's end take their meaning of "still" from here.
  claim result
    == (@ball.velocity.x != 0.0
      or @ball.velocity.y != 0.0
      or any mirror in @plant.mirrors { mirror.owed != 0 })

  @ball.is_rolling() or @plant.mirrors.any(mirror => mirror.is_turning())
}

// A beam that only sweeps across the tower doesn't win, so everything has to have stopped.
pub fn Round.is_won(self) -> Bool {
  claim result == (not @is_moving() and Light(@plant).beams.all(beam => beam.reaches_tower()))
  claim if result { @plant.mirrors.all(mirror => mirror.owed == 0) }

  not @is_moving() and Light(@plant).is_complete()
}

pub fn Round.can_shoot(self) -> Bool { not @is_moving() and not @is_won() }

// Returns false, and does nothing, if the last shot is still going or the round is won.
pub fn Round.shoot(edit self, aim: Aim) -> Bool {
  claim result == old @can_shoot()
  claim if result { @shots == old @shots + 1 } else { identical(self, old self) }
  claim identical(@plant, old @plant)
  claim if result {
    identical(@ball, Ball { position: old @ball.position, velocity: aim.velocity() })
  }

  if not @can_shoot() { return false }
  @ball.velocity = aim.velocity()
  @shots += 1
  @ticks = 0
  true
}

spec fn clicks_given(bump: Bump?, index: Int) -> Int {
  if bump is some(hit) and hit.target is :mirror(struck, blow) and struck == index {
    blow.clicks()
  } else {
    0
  }
}

// How far a mirror has turned clockwise in one tick, going by its notch alone.
spec fn clicks_made(before: Mirror, after: Mirror) -> Int {
  (after.notch - before.notch + 6).floor_mod(12) - 6
}

spec fn is_struck_off_pivot(bump: Bump?, index: Int) -> Bool {
  bump is some(hit)
    and hit.target is :mirror(struck, blow)
    and struck == index
    and not blow.is_on_pivot()
}

// The two differ at most in how their mirrors are turned.
pub spec fn has_same_layout(plant: Plant, other: Plant) -> Bool {
  plant.sun == other.sun
    and plant.sunbeams == other.sunbeams
    and plant.props == other.props
    and plant.mirrors.size == other.mirrors.size
    and every index, mirror in plant.mirrors { mirror.pivot == other.mirrors[index].pivot }
}

// Moves everything on by one tick, and says what the ball bounced off.
pub fn Round.tick(edit self) -> Bump? {
  claim @ticks == old @ticks + 1
  claim @shots == old @shots and @plant.mirrors.size == old @plant.mirrors.size
  claim has_same_layout(@plant, old @plant)

  // A mirror turns by just the clicks of the blows that it's given.
  claim every index, before in old @plant.mirrors {
    @plant.mirrors[index].final_notch()
      == notch_after(before.final_notch(), clicks_given(result, index))
  }

  // It gets there a notch at a time.
  claim every index, before in old @plant.mirrors {
    @plant.mirrors[index].notch == before.notch
      or @plant.mirrors[index].notch == notch_after(before.notch, before.owed.clamp(-1, 1))
  }

  // It never goes the long way round: each click that it's given is either made or still owed.
  claim every index, before in old @plant.mirrors {
    clicks_made(before, @plant.mirrors[index]) + @plant.mirrors[index].owed
      == before.owed + clicks_given(result, index)
  }

  // A mirror at rest stays just as it is, unless the ball strikes it away from its pivot.
  claim every index, before in old @plant.mirrors {
    if before.owed == 0 and not is_struck_off_pivot(result, index) {
      @plant.mirrors[index] == before
    }
  }

  // A ball that's seen touching a mirror's brass, before or after this tick, doesn't change where
  // that mirror will stop, even if it's still turning.
  claim every index, before in old @plant.mirrors {
    if (old @ball).touches_brass(before) or @ball.touches_brass(before) {
      @plant.mirrors[index].final_notch() == before.final_notch()
    }
  }

  // Those blows are reported as at the pivot, and no others are.
  claim if result is some(hit) and hit.target is :mirror(index, blow) {
    blow.is_on_pivot()
      == ((old @ball).touches_brass(@plant.mirrors[index])
        or @ball.touches_brass(@plant.mirrors[index]))
  }

  // Any other blow is measured truly, against the mirror as it stands.
  claim if result is some(hit) and hit.target is :mirror(index, :on_glass(lever, force)) {
    if is_in_play(old @ball, @plant.mirrors[index]) {
      is_true_blow(lever, force, (old @ball).coasted(), @plant.mirrors[index])
    }
  }

  // A ball that strikes an outer half at 300 paces a second, across the glass, always turns it.
  claim if result is some(hit) and hit.target is :mirror(index, _) {
    if lands_firmly_on_outer_half(old @ball, @plant.mirrors[index]) {
      @plant.mirrors[index].final_notch() != (old @plant.mirrors)[index].final_notch()
    }
  }

  @ticks += 1
  if @ticks % ticks_per_click == 0 {
    for edit mirror in @plant.mirrors { click_unless_in_the_way(edit mirror, @ball) }
  }

  bump = try @ball.roll(@plant)
  if bump.target is :mirror(index, blow) { @plant.mirrors[index].strike(blow) }
  bump
}

// These two leave the round as it is, so that claims can say what a shot or a tick would make of
// it.
pub fn Round.after_shot(self, aim: Aim) -> Round {
  var round = copy self
  _ = round.shoot(aim)
  round
}

pub fn Round.after_tick(self) -> (Round, Bump?) {
  var round = copy self
  bump = round.tick()
  (round, bump)
}

// A tip sweeps 13 paces in a click, which could put it behind a fast ball that's coming to meet it.
// Such a click waits for the next beat.
fn click_unless_in_the_way(edit mirror: Mirror, ball: Ball) {
  claim mirror.final_notch() == old mirror.final_notch() and mirror.pivot == old mirror.pivot

  var clicked = copy mirror
  clicked.click()
  if not ball.would_slip_through(clicked) { mirror = clicked }
}
