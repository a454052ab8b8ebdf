// A field from a workshop, the player's own or one that was sent, with what's been won on it.
import ./aim { Aim }
import ./course { Course, FieldId }
import ./game { Game }
import ./layout { Layout }
import ./mirror { Notch }
import ./progress { Shots }
import ./replay { first_win, replay, wins_on_the_same_shot }

pub const longest_par = 20
pub const longest_name = 24

pub type Name = Text where 1 <= it.char_count() <= longest_name

// A win, as Undo keeps it. One of over 20 shots counts only as a score, and needs no `aims`.
pub data Win { shots: Shots, aims: List<Aim> }

pub fn Win.of(game: Game) -> Win { Win { shots: game.round.shots, aims: game.aims } }

// `aims` are the maker's shots, and `makers_win` is their round, as it ended. While scenery spoils
// that round it's set aside: there's no win, and the shots are kept until they can win again.
pub type Field {
  pub readonly id: FieldId,
  pub readonly name: Name,
  pub readonly layout: Layout,
  pub readonly aims: List<Aim> = [],
  pub readonly makers_win: Game? = none,
  pub readonly best: Shots? = none,
}
  // A par is always a real win, on this field as it's now laid out.
  claim if @makers_win is some(win) { is_win_on(win, @id, @layout) and win.round.shots <= 20 }
  claim if @makers_win is some(win) { win.aims == @aims }
  claim every method { @id == old @id }

pub spec fn is_win_on(game: Game, id: FieldId, layout: Layout) -> Bool {
  game.course is :field(its_id, sound)
    and its_id == id
    and sound.layout == layout
    and game.shooter == :player
    and game.round.is_won()
    and game.round.shots > 0
}

// These shots win the field on the last one, and are few enough for a par.
pub spec fn wins(aims: [Aim], id: FieldId, layout: Layout) -> Bool {
  aims.size <= 20 and any win: Game { is_win_on(win, id, layout) and win.aims == aims }
}

// A par is 20 at most, so counting no par as 21 makes it worse than any.
pub spec fn par_or_worst(field: Field) -> Int { field.par() else 21 }

pub spec fn is_as_good_as(field: Field, other: Field) -> Bool {
  par_or_worst(field) <= par_or_worst(other)
    and if other.best is some(had) { field.best is some(best) and best <= had }
}

// If these shots win the field, on the last one or sooner, its best score and par are as good.
pub spec fn has_any_win_by(field: Field, aims: [Aim]) -> Bool {
  every win: Game {
    if is_win_on(win, field.id, field.layout) and aims.starts_with(win.aims) {
      field.best is some(best)
        and best <= win.round.shots
        and (win.round.shots > 20 or par_or_worst(field) <= win.round.shots)
    }
  }
}

// Nothing has been won on it.
pub fn Field.new(id: FieldId, name: Name, layout: Layout) -> Field {
  claim result.id == id and result.name == name and result.layout == layout
  claim result.aims.is_empty() and result.makers_win is none and result.best is none

  Field { id, name, layout }
}

// These shots are taken whole as the maker's round. It's set aside unless they win on their last
// shot, and are few enough.
pub fn Field.with_round(id: FieldId, name: Name, layout: Layout, aims: [Aim]) -> Field {
  claim result.id == id and result.name == name and result.layout == layout and result.best is none
  claim result.aims == aims
  claim every win: Game {
    if win.course is :field(its_id, _)
        and is_win_on(win, its_id, layout)
        and win.aims == aims
        and aims.size <= 20 {
      result.makers_win is not none
    }
  }

  var field = Field { id, name, layout, aims }
  if not 1 <= aims.size <= longest_par { return field }
  course = field.course() else return field
  if replay(course, aims) is some(game) and game.round.is_won() { field.makers_win = game }
  field
}

// The same, for the player's own field. A best score that was the maker's round's stands or falls
// with that round.
pub fn Field.with_round_and_best(
  id: FieldId,
  name: Name,
  layout: Layout,
  aims: [Aim],
  best: Shots?,
) -> Field {
  claim result.id == id and result.name == name and result.layout == layout and result.aims == aims
  claim if wins(aims, id, layout) { result.par() == aims.size }
  claim if result.par() is some(par) {
    result.best == par
  } else if aims.is_empty() or (best else 0) > 20 {
    result.best == best
  } else {
    result.best is none
  }

  var field = Field.with_round(id, name, layout, aims)
  if field.par() is some(par) {
    field.best = par
  } else if best is some(shots) and (aims.is_empty() or shots > longest_par) {
    field.best = shots
  }

  field
}

// It's none if the field is unsound.
pub fn Field.course(self) -> Course? { Course.of_field(@id, @layout) }

pub fn Field.is_own(self) -> Bool { @id is :own(_) }

pub fn Field.par(self) -> Int? { @makers_win?.round.shots }

// Whether it has a par of this many shots or fewer.
fn Field.has_par_within(self, shots: Int) -> Bool { @par() is some(par) and par <= shots }

pub fn Field.has_round_set_aside(self) -> Bool { @makers_win is none and not @aims.is_empty() }

// The par that it had before, if it now has none or a longer one.
pub fn Field.par_lost_since(self, before: Field) -> Int? {
  claim (result is not none) == (par_or_worst(self) > par_or_worst(before))
  claim result is none or result == before.par()

  had = try before.par()
  if @has_par_within(had) { none } else { had }
}

// Of the pars that were `lost` already, and the one from before a change, those that it's now
// without, and has none better than.
pub fn Field.pars_still_lost(self, before: Field, lost: [Int]) -> List<Int> {
  claim every par in 1..=20 {
    result.has(par) == ((lost.has(par) or before.par() == par) and par_or_worst(self) > par)
  }

  var pars = lost.filter(had => not @has_par_within(had))
  if @par_lost_since(before) is some(par) and not pars.has(par) { pars.push(par) }
  pars
}

pub fn Field.chart(self) -> List<Notch>? {
  @makers_win.map(win => win.round.plant.mirrors.map(mirror => mirror.notch))
}

pub fn Field.makers_round(self) -> List<Aim> { @makers_win?.aims else [] }

// Of two wins that are as short, the first stands, so that the link stays the same.
pub fn Field.record_win(edit self, game: Game) {
  spec shots = game.round.shots
  spec is_win = is_win_on(game, old @id, old @layout)
  claim @name == old @name and @layout == old @layout
  claim if is_win { @best == min(shots, old @best else shots) } else { identical(self, old self) }
  claim if is_win and @id is :own(_) and shots <= 20 and shots < par_or_worst(old self) {
    identical(@makers_win, some(game))
  } else {
    identical(@makers_win, old @makers_win) and @aims == old @aims
  }

  :field(id, sound) = game.course else return
  if id != @id or sound.layout != @layout or not game.is_players_win() { return }
  taken = Shots.of(game.round.shots) else return
  @note_score(taken)
  if @is_own() and taken <= longest_par and not @has_par_within(taken) {
    @aims = game.aims
    @makers_win = game
  }
}

// Replays shots that the player made among other scenery. If one of them wins here, the round
// up to that shot is recorded as their win, and returned.
pub fn Field.record_first_win(edit self, aims: [Aim]) -> Win? {
  claim @name == old @name and @layout == old @layout
  claim if @is_own() { has_any_win_by(self, aims) }
  claim if result is some(first) {
    any win: Game {
      is_win_on(win, @id, @layout) and aims.starts_with(win.aims) and win.round.shots == first.shots
    }
  } else {
    identical(self, old self)
  }

  claim is_as_good_as(self, old self)

  // Only a shorter win by these very shots takes the place of the maker's round.
  claim (@aims == old @aims and @par() == old @par())
    or (aims.starts_with(@aims) and @par() == @aims.size and @aims.size < par_or_worst(old self))

  win = try first_win(try @course(), aims)
  @record_win(win)
  Win.of(win)
}

pub fn Field.note_score(edit self, shots: Shots) {
  claim identical(self, Field { ..old self, best: min(shots, old @best else shots) })

  @best = min(shots, @best else shots)
}

pub fn Field.rename(edit self, name: Name) {
  claim identical(self, Field { ..old self, name })

  @name = name
}

// Scenery stops the ball and the beams, so the maker's shots have to win again among it.
pub fn Field.lay_out(edit self, layout: Layout) {
  claim @name == old @name and @layout == layout
  claim if layout == old @layout { identical(self, old self) }
  claim if not layout.is_same_but_for_scenery(old @layout) {
    @aims.is_empty() and @makers_win is none and @best is none
  }

  // No scenery costs the par or the best score, unless the maker's shots can't win among it.
  claim if layout != old @layout and layout.is_same_but_for_scenery(old @layout) {
    (@aims == old @aims or ((old @aims).starts_with(@aims) and @par() == @aims.size))
      and (if wins(old @aims, @id, layout) {
        @aims == old @aims and @par() == @aims.size and @best == @aims.size
      })
      and if (old @aims).is_empty() { @best == old @best }
  }

  claim if layout != old @layout and layout.is_same_but_for_scenery(old @layout) and @is_own() {
    has_any_win_by(self, old @aims)
  }

  match @layout.change_to(layout) {
    :name_only => return
    :scenery => self = Field.with_round_and_best(@id, @name, layout, @aims, @best)
    :more_than_scenery => self = Field(@id, @name, layout)
  }

  // The maker's shots may now win sooner.
  if @makers_win is some(whole) {
    prove every win: Game {
      if is_win_on(win, @id, @layout) and @aims.starts_with(win.aims) { win.aims == @aims }
    } by {
      if is_win_on(win, @id, @layout) and @aims.starts_with(win.aims) {
        wins_on_the_same_shot(win, whole)
      }
    }
  } else {
    _ = @record_first_win(copy @aims)
  }
}

// Goes back to how it was before a change. Only a change of scenery keeps the wins made `since`,
// and a new name leaves all that's been won as it is.
pub fn Field.take_back(edit self, before: Field, since: [Win]) {
  require before.id == @id
  claim if before.layout == old @layout { identical(self, Field { ..old self, name: before.name }) }
  claim if not before.layout.is_same_but_for_scenery(old @layout) { identical(self, before) }

  claim @name == before.name and @layout == before.layout

  // Whatever the change was, the par and the best score are at least as good as before it.
  claim if before.layout != old @layout { is_as_good_as(self, before) }

  // A par that's no shorter than the one before is that very one, so the link stays the same.
  claim if before.layout != old @layout and before.par() is some(par) and @par() == par {
    @aims == before.aims
  }

  // No round that's been won since a change of scenery, and that wins here too, beats the par.
  claim if before.layout != old @layout
      and before.layout.is_same_but_for_scenery(old @layout)
      and @is_own() {
    every win in since {
      if win.shots <= 20 { has_any_win_by(self, win.aims) }
    }
  }

  match @layout.change_to(before.layout) {
    :name_only => @name = before.name
    :more_than_scenery => self = before
    :scenery => {
      self = before
      @keep_wins(since)
    }
  }
}

// These were won among other scenery, so each has to win again. If that leaves no par, the shortest
// is set aside.
fn Field.keep_wins(edit self, made: [Win]) {
  for win in made {
    if win.shots > longest_par { @note_score(win.shots) } else { _ = @record_first_win(win.aims) }
  }

  if @par() is none
      and made.min_by(win => win.shots) is some(shortest)
      and shortest.shots <= longest_par {
    @aims = shortest.aims
  }
}

// Whatever the change was, Undo gives back the maker's very shots, with any par that they had.
pub fn undo_restores_the_round(before: Field, layout: Layout) -> ProofOnly<Bool> {
  claim result

  var field = copy before
  field.lay_out(layout)
  field.take_back(before, [])
  proof_only(identical(field, before))
}
