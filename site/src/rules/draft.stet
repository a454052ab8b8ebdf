// A field that's being built, with its half-played round.
import ./field { Field, Win, has_any_win_by, is_win_on }
import ./game { Game }
import ./kept { KeptRound }
import ./layout { Layout }
import ./progress { Shots }

pub data Draft { field: Field, round: KeptRound? = none }

pub fn Draft.resumed(self) -> Game? { (try @round).resume(try @field.course()) }

// If the half-played round now wins, it counts and is over.
pub fn Draft.finish_round(edit self) -> Win? {
  win = try @field.record_first_win((try @round).aims)
  @round = none
  win
}

// A win that a change of scenery, or its Undo, has let a round make.
pub data SceneryWin { shots: Shots, is_new_par: Bool }

// Several rounds may win at once, and the shortest stands for them all.
pub fn SceneryWin.shortest(wins: [Win?], par_before: Int?, par_now: Int?) -> SceneryWin? {
  shots = try wins.filter_map(win => win?.shots).min()
  SceneryWin { shots, is_new_par: par_now == shots and par_before != shots }
}

// A round that scenery spoils can stay, since it only comes back if its shots end as they did.
pub fn Draft.lay_out(edit self, layout: Layout) -> SceneryWin? {
  spec is_tidying =
    layout != old @field.layout and layout.is_same_but_for_scenery(old @field.layout)

  // No scenery throws away a win that it lets the maker's shots or the half-played ones make.
  claim if is_tidying and @field.is_own() { has_any_win_by(@field, old @field.aims) }
  claim if is_tidying and @field.is_own() and old @round is some(round) {
    has_any_win_by(@field, round.aims)
  }

  // A par is never made of shots that the player didn't take.
  claim (old @field.aims).starts_with(@field.aims)
    or (old @round is some(round) and round.aims.starts_with(@field.aims))

  // The half-played round only ends by winning.
  claim if is_tidying and @round != old @round {
    @round is none and old @round is some(round) and any win: Game {
      is_win_on(win, @field.id, layout) and round.aims.starts_with(win.aims)
    }
  }

  if @field.layout.change_to(layout) == :more_than_scenery { @round = none }
  (par_before, shots_before) = (@field.par(), @field.aims.size)
  @field.lay_out(layout)
  sooner = if @field.aims.size < shots_before { @field.makers_win.map(Win.of) } else { none }
  finished = @finish_round()
  SceneryWin.shortest([sooner, finished], par_before, @field.par())
}
