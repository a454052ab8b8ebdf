// A field that's being built, with its half-played round, and the changes that Undo takes back.
import extra/undo
import ./field { Field, Win, has_any_win_by, is_win_on }
import ./game { Game }
import ./kept { KeptRound }
import ./layout { Layout }
import ./progress { Shots }
import ./replay { first_win }

pub data Draft { field: Field, round: KeptRound? = none }

pub fn Draft.resumed(self) -> Game? { (try @round).resume(try @field.course()) }

// If the half-played round now wins, it counts and is over.
fn Draft.finish_round(edit self) -> Win? {
  win = try @field.record_first_win((try @round).aims)
  @round = none
  win
}

// A win that a change of scenery, or its Undo, has let a round make.
pub data SceneryWin { shots: Shots, is_new_par: Bool }

// Several rounds may win at once, and the shortest stands for them all.
fn SceneryWin.shortest(wins: [Win?], par_before: Int?, par_now: Int?) -> SceneryWin? {
  shots = try wins.filter_map(win => win?.shots).min()
  SceneryWin { shots, is_new_par: par_now == shots and par_before != shots }
}

// A round that scenery spoils can stay, since it only comes back if its shots end as they did.
pub fn Draft.lay_out(edit self, layout: Layout) -> SceneryWin? {
  spec is_tidying =
    layout != old @field.layout and layout.is_same_but_for_scenery(old @field.layout)

  // No scenery throws away a win that it lets the maker's shots or the half-played ones make.
  claim if is_tidying and @field.is_own() { has_any_win_by(@field, old @field.aims) }
  claim if is_tidying and @field.is_own() and old @round is some(round) {
    has_any_win_by(@field, round.aims)
  }

  // A par is never made of shots that the player didn't take.
  claim (old @field.aims).starts_with(@field.aims)
    or (old @round is some(round) and round.aims.starts_with(@field.aims))

  // The half-played round only ends by winning.
  claim if is_tidying and @round != old @round {
    @round is none and old @round is some(round) and any win: Game {
      is_win_on(win, @field.id, layout) and round.aims.starts_with(win.aims)
    }
  }

  if @field.layout.change_to(layout) == :more_than_scenery { @round = none }
  (par_before, shots_before) = (@field.par(), @field.aims.size)
  @field.lay_out(layout)
  sooner = if @field.aims.size < shots_before { @field.makers_win.map(Win.of) } else { none }
  finished = @finish_round()
  SceneryWin.shortest([sooner, finished], par_before, @field.par())
}

// The half-played round as the player left it, and the layout that they played it on. It's
// `is_displaced` once Undo has given back a round that scenery had ended before it.
data Sitting { layout: Layout, round: KeptRound?, is_displaced: Bool = false }

// What the player has played since a change, oldest first.
data Played { wins: List<Win> = [], sittings: List<Sitting> = [] }

fn Draft.stands_on(self, layout: Layout) -> Bool {
  Draft { field: Field(@field.id, @field.name, layout), round: @round }.resumed() is not none
}

fn Draft.is_spoiled(self) -> Bool {
  round = @round else return false
  course = @field.course() else return true
  round.resume(course) is none and first_win(course, round.aims) is none
}

// A later round takes this one's place, unless scenery had spoiled this one when that was played,
// or would spoil that one here.
fn Draft.outlasts(self, sitting: Sitting) -> Bool {
  if sitting.is_displaced { return true }
  if @round is none or @is_spoiled() { return false }
  not @stands_on(sitting.layout) or Draft { field: @field, round: sitting.round }.is_spoiled()
}

// Goes back to how it was before a change, with what's been played since. What scenery has done to
// the rounds meanwhile plays no part, so neither do the places that it has been in. This changes
// the scenery too, so it returns what `lay_out` does.
fn Draft.take_back(edit self, before: Draft, since: Played) -> SceneryWin? {
  require before.field.id == @field.id
  claim if before.field.layout != old @field.layout
      and since.wins.is_empty()
      and since.sittings.is_empty() {
    identical(self, before)
  }

  (change, par_before) = (@field.layout.change_to(before.field.layout), @field.par())
  @field.take_back(before.field, since.wins)
  if change == :name_only { return none }
  is_as_played = @field.aims == before.field.aims or since.wins.any(win => win.aims == @field.aims)
  sooner = if is_as_played { none } else { @field.makers_win.map(Win.of) }

  @round = before.round
  for sitting in since.sittings {
    if not @outlasts(sitting) { @round = sitting.round }
  }

  // The latest round's win counts even if an earlier round comes back in its place.
  latest = if since.sittings.last()?.round is some(round) and round != @round {
    @field.record_first_win(round.aims)
  } else {
    none
  }

  finished = if @round == before.round { none } else { @finish_round() }
  SceneryWin.shortest([sooner, latest, finished], par_before, @field.par())
}

// How things stood before a change, and what had been played since the change before that.
data Step { before: Draft, ends_round: Bool = false, played: Played = Played {} }

// `played` is since the last change. `round` is as that change or the last Undo left it, so any
// other is one that the player has played, in this tab or another.
pub type Changes { steps: undo.History<Step>, played: Played = Played {}, round: KeptRound? = none }

pub fn Changes.new() -> Changes {
  Changes { steps: undo.History<Step>.new(max_steps: Size.max_items()) }
}

pub fn Changes.can_undo(self) -> Bool { @steps.can_undo() }

pub fn Changes.note_win(edit self, win: Win) { @played.wins.push(win) }

fn Changes.note_round(edit self, draft: Draft) {
  if draft.round == @round { return }
  @played.sittings.push(Sitting { layout: draft.field.layout, round: draft.round })
}

pub fn Changes.record(edit self, before: Draft, after: Draft) {
  @note_round(before)
  ends_round = after.round != before.round
  @steps.record(Step { before, ends_round, played: replace(edit @played, Played {}) })
  @round = after.round
}

pub fn Changes.undo(edit self, edit draft: Draft) -> SceneryWin? {
  var step = Step { before: draft }
  if not @steps.undo(edit step) { return none }
  @note_round(draft)

  // What was played since a change to more than scenery goes with that change.
  if draft.field.layout.change_to(step.before.field.layout) == :more_than_scenery {
    @played = Played {}
  }

  if step.ends_round {
    for edit sitting in @played.sittings { sitting.is_displaced = true }
  }

  new_win = draft.take_back(step.before, @played)
  @played = Played {
    wins: step.played.wins + @played.wins,
    sittings: step.played.sittings + @played.sittings,
  }

  @round = draft.round
  new_win
}
