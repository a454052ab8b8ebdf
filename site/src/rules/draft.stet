// A field that's being built, with its half-played round, and the changes that Undo takes back.
import extra/undo
import ./field { Field, Win, has_any_win_by }
import ./game { Game }
import ./kept { KeptRound }
import ./layout { Layout }

pub data Draft { field: Field, round: KeptRound? = none }

pub fn Draft.resumed(self) -> Game? { (try @round).resume(try @field.course()) }

// A round that scenery spoils can stay, since it only comes back if its shots end as they did.
pub fn Draft.lay_out(edit self, layout: Layout) {
  spec is_tidying =
    layout != old @field.layout and layout.is_same_but_for_scenery(old @field.layout)

  // No scenery throws away a win that it lets the maker's shots or the half-played ones make.
  claim if is_tidying and @field.is_own() { has_any_win_by(@field, old @field.aims) }
  claim if is_tidying and @field.is_own() and old @round is some(round) {
    has_any_win_by(@field, round.aims)
  }

  if not layout.is_same_but_for_scenery(@field.layout) { @round = none }
  @field.lay_out(layout)
}

// The half-played round as the player left it, and the layout that they played it on.
data Sitting { layout: Layout, round: KeptRound? }

// What the player has played since a change, oldest first.
data Played { wins: List<Win> = [], sittings: List<Sitting> = [] }

fn Draft.stands_on(self, layout: Layout) -> Bool {
  Draft { field: Field(@field.id, @field.name, layout), round: @round }.resumed() is not none
}

// A later round takes this one's place, unless scenery had spoiled this one when that was played,
// or would spoil that one here.
fn Draft.outlasts(self, sitting: Sitting) -> Bool {
  if @resumed() is none { return false }
  later = Draft { field: @field, round: sitting.round }
  not @stands_on(sitting.layout) or (later.round is not none and later.resumed() is none)
}

// Goes back to how it was before a change, with what's been played since. What scenery has done to
// the rounds meanwhile plays no part, so neither do the places that it has been in.
fn Draft.take_back(edit self, before: Draft, since: Played) {
  require before.field.id == @field.id

  is_new_name = before.field.layout == @field.layout
  @field.take_back(before.field, since.wins)
  if is_new_name { return }
  @round = before.round
  for sitting in since.sittings {
    if not @outlasts(sitting) { @round = sitting.round }
  }
}

// How things stood before a change, and what had been played since the change before that.
data Step { before: Draft, played: Played = Played {} }

// `played` is since the last change. `round` is as that change or the last Undo left it, so any
// other is one that the player has played, in this tab or another.
pub type Changes { steps: undo.History<Step>, played: Played = Played {}, round: KeptRound? = none }

pub fn Changes.new() -> Changes {
  Changes { steps: undo.History<Step>.new(max_steps: Size.max_items()) }
}

pub fn Changes.can_undo(self) -> Bool { @steps.can_undo() }

pub fn Changes.note_win(edit self, win: Win) { @played.wins.push(win) }

fn Changes.note_round(edit self, draft: Draft) {
  if draft.round == @round { return }
  @played.sittings.push(Sitting { layout: draft.field.layout, round: draft.round })
}

pub fn Changes.record(edit self, before: Draft, after: Draft) {
  @note_round(before)
  @steps.record(Step { before, played: replace(edit @played, Played {}) })
  @round = after.round
}

pub fn Changes.undo(edit self, edit draft: Draft) {
  var step = Step { before: draft }
  if not @steps.undo(edit step) { return }
  @note_round(draft)

  // What was played since a change to more than scenery goes with that change.
  if not step.before.field.layout.is_same_but_for_scenery(draft.field.layout) {
    @played = Played {}
  }

  draft.take_back(step.before, @played)
  @played = Played {
    wins: step.played.wins + @played.wins,
    sittings: step.played.sittings + @played.sittings,
  }

  @round = draft.round
}
