// The changes that have been made to a field in the workshop, and what Undo does with them.
import extra/undo
import ./course { Course }
import ./draft { Draft, SceneryWin }
import ./field { Name, Win }
import ./kept { KeptRound }
import ./layout { Layout }

// The half-played round as the player left it, and the layout that they played it on. There's no
// round if they won it or restarted.
data Sitting { layout: Layout, round: KeptRound? }

// What the player has played since a change, oldest first. `sittings` are those whose round Undo
// may still give back, and `latest` is the last of all, whether or not it's among them.
data Played { wins: List<Win> = [], sittings: List<Sitting> = [], latest: Sitting? = none }

fn Played.prepend(edit self, earlier: Played) {
  @wins = earlier.wins + @wins
  @sittings = earlier.sittings + @sittings
  if @latest is none { @latest = earlier.latest }
}

// One change: how things stood before it, whether it ended the half-played round, and what had
// been played since the change before.
data Step { before: Draft, ended_round: Bool = false, played: Played = Played {} }

// Takes this change back, and leaves in `since` what an Undo of the one before may still keep.
fn Step.take_back(self, edit draft: Draft, edit since: Played) -> SceneryWin? {
  require @before.field.id == draft.field.id
  claim if @before.field.layout != old draft.field.layout and old since == (Played {}) {
    identical(draft, @before)
  }

  (change, par_before) = (draft.field.layout.change_to(@before.field.layout), draft.field.par())
  draft.field.take_back(@before.field, since.wins)
  match change {
    // The round stays as it is.
    :name_only => none

    // The round from before comes back, and all that was played since goes with the change.
    :more_than_scenery => {
      draft.round = @before.round
      since = Played {}
      none
    }

    // A round that the scenery ended, by letting it win, comes back in place of any begun since.
    // Any other may have been played on or replaced.
    :scenery => {
      if @ended_round { since.sittings.clear() }
      draft.round = surviving_round(@before, since.sittings)
      wins = record_new_wins(edit draft, @before, since)
      SceneryWin.shortest(wins, par_before, draft.field.par())
    }
  }
}

// Starting with the round from before a change of scenery, each that the player has left since
// takes the place of the last. But a round that's good on the layout that Undo goes back to stays,
// if it was only given up because scenery had set it aside, or if the later one is spoiled there.
// The places that the scenery has been in between the sittings play no part.
fn surviving_round(before: Draft, since: [Sitting]) -> KeptRound? {
  restored = before.field.course()
  var round = before.round
  for sitting in since {
    if round is some(earlier) and not earlier.is_spoiled_on(restored) {
      was_set_aside = not earlier.stands_on(Course.of_field(before.field.id, sitting.layout))
      if was_set_aside or (sitting.round is some(later) and later.is_spoiled_on(restored)) {
        continue
      }
    }

    round = sitting.round
  }

  round
}

// An Undo of scenery is a change of scenery too, so it can let a round that was played since win.
fn record_new_wins(edit draft: Draft, before: Draft, since: Played) -> List<Win?> {
  // The field has already tried the wins since, and one may have won sooner than it was played.
  is_as_played =
    draft.field.aims == before.field.aims or since.wins.any(win => win.aims == draft.field.aims)
  sooner = if is_as_played { none } else { draft.field.makers_win.map(Win.of) }

  // The latest round's win counts even if an earlier round comes back in its place.
  latest = if since.latest?.round is some(round) and round != draft.round {
    draft.field.record_first_win(round.aims)
  } else {
    none
  }

  finished = if draft.round == before.round { none } else { draft.finish_round() }
  [sooner, latest, finished]
}

// `played` is since the last change. `round` is as that change or the last Undo left it, so any
// other is one that the player has played, in this tab or another.
pub type History { steps: undo.History<Step>, played: Played = Played {}, round: KeptRound? = none }

pub fn History.new() -> History {
  History { steps: undo.History<Step>.new(max_steps: Size.max_items()) }
}

pub fn History.can_undo(self) -> Bool { @steps.can_undo() }

pub fn History.note_win(edit self, win: Win) { @played.wins.push(win) }

// What the player can do to a field in the workshop.
pub type Revision = rename(Name) | lay_out(Layout) | undo

// Whether it would change anything. One that wouldn't is no step for Undo.
pub fn History.is_change(self, draft: Draft, revision: Revision) -> Bool {
  match revision {
    :rename(name) => name != draft.field.name
    :lay_out(layout) => layout != draft.field.layout
    :undo => @can_undo()
  }
}

pub fn History.revise(edit self, edit draft: Draft, revision: Revision) -> SceneryWin? {
  require @is_change(draft, revision)

  @note_sitting(draft)
  win = match revision {
    :rename(name) => @make_step(edit draft, it => {
      it.field.rename(name)
      none
    })
    :lay_out(layout) => @make_step(edit draft, it => it.lay_out(layout))
    :undo => @undo_step(edit draft)
  }

  @round = draft.round
  win
}

fn History.note_sitting(edit self, draft: Draft) {
  if draft.round == @round { return }
  sitting = Sitting { layout: draft.field.layout, round: draft.round }
  @played.sittings.push(sitting)
  @played.latest = sitting
}

fn History.make_step(
  edit self,
  edit draft: Draft,
  change: fn(edit Draft) -> SceneryWin?,
) -> SceneryWin? {
  before = copy draft
  win = change(edit draft)
  ended_round = draft.round != before.round
  @steps.record(Step { before, ended_round, played: replace(edit @played, Played {}) })
  win
}

fn History.undo_step(edit self, edit draft: Draft) -> SceneryWin? {
  var step = Step { before: draft }
  @steps.undo(edit step)
  win = step.take_back(edit draft, edit @played)
  @played.prepend(step.played)
  win
}
