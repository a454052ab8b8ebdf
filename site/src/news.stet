// What the page has to tell the player about their fields. The rest of the page only says what has
// happened, and `note` decides what news that begins or ends.
import widgets/toasts
import ./fields
import ./rules/draft { SceneryWin }
import ./rules/field { Field }

// Which kind of entry was refused.
pub type Refusal = place | length | name

// The refusal is for the latest entry.
pub data News { refusal: Refusal? = none, lost_pars: List<Int> = [], win: SceneryWin? = none }

pub var shown = News {}

// One press can take in a half-typed entry and then do something else. The player hasn't yet seen
// the news that it made, so what else it does mustn't end that.
data Unseen { refusal: Refusal? = none, lost_pars: List<Int> = [], field_name: Text = "" }

var unseen = Unseen {}

pub type Event =
  | pressed
  | entry_ended
  | entry_refused(Refusal)
  | revised(before: Field, now: Field, win: SceneryWin?, is_undo: Bool)
  | changed_in_another_tab(before: Field, now: Field)
  | began_playing
  | won

pub fn note(event: Event) {
  match event {
    :pressed => @unseen = Unseen {}
    :entry_ended => set_refusal(none)
    :entry_refused(refusal) => set_refusal(refusal)
    :began_playing => @shown.refusal = @unseen.refusal
    :changed_in_another_tab(before, now) => follow_par(before, now)
    :revised(before, now, win, is_undo) => {
      @shown.refusal = @unseen.refusal
      follow_par(before, now)
      if is_undo { @shown.win = none }

      // Like any win, it ends the news of the lost pars that the player has seen.
      if win is not none {
        @shown.win = win
        @shown.lost_pars = @unseen.lost_pars
      }
    }
    :won => {
      @shown = News { refusal: @shown.refusal }
      @unseen.lost_pars = []
    }
  }
}

fn set_refusal(refusal: Refusal?) {
  @shown.refusal = refusal
  @unseen.refusal = refusal
}

fn follow_par(before: Field, now: Field) {
  if now.par() != before.par() or before.layout.change_to(now.layout) == :more_than_scenery {
    @shown.win = none
  }

  @shown.lost_pars = now.pars_still_lost(before, @shown.lost_pars)
  @unseen.lost_pars = now.pars_still_lost(before, @unseen.lost_pars)
  @unseen.field_name = now.name
}

// Leaving a field ends its news, but a par that the same press cost is told of on arrival.
task leave_field {
  restart on fields.open?.id

  for par in @unseen.lost_pars {
    toasts.show("{@unseen.field_name}'s par of {par} is lost.", kind: :warning, duration: 20s)
  }

  @shown = News {}
  @unseen = Unseen {}
}

// Each takes the place of the one before, so that they never pile up over the controls.
pub action tell(words: Text, kind: toasts.Kind = :warning) {
  restart if running

  duration = if kind == :warning { 20s } else { 5s }
  _ = await toasts.show_with_button(words, "OK", kind: kind, duration: duration)
}
