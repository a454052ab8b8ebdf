// What the page has to tell the player about their fields.
import widgets/toasts
import ./fields
import ./rules/draft { SceneryWin }
import ./rules/field { Field }

pub var lost_pars: List<Int> = []

// Those that were lost by the latest press, which may go on to leave the field.
var just_lost: List<Int> = []
var field_name = ""

pub var gain: SceneryWin? = none

pub table Refusal | words: Str {
  place           | "A place is a whole number of paces, from 0 to 720."
  length          | "A hedge's length is a whole number of paces, from 60 to 420."
  title           | "A name has 1 to 24 characters."
}

// It's for the latest entry.
pub var refusal: Refusal? = none
var is_just_refused = false

pub fn refuse(why: Refusal) {
  @refusal = why
  @is_just_refused = true
}

pub fn forget_refusal() { @refusal = none }

// The press that goes on to something else may be the one that took the entry in.
pub fn move_on() {
  if not @is_just_refused { @refusal = none }
}

pub fn note_change(before: Field, now: Field) {
  if now.par() != before.par() or before.layout.change_to(now.layout) == :more_than_scenery {
    forget_gain()
  }

  @lost_pars = now.pars_still_lost(before, @lost_pars)
  @just_lost = now.pars_still_lost(before, @just_lost)
  @field_name = now.name
}

// Like any win, it ends the news of a lost par, but not before that's been shown.
pub fn note_gain(win: SceneryWin) {
  @gain = win
  @lost_pars = @just_lost
}

pub fn forget_gain() { @gain = none }

pub fn clear() {
  forget_gain()
  @lost_pars = []
  @just_lost = []
}

// By the time of a new press, the player has been shown what the last one did.
pub fn note_press() {
  @just_lost = []
  @is_just_refused = false
}

task leave_field {
  restart on fields.open?.id

  for par in @just_lost {
    toasts.show("{@field_name}'s par of {par} is lost.", kind: :warning, duration: 20s)
  }

  clear()
  forget_refusal()
}

// Each takes the place of the one before, so that they never pile up over the controls.
pub action tell(words: Text, kind: toasts.Kind = :warning) {
  restart if running

  duration = if kind == :warning { 20s } else { 5s }
  _ = await toasts.show_with_button(words, "OK", kind: kind, duration: duration)
}
