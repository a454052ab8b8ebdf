// Follows what another tab has done to the open field.
import ./fields
import ./news
import ./opening
import ./play
import ./rules/field { Win }
import ./workshop

pub fn catch_up() {
  before = fields.open else return
  if fields.is_unsaved { return }
  now = fields.find(before.id) else {
    news.tell("{before.name} was deleted in another tab.")
    return opening.open_day()
  }

  news.note(:changed_in_another_tab(before, now))

  // Undo would now take back that tab's work.
  if now.layout != before.layout or now.name != before.name { workshop.forget_history() }
  if now.layout == before.layout {
    if now.best is some(shots) and shots < (before.best else shots + 1) {
      workshop.note_win(Win { shots, aims: now.makers_round() })
    }

    return fields.show(now)
  }

  if not play.is_building { news.tell("{now.name} was changed in another tab.") }
  opening.build_field(now)
}
