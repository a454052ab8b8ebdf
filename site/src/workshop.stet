// The field that's being built.
import widgets/dialog
import widgets/toasts
import ./commands
import ./fields { most_fields }
import ./play
import ./rules/field { Field }
import ./rules/layout { Layout }
import ./rules/light { Light }
import ./rules/soundness

// This is the open level's too, as it starts, for a copy to be made of.
pub live layout = fields.open?.layout else Layout.of_level(play.level else panic("nothing is open"))
pub live plant = @layout.plant()
pub live light = Light(@plant)
pub live flaws = soundness.flaws(@layout)

pub var shows_list = false

pub fn set_list(is_shown: Bool) { @shows_list = is_shown }

pub fn tell(news: Str) { toasts.show(news, kind: :warning, duration: 20s) }

pub fn copy_open() {
  name = fields.open?.name else play.level?.name else return
  made = fields.add(name, @layout) catch refusal {
    return tell(match refusal {
      :too_many => "You have {most_fields} fields already. Delete one to make room for another."
      :not_stored => "This browser wouldn't save a new field."
    })
  }

  open(made)
}

pub fn open(field: Field) {
  @shows_list = false
  commands.build(field)
}

// Returns once the player has answered.
pub fn ask_to_delete(field: Field) {
  detail = "Its par and its half-played round go with it. Links that you've sent will still open."
  if await dialog.confirm(
    "Delete {field.name}?",
    detail: detail,
    accept: "Delete",
    is_destructive: true,
  ) {
    fields.delete(field.id)
    if fields.open?.id == field.id { commands.open_day() }
  }
}
