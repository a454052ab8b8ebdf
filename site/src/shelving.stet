// "My fields": whether the list is showing, and copying, opening and deleting a field.
import widgets/dialog
import ./fields { most_fields }
import ./news
import ./opening
import ./play
import ./rules/course { FieldId }
import ./rules/field { Field }
import ./workshop

pub var shows_list = false

pub fn set_list(is_shown: Bool) { @shows_list = is_shown }

pub fn copy_open() {
  name = fields.open?.name else play.level?.name else return
  made = fields.add(name, workshop.layout) catch error {
    return news.tell(match error {
      :too_many => "You have {most_fields} fields already. Delete one to make room for another."
      :not_stored => "This browser wouldn't save a new field."
    })
  }

  // A copy of the field that's being built looks just like it.
  if play.is_building {
    news.tell("You're now building a copy of {name}.", kind: :info)
  }

  open(made.id)
}

// It's read afresh, since the next change would save an older copy over any win made since.
pub fn open(id: FieldId) {
  field = fields.latest(id) else return news.tell("That field is no longer in this browser.")
  @shows_list = false
  workshop.begin(field)
}

// Returns once the player has answered.
pub fn ask_to_delete(field: Field) {
  detail = "Its par and its half-played round go with it. Links that you've sent will still open."
  if await dialog.confirm(
    "Delete {field.name}?",
    detail: detail,
    accept: "Delete",
    is_destructive: true,
  ) {
    fields.delete(field.id)
    if fields.open?.id == field.id { opening.open_day() }
  }
}
