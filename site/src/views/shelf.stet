// The way into the workshop, and the list of the player's own fields.
import icons { Icon }
import widgets/dialog
import ../fields { most_fields }
import ../opening
import ../play
import ../rules/field { Field }
import ../sending
import ../shelving

pub view FieldActions(field: Field) {
  if fields.is_unsaved {
    <p class="unsaved-field" role="alert">
      "This field couldn't be saved, so its latest changes and wins will be lost when you leave it."
    </p>
  }
  <div class="actions" class.building={play.is_building}>
    if field.is_own() and not play.is_building {
      <button on.click={opening.build_field(field)}>
        <Icon name={icons.pencil}/>"Back to building"
      </button>
    }
    if field.par() is not none {
      <button on.click={sending.copy_link()}><Icon name={icons.link}/>"Copy link"</button>
    }
  </div>
  if sending.shown is some(shown) {
    <div id="link" class="sent">
      <p role="status">
        if shown.is_copied {
          "The link is copied."
        } else {
          "This browser wouldn't copy the link. Here it is."
        }
      </p>
      <p class="address" tabindex="0">{shown.address}</p>
    </div>
  }
}

pub view WorkshopDoor() {
  <div class="door">
    <button class="ghost" on.click={shelving.copy_open()}>
      <Icon name={icons.hammer}/>"Copy to the workshop"
    </button>
    <button class="ghost" on.click={shelving.set_list(true)}>
      <Icon name={icons.list}/>"My fields"
    </button>
  </div>
}

fn standing(field: Field) -> Text {
  if field.par() is some(par) { return "Par {par}" }
  if field.course() is none { "Can't be played" } else { "No par yet" }
}

pub view Shelf() {
  var own = fields.all_own()
  live other_tabs = fields.watch(on.outside_change: @own = fields.all_own())

  // A shot goes on rolling behind the list, and may win.
  task follow_open_field {
    restart on fields.open

    open = fields.open else return
    if @own.find_where(field => field.id == open.id) is some(row) { @own[row] = open }
  }

  <dialog.Dialog
    class="shelf dark"
    aria-labelledby="shelf-title"
    on.close={shelving.set_list(false)}
  >
    <h2 id="shelf-title" tabindex="-1" autofocus>
      "My fields"<small>"{@own.size} of {most_fields}"</small>
    </h2>
    if @own.is_empty() {
      <p>"You have none yet. Copy a level to the workshop to begin one."</p>
    }
    <ul tabindex="-1">
      for field in @own key field.id.text() {
        <li>
          <button
            class="plain open"
            aria-label="Open {field.name}"
            on.click={shelving.open(field.id)}
          >
            <span class="name">{field.name}</span><small class="standing">{standing(field)}</small>
          </button>
          <button
            class="ghost icon"
            aria-label="Delete {field.name}"
            on.click={
              await shelving.ask_to_delete(field)
              @own = fields.all_own()
            }
          >
            <Icon name={icons.trash_2}/>
          </button>
        </li>
      }
    </ul>
    <button on.click={shelving.set_list(false)}>"Close"</button>
  </dialog.Dialog>
}
