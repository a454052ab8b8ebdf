// The workshop's panel.
import icons { Icon }
import unicode
import ../commands { open_field, run }
import ../fields
import ../play
import ../rules/layout { Length, Lie, Paces, Place, Shape, Stand, Sun }
import ../wording { capitalized, complaint, piece_name }
import ../workshop
import ./panel { News, Routes }

pub view Nameplate() {
  field = fields.open else return

  <section class="nameplate">
    <h2>"Workshop"</h2>
    <input
      key={field.id.text()}
      aria-label="Name"
      autocomplete="off"
      value="{field.name}"
      on.change={workshop.rename(value)}
    />
  </section>
}

pub view Tools() {
  <div class="pair">
    <button disabled={not workshop.can_undo} on.click={run(:take_back)}>
      <Icon name={icons.undo_2}/>"Undo"
    </button>
    // It isn't `disabled`, so that a press takes in what's half typed, which may mend the field.
    <button
      class="primary"
      aria-disabled={not workshop.flaws.is_empty()}
      on.click={if fields.open is some(field) and field.course() is not none { open_field(field) }}
    >
      <Icon name={icons.play}/>"Play"
    </button>
  </div>
  <Findings/>
  <PieceSettings/>
  <Additions/>
  <SunSetting/>
  <Routes light={workshop.light}/>
}

// It keeps its height, so that a change doesn't move the controls from under the pointer.
view Findings() {
  <div class="findings" role="status" tabindex="0">
    <News/>
    if workshop.flaws.is_empty() {
      <p>"This field is sound."</p>
      <p class="advice">
        if play.par is some(par) {
          "Its par is {par}. Only a new name, or scenery that doesn't spoil your winning round, will keep it."
        } else if fields.open?.aims.is_empty() == false {
          "This scenery spoils your winning round. Change the scenery, or win the field again."
        } else {
          "Drag a piece to move it, or type its place. Then play, and win it, to set its par."
        }
      </p>
    } else {
      <ul aria-label="Why it can't be played">
        for i, flaw in workshop.flaws key i {
          <li class="flaw">{complaint(flaw, workshop.layout)}</li>
        }
      </ul>
    }
  </div>
}

// The boxes hold text, since one that holds a number refuses an entry without saying what's
// allowed.
fn typed_paces(text: Str) -> Paces? {
  if whole_number(text) is some(number) and Paces.of(number) is some(paces) { return paces }
  workshop.tell("A place is a whole number of paces, from 0 to 720.")
  none
}

fn typed_length(text: Str) -> Length? {
  if whole_number(text) is some(number) and Length.of(number) is some(length) { return length }
  workshop.tell("A hedge's length is a whole number of paces, from 60 to 420.")
  none
}

// A phone's number pad may have the digits of any script.
fn whole_number(text: Str) -> Int? {
  var plain = ""
  for char in unicode.trim(text).chars {
    if unicode.digit_value(char) is some(digit) {
      plain.add("{digit}")
    } else {
      plain.push_char(char)
    }
  }

  plain.to_int()
}

view PieceSettings() {
  live pieces = workshop.layout.pieces()
  live position = @pieces.find(workshop.piece) else panic("the chosen piece is gone")
  live place = workshop.layout.place_of(workshop.piece)

  <section class="settings" aria-label="The chosen piece">
    <label>
      "Piece"
      <select value={@position} on.change={workshop.choose(@pieces[value])}>
        for index, piece in @pieces key index {
          <option value={index}>{capitalized(piece_name(piece, workshop.layout))}</option>
        }
      </select>
    </label>
    <label>
      "Across"
      <input
        inputmode="numeric"
        value="{@place.x}"
        on.change={if typed_paces(value) is some(x) { workshop.move(Place { ..@place, x }) }}
      />
    </label>
    <label>
      "Down"
      <input
        inputmode="numeric"
        value="{@place.y}"
        on.change={if typed_paces(value) is some(y) { workshop.move(Place { ..@place, y }) }}
      />
    </label>
    if workshop.piece is :mirror(index) {
      <MirrorSettings index={index} stand={workshop.layout.mirrors[index]}/>
    }
    if workshop.piece is :prop(index)
        and workshop.layout.props[index].shape is :hedge(lie, length) {
      <HedgeSettings index={index} lie={lie} length={length}/>
    }
    <button
      class="remove"
      disabled={not workshop.layout.can_remove(workshop.piece)}
      on.click={workshop.remove()}
    >
      "Remove"
    </button>
  </section>
}

view MirrorSettings(index: Size, stand: Stand) {
  <label class="tick">
    <input
      type="checkbox"
      checked={stand.sunlit}
      on.change={workshop.change(it => it.mirrors[index].sunlit = checked)}
    />
    "Sunbeam"
  </label>
  <label>
    "Notch"
    <select value={stand.start} on.change={workshop.change(it => it.mirrors[index].start = value)}>
      for notch in 1..=12 { <option value={notch}>"{notch}"</option> }
    </select>
  </label>
}

view HedgeSettings(index: Size, lie: Lie, length: Length) {
  fn reshape(shape: Shape) { workshop.change(it => it.props[index].shape = shape) }

  <label>
    "Lies"
    <select value={lie} on.change={reshape(:hedge(value, length))}>
      for way in Lie.all { <option value={way.name}>{way.name}</option> }
    </select>
  </label>
  <label>
    "Length"
    <input
      inputmode="numeric"
      value="{length}"
      on.change={if typed_length(value) is some(typed) { reshape(:hedge(lie, typed)) }}
    />
  </label>
}

view Additions() {
  <div class="additions">
    <button
      aria-label="Add a mirror"
      disabled={not workshop.layout.has_room_for_mirror()}
      on.click={workshop.add_mirror()}
    >
      <Icon name={icons.plus}/>"Mirror"
    </button>
    <AddProp title="Tank" shape={:tank}/>
    <AddProp title="Shed" shape={:shed}/>
    <AddProp title="Hedge" shape={:hedge(:across, 130)}/>
  </div>
}

view AddProp(title: Str, shape: Shape) {
  <button
    aria-label="Add a {title.lower_ascii()}"
    disabled={not workshop.layout.has_room_for_prop()}
    on.click={workshop.add_prop(shape)}
  >
    <Icon name={icons.plus}/>{title}
  </button>
}

fn sun_title(sun: Sun) -> Text {
  match sun {
    18 => "0°, on the right"
    12 => "90°, at the top"
    6 => "180°, on the left"
    else => "{15 * (18 - sun)}°"
  }
}

view SunSetting() {
  <label class="sun">
    "Sun"
    <select value={workshop.layout.sun} on.change={workshop.change(it => it.sun = value)}>
      for sun in reverse 6..=18 { <option value={sun}>{sun_title(sun)}</option> }
    </select>
  </label>
}
