// The workshop's panel.
import icons { Icon }
import ../commands { run }
import ../fields
import ../news
import ../play
import ../rules/layout { Length, Lie, Place, Shape, Stand, Sun }
import ../typing { length_in, name_in, paces_in }
import ../wording { capitalized, complaint, piece_name }
import ../workshop
import ./panel { ParNews, RefusalNote, Routes }

// A box goes back to what it showed when an entry is refused. The browser reports no change if
// that's then typed again, though it's a good entry.
view EntryBox(title: Str = "", shown: Str, on.enter: Text, ...input) {
  var is_typed_in = false

  fn end_entry() {
    if @is_typed_in { news.note(:entry_ended) }
    @is_typed_in = false
  }

  // With an `on.input` of its own, the box would go back to `shown` at each key.
  <label on.input={@is_typed_in = true}>
    {title}
    <input
      value="{shown}"
      on.keydown.enter={end_entry()}
      on.blur={end_entry()}
      on.change={
        end_entry()
        on.enter(value)
      }
      ...
    />
  </label>
}

pub view Nameplate() {
  field = fields.open else return

  <section class="nameplate">
    <h2>"Workshop"</h2>
    <EntryBox
      key={field.id.text()}
      aria-label="Name"
      autocomplete="off"
      shown="{field.name}"
      on.enter={if name_in(value) is some(name) { workshop.rename(name) }}
    />
    <div role="status">
      if news.shown.refusal == :name { <RefusalNote/> }
    </div>
  </section>
}

pub view Tools() {
  <div class="pair">
    <button disabled={not workshop.can_undo} on.click={run(:take_back)}>
      <Icon name={icons.undo_2}/>"Undo"
    </button>
    // It isn't `disabled`, so that a press takes in what's half typed, which may mend the field.
    <button
      class="primary"
      aria-disabled={not workshop.flaws.is_empty()}
      on.click={workshop.start_playing()}
    >
      <Icon name={icons.play}/>"Play"
    </button>
  </div>
  <Findings/>
  <PieceSettings/>
  <Additions/>
  <SunSetting/>
  <Routes light={workshop.light}/>
}

// It keeps its height, so that a change doesn't move the controls from under the pointer.
view Findings() {
  task show_news {
    restart on news.shown

    Window.scroll("findings", 0, 0)
  }

  <div id="findings" class="findings" role="status" tabindex="0">
    if news.shown.refusal != :name { <RefusalNote/> }
    <ParNews/>
    if workshop.flaws.is_empty() {
      <p>"This field is sound."</p>
      <p class="advice">
        if play.par is some(par) {
          "Its par is {par}. Only a new name, or scenery that doesn't spoil your winning round, will keep it."
        } else if fields.open is some(field) and field.has_round_set_aside() {
          "This scenery spoils your winning round. Change the scenery, or win the field again."
        } else {
          "Drag a piece to move it, or type its place. Then play, and win it, to set its par."
        }
      </p>
    } else {
      <ul aria-label="Why it can't be played">
        for i, flaw in workshop.flaws key i {
          <li class="flaw">{complaint(flaw, workshop.layout)}</li>
        }
      </ul>
    }
  </div>
}

view PieceSettings() {
  live pieces = workshop.layout.pieces()
  live position = @pieces.find(workshop.piece) else panic("the chosen piece is gone")
  live place = workshop.layout.place_of(workshop.piece)

  <section class="settings" aria-label="The chosen piece">
    <label>
      "Piece"
      <select value={@position} on.change={workshop.choose(@pieces[value])}>
        for index, piece in @pieces key index {
          <option value={index}>{capitalized(piece_name(piece, workshop.layout))}</option>
        }
      </select>
    </label>
    <EntryBox
      title="Across"
      inputmode="numeric"
      shown="{@place.x}"
      on.enter={if paces_in(value) is some(x) { workshop.move(Place { ..@place, x }) }}
    />
    <EntryBox
      title="Down"
      inputmode="numeric"
      shown="{@place.y}"
      on.enter={if paces_in(value) is some(y) { workshop.move(Place { ..@place, y }) }}
    />
    if workshop.piece is :mirror(index) {
      <MirrorSettings index={index} stand={workshop.layout.mirrors[index]}/>
    }
    if workshop.piece is :prop(index)
        and workshop.layout.props[index].shape is :hedge(lie, length) {
      <HedgeSettings index={index} lie={lie} length={length}/>
    }
    <button
      class="remove"
      disabled={not workshop.layout.can_remove(workshop.piece)}
      on.click={workshop.remove()}
    >
      "Remove"
    </button>
  </section>
}

view MirrorSettings(index: Size, stand: Stand) {
  <label class="tick">
    <input
      type="checkbox"
      checked={stand.sunlit}
      on.change={workshop.change(it => it.mirrors[index].sunlit = checked)}
    />
    "Sunbeam"
  </label>
  <label>
    "Notch"
    <select value={stand.start} on.change={workshop.change(it => it.mirrors[index].start = value)}>
      for notch in 1..=12 { <option value={notch}>"{notch}"</option> }
    </select>
  </label>
}

view HedgeSettings(index: Size, lie: Lie, length: Length) {
  fn reshape(shape: Shape) { workshop.change(it => it.props[index].shape = shape) }

  <label>
    "Lies"
    <select value={lie} on.change={reshape(:hedge(value, length))}>
      for way in Lie.all { <option value={way.name}>{way.name}</option> }
    </select>
  </label>
  <EntryBox
    title="Length"
    inputmode="numeric"
    shown="{length}"
    on.enter={if length_in(value) is some(typed) { reshape(:hedge(lie, typed)) }}
  />
}

view Additions() {
  <div class="additions">
    <button
      aria-label="Add a mirror"
      disabled={not workshop.layout.has_room_for_mirror()}
      on.click={workshop.add_mirror()}
    >
      <Icon name={icons.plus}/>"Mirror"
    </button>
    <AddProp title="Tank" shape={:tank}/>
    <AddProp title="Shed" shape={:shed}/>
    <AddProp title="Hedge" shape={:hedge(:across, 130)}/>
  </div>
}

view AddProp(title: Str, shape: Shape) {
  <button
    aria-label="Add a {title.lower_ascii()}"
    disabled={not workshop.layout.has_room_for_prop()}
    on.click={workshop.add_prop(shape)}
  >
    <Icon name={icons.plus}/>{title}
  </button>
}

fn sun_title(sun: Sun) -> Text {
  match sun {
    18 => "0°, on the right"
    12 => "90°, at the top"
    6 => "180°, on the left"
    else => "{15 * (18 - sun)}°"
  }
}

view SunSetting() {
  <label class="sun">
    "Sun"
    <select value={workshop.layout.sun} on.change={workshop.change(it => it.sun = value)}>
      for sun in reverse 6..=18 { <option value={sun}>{sun_title(sun)}</option> }
    </select>
  </label>
}
