import test_tabs { BrowserTab, css, wait }
import ./fields { open_stored }
import ./helpers { Device, move_piece, open_copy, open_on, place_of }
import ./rules/course { short_win }
import ./rules/field { Field }
import ./rules/layout { dogleg }

with test_tabs

const picture = css(".field")

// In this window a pace is a pixel.
fn open_at_full_size() -> BrowserTab {
  tab = open_copy()
  tab.resize(1400, 828)
  tab
}

fn hold(tab: BrowserTab, from: (F64, F64), to: (F64, F64)) {
  tab.point_at(picture, from.0, from.1)
  tab.pointer_down()
  tab.point_at(picture, to.0, to.1)
}

fn chosen_place(tab: BrowserTab) -> Text { "{tab.value("Across")}, {tab.value("Down")}" }

test "each kind of piece is dragged by as much as the pointer moves, and no further than the fence" {
  tab = open_at_full_size()
  for (piece, from, to, place) in [
    ("Mirror A", (360.0, 400.0), (400.0, 380.0), "360, 360"),
    ("The tee", (260.0, 570.0), (250.0, 600.0), "230, 600"),
    ("The tower", (320.0, 140.0), (330.0, 100.0), "330, 100"),
    ("The hedge", (640.0, 590.0), (600.0, 640.0), "550, 640"),
    ("The water tank", (110.0, 150.0), (-30.0, 160.0), "0, 160"),
  ] {
    hold(tab, from, to)
    tab.pointer_up()
    expect chosen_place(tab) == place and place_of(tab, piece) == place
  }

  tab.reload()
  expect place_of(tab, "The hedge") == "550, 640"
}

test "beams and flaws follow a drag, which is one step for Undo" {
  tab = open_at_full_size()
  hold(tab, (320.0, 140.0), (560.0, 380.0))
  expect tab.texts(css(".route")) == ["tower"] and tab.count(css(".flaw")) == 1
  tab.point_at(picture, 560.0, 280.0)
  expect tab.texts(css(".route")) == ["A → fence"] and tab.count(css(".flaw")) == 0
  tab.pointer_up()
  tab.click("Undo")
  expect chosen_place(tab) == "320, 140" and tab.is_disabled("Undo")
}

test "a click, a drag that's brought back or escaped from, and one on bare ground change nothing" {
  tab = open_at_full_size()
  hold(tab, (570.0, 140.0), (572.0, 141.0))
  tab.pointer_up()
  expect chosen_place(tab) == "570, 140"
  hold(tab, (570.0, 140.0), (600.0, 200.0))
  tab.point_at(picture, 570.0, 140.0)
  tab.pointer_up()
  hold(tab, (570.0, 140.0), (600.0, 200.0))
  tab.press("escape")
  tab.pointer_up()
  hold(tab, (100.0, 400.0), (100.0, 500.0))
  tab.pointer_up()
  expect chosen_place(tab) == "570, 140" and tab.is_disabled("Undo")
}

test "a small piece can be taken off a large one, and Undo can take away the piece that's held" {
  tab = open_at_full_size()
  move_piece(tab, "The tee", 340, 400)
  hold(tab, (340.0, 400.0), (100.0, 400.0))
  tab.pointer_up()
  expect place_of(tab, "The tee") == "100, 400" and place_of(tab, "Mirror A") == "320, 380"

  tab.click("Add a mirror")
  (x, y) = (tab.value("Across").to_float() else 0.0, tab.value("Down").to_float() else 0.0)
  hold(tab, (x, y), (x + 20.0, y))
  tab.press("z")
  tab.pointer_up()
  expect tab.count(css(".mirror")) == 1 and chosen_place(tab) == "320, 380"
}

fn open_on_phone() -> BrowserTab {
  tab = open_on(Device { width: 375, height: 667 })
  tab.tap("Copy to the workshop")
  tab
}

test "on a phone a finger drags, and an unsteady tap, a second finger or a lost touch doesn't" {
  tab = open_on_phone()
  tab.finger_down(picture, 570.0, 140.0)
  tab.finger_move(picture, 576.0, 146.0)
  tab.finger_up()
  tab.finger_down(picture, 570.0, 140.0)
  tab.finger_move(picture, 500.0, 250.0)
  tab.cancel_touch()
  expect chosen_place(tab) == "570, 140" and tab.is_disabled("Undo")

  tab.finger_down(picture, 570.0, 140.0)
  tab.finger_move(picture, 500.0, 250.0)
  tab.finger_down(picture, 110.0, 150.0, finger: 2)
  tab.finger_move(picture, 110.0, 300.0, finger: 2)
  tab.finger_up(finger: 2)
  tab.finger_up()
  expect chosen_place(tab) == "500, 250" and place_of(tab, "The water tank") == "110, 150"
}

test "a place that's half typed goes to its own piece, when a finger then takes another" {
  tab = open_on_phone()
  tab.type("Across", "300")
  tab.finger_down(picture, 570.0, 140.0)
  tab.finger_up()
  expect chosen_place(tab) == "570, 140" and place_of(tab, "Mirror A") == "300, 380"
}

// Dogleg with its par of 2, on a page that's scrolled until "Copy link" shows, and then by `more`.
fn open_scrolled(device: Device, more: F64 = 0.0) -> BrowserTab {
  tab = open_on(device)
  open_stored(tab, Field.with_round(:own("1"), "Dogleg", dogleg(), short_win))
  link = tab.bounding_box("Copy link")
  tab.scroll_by(css(".nameplate"), 0.0, link.y + link.height - F64(device.height) + more)
  wait(1s)
  tab
}

// The picture is 788 paces wide, with its frame of 34.
fn paces_per_pixel(tab: BrowserTab) -> F64 { 788.0 / tab.bounding_box(picture).width }

// Presses a place, moves by some pixels across the window and lets go. Returns how far the page
// moved under the pointer. It points at the page, since pointing at the field would scroll to that.
fn slide(tab: BrowserTab, has_touch: Bool, from: (F64, F64), pixels: (F64, F64)) -> F64 {
  (page, box, scale) = (css("html"), tab.bounding_box(picture), paces_per_pixel(tab))
  (x, y) = (box.x + (from.0 + 34.0) / scale, box.y + (from.1 + 34.0) / scale)
  top = tab.bounding_box(page).y
  if has_touch {
    tab.finger_down(page, x, y - top)
  } else {
    tab.point_at(page, x, y - top)
    tab.pointer_down()
  }

  new_top = tab.bounding_box(page).y
  if has_touch {
    tab.finger_move(page, x + pixels.0, y + pixels.1 - new_top)
    tab.finger_up()
  } else {
    tab.point_at(page, x + pixels.0, y + pixels.1 - new_top)
    tab.pointer_up()
  }

  tab.bounding_box(picture).y - box.y
}

test "on a scrolled page, a tap or a click that slips by a pixel only chooses the mirror" {
  device =
    each(Device { width: 390, height: 800 }, Device { width: 960, height: 1000, has_touch: false })
  tab = open_scrolled(device)
  expect tab.bounding_box(picture).y < 0.0
  expect slide(tab, device.has_touch, (110.0, 504.0), (1.0, 0.0)) == 0.0
  expect chosen_place(tab) == "110, 504" and tab.has_text(css(".advice"), "Its par is 2.")
}

test "on a scrolled phone, a hedge that's dragged to the left goes straight there" {
  tab = open_scrolled(Device { width: 375, height: 667 })
  _ = slide(tab, true, (590.0, 590.0), (-40.0 / paces_per_pixel(tab), 0.0))
  expect chosen_place(tab) == "550, 590"
}

test "however the page is scrolled, a press leaves it there, and a piece moves as the pointer does" {
  set_time_limit(120s)
  (width, height, more) =
    each((375, 667, 0.0), (390, 800, 2000.0), (960, 1000, 2000.0), (1280, 500, 0.0))
  device = Device { width, height, has_touch: each(false, true) }
  tab = open_scrolled(device, more: more)
  for slip in [(1.0, 1.0), (0.0, -1.0)] {
    expect slide(tab, device.has_touch, (590.0, 590.0), slip) == 0.0
    expect chosen_place(tab) == "590, 590" and tab.is_disabled("Undo")
  }

  scale = paces_per_pixel(tab)
  expect slide(tab, device.has_touch, (590.0, 590.0), (-40.0 / scale, 30.0 / scale)) == 0.0
  expect chosen_place(tab) == "550, 620"
}

test "a press that takes in a half-typed place, and so costs the par, leaves the page there too" {
  set_time_limit(120s)
  device = Device { width: 390, height: 800, has_touch: each(false, true) }
  tab = open_scrolled(device, more: 2000.0)
  tab.type("Across", "321")
  expect slide(tab, device.has_touch, (590.0, 590.0), (-40.0 / paces_per_pixel(tab), 0.0)) == 0.0
  expect chosen_place(tab) == "550, 590" and place_of(tab, "Mirror A") == "321, 380"
}

// The copied address goes with the par, and a page that's at its foot can't stay there.
test "a piece moves only as the finger does, even if the page has to move under that" {
  (paces, place) = each((2.0, "590, 590"), (-40.0, "550, 590"))
  tab = open_scrolled(Device { width: 390, height: 800 })
  tab.tap("Copy link")
  tab.scroll_by(css(".routes"), 0.0, 2000.0)
  wait(1s)
  tab.type("Across", "321")
  expect slide(tab, true, (590.0, 590.0), (paces / paces_per_pixel(tab), 0.0)) > 0.0
  expect chosen_place(tab) == place
}
