// What the workshop tells the player, through the page.
import test_tabs { BrowserTab, css, wait }
import ./fields { open_stored }
import ./helpers {
  Device, copy_level, enter, loss_of_two, losses, marked_level, move_piece, open_game, open_on,
  place_of, play_long_win, play_short_win,
}
import ./rules/course { long_win, short_win }
import ./rules/field { Field }
import ./rules/layout { dogleg, first_light }

with test_tabs

// Dogleg with its par of 2, and mirror B chosen.
fn open_with_par_of_two(on_phone: Bool = false) -> BrowserTab {
  tab = if on_phone { open_on(Device { width: 390, height: 800 }) } else { open_game() }
  open_stored(tab, Field(:own("1"), "Dogleg", dogleg(), aims: short_win))
  tab.type("Piece", "Mirror B")
  tab
}

fn press(tab: BrowserTab, on_phone: Bool, target: Str) {
  // A tap that comes at once after the page has changed would count as a double press.
  wait(1s)
  if on_phone { tab.tap(target) } else { tab.click(target) }
}

test "a par that's lost to a half-typed place is told of through later changes, until it's back" {
  on_phone = each(false, true)
  tab = open_with_par_of_two(on_phone: on_phone)
  tab.type("Across", "111")
  press(tab, on_phone, "Add a tank")
  expect tab.count(css(".prop-tank")) == 2 and losses(tab) == loss_of_two
  tab.type("Piece", "Mirror B")
  enter(tab, "Down", "505")
  for _ in 0..3 {
    expect losses(tab) == loss_of_two
    tab.click("Undo")
  }

  expect losses(tab) == [] and tab.has_text(css(".advice"), "Its par is 2.")
}

test "a par that's lost by the click that leaves the field is told of on the level that opens" {
  on_phone = each(false, true)
  tab = open_with_par_of_two(on_phone: on_phone)
  tab.type("Across", "111")
  press(tab, on_phone, "5. High Noon")
  expect marked_level(tab) == ["5"] and tab.screen().contains("Dogleg's par of 2 is lost.")
}

test "whatever is clicked to take in a half-typed place, the page then says that the par is lost" {
  set_time_limit(120s)
  clicks: List<Text> = each(
    ["Sunbeam"],
    ["Remove"],
    ["Add a mirror"],
    ["Play"],
    ["Copy to the workshop"],
    ["My fields", "Open Dogleg"],
    ["My fields", "Open First Light"],
  )
  tab = open_with_par_of_two()
  open_stored(tab, Field(:own("2"), "First Light", first_light()))
  tab.click("My fields")
  tab.click("Open Dogleg")
  tab.type("Across", "321")
  for target in clicks { press(tab, false, target) }
  expect tab.screen().contains("par of 2 is lost.")
}

test "the news goes when the field is won or left, and once it's been seen, isn't told elsewhere" {
  set_time_limit(120s)
  tab = open_with_par_of_two()
  move_piece(tab, "The tower", 321, 140)
  enter(tab, "Name", "Elbow")
  expect losses(tab) == loss_of_two
  match each(0..4) {
    0 => {
      tab.click("Play")
      play_long_win(tab)
    }
    1 => tab.click("Copy to the workshop")
    2 => tab.press_in("5. High Noon", "enter")
    else => tab.click("5. High Noon")
  }

  expect not tab.screen().contains("is lost")
  tab.click("My fields")
  tab.click(css(".shelf li:last-child .open"))
  expect place_of(tab, "The tower") == "321, 140" and losses(tab) == []
}

test "each par that's lost is told of, until that one or a better is back" {
  set_time_limit(120s)
  tab = open_game()
  open_stored(tab, Field(:own("1"), "Dogleg", dogleg(), aims: long_win))
  move_piece(tab, "The tower", 321, 140)
  tab.click("Play")
  play_short_win(tab)
  tab.click("Back to building")
  tab.click("Undo")
  expect losses(tab) == loss_of_two
  tab.type("Sun", "15°")
  expect losses(tab) == loss_of_two + ["The par of 3 is lost."]
  tab.click("Undo")
  expect losses(tab) == loss_of_two
}

fn open_hedge(width: Int, height: Int) -> BrowserTab {
  tab = open_game()
  tab.resize(width, height)
  copy_level(tab, "1. First Light")
  tab.type("Piece", "The hedge")
  tab
}

// What each refusal on the page says is allowed.
fn refusals(tab: BrowserTab) -> List<Text> {
  ["0 to 720", "60 to 420", "1 to 24"].flat_map(allowed => {
    List.filled(tab.screen().split_text(allowed).list().size - 1, allowed.text())
  })
}

test "a length that's refused nine times leaves one message, until an entry is accepted" {
  set_time_limit(120s)
  tab = open_hedge(each(1280, 390), 800)
  enter(tab, "Down", "591")
  for _ in 0..9 { enter(tab, "Length", "500") }
  expect refusals(tab) == ["60 to 420"]

  // Pointing fails if anything covers the control.
  for control in ["Undo", "Play", "Length"] { tab.point_at(control, 20.0, 15.0) }
  enter(tab, "Across", "900")
  expect refusals(tab) == ["0 to 720"]
  enter(tab, "Length", "100")
  expect refusals(tab) == []
}

const controls = css("main button, main input, main select, .field")

test "in any window, only the latest entry's refusal shows, and it moves and covers no control" {
  set_time_limit(120s)
  (width, height) = each((1280, 800), (390, 800), (375, 667))
  tab = open_hedge(width, height)
  for (box, text, allowed) in [
    ("Length", "500", "60 to 420"),
    ("Name", " ", "1 to 24"),
    ("Down", "-1", "0 to 720"),
    ("Across", "far", "0 to 720"),
  ] {
    tab.type(box, text)
    tops = tab.bounding_boxes(controls).map(control => control.y)
    tab.press("enter")
    expect refusals(tab) == [allowed]
    expect tab.bounding_boxes(controls).map(control => control.y) == tops
    message = tab.bounding_box(css(".refusal"))
    expect message.y >= 0.0 and message.y + message.height <= F64(height)
    expect not tab.bounding_boxes(controls).any(control => control.overlaps(message))
  }
}

test "a refusal goes with any entry that's accepted, even one that changes nothing" {
  set_time_limit(120s)
  key = each("enter", "tab")
  tab = open_hedge(1280, 800)
  for (box, text) in [
    ("Length", "130"),
    ("Across", " 590"),
    ("Down", "590"),
    ("Name", "First Light"),
    ("Down", "600"),
    ("Name", "Elbow"),
  ] {
    for (refused, nonsense) in [("Length", "500"), ("Name", " ")] {
      enter(tab, refused, nonsense)
      expect refusals(tab).size == 1
      tab.type(box, text)
      tab.press(key)
      expect refusals(tab) == []
    }
  }
}

test "a refusal goes with any other change, and with leaving, unless Play itself took the entry in" {
  set_time_limit(120s)
  tab = open_hedge(1280, 800)
  for button in ["Add a tank", "Undo", "Copy to the workshop", "Play"] {
    enter(tab, "Across", "900")
    expect refusals(tab) == ["0 to 720"]
    tab.click(button)
    expect refusals(tab) == []
  }

  tab.click("Back to building")
  tab.type("Across", "900")
  tab.click("Play")
  expect tab.is_visible("Shoot") and refusals(tab) == ["0 to 720"]
}

test "no other message piles up either, however often its button is clicked" {
  tab = open_hedge(1280, 800)
  tab.set_storage_full(each(false, true))
  for _ in 0..4 { tab.click("Copy to the workshop") }
  expect tab.count(css(".toast")) == 1
  tab.point_at("Name", 20.0, 15.0)
}
