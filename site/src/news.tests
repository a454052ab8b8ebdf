// What the workshop tells the player, through the page.
import test_tabs { BrowserTab, css, wait }
import ./fields { open_stored }
import ./helpers {
  Device, copy_level, enter, expect_no_par, expect_par, gains, loss_of_two, losses, marked_level,
  move_piece, my_fields, open_copy, open_dogleg, open_dogleg_to_tidy, open_game,
  open_in_another_tab, open_on, open_with_beam_on_shed, par_of_one, place_of, play_long_win,
  play_short_win, play_shots, score, when_played,
}
import ./rules/course { long_win, short_win, shot }
import ./rules/field { Field, off_the_shed, there_and_back }
import ./rules/layout { dogleg, first_light, place }

with test_tabs

// Dogleg with its par of 2, and mirror B chosen.
fn open_with_par_of_two(on_phone: Bool = false) -> BrowserTab {
  tab = if on_phone { open_on(Device { width: 390, height: 800 }) } else { open_game() }
  open_stored(tab, Field.with_round(:own("1"), "Dogleg", dogleg(), short_win))
  tab.type("Piece", "Mirror B")
  tab
}

fn press(tab: BrowserTab, on_phone: Bool, target: Str) {
  // A tap that comes at once after the page has changed would count as a double press.
  wait(1s)
  if on_phone { tab.tap(target) } else { tab.click(target) }
}

// Lost pars.

test "a change to a mirror, the tee, the tower or the sun is said to cost the par, until its Undo" {
  set_time_limit(120s)
  tab = open_dogleg_to_tidy()
  move_piece(tab, "The shed", 571, 140)
  for change in 0..4 {
    match change {
      0 => move_piece(tab, "Mirror B", 111, 504)
      1 => move_piece(tab, "The tee", 241, 570)
      2 => move_piece(tab, "The tower", 321, 140)
      else => tab.type("Sun", "15°")
    }

    expect losses(tab) == loss_of_two and tab.has_text(css(".advice"), "win it, to set its par")
    expect_no_par(tab)
    tab.click("Undo")
    expect_par(tab, 2)
    expect place_of(tab, "The shed") == "571, 140"
  }
}

test "an Undo is said to cost the par if it leaves none or a longer one" {
  set_time_limit(120s)
  had_par = each(false, true)
  tab = open_dogleg()
  if had_par { play_shots(tab, long_win) }
  move_piece(tab, "The tower", 321, 140)
  play_shots(tab, short_win)
  tab.click("Undo")
  expect losses(tab) == loss_of_two
  expect my_fields(tab) == [if had_par { "Dogleg: Par 3" } else { "Dogleg: No par yet" }]
}

test "undoing a change to the scenery is said to cost a par that needed it" {
  tab = open_copy()
  move_piece(tab, "The shed", 340, 650)
  enter(tab, "Down", "570")
  play_shots(tab, off_the_shed)
  tab.click("Undo")
  expect losses(tab) == loss_of_two and not tab.is_visible("Copy link")
}

test "a lost par is no longer told of after its Undo or a win, or on another field" {
  set_time_limit(120s)
  tab = open_dogleg_to_tidy()
  for next in 0..3 {
    move_piece(tab, "The tower", 321, 140)
    expect losses(tab) == loss_of_two
    match next {
      0 => tab.click("Undo")
      1 => play_shots(tab, long_win)
      else => tab.click("Copy to the workshop")
    }

    expect losses(tab) == []
    if next == 1 { tab.click("Undo") }
  }
}

test "a lost par is still told of after another move, until both are undone" {
  tab = open_dogleg_to_tidy()
  move_piece(tab, "The tower", 321, 140)
  enter(tab, "Across", "322")
  expect losses(tab) == loss_of_two
  for _ in 0..2 { tab.click("Undo") }
  expect_par(tab, 2)
}

test "a par that's lost to a half-typed place is told of, though Play was what took it in" {
  tab = open_dogleg_to_tidy()
  tab.type("Piece", "Mirror B")
  tab.type("Across", "111")
  tab.click("Play")
  expect losses(tab) == loss_of_two and score(tab)[2] == "–"
  tab.click("Back to building")
  expect losses(tab) == loss_of_two
}

test "a par that's lost to a half-typed place is told of through later changes, until it's back" {
  on_phone = each(false, true)
  tab = open_with_par_of_two(on_phone: on_phone)
  tab.type("Across", "111")
  press(tab, on_phone, "Add a tank")
  expect tab.count(css(".prop-tank")) == 2 and losses(tab) == loss_of_two
  tab.type("Piece", "Mirror B")
  enter(tab, "Down", "505")
  for _ in 0..3 {
    expect losses(tab) == loss_of_two
    tab.click("Undo")
  }

  expect losses(tab) == [] and tab.has_text(css(".advice"), "Its par is 2.")
}

test "a par that's lost by the click that leaves the field is told of on the level that opens" {
  on_phone = each(false, true)
  tab = open_with_par_of_two(on_phone: on_phone)
  tab.type("Across", "111")
  press(tab, on_phone, "5. High Noon")
  expect marked_level(tab) == ["5"] and tab.screen().contains("Dogleg's par of 2 is lost.")
}

test "whatever is clicked to take in a half-typed place, the page then says that the par is lost" {
  set_time_limit(120s)
  clicks: List<Text> = each(
    ["Sunbeam"],
    ["Remove"],
    ["Add a mirror"],
    ["Play"],
    ["Copy to the workshop"],
    ["My fields", "Open Dogleg"],
    ["My fields", "Open First Light"],
  )
  tab = open_with_par_of_two()
  open_stored(tab, Field(:own("2"), "First Light", first_light()))
  tab.click("My fields")
  tab.click("Open Dogleg")
  tab.type("Across", "321")
  for target in clicks { press(tab, false, target) }
  expect tab.screen().contains("par of 2 is lost.")
}

test "the news goes when the field is won or left, and once it's been seen, isn't told elsewhere" {
  set_time_limit(120s)
  tab = open_with_par_of_two()
  move_piece(tab, "The tower", 321, 140)
  enter(tab, "Name", "Elbow")
  expect losses(tab) == loss_of_two
  match each(0..4) {
    0 => {
      tab.click("Play")
      play_long_win(tab)
    }
    1 => tab.click("Copy to the workshop")
    2 => tab.press_in("5. High Noon", "enter")
    else => tab.click("5. High Noon")
  }

  expect not tab.screen().contains("is lost")
  tab.click("My fields")
  tab.click(css(".shelf li:last-child .open"))
  expect place_of(tab, "The tower") == "321, 140" and losses(tab) == []
}

test "each par that's lost is told of, until that one or a better is back" {
  set_time_limit(120s)
  tab = open_game()
  open_stored(tab, Field.with_round(:own("1"), "Dogleg", dogleg(), long_win))
  move_piece(tab, "The tower", 321, 140)
  tab.click("Play")
  play_short_win(tab)
  tab.click("Back to building")
  tab.click("Undo")
  expect losses(tab) == loss_of_two
  tab.type("Sun", "15°")
  expect losses(tab) == loss_of_two + ["The par of 3 is lost."]
  tab.click("Undo")
  expect losses(tab) == loss_of_two
}

test "a reload ends the news of a lost par and Undo's steps, but the round stays set aside" {
  tab = open_dogleg_to_tidy()
  move_piece(tab, "The shed", 570, 380)
  expect losses(tab) == loss_of_two
  tab.reload()
  expect losses(tab) == [] and tab.is_disabled("Undo")
  expect tab.has_text(css(".advice"), "This scenery spoils your winning round.")
  move_piece(tab, "The shed", 570, 140)
  expect gains(tab) == []
  expect_par(tab, 2)
}

test "on a phone, the advice is in view whole, beside the news of a lost par" {
  tab = open_dogleg_to_tidy()
  tab.resize(375, 667)
  for (piece, across, down) in [
    ("The shed", 570, 140), ("The shed", 570, 380), ("The tee", 241, 570),
  ] {
    if across == 241 { tab.click("Undo") }
    move_piece(tab, piece, across, down)
    (advice, findings) = (tab.bounding_box(css(".advice")), tab.bounding_box(css(".findings")))
    expect advice.y + advice.height <= findings.y + findings.height
  }
}

// Wins that scenery gives.

test "a new par is told of through a later change, even by the click that took the place in" {
  tab = open_with_beam_on_shed()
  tab.type("Across", "570")
  tab.click("Add a tank")
  expect gains(tab) == par_of_one
  tab.type("Sun", "15°")
  expect gains(tab) == [] and losses(tab) == ["The par of 1 is lost."]
}

test "a win that scenery lets a longer round make is told of, whether or not it sets the par" {
  set_time_limit(120s)
  tab = open_game()
  open_stored(tab, Field.with_round(:own("1"), "Copy", first_light(), there_and_back))
  move_piece(tab, "The shed", 320, 240)
  play_shots(tab, [shot(0, 5), shot(180, 5), shot(0, 5), shot(180, 5), shot(10, 55)])
  enter(tab, "Across", "570")
  expect gains(tab) == ["This scenery lets your round win, in 5 shots."]
  expect losses(tab) == [] and when_played(tab) == "7, 0, 3"

  tab.click("Undo")
  expect gains(tab) == [] and losses(tab) == ["The par of 3 is lost."]
  move_piece(tab, "The hedge", 380, 570)
  move_piece(tab, "The shed", 570, 240)
  expect gains(tab) == ["This scenery lets your round win, so the par is now 5."]
  expect losses(tab) == []
}

test "scenery that spoils the maker's round and lets a longer one win is said to do both" {
  tab = open_game()
  var layout = first_light()
  layout.move(:prop(0), place(340, 570))
  open_stored(tab, Field.with_round(:own("1"), "Copy", layout, off_the_shed))
  play_shots(tab, there_and_back)
  tab.type("Piece", "The shed")
  tab.click("Remove")
  expect gains(tab) == ["This scenery lets your round win, so the par is now 3."]
  expect losses(tab) == loss_of_two
}

test "another tab follows a par that scenery gives, and is told when Undo takes it back" {
  set_time_limit(120s)
  builder = open_with_beam_on_shed()
  other = open_in_another_tab("First Light")
  builder.click("Remove")
  expect other.has_text(css(".advice"), "Its par is 1.") and other.is_visible("Copy link")
  builder.click("Undo")
  expect losses(other) == ["The par of 1 is lost."] and when_played(other) == "9, 1, –"
}

// Refusals and other messages.

fn open_hedge(width: Int, height: Int) -> BrowserTab {
  tab = open_game()
  tab.resize(width, height)
  copy_level(tab, "1. First Light")
  tab.type("Piece", "The hedge")
  tab
}

// What each refusal on the page says is allowed.
fn refusals(tab: BrowserTab) -> List<Text> {
  ["0 to 720", "60 to 420", "1 to 24"].flat_map(allowed => {
    List.filled(tab.screen().split_text(allowed).list().size - 1, allowed.text())
  })
}

test "a length that's refused nine times leaves one message, until an entry is accepted" {
  set_time_limit(120s)
  tab = open_hedge(each(1280, 390), 800)
  enter(tab, "Down", "591")
  for _ in 0..9 { enter(tab, "Length", "500") }
  expect refusals(tab) == ["60 to 420"]

  // Pointing fails if anything covers the control.
  for control in ["Undo", "Play", "Length"] { tab.point_at(control, 20.0, 15.0) }
  enter(tab, "Across", "900")
  expect refusals(tab) == ["0 to 720"]
  enter(tab, "Length", "100")
  expect refusals(tab) == []
}

const controls = css("main button, main input, main select, .field")

test "in any window, only the latest entry's refusal shows, and it moves and covers no control" {
  set_time_limit(120s)
  (width, height) = each((1280, 800), (390, 800), (375, 667))
  tab = open_hedge(width, height)
  for (box, text, allowed) in [
    ("Length", "500", "60 to 420"),
    ("Name", " ", "1 to 24"),
    ("Down", "-1", "0 to 720"),
    ("Across", "far", "0 to 720"),
  ] {
    tab.type(box, text)
    tops = tab.bounding_boxes(controls).map(control => control.y)
    tab.press("enter")
    expect refusals(tab) == [allowed]
    expect tab.bounding_boxes(controls).map(control => control.y) == tops
    message = tab.bounding_box(css(".refusal"))
    expect message.y >= 0.0 and message.y + message.height <= F64(height)
    expect not tab.bounding_boxes(controls).any(control => control.overlaps(message))
  }
}

test "a refusal goes with any entry that's accepted, even one that changes nothing" {
  set_time_limit(120s)
  key = each("enter", "tab")
  tab = open_hedge(1280, 800)
  for (box, text) in [
    ("Length", "130"),
    ("Across", " 590"),
    ("Down", "590"),
    ("Name", "First Light"),
    ("Down", "600"),
    ("Name", "Elbow"),
  ] {
    for (refused, nonsense) in [("Length", "500"), ("Name", " ")] {
      enter(tab, refused, nonsense)
      expect refusals(tab).size == 1
      tab.type(box, text)
      tab.press(key)
      expect refusals(tab) == []
    }
  }
}

test "a refusal goes with any other change, and with leaving, unless Play itself took the entry in" {
  set_time_limit(120s)
  tab = open_hedge(1280, 800)
  for button in ["Add a tank", "Undo", "Copy to the workshop", "Play"] {
    enter(tab, "Across", "900")
    expect refusals(tab) == ["0 to 720"]
    tab.click(button)
    expect refusals(tab) == []
  }

  tab.click("Back to building")
  tab.type("Across", "900")
  tab.click("Play")
  expect tab.is_visible("Shoot") and refusals(tab) == ["0 to 720"]
}

test "a refusal is shown before a lost par, and a new name ends only the refusal" {
  tab = open_dogleg_to_tidy()
  move_piece(tab, "The tower", 321, 140)
  enter(tab, "Across", "900")
  expect tab.texts(css(".findings strong"))
    == ["A place is a whole number of paces, from 0 to 720.", "The par of 2 is lost."]
  enter(tab, "Name", "  Elbow  ")
  expect tab.value("Name") == "Elbow" and refusals(tab) == [] and losses(tab) == loss_of_two
  tab.click("Undo")
  expect tab.value("Name") == "Dogleg" and losses(tab) == loss_of_two
  tab.click("Undo")
  expect_par(tab, 2)
}

test "no other message piles up either, however often its button is clicked" {
  tab = open_hedge(1280, 800)
  tab.set_storage_full(each(false, true))
  for _ in 0..4 { tab.click("Copy to the workshop") }
  expect tab.count(css(".toast")) == 1
  tab.point_at("Name", 20.0, 15.0)
}
