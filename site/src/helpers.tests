import json
import test_tabs { BrowserTab, css, open_blank_tab, open_tab, wait }
import ./rules/aim { Aim }
import ./rules/course { long_win, short_win, shot }
import ./rules/level { Level }

// Few frames make a test quick, and don't change where a shot goes.
pub fn open_game(address: Str = "/", browser: Str = "tab") -> BrowserTab {
  tab = open_tab(address, browser: browser)
  tab.set_frame_rate(10)
  tab
}

pub data Device { width: Int, height: Int, has_touch: Bool = true }

// A touch screen has to be there before the page loads.
pub fn open_on(device: Device) -> BrowserTab {
  tab = open_blank_tab()
  if device.has_touch { tab.add_touch_screen() }
  tab.resize(device.width, device.height)
  tab.visit("/")
  tab
}

// Saves a round of two shots, which is worth three stars anywhere, for each of these levels.
pub fn open_game_having_won(names: [Text]) -> BrowserTab {
  tab = open_game()
  tab.store(:local, "progress", json.fill(`{"best":?}`, Map.of(names, name => (name, 2))))
  tab.reload()
  tab
}

pub fn line_up(tab: BrowserTab, degrees: Str, power: Str) {
  tab.type("Aim", degrees)
  tab.type("Power", power)
}

pub fn aim_at(tab: BrowserTab, aim: Aim) {
  degrees = if aim.degrees() > 180.0 { aim.degrees() - 360.0 } else { aim.degrees() }
  line_up(tab, "{degrees}", "{aim.power}")
}

// Every shot is over in four seconds.
pub fn take_shot(tab: BrowserTab, degrees: Str, power: Str) {
  line_up(tab, degrees, power)
  tab.click("Shoot")
  wait(4s)
}

pub fn notches(tab: BrowserTab) -> List<Text> { tab.texts(css(".current")) }

pub fn ball_place(tab: BrowserTab) -> Text {
  tab.attribute(css(".ball"), "transform") else panic("the ball isn't drawn")
}

// The beams on the tower, the shots and the par.
pub fn score(tab: BrowserTab) -> List<Text> { tab.texts(css(".score dd")) }

pub fn take_shots(tab: BrowserTab, aims: [Aim]) {
  for aim in aims {
    aim_at(tab, aim)
    tab.click("Shoot")
    wait(4s)
  }
}

// Plays the keeper's record for the level that's open, through the page's own controls.
pub fn play_record(tab: BrowserTab, level: Level) { take_shots(tab, level.record) }

// A copy of First Light, in the workshop.
pub fn open_copy() -> BrowserTab {
  tab = open_game()
  tab.click("Copy to the workshop")
  tab
}

pub fn copy_level(tab: BrowserTab, title: Str) {
  tab.click(title)
  tab.click("Copy to the workshop")
}

// Each of the player's fields, with its par or why it has none.
pub fn my_fields(tab: BrowserTab) -> List<Text> {
  tab.click("My fields")
  (names, standings) = (tab.texts(css(".shelf .name")), tab.texts(css(".shelf .standing")))
  tab.click("Close")
  List.filled_by(names.size, row => "{names[row]}: {standings[row]}")
}

pub fn stars_in_day(tab: BrowserTab) -> Int { tab.count(css("nav .earned")) }

// The level that the timetable marks as open.
pub fn marked_level(tab: BrowserTab) -> List<Text> {
  tab.texts(css("nav [aria-current='true'] > span:first-child"))
}

// A field takes what's typed at Enter, or when it's left.
pub fn enter(tab: BrowserTab, label: Str, text: Str) {
  tab.type(label, text)
  tab.press_in(label, "enter")
}

pub fn move_piece(tab: BrowserTab, piece: Str, across: Int, down: Int) {
  tab.type("Piece", piece)
  enter(tab, "Across", "{across}")
  enter(tab, "Down", "{down}")
}

pub fn place_of(tab: BrowserTab, piece: Str) -> Text {
  tab.type("Piece", piece)
  "{tab.value("Across")}, {tab.value("Down")}"
}

// Dogleg is First Light with a second mirror. This leaves it open in the workshop.
pub fn build_dogleg(tab: BrowserTab) {
  copy_level(tab, "1. First Light")
  enter(tab, "Name", "Dogleg")
  tab.click("Add a mirror")
  move_piece(tab, "Mirror B", 110, 504)
}

pub fn open_dogleg() -> BrowserTab {
  tab = open_game()
  build_dogleg(tab)
  tab
}

pub fn play_long_win(tab: BrowserTab) { take_shots(tab, long_win) }
pub fn play_short_win(tab: BrowserTab) { take_shots(tab, short_win) }

// Dogleg, just after its short win.
pub fn open_dogleg_with_par() -> BrowserTab {
  tab = open_dogleg()
  tab.click("Play")
  play_short_win(tab)
  tab
}

// The same, back in the workshop.
pub fn open_dogleg_to_tidy() -> BrowserTab {
  tab = open_dogleg_with_par()
  tab.click("Back to building")
  tab
}

// Goes from the workshop to take these shots, and then back to building.
pub fn play_shots(tab: BrowserTab, aims: [Aim]) {
  tab.click("Play")
  take_shots(tab, aims)
  tab.click("Back to building")
}

// The notches, the shots and the par that Play leads to. It then goes back to building.
pub fn when_played(tab: BrowserTab) -> Text {
  tab.click("Play")
  found = "{notches(tab).join(" ")}, {score(tab)[1]}, {score(tab)[2]}"
  tab.click("Back to building")
  found
}

pub fn open_half_played_dogleg() -> BrowserTab {
  tab = open_dogleg_with_par()
  tab.click("Play again")
  take_shot(tab, "10", "55")
  tab.click("Back to building")
  tab
}

// One shot has left A on 9, with its beam on the shed.
pub fn open_with_beam_on_shed() -> BrowserTab {
  tab = open_copy()
  move_piece(tab, "The shed", 320, 240)
  play_shots(tab, [shot(10, 55)])
  tab
}

pub fn open_in_another_tab(name: Str) -> BrowserTab {
  tab = open_game()
  tab.click("My fields")
  tab.click("Open {name}")
  tab
}

// From the site's top, as a test visits it.
pub fn copy_link_in(tab: BrowserTab) -> Text {
  tab.click("Copy link")
  address = tab.copied() else panic("nothing was copied")
  expect tab.texts(css(".address")) == [address] and address.starts_with("http")
  "/#{address.cut_text("/#").1 else panic("it has no fragment")}"
}

// The news of lost pars, and of a win that scenery has given.
pub fn losses(tab: BrowserTab) -> List<Text> { tab.texts(css(".loss")) }
pub fn gains(tab: BrowserTab) -> List<Text> { tab.texts(css(".gain")) }

pub const loss_of_two: List<Text> = ["The par of 2 is lost."]
pub const par_of_one: List<Text> = ["This scenery lets your round win, so the par is now 1."]

// These two are for Dogleg, in the workshop.
pub fn expect_par(tab: BrowserTab, par: Int) {
  expect losses(tab) == [] and tab.has_text(css(".advice"), "Its par is {par}. Only a new name, or")
  expect my_fields(tab) == ["Dogleg: Par {par}"] and tab.is_visible("Copy link")
}

pub fn expect_no_par(tab: BrowserTab) {
  expect my_fields(tab) == ["Dogleg: No par yet"] and not tab.is_visible("Copy link")
  tab.click("Play")
  expect score(tab)[2] == "–" and tab.is_disabled("Chart")
  expect not tab.has_text(css(".briefing"), "Your best")
  tab.click("Back to building")
}
