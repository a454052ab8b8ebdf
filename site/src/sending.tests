import test_tabs { BrowserTab, css, wait }
import ./helpers {
  copy_link_in, enter, marked_level, move_piece, my_fields, notches, open_dogleg,
  open_dogleg_with_par, open_game, place_of, play_long_win, play_short_win, score, stars_in_day,
  take_shot,
}
import ./rules/course { long_win, short_win }
import ./rules/layout { Layout, dogleg, place }
import ./rules/link { forged }

with test_tabs

fn address_of(code: Str) -> Text { "/#field={code}" }

fn the_link() -> Text { address_of(forged(dogleg(), short_win)) }

fn dogleg_with(piece: layout.Piece, x: Int, y: Int) -> Layout {
  var moved = dogleg()
  moved.move(piece, place(x, y))
  moved
}

// The name, the notches, the beams on the tower, the shots and the par.
fn standing(tab: BrowserTab) -> Text {
  (tab.texts(css(".briefing .name")) + [notches(tab).join(" ")] + score(tab)).join(", ")
}

const on_tee = "Dogleg, 7 12, 0 of 2, 0, 2"
const after_one_shot = "Dogleg, 9 12, 1 of 2, 1, 2"

fn has_shed_at_570(tab: BrowserTab) -> Bool {
  tab.count(css(".prop-shed > [transform='translate(570,140)']")) == 1
}

test "a field has a link once it's won, and an address isn't shown once it's out of date" {
  tab = open_dogleg()
  expect not tab.is_visible("Copy link")
  tab.click("Play")
  expect not tab.is_visible("Copy link")
  play_long_win(tab)
  expect copy_link_in(tab) == address_of(forged(dogleg(), long_win))
  tab.click("Play again")
  play_short_win(tab)
  expect tab.count(css(".address")) == 0 and copy_link_in(tab) == the_link()
}

test "in another browser, a link opens its field to play, and adds no field and no stars" {
  set_time_limit(120s)
  tab = open_game(address: copy_link_in(open_dogleg_with_par()), browser: "friend")
  expect standing(tab) == on_tee and marked_level(tab) == []
  tab.click("Chart")
  expect tab.texts(css(".charted")) == ["9", "10"] and not tab.is_visible("Watch the maker")
  play_long_win(tab)
  expect tab.has_text(css(".victory h2"), "The tower is lit!")
  expect tab.count(css(".prize .earned")) == 2 and not tab.is_visible("Back to building")
  expect tab.texts(css(".choices button")) == ["Play again", "Watch the maker"]

  tab.click("Watch the maker")
  wait(11s)
  expect score(tab) == ["2 of 2", "2", "2"] and tab.is_visible("The maker's round")
  for _ in 0..2 {
    expect tab.has_text(css(".briefing"), "Your best is 3.")
    expect tab.count(css(".field-stars .earned")) == 2
    tab.reload()
  }

  expect standing(tab) == on_tee and my_fields(tab) == [] and stars_in_day(tab) == 0
  expect tab.stored(:local, "progress") is none
}

test "beating a link's par doesn't change it" {
  tab = open_game(address: address_of(forged(dogleg(), long_win)))
  play_short_win(tab)
  expect tab.texts(css("#verdict")) == ["That took 2 shots, 1 under par."]
  tab.reload()
  expect score(tab)[2] == "3" and tab.has_text(css(".briefing"), "Your best is 2.")
}

test "later changes don't alter a link, and opening it leaves the maker's own field as it is" {
  tab = open_dogleg_with_par()
  address = copy_link_in(tab)
  tab.click("Back to building")
  enter(tab, "Name", "Elbow")
  expect my_fields(tab) == ["Elbow: Par 2"]
  move_piece(tab, "The tower", 321, 140)
  expect my_fields(tab) == ["Elbow: No par yet"] and not tab.is_visible("Copy link")
  tab.click("Undo")
  expect my_fields(tab) == ["Elbow: Par 2"] and tab.is_visible("Copy link")
  move_piece(tab, "The shed", 571, 140)
  move_piece(tab, "The tower", 321, 140)

  tab.visit(address)
  expect standing(tab) == on_tee and has_shed_at_570(tab)
  play_short_win(tab)
  expect my_fields(tab) == ["Elbow: No par yet"]
  tab.click("My fields")
  tab.click("Open Elbow")
  expect place_of(tab, "The shed") == "571, 140" and tab.address() == "/"
}

test "a link outlives its maker's field, and is passed on unchanged after a longer win" {
  set_time_limit(120s)
  tab = open_dogleg_with_par()
  address = copy_link_in(tab)
  for button in ["My fields", "Delete Dogleg", "Delete", "Close"] { tab.click(button) }
  tab.visit(address)
  expect standing(tab) == on_tee
  play_long_win(tab)
  expect score(tab) == ["2 of 2", "3", "2"] and copy_link_in(tab) == address
  expect my_fields(tab) == [] and stars_in_day(tab) == 0
}

test "each sent field keeps its own round and best, though another has its name" {
  set_time_limit(120s)
  tab = open_game(address: the_link())
  take_shot(tab, "10", "55")
  tab.reload()
  expect standing(tab) == after_one_shot
  tab.click("Undo")
  expect standing(tab) == on_tee
  take_shot(tab, "10", "55")

  tab.visit(address_of(forged(dogleg_with(:prop(0), 571, 140), short_win)))
  expect standing(tab) == on_tee and not has_shed_at_570(tab)
  play_short_win(tab)
  tab.visit(the_link())
  expect standing(tab) == after_one_shot and not tab.has_text(css(".briefing"), "Your best")

  // As with a level, a new tab goes back to the round that was last played.
  tab.close()
  later = open_game()
  expect standing(later) == after_one_shot and later.address() == the_link()
}

test "a bad link is refused with a message, and the page opens as usual" {
  set_time_limit(120s)
  whole = the_link()
  address = each(
    whole[..whole.size - 10].text(),
    address_of(forged(dogleg(), short_win[..1])),
    address_of(forged(dogleg_with(:mirror(1), 110, 380), short_win)),
    "/#fie",
    "/#field=%ff%",
  )
  var tab = open_game()
  tab.click("5. High Noon")
  take_shot(tab, "61", "95")
  if each(false, true) { tab.visit(address) } else { tab = open_game(address: address) }
  expect tab.has_text(css(".toast"), "That link was refused.") and marked_level(tab) == ["5"]
  expect standing(tab) == "8 2 7 3, 2 of 4, 1, 4" and tab.address() == "/"
}

test "a level that's opened after a link is still open after a reload, with its round" {
  tab = open_game(address: the_link())
  tab.click("5. High Noon")
  take_shot(tab, "61", "95")
  tab.reload()
  expect marked_level(tab) == ["5"] and score(tab)[1] == "1" and tab.count(css(".toast")) == 0
}

test "Back leaves a link that was pasted in, and Forward returns to its round" {
  tab = open_game()
  tab.visit(the_link())
  take_shot(tab, "10", "55")
  tab.back()
  expect marked_level(tab) == ["1"]
  tab.forward()
  expect standing(tab) == after_one_shot
}

test "a copy of a sent field is the player's own, and has to earn its own par" {
  tab = open_game(address: the_link())
  take_shot(tab, "10", "55")
  tab.click("Copy to the workshop")
  tab.reload()
  expect notches(tab) == ["7", "12"] and my_fields(tab) == ["Dogleg: No par yet"]
}

test "a link is played where nothing can be saved, and a damaged best costs nothing else" {
  tab = open_game(address: the_link())
  tab.store(:local, "field/sent/{forged(dogleg(), short_win)}", "-1", is_heard: false)
  tab.reload()
  tab.set_storage_full(true)
  play_long_win(tab)
  expect tab.count(css(".field-stars .earned")) == 2
}
