import test_tabs { BrowserTab, css, wait }
import ./helpers {
  copy_level, line_up, marked_level, my_fields, notches, open_game, score, stars_in_day, take_shot,
}

with test_tabs

fn field_keys(tab: BrowserTab) -> List<Text> {
  tab.stored_keys(:local).filter(key => key.starts_with("field")).sorted()
}

fn all_stored(tab: BrowserTab) -> List<(Text, Text?)> {
  field_keys(tab).map(key => (key, tab.stored(:local, key)))
}

test "a copy is of the level as it starts, and a reload comes back to it in the workshop" {
  tab = open_game()
  expect my_fields(tab) == []
  tab.click("5. High Noon")
  take_shot(tab, "61", "95")
  tab.click("Copy to the workshop")
  for _ in 0..2 {
    expect tab.is_visible("Workshop") and marked_level(tab) == []
    expect notches(tab) == ["8", "5", "7", "3"] and tab.is_visible("This field is sound.")
    tab.reload()
  }

  expect my_fields(tab) == ["High Noon: No par yet"]
  tab.click("5. High Noon")
  expect notches(tab) == ["8", "2", "7", "3"] and score(tab)[1] == "1"
}

test "fields are listed oldest first, and open from the list" {
  tab = open_game()
  for title in ["6. Siesta", "1. First Light", "9. Last Light"] { copy_level(tab, title) }
  expect my_fields(tab)
    == ["Siesta: No par yet", "First Light: No par yet", "Last Light: No par yet"]
  tab.click("My fields")
  tab.click("Open Siesta")
  expect notches(tab) == ["4", "7", "9"] and not tab.is_visible("Close")
}

test "deleting asks first, and takes just that field" {
  tab = open_game()
  for title in ["6. Siesta", "1. First Light", "9. Last Light"] { copy_level(tab, title) }
  tab.click("My fields")
  tab.click("Delete Siesta")
  expect tab.is_visible("Delete Siesta?")
  tab.click("Cancel")
  expect field_keys(tab).size == 3

  tab.click("Delete Siesta")
  tab.click("Delete")
  expect tab.texts(css(".shelf .name")) == ["First Light", "Last Light"]
  expect tab.count(css(".bench")) == 1

  // This one is open.
  tab.click("Delete Last Light")
  tab.click("Delete")
  tab.click("Close")
  expect marked_level(tab) == ["1"] and tab.is_visible("Shoot")
  tab.reload()
  expect my_fields(tab) == ["First Light: No par yet"]
}

test "a 21st field is refused with a message, and leaves the 20 as they were" {
  tab = open_game()
  for _ in 0..20 { tab.click("Copy to the workshop") }
  before = all_stored(tab)
  expect before.size == 20 and tab.count(css(".toast")) == 0
  copy_level(tab, "6. Siesta")
  expect tab.has_text(css(".toast"), "You have 20 fields already.")
  expect all_stored(tab) == before and marked_level(tab) == ["6"]
}

test "a copy that the browser won't save is refused with a message" {
  tab = open_game()
  tab.set_storage_full(true)
  tab.click("Copy to the workshop")
  expect tab.has_text(css(".toast"), "wouldn't save") and marked_level(tab) == ["1"]
}

test "a damaged field is left out, and costs no other field and no stars" {
  set_time_limit(120s)
  tab = open_game()
  take_shot(tab, "10", "55")
  for title in ["6. Siesta", "1. First Light"] { copy_level(tab, title) }
  key = field_keys(tab)[1]
  whole = tab.stored(:local, key) else ""
  for damaged in [
    "",
    "null",
    "[".repeat(100_000),
    whole[..whole.size - 10],
    whole.replace(`"x":320`, `"x":-320`),
    whole.replace(`"start":7`, `"start":13`),
  ] {
    tab.store(:local, key, damaged, is_heard: false)
    tab.reload()
    expect my_fields(tab) == ["Siesta: No par yet"]
    expect stars_in_day(tab) == 3 and marked_level(tab) == ["2"]
  }
}

test "a winning shot that's still rolling when the workshop opens earns nothing" {
  tab = open_game()
  line_up(tab, "10", "55")
  tab.click("Shoot")
  wait(900ms)
  tab.click("Copy to the workshop")
  wait(4s)
  tab.click("1. First Light")
  expect stars_in_day(tab) == 0 and notches(tab) == ["7"]
}

test "in the workshop, no key reaches the level that was left" {
  tab = open_game()
  tab.click("5. High Noon")
  take_shot(tab, "61", "95")
  kept = tab.stored(:local, "round/High Noon")
  tab.click("Copy to the workshop")
  tab.reload()
  for key in ["r", "z", "up", "left", "space", "c"] { tab.press(key) }
  wait(4s)
  expect kept is not none and tab.stored(:local, "round/High Noon") == kept
  expect tab.stored_keys(:local).filter(key => key.starts_with("round/")).size == 1
}
