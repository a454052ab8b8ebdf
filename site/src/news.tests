// What the workshop tells the player, through the page.
import test_tabs { BrowserTab, css, open_blank_tab, wait }
import ./fields { open_stored }
import ./helpers { enter, marked_level }
import ./rules/course { short_win }
import ./rules/field { Field }
import ./rules/layout { dogleg }

with test_tabs

// Dogleg with its par of 2, and mirror B chosen.
fn open_dogleg(on_phone: Bool = false) -> BrowserTab {
  tab = open_blank_tab()
  if on_phone {
    tab.add_touch_screen()
    tab.resize(390, 800)
  }

  tab.visit("/")
  tab.set_frame_rate(10)
  open_stored(tab, Field(:own("1"), "Dogleg", dogleg(), aims: short_win))
  tab.type("Piece", "Mirror B")
  tab
}

fn press(tab: BrowserTab, on_phone: Bool, target: Str) {
  // A tap that comes at once after the page has changed would count as a double press.
  wait(1s)
  if on_phone { tab.tap(target) } else { tab.click(target) }
}

fn losses(tab: BrowserTab) -> List<Text> { tab.texts(css(".loss")) }

const loss_of_two: List<Text> = ["The par of 2 is lost."]

test "a par that's lost to a half-typed place is told of through later changes, until it's back" {
  on_phone = each(false, true)
  tab = open_dogleg(on_phone: on_phone)
  tab.type("Across", "111")
  press(tab, on_phone, "Add a tank")
  expect tab.count(css(".prop-tank")) == 2 and losses(tab) == loss_of_two
  tab.type("Piece", "Mirror B")
  enter(tab, "Down", "505")
  for _ in 0..3 {
    expect losses(tab) == loss_of_two
    tab.click("Undo")
  }

  expect losses(tab) == [] and tab.has_text(css(".advice"), "Its par is 2.")
}

test "a par that's lost by the click that leaves the field is told of on the level that opens" {
  on_phone = each(false, true)
  tab = open_dogleg(on_phone: on_phone)
  tab.type("Across", "111")
  press(tab, on_phone, "5. High Noon")
  expect marked_level(tab) == ["5"] and tab.screen().contains("Dogleg's par of 2 is lost.")
}
