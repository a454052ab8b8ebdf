import test_tabs { BoundingBox, BrowserTab, css, open_tab, wait }
import ./helpers {
  Device, aim_at, build_dogleg, enter, line_up, open_game, open_game_having_won, open_on,
  play_record, play_short_win, take_shot,
}
import ./rules/day { levels }

with test_tabs

test "the first level's mirror is drawn on notch 7, and its beam misses the tower" {
  tab = open_tab("/")
  expect tab.attribute(css(".arms"), "transform") == "rotate(105)"
  expect tab.texts(css(".current")) == ["7"]
  expect tab.texts(css(".tally")) == ["0/1"] and tab.count(css(".credited")) == 0

  // The beam meets the glass 11.6 paces before the pivot, and leaves 30° above level.
  expect tab.attribute(css("polyline.core"), "points") == "719,380 332,380 0.3,188.5"
}

test "the dial's numbers, the notch's tag and the tower are drawn where the rules have them" {
  tab = open_tab("/")
  expect tab.texts(css(".dial .number[transform='translate(16.3,-60.9)']")) == ["1"]
  expect tab.texts(css(".dial .number[transform='translate(-60.9,-16.3)']")) == ["7"]
  expect tab.attribute(css(".mirror"), "transform") == "translate(320,380)"
  expect tab.attribute(css(".prop-tower .outline"), "points")
    == "306,106 334,106 354,126 354,154 334,174 306,174 286,154 286,126"

  // The tag is on the dial's upper half, unless the forecast's ball is there.
  expect tab.attribute(css(".current"), "transform") == "translate(60.9,16.3)"
  line_up(tab, "90", "10")
  expect tab.attribute(css(".current"), "transform") == "translate(-60.9,-16.3)"
}

fn drawn_radius(tab: BrowserTab, circle: Str) -> F64? {
  radius = try tab.attribute(css(circle), "r")?.to_float()
  outline = try tab.attribute(css(circle), "stroke-width")?.to_float()
  radius + outline / 2.0
}

test "the brass, the ball and the forecast's ball are drawn at the sizes that the rules go by" {
  tab = open_tab("/")
  expect drawn_radius(tab, ".hub") == 10.75
  expect drawn_radius(tab, ".rubber") == 12.5 and drawn_radius(tab, ".stop") == 12.5
}

test "at noon, only the third beam starts on the tower" {
  tab = open_tab("/")
  tab.click("5. High Noon")
  expect tab.texts(css(".current")) == ["8", "5", "7", "3"]
  expect tab.texts(css(".credited")) == ["3"] and tab.texts(css(".tally")) == ["1/4"]
  expect tab.texts(css(".home b")) == ["3"] and tab.texts(css(".home .route")) == ["C → tower"]
}

test "the village is lit in step with the tower, and the fair needs every beam" {
  tab = open_tab("/")
  tab.set_frame_rate(10)
  expect tab.count(css(".lit")) == 0
  tab.click("5. High Noon")
  expect tab.count(css(".cottage.lit")) == 1 and tab.count(css(".fair.lit")) == 0
  play_record(tab, levels[4])
  expect tab.count(css(".cottage.lit")) == 4 and tab.count(css(".fair.lit")) == 1
}

test "the mast is lit by the first beam that's home" {
  tab = open_tab("/")
  expect tab.count(css(".lit > .stone")) == 0
  tab.click("5. High Noon")
  expect tab.count(css(".lit > .stone")) == 1
}

test "the timetable marks the open level, and the village's sun is on the side that the beams come from" {
  (title, sun) = each(
    ("1. First Light", "translate(344,76)"),
    ("5. High Noon", "translate(180,20)"),
    ("9. Last Light", "translate(16,76)"),
  )
  tab = open_tab("/")
  tab.click(title)
  expect tab.attribute(css("nav [aria-current='true']"), "aria-label") == title
  expect tab.attribute(css("g:has(> .sun)"), "transform") == sun
}

test "the page fits each kind of screen, and the whole field is in view at the start" {
  (width, height) = each((340, 700), (844, 390), (820, 1100), (1366, 650))
  tab = open_tab("/")
  tab.resize(width, height)
  field = tab.bounding_box(css(".field"))
  expect not tab.overflows_horizontally(css("html"))
  expect field.width >= 320.0 and field.y + field.height <= F64(height)
}

fn shows_whole_field(tab: BrowserTab, window_height: Int) -> Bool {
  field = tab.bounding_box(css(".field"))

  // A page scrolls by whole pixels.
  field.y > -1.0 and field.y + field.height < F64(window_height + 1)
}

test "in half of a wide screen, an arrow key doesn't scroll the field away" {
  tab = open_game()
  tab.resize(960, 940)
  expect shows_whole_field(tab, 940)
  tab.press("left")
  expect shows_whole_field(tab, 940)
}

test "on a phone, the field is in view for the keeper's round and for the next level" {
  tab = open_game()
  tab.resize(390, 664)
  play_record(tab, levels[0])
  tab.click(each("Watch the keeper", "Next: Two to Turn"))
  expect shows_whole_field(tab, 664)
}

fn scroll_to_foot(tab: BrowserTab) { tab.scroll_by(css(".village"), 0.0, 2000.0) }

// Phones, a tablet, half of a wide screen, and a laptop's screen at three zooms.
const windows = [
  (375, 553), (390, 664), (844, 390), (820, 1100), (960, 940), (1366, 650), (911, 433), (683, 360),
]

test "in any window, each key that aims brings the field into view" {
  set_time_limit(120s)
  (width, height) = windows[each(0..windows.size)]
  tab = open_game()
  tab.resize(width, height)
  for command in commands.commands {
    if command.id is not :turn(_) | :add_power(_) { continue }
    scroll_to_foot(tab)
    tab.press(command.keys)
    expect shows_whole_field(tab, height) and tab.is_focused("Shoot")
  }
}

test "in any window, a round begins with the field in view, and a new level from its story" {
  set_time_limit(120s)
  (width, height) = windows[each(0..windows.size)]
  tab = open_game()
  tab.resize(width, height)
  for button in ["Restart", "Play again", "Watch the keeper", "Try it yourself"] {
    if button == "Restart" { take_shot(tab, "90", "5") }
    if not tab.is_visible(button) { play_record(tab, levels[0]) }
    scroll_to_foot(tab)
    tab.click(button)
    expect shows_whole_field(tab, height)
  }

  play_record(tab, levels[0])
  scroll_to_foot(tab)
  tab.click("Next: Two to Turn")
  expect tab.bounding_box(css(".masthead")).y >= 0.0
}

fn overlap(first: BoundingBox, second: BoundingBox) -> Bool {
  first.x < second.x + second.width
    and second.x < first.x + first.width
    and first.y < second.y + second.height
    and second.y < first.y + first.height
}

fn expect_in_view_together(tab: BrowserTab, targets: [Text], width: Int, height: Int) {
  boxes = targets.map(target => tab.bounding_box(target))
  for index, box in boxes {
    expect box.x >= 0.0 and box.x + box.width <= F64(width)
    expect box.y >= 0.0 and box.y + box.height <= F64(height)
    expect not boxes[..index].any(other => overlap(box, other))
  }
}

const phones = [(375, 667), (390, 800)]

test "on a phone, every level's field fits with its count of beams and its controls" {
  set_time_limit(120s)
  (width, height) = phones[each(0..2)]

  // Stet's look makes controls larger for a finger.
  tab = open_on(Device { width, height, has_touch: each(false, true) })
  for index, level in levels {
    tab.click("{index + 1}. {level.name}")

    // Only the shorter one may be scrolled.
    if height == 667 { tab.scroll_by(css(".briefing"), 0.0, 150.0) }

    expect tab.bounding_box(css(".field")).width == F64(width - 20)
    expect_in_view_together(
      tab,
      [css(".field"), css(".beams"), "Aim", "Power", "Shoot", "Undo"],
      width,
      height,
    )
  }
}

// The page may be scrolled anywhere while the winning shot rolls.
fn win_scrolled_by(tab: BrowserTab, index: Int, pixels: F64) {
  tab.click("{index + 1}. {levels[index].name}")
  for count, aim in levels[index].record {
    aim_at(tab, aim)
    tab.click("Shoot")
    if count == levels[index].record.size - 1 { tab.scroll_by(css("#shoot"), 0.0, pixels) }
    wait(4s)
  }
}

test "on a phone, a win shows the whole field, its stars and the main button" {
  set_time_limit(120s)
  (width, height) = phones[each(0..2)]
  (index, is_day_saved, pixels, button) = each(
    (8, false, 0.0, "Next: First Light"),
    (8, true, -2000.0, "Play again"),
    (0, false, 2000.0, "Next: Two to Turn"),
    (0, true, -2000.0, "Next: Two to Turn"),
  )
  tab = open_game_having_won(levels.filter(_ => is_day_saved).map(level => level.name))
  tab.resize(width, height)
  tab.set_reduced_motion(true)
  win_scrolled_by(tab, index, pixels)
  expect_in_view_together(tab, [css(".field"), css(".prize"), button], width, height)
  expect not overlap(tab.bounding_box(css(".field")), tab.bounding_box(css(".below")))
  expect tab.count(css(".prize .earned")) == 3 and tab.is_focused(button)
}

test "in any window, a win shows its stars and the main button" {
  set_time_limit(120s)
  (width, height) = windows[each(0..windows.size)]
  tab = open_game()
  tab.resize(width, height)
  tab.set_reduced_motion(true)
  win_scrolled_by(tab, 0, 0.0)
  expect_in_view_together(tab, [css(".prize"), "Next: Two to Turn"], width, height)
}

test "in any window, the first hint is clear of the ground and of the panel" {
  set_time_limit(120s)
  tab = open_game()
  for (width, height) in windows[..] + phones + [(320, 568), (1366, 300), (1920, 1080)] {
    tab.resize(width, height)
    hint = tab.bounding_box(css(".coach"))
    expect [".felt", ".above", ".below"].all(part => not overlap(hint, tab.bounding_box(css(part))))
    expect hint.x >= 0.0 and not tab.overflows_horizontally(css("html"))

    // It needs no scrolling, unless the field's margin does.
    field = tab.bounding_box(css(".field"))
    if field.y + field.height + 12.0 <= F64(height) { expect hint.y + hint.height <= F64(height) }
  }
}

test "on a phone, a field is built, played and sent with the picture in view, whatever its name" {
  set_time_limit(120s)
  (width, height) = phones[each(0..2)]
  tab = open_on(Device { width, height })
  tab.set_frame_rate(10)
  tab.set_reduced_motion(true)
  build_dogleg(tab)
  enter(tab, "Name", "W".repeat(24))
  tab.scroll_by(css(".nameplate"), 0.0, -2000.0)
  tab.scroll_by(css(".nameplate"), 0.0, 150.0)
  expect_in_view_together(
    tab,
    [css(".field"), "Undo", "Play", css(".findings"), "Piece", "Across", "Down"],
    width,
    height,
  )
  expect not tab.overflows_horizontally(css("html"))

  tab.tap("Play")
  if height == 667 { tab.scroll_by(css(".briefing"), 0.0, 150.0) }
  expect_in_view_together(tab, [css(".field"), "Aim", "Power", "Shoot", "Undo"], width, height)
  play_short_win(tab)
  expect_in_view_together(tab, [css(".field"), css(".prize"), "Play again"], width, height)
  tab.tap("Copy link")
  expect_in_view_together(tab, ["Copy link", css(".address")], width, height)
  expect not tab.overflows_horizontally(css("html"))

  // The page has scrolled, and a tap at once in the same spot would count as a double press.
  wait(1s)
  tab.tap("My fields")
  expect_in_view_together(tab, [css(".shelf .name"), css(".standing"), "Close"], width, height)
}

test "clicking about at random in the workshop never breaks the page" {
  set_time_limit(120s)
  tab = open_game()
  build_dogleg(tab)
  tab.run_random_steps(120)
}

test "clicking about at random never breaks the page" {
  tab = open_tab("/")
  tab.set_frame_rate(10)
  tab.run_random_steps(80)
}
