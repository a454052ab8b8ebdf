import test_tabs { BrowserTab, css }
import ./helpers {
  copy_level, enter, move_piece, my_fields, notches, open_copy, open_dogleg, open_game, place_of,
}

with test_tabs

fn complaints(tab: BrowserTab) -> List<Text> { tab.texts(css(".flaw")) }

fn with_b_at(tab: BrowserTab, across: Int, down: Int) -> List<Text> {
  move_piece(tab, "Mirror B", across, down)
  expect tab.is_visible("This field is sound.") == complaints(tab).is_empty()
  complaints(tab)
}

fn is_dial_marked(tab: BrowserTab, place: Str) -> Bool {
  tab.count(css(".flawed circle[r='73'][transform='translate({place})']")) == 1
}

test "the workshop says and marks what's wrong with B's place, and keeps an unsound field" {
  tab = open_dogleg()
  expect tab.texts(css(".route")) == ["A → fence", "B → fence"] and notches(tab) == ["7", "12"]
  expect with_b_at(tab, 103, 504) == [] and tab.count(css(".flawed")) == 0
  expect with_b_at(tab, 102, 504) == ["Mirror B is too near the fence. Leave 30 paces."]
  expect tab.count(css(".flawed")) == 1 and is_dial_marked(tab, "102,504")
  expect with_b_at(tab, 110, 410) == [] and tab.count(css(".flawed-beam")) == 0
  expect with_b_at(tab, 110, 409)
    == ["The sunbeams to A and B are too near each other. Leave 30 paces."]
  expect tab.count(css(".flawed-beam")) == 2

  tab.click("Sunbeam")
  expect with_b_at(tab, 144, 380) == []
  for _ in 0..2 {
    expect with_b_at(tab, 145, 380) == ["Mirror B is too near mirror A. Leave 30 paces."]
    expect is_dial_marked(tab, "145,380") and is_dial_marked(tab, "320,380")
    tab.reload()
    expect place_of(tab, "Mirror B") == "145, 380"
  }

  expect my_fields(tab) == ["Dogleg: Can't be played"]
}

test "the sunbeams that are marked are the two that are too near, whichever mirrors have none" {
  tab = open_game()
  copy_level(tab, "5. High Noon")
  tab.click("Sunbeam")
  move_piece(tab, "Mirror D", 550, 568)
  expect tab.count(css(".flawed-beam")) == 2
  expect ["568", "550"].all(x => tab.count(css(".flawed-beam[points^='{x},1 ']")) == 1)
}

test "a field that starts won or has no sunbeam is unsound, and Undo mends it" {
  tab = open_copy()
  expect tab.is_disabled("Undo")
  tab.type("Notch", "9")
  expect complaints(tab) == ["It starts won, with every beam on the tower."]
  expect tab.texts(css(".route")) == ["A → tower"] and tab.count(css(".flawed polygon")) == 1
  tab.click("Undo")
  expect complaints(tab) == [] and notches(tab) == ["7"] and tab.is_disabled("Undo")
  tab.click("Sunbeam")
  expect complaints(tab) == ["No mirror has a sunbeam."] and tab.count(css(".beam")) == 0
  expect tab.texts(css(".tally")) == ["0/0"] and is_dial_marked(tab, "320,380")
}

test "a field takes one to six mirrors and up to eight props, each put where there's room" {
  tab = open_copy()
  expect tab.is_disabled("Remove")
  for button in ["Add a tank", "Add a shed", "Add a hedge", "Add a tank", "Add a tank"] {
    tab.click(button)
    expect complaints(tab) == []
  }

  expect ["Add a tank", "Add a shed", "Add a hedge"].all(button => tab.is_disabled(button))
  expect [".prop-tank", ".prop-shed", ".prop-hedge"].map(kind => tab.count(css(kind))) == [4, 2, 2]
  for _ in 0..5 { tab.click("Add a mirror") }
  expect tab.texts(css(".letter")).join("") == "ABCDEF" and tab.is_disabled("Add a mirror")

  tab.click("Remove")
  tab.type("Piece", "Shed 1")
  tab.click("Remove")
  expect tab.is_enabled("Add a mirror") and tab.is_enabled("Add a hedge")
  expect tab.count(css(".mirror")) == 5 and place_of(tab, "The shed") != "570, 140"
  for piece in ["The tee", "The tower"] {
    tab.type("Piece", piece)
    expect tab.is_disabled("Remove")
  }
}

test "the tee, the tower, a hedge and the sun are drawn as they're set, with the beams retraced" {
  tab = open_copy()
  move_piece(tab, "The tee", 100, 650)
  expect tab.attribute(css(".ball"), "transform") == "translate(100,650)"
  move_piece(tab, "The tower", 560, 380)
  expect tab.texts(css(".route")) == ["tower"]

  move_piece(tab, "The hedge", 660, 400)
  tab.type("Lies", "down")
  enter(tab, "Length", "61")
  expect tab.attribute(css(".prop-hedge .outline"), "points")
    == "654,369.5 666,369.5 673,376.5 673,423.5 666,430.5 654,430.5 647,423.5 647,376.5"
  expect tab.texts(css(".route")) == ["hedge"]

  expect tab.count(css(".sun option")) == 13
  for (sun, entry) in [("90°, at the top", "320,1"), ("180°, on the left", "1,380")] {
    tab.type("Sun", sun)
    expect tab.count(css("polyline.core[points^='{entry} ']")) == 1
  }
}

test "a place, a length or a name that's beyond the limits changes nothing" {
  tab = open_copy()
  tab.type("Piece", "The hedge")
  for (label, text) in [
    ("Across", "721"),
    ("Across", "-1"),
    ("Down", "1.5"),
    ("Down", ""),
    ("Length", "59"),
    ("Length", "421"),
    ("Name", " "),
    ("Name", "a".repeat(25)),
  ] {
    enter(tab, label, text)
    tab.focus("Piece")
    expect tab.is_disabled("Undo")
  }

  expect tab.has_text(css(".refusal"), "A name has 1 to 24 characters.")
  expect ["Across", "Down", "Length", "Name"].map(label => tab.value(label))
    == ["590", "590", "130", "First Light"]
  enter(tab, "Name", "é".repeat(24))
  expect my_fields(tab) == ["{"é".repeat(24)}: No par yet"]
}

test "a place or a length that's refused gets a message with what's allowed" {
  (place, length) = ("from 0 to 720.", "from 60 to 420.")
  (label, text, allowed) = each(
    ("Across", "900", place),
    ("Down", "-1", place),
    ("Down", "1.5", place),
    ("Across", "9".repeat(30), place),
    ("Length", "59", length),
    ("Length", "421", length),
    ("Length", "long", length),
  )
  tab = open_dogleg()
  tab.type("Piece", "The hedge")
  enter(tab, label, text)
  tab.focus("Piece")
  expect tab.has_text(css(".refusal"), allowed) and not tab.screen().contains("isn't valid")
  expect ["Across", "Down", "Length"].map(box => tab.value(box)) == ["590", "590", "130"]
}

test "a place and a length are taken at their limits, with spaces, and in another script's digits" {
  tab = open_copy()
  tab.type("Piece", "The hedge")
  for (label, text, taken) in [
    ("Across", "0", "0"),
    ("Down", " 720 ", "720"),
    ("Length", "420", "420"),
    ("Length", "٦٠", "60"),
  ] {
    enter(tab, label, text)
    expect tab.value(label) == taken and tab.count(css(".toast, .refusal")) == 0
  }
}

test "Undo and Z take back each change in turn, and what's saved follows" {
  tab = open_dogleg()
  tab.type("Piece", "Mirror A")
  tab.click("Remove")
  expect notches(tab) == ["12"]
  tab.click("Undo")
  expect notches(tab) == ["7", "12"] and place_of(tab, "Mirror B") == "110, 504"
  tab.focus("Undo")
  for _ in 0..3 { tab.press("z") }
  expect notches(tab) == ["7"] and tab.value("Name") == "Dogleg"
  tab.click("Undo")
  expect tab.value("Name") == "First Light" and tab.is_disabled("Undo")
  tab.reload()
  expect notches(tab) == ["7"] and tab.value("Name") == "First Light"
}

test "Undo doesn't reach into another field, and a copy of a field is apart from it" {
  tab = open_dogleg()
  tab.click("Copy to the workshop")
  expect tab.is_disabled("Undo") and notches(tab) == ["7", "12"]
  enter(tab, "Name", "Second")
  tab.type("Notch", "3")
  tab.click("My fields")
  tab.click("Open Dogleg")
  expect tab.is_disabled("Undo") and notches(tab) == ["7", "12"]
}

test "letters that are typed in the name aren't taken as the game's keys" {
  tab = open_dogleg()
  for key in ["z", "m", "space", "z"] { tab.press_in("Name", key) }
  expect place_of(tab, "Mirror B") == "110, 504" and tab.is_visible("Turn sound off")
}

test "a change that the browser won't save says so, and is saved with the next that it will" {
  tab = open_copy()
  tab.set_storage_full(true)
  tab.click("Add a mirror")
  expect tab.count(css(".unsaved-field")) == 1 and notches(tab) == ["7", "12"]
  tab.set_storage_full(false)
  tab.type("Notch", "3")
  expect tab.count(css(".unsaved-field")) == 0
  tab.reload()
  expect notches(tab) == ["7", "3"]
}
