// What a game is played on: one of the day's levels, or a field from a workshop.
import ./day { levels }
import ./layout { Layout }
import ./round { Round }
import ./soundness { SoundLayout }

pub type LevelIndex = Int where 0 <= it < levels.size

// Fields may share a name. The player's own has a serial, and one that's sent goes by its link.
pub type FieldId = own(serial: Text) | sent(code: Text)

pub fn FieldId.text(self) -> Text {
  match self {
    :own(serial) => "own/{serial}"
    :sent(code) => "sent/{code}"
  }
}

pub fn FieldId.parse(text: Str) -> FieldId? {
  if text.strip_prefix("own/") is some(serial) { return :own(serial) }
  :sent(try text.strip_prefix("sent/"))
}

pub type Course = level(LevelIndex) | field(FieldId, SoundLayout)

// It's none if the layout is unsound.
pub fn Course.of_field(id: FieldId, layout: Layout) -> Course? {
  :field(id, try SoundLayout.of(layout))
}

pub fn Course.start(self) -> Round {
  match self {
    :level(index) => levels[index].start()
    :field(_, sound) => sound.layout.start()
  }
}

// What it's known by in storage.
pub fn Course.label(self) -> Text {
  match self {
    :level(index) => levels[index].name
    :field(id, _) => id.text()
  }
}
