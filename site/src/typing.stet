// Reads what's typed in the workshop's boxes. An entry that isn't allowed gives none, and the news
// then says what is. The boxes hold text, since one that holds a number refuses an entry without
// saying that.
import unicode
import ./news { Refusal }
import ./rules/field { Name }
import ./rules/layout { Length, Paces }

pub fn name_in(text: Str) -> Name? { or_refuse(Name.of(unicode.trim(text)), :name) }

pub fn paces_in(text: Str) -> Paces? {
  or_refuse(if whole_number(text) is some(number) { Paces.of(number) } else { none }, :place)
}

pub fn length_in(text: Str) -> Length? {
  or_refuse(if whole_number(text) is some(number) { Length.of(number) } else { none }, :length)
}

fn or_refuse<T>(take entry: T?, refusal: Refusal) -> T? {
  if entry is none { news.note(:entry_refused(refusal)) }
  entry
}

// A phone's number pad may have the digits of any script.
fn whole_number(text: Str) -> Int? {
  var plain = ""
  for char in unicode.trim(text).chars {
    if unicode.digit_value(char) is some(digit) {
      plain.add("{digit}")
    } else {
      plain.push_char(char)
    }
  }

  plain.to_int()
}
