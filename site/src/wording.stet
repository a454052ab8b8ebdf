// The sentences in which the page says what's happening.

pub fn letter(mirror: Int) -> Text { "{Char(u8(65 + mirror))}" }
