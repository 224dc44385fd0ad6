// Compares what people type or paste, such as a name, a place, a status or a column's title.
import unicode

// Text from a web page or an e-mail has no-break spaces and the like, which look no different.
pub fn plain_spaces(text: Str) -> Text {
  var plain = ""
  for char in text.chars {
    plain.push_char(if char > '\u{7f}' and char.is_space() { ' ' } else { char })
  }

  plain
}

// Two texts have the same key if they differ only in case, or in the number or kind of spaces.
pub fn key(text: Str) -> Text {
  unicode.name_key(plain_spaces(text).words().list().join(" "))
}
