// Dancers' and phrases' names, which may be written in either direction.

// A name as it goes into any text. Unless it's all ASCII, it's put between Unicode's invisible
// isolate marks, or else one in Arabic could change places with the next name or number when shown.
pub fn printed(name: Str) -> Text {
  if name.bytes.is_ascii() { name } else { "\u{2068}{name}\u{2069}" }
}
