// Dancers' and phrases' names, which may be written in either direction.

// A name as it goes into any text. Unless it's all ASCII, it's put between Unicode's invisible
// isolate marks, or else one in Arabic could change places with the next name or number when shown.
pub fn printed(name: Str) -> Text {
  if name.bytes.is_ascii() { name } else { "\u{2068}{name}\u{2069}" }
}

// Whether a name has anything in it besides blanks and direction marks.
pub spec fn is_visible(name: Str) -> Bool {
  any code in utf8_chars(name) {
    not is_blank_char(code)
      and not (code == 0x61c or 0x200e <= code <= 0x200f)
      and not (0x202a <= code <= 0x202e or 0x2066 <= code <= 0x2069)
  }
}

pub fn is_blank(name: Str) -> Bool {
  claim result == not is_visible(name)

  name.char_list().all(char => is_direction_mark(char) or "{char}".is_blank())
}

fn is_direction_mark(char: Char) -> Bool {
  char is '\u{61c}' | '\u{200e}' | '\u{200f}' | '\u{202a}'..='\u{202e}' | '\u{2066}'..='\u{2069}'
}
