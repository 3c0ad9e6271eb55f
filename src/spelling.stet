// When two names in the records are the same one.
import unicode

// The first and last code point of each range.
const dashes: List<Int> = unicode.property_ranges("Dash") else panic("Unicode lists its dashes")

// Names that read alike have the same key. It ignores case, the kind and number of spaces between
// words, the kind of a dash, and the invisible characters that come with text that was pasted or
// scanned.
pub fn key(name: Str) -> Text {
  // Nearly every name is plain, and a search looks at all of them for each key that's typed.
  is_plain = name.bytes.all(byte => byte is ' '..='~')
  spaced = if is_plain { name.lower_ascii() } else { unicode.name_key(as_seen(name)) }
  if spaced.chars.any(char => char.is_space()) { unicode.words(spaced).join(" ") } else { spaced }
}

// Like `Str.is_blank`, but a control character counts for no more than a zero-width space.
pub fn is_blank(cell: Str) -> Bool {
  unicode.split_where(cell, char => is_stray_control(char)).all(part => part.is_blank())
}

fn as_seen(name: Str) -> Text {
  var seen = ""
  for char in name.chars {
    if not unicode.is_default_ignorable(char) and not is_stray_control(char) {
      seen.push_char(if is_dash(char) { '-' } else { char })
    }
  }

  seen
}

// Tabs and line breaks are control characters too, but they count as spaces.
fn is_stray_control(char: Char) -> Bool {
  unicode.category(char) is :control and not char.is_space()
}

fn is_dash(char: Char) -> Bool {
  dashes.chunks(2).any(range => range is [first, last] and first <= Int(char) <= last)
}
