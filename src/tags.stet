// Which animal each ear tag belongs to, whether it's worn now or has been replaced.
import ./spelling

pub type Tags { owners: Map<Text, Size> = Map() }

pub data Taken { owner: Size }

// Tags are the same if they read alike apart from their spaces, as "982 0001" and "9820001" do.
pub fn key(tag: Str) -> Text {
  spaced = spelling.key(tag)
  if spaced.has(' ') { spaced.replace(" ", "") } else { spaced }
}

// The tags in a list are separated by a `;`, a `,`, a `|` or any kind of line break.
pub fn is_separator(char: Char) -> Bool {
  char is ';' | ',' | '|' | '\n'..='\r' | '\u{85}' | '\u{2028}' | '\u{2029}'
}

// Says whether what should be one tag is a list.
pub fn lists_several(cell: Str) -> Bool { cell.chars.any(char => is_separator(char)) }

// Returns a tag without its leading zeros, as a spreadsheet would write it, if it's only digits.
pub fn as_number(tag: Str) -> Text? {
  digits = key(tag)
  if digits.bytes.all(byte => byte.is_digit()) { digits.trim_start_chars("0") } else { none }
}

pub fn Tags.new() -> Tags { Tags {} }

pub fn Tags.owner(self, tag: Str) -> Size? { @owners.get(key(tag)) }

// An animal can be given the same tag twice, but not another animal's.
pub fn Tags.add(edit self, tag: Str, owner: Size) {
  claim fails == ((old self).owner(tag) is some(other) and other != owner)
  claim if succeeds { @owner(tag) == some(owner) }

  // No tag is ever lost, or passes to another animal.
  claim every earlier, animal in old @owners { @owners.get(earlier) == some(animal) }

  // Only this tag is added.
  claim every other: Text {
    @owner(other)
      == if succeeds and key(other) == key(tag) { some(owner) } else { (old self).owner(other) }
  }

  if @owner(tag) is some(other) and other != owner { fail Taken { owner: other } }
  @owners[key(tag)] = owner
}
