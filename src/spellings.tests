// Other ways to write a name that a reader would take for the same one, for other tests to use.
import unicode

pub type Change = other_case | other_space(u8) | extra_space(u8) | other_dash(u8) | invisible(u8)

// Makes one of the changes at each character, where it applies.
pub fn respelled(name: Str, changes: [Change]) -> Text {
  var text = ""
  for at, char in name.char_list() {
    text.add(match changes.get(at) {
      some(:other_case) =>
        "{if unicode.is_upper(char) { unicode.lower_char(char) } else { unicode.upper_char(char) }}"
      some(:other_space(choice)) if char == ' ' => "{one_with("White_Space", choice)}"
      some(:extra_space(choice)) if char == ' ' or at == 0 =>
        "{one_with("White_Space", choice)}{char}"
      some(:other_dash(choice)) if char == '-' => "{one_with("Dash", choice)}"
      some(:invisible(choice)) => "{char}{one_with("Default_Ignorable_Code_Point", choice)}"
      else => "{char}"
    })
  }

  text
}

// Picks a character that has this Unicode property.
fn one_with(property: Str, choice: u8) -> Char {
  ends = unicode.property_ranges(property) else panic("Unicode has no {property}")
  Char.of(u32(ends[choice % ends.size])) else panic("a range ends at a character")
}
