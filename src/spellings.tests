// Other ways to write a name that a reader would take for the same one, for other tests to use.
import unicode

pub type Change =
  | other_case
  | other_space(u8)
  | extra_space(u8)
  | other_dash(u8)
  | invisible(u8)
  | control(u8)

// Every control character but the tab and the line breaks.
pub const controls: List<Text> = List
  .filled_by(0xa0, code => u8(code))
  .filter(code => code is 0..=8 | 0xe..=0x1f | 0x7f..=0x84 | 0x86..=0x9f)
  .map(code => "{Char(code)}")

// Makes one of the changes at each character, where it applies.
pub fn respelled(name: Str, changes: [Change]) -> Text {
  var text = ""
  for at, char in name.char_list() {
    text.add(match changes.get(at) {
      some(:other_case) =>
        "{if unicode.is_upper(char) { unicode.lower_char(char) } else { unicode.upper_char(char) }}"
      some(:other_space(choice)) if char == ' ' => "{one_with("White_Space", choice)}"
      some(:extra_space(choice)) if char == ' ' or at == 0 =>
        "{one_with("White_Space", choice)}{char}"
      some(:other_dash(choice)) if char == '-' => "{one_with("Dash", choice)}"
      some(:invisible(choice)) => "{char}{one_with("Default_Ignorable_Code_Point", choice)}"
      some(:control(choice)) => "{char}{controls[choice % controls.size]}"
      else => "{char}"
    })
  }

  text
}

// Picks a character that has this Unicode property.
fn one_with(property: Str, choice: u8) -> Char {
  ends = unicode.property_ranges(property) else panic("Unicode has no {property}")
  Char.of(u32(ends[choice % ends.size])) else panic("a range ends at a character")
}
