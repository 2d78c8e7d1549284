// Text that's pasted from a contract may have characters that pass for a space or a hyphen, or
// can't be seen at all. In `eu uk -de`, any of them would make the exception part of another name.
import unicode

// Unicode files these dashes, minus signs and blanks among its symbols and marks.
const other_dashes = "\u{2043}\u{2053}\u{2448}\u{2e43}"
const minus_signs = "\u{2d7}\u{2052}\u{207b}\u{208b}\u{2212}\u{2796}"
const blanks = "\u{2800}\u{303f}\u{fffc}\u{16fe4}\u{1d159}"

fn is_pasted(char: Char) -> Bool {
  if Int(char) < 128 { return false }
  char.is_space()
    or unicode.category(char) is :dash_punctuation | :control | :format
    or unicode.is_default_ignorable(char)
    or [other_dashes, minus_signs, blanks].any(chars => chars.contains("{char}"))
}

// Returns the first such character, as in U+00A0.
pub fn find(text: Str) -> Text? {
  char = try text.char_list().first_where(is_pasted)
  "U+{Int(char).hex(4).upper_ascii()}"
}
