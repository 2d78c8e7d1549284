import unicode

fn chars_with(property: Str) -> List<Char> {
  ranges = unicode.property_ranges(property) else panic("Unicode has that property")
  ranges.chunks(2)
    .list()
    .flat_map(range => List.filled_by(range[1] - range[0] + 1, at => range[0] + at))
    .filter_map(code => Char.of(u32(code)))
}

test "all of Unicode's spaces, dashes and invisible characters count, apart from ASCII's" {
  for char in chars_with(each("White_Space", "Dash", "Default_Ignorable_Code_Point")) {
    expect is_pasted(char) == (char.utf8_size() > 1)
  }
}
