test "only the spaces at the ends are dropped" {
  expect parse_wishes(" \u{a0}<b>Tea</b>  & jam\t") == "<b>Tea</b>  & jam"
  expect parse_wishes("   ") == ""
}

test "the limit is in characters as a reader counts them, and leaves out the spaces at the ends" {
  character = each("a", "é", "e\u{301}", "茶", "🧦", "👩\u{200d}🍳")
  expect parse_wishes("  {character.repeat(120)}  ") == character.repeat(120)
  expect parse_wishes(" {character.repeat(121)}") fails TooLong { characters: 121 }
}
