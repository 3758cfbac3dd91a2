test "any white space around a heading is ignored, even if it has no width" {
  space = each(" ", "\t", "\u{b}", "\u{85}", "\u{a0}", "\u{202f}", "\u{3000}", "\u{200b} \u{feff}")
  var cells = List<Text?>()
  each_row("{space}Id{space},{space}currency{space}\nR1,JPY\n", ["id"], row => {
    cells.append([row.optional("id"), row.optional("currency")])
  })

  expect cells == ["R1", "JPY"]
}
