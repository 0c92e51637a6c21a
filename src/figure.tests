test "a label has room for Japanese characters, which are as wide as the font's size" {
  name = "オリムパス刺繍糸ローズピンク"
  expect label(name, 13.0).width >= 13.0 * F64(name.char_count())
}
