test "a break inside a line is found" {
  stray = each("\r", "\u{b}", "\u{c}", "\u{85}", "\u{2028}", "\u{2029}")
  expect first_stray_break("one\r\n\n# three{stray}four\nfive{stray}six") == 3
}

test "ordinary line ends are fine, and so is a CR or a page break that hides nothing" {
  expect first_stray_break(each("", "one\ntwo\r\n", "one\r\r\ntwo\r", "one\n\u{c}two")) is none
}
