test "a character that's cut off is noted, and any other bad byte is refused" {
  expect decode("café") == Decoded { text: "café", is_cut_inside_char: false }
  expect decode("café".bytes[..4]) == Decoded { text: "caf", is_cut_inside_char: true }
  expect decode(concat(["café".bytes[..4], "\n"])) is none
}
