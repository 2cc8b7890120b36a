// Rules and requirements end a line with LF or CR LF. An editor may also start a new line at other
// characters, and a comment would run on past those, and hide what looks like the next line.

fn is_line_break(c: Char) -> Bool {
  c is '\r' | '\u{b}' | '\u{c}' | '\u{85}' | '\u{2028}' | '\u{2029}'
}

// Returns the number of the first line that an editor might show as two.
pub fn first_stray_break(text: Str) -> Int? {
  index = try text.lines().find_where(line => line.trim().chars.any(is_line_break))
  index + 1
}
