// Judges the line ends of rules and requirements. Every line has to end with LF or CR LF.
import ./decoding { Decoded }

pub table Flaw | message: Str {
  stray_break  | "lines must end with LF or CR LF"
  missing      | "no line end. If the file is whole, add one"
}

pub data BadLineEnd { number: Int, flaw: Flaw }

pub fn validate(decoded: Decoded) {
  if first_stray_break(decoded.text) is some(number) {
    fail BadLineEnd { number, flaw: :stray_break }
  }

  if unended_line(decoded) is some(number) { fail BadLineEnd { number, flaw: :missing } }
}

// Returns the number of the first line that an editor might show as two. A comment would run on
// past such a break, and hide what looks like the next line.
fn first_stray_break(text: Str) -> Int? {
  index = try text.lines().find_where(line => line.trim().chars.any(is_line_break))
  index + 1
}

fn is_line_break(c: Char) -> Bool {
  c is '\r' | '\u{b}' | '\u{c}' | '\u{85}' | '\u{2028}' | '\u{2029}'
}

// Returns the number of the last line if it has no line end, as when the file was cut there.
fn unended_line(decoded: Decoded) -> Int? {
  text = decoded.without_byte_order_mark()
  has_whole_lines = text.is_empty() or text.ends_with("\n")
  if has_whole_lines and not decoded.is_cut_inside_char { return none }
  text.count("\n") + 1
}
