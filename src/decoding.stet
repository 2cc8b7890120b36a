// Decodes the bytes of a file of rules or requirements.

// `text` has all of the file's whole characters.
pub data Decoded { text: Str, is_cut_inside_char: Bool }

// Returns none unless the bytes are UTF-8. Their last character may be incomplete, so that a file
// that was cut there is refused for the cut, and not for its encoding.
pub fn decode(contents: [u8]) -> Decoded? {
  text = try contents.trim_partial_char().utf8()
  Decoded { text, is_cut_inside_char: text.size < contents.size }
}

// Editors on Windows may begin a file with a byte-order mark.
pub fn Decoded.without_byte_order_mark(self) -> Str { @text.trim_prefix("\u{feff}") }
