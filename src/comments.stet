// Searches the comments in a buyer's requirements. Joining two files puts the second's first line
// in a comment, if the first ends in one with no line end.
//
// The second file may bring its byte-order mark along. `is_blank` counts that as white space, and
// no-break and zero-width spaces too. `trim` and `words` don't, so they won't do here.

pub fn may_hide_requirement(line: Str) -> Bool {
  (content, some(comment)) = line.cut('#') else return false
  (opening, some(rest)) = comment.cut_text("outlet") else return false
  after_each_outlet = rest.split_text("outlet")

  // A line may be commented out on purpose. Its first "outlet" is then its own, but another line
  // could still have been joined onto it.
  is_commented_out = content.is_blank() and opening.replace("#", "").is_blank()
  first_suspect = if is_commented_out { 1 } else { 0 }
  after_each_outlet[first_suspect..].any(starts_with_number_and_colon)
}

const decimal_digits = ascii_set("0123456789")

// This is looser than the parser, so that a mistyped requirement isn't hidden either.
fn starts_with_number_and_colon(text: Str) -> Bool {
  (head, some(_)) = text.cut(':') else return false
  start = head.find_in(decimal_digits) else return false
  head[..start].is_blank() and head[head.skip(start, decimal_digits)..].is_blank()
}
