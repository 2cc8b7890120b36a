import ./buyers { random_buyer }
import ./requirements { BadLine, marks, parse }

// Returns the number of the line that's refused for its comment, or none if the text is accepted.
fn hiding_line(text: Str) -> Int? {
  _ = parse(text) catch BadLine(e) {
    expect e.mistake.message == "a comment may hide a requirement"
    return e.number
  }

  none
}

test "no requirement can be joined onto a comment's words, on any line" (seed: u32, words: Text) {
  lines = random_buyer(seed, marks).text.lines()
  comment = "#{words.replace("\n", " ")}{each("x", "outlet", "outlet 3", "outlet 3: color over 9")}"
  for hidden in lines.filter(line => not line.cut('#').0.is_blank()) {
    for at in 0..lines.size {
      expect hiding_line("{lines[..=at].join("\n")}{comment}{hidden}\n") == at + 1
    }
  }
}

const gaps: List<Text> = ["", " ", "\t  ", "\u{a0}", "\u{feff}"]

test "only # signs and white space may come before an outlet, a number and a colon" {
  number = each("1", "015", "16", "99999999999999999999")
  for gap in gaps {
    for other_gap in gaps {
      head = "outlet{gap}{number}{other_gap}:"
      for start in ["#", " # ", "{gap}##{other_gap}# "] {
        expect hiding_line("{start}{head} color over 5") is none
        expect hiding_line("{start}{head} color over 5{head}") == 1
        expect hiding_line("{start}outlet{head}") == 1
        expect hiding_line("{start}é{head}") == 1
        expect hiding_line("outlet 2: color over 5{start}{head}") == 1
        expect hiding_line("outlet 2: size over 5{start}{head}") == 1
      }
    }
  }
}

test "a comment that lacks the outlet, the number or the colon is fine" {
  words =
    each("outlet", "outlet:", "outlet 1", "outlet 1, 2:", "outlets 1:", "outlet B:", "line 1:")
  expect hiding_line("# see {words}\noutlet 2: color over 5 # {words}") is none
}
