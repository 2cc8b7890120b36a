// Reads a buyer's requirements. Each line is worded like a rule, but its limits can be anywhere:
//
//   outlet 1: weight at least 150 g and under 300 g, blemish at most 1.5%  # a comment
import ./measures { Limits, Measure, Range, Reading }
import ./tables { Outlet }

// `wording` is the buyer's own, for quoting in a report.
pub data Requirement { outlet: Outlet, limits: Limits, wording: Text }

pub table Mistake | message: Str {
  no_outlet       | "expected an outlet from 0 to 15 and a colon, as in outlet 1:"
  repeated_outlet | "this outlet already has a line"
  bad_measure     | "expected weight, color or blemish"
  bad_bound       | "expected at least, over, at most or under"
  bad_weight      | "expected whole grams, from 0 g to 65535 g"
  bad_color       | "expected a whole color, from 0 to 100"
  bad_blemish     | "expected a percentage from 0% to 100%, with at most one decimal place"
  impossible      | "no fruit can meet these limits"
}

pub data BadLine { number: Int, mistake: Mistake }

pub fn parse(text: Str) -> List<Requirement> {
  var parsed = List<Requirement>()
  for index, line in text.lines() {
    content = line.cut('#').0
    if content.is_blank() { continue }

    next = parse_line(content) catch mistake { fail BadLine { number: index + 1, mistake } }
    if parsed.any(earlier => earlier.outlet == next.outlet) {
      fail BadLine { number: index + 1, mistake: :repeated_outlet }
    }

    parsed.push(next)
  }

  parsed
}

fn parse_line(line: Str) -> Requirement {
  (head, some(conditions)) = line.cut(':') else fail Mistake.no_outlet
  outlet = parse_outlet(head) else fail Mistake.no_outlet

  var limits = measures.whole_scales
  for condition in conditions.split(',') {
    words = condition.words().list()
    measure =
      Measure.from_name(words.first() else fail Mistake.bad_measure) else fail Mistake.bad_measure
    for limit in words[1..].split_where(word => word == "and") {
      (bound, amount) = parse_limit(measure, limit)
      limits.get(measure) =
        narrowed(limits.get(measure), bound, amount) else fail Mistake.impossible
    }
  }

  Requirement { outlet, limits, wording: conditions.words().list().join(" ") }
}

fn parse_outlet(head: Str) -> Outlet? {
  digits = try head.trim().strip_prefix("outlet")
  Outlet.of(try digits.trim().parse_digits(10))
}

type Bound = at_least | over | at_most | under

fn parse_limit(measure: Measure, words: [Str]) -> (Bound, Reading) {
  (bound, amount_at) = match words {
    ["at", "least", ..] => (Bound.at_least, 2)
    ["at", "most", ..] => (Bound.at_most, 2)
    ["over", ..] => (Bound.over, 1)
    ["under", ..] => (Bound.under, 1)
    else => fail Mistake.bad_bound
  }

  amount = measure.parse_amount(words[amount_at..].join(" ")) else fail match measure {
    :weight => Mistake.bad_weight
    :color => Mistake.bad_color
    :blemish => Mistake.bad_blemish
  }

  (bound, amount)
}

spec fn allows(bound: Bound, amount: Int, reading: Int) -> Bool {
  match bound {
    :at_least => reading >= amount
    :over => reading > amount
    :at_most => reading <= amount
    :under => reading < amount
  }
}

// Returns the part of a range that a limit allows, or none if it allows no part.
fn narrowed(range: Range, bound: Bound, amount: Reading) -> Range? {
  claim every reading: Int {
    (result is some(left) and left.has(reading))
      == (range.has(reading) and allows(bound, amount, reading))
  }

  match bound {
    :at_least => range.cut_to(amount, range.high)
    :over => range.cut_to(amount + 1, range.high)
    :at_most => range.cut_to(range.low, amount)
    :under => range.cut_to(range.low, amount - 1)
  }
}
