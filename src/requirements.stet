// Reads a buyer's requirements. Each line is worded like a rule, but its limits can be anywhere:
//
//   outlet 1: weight at least 150 g and under 300 g, blemish at most 1.5%  # a comment
import ./comments { may_hide_requirement }
import ./measures { Fruit, Limits, Measure, Range, Reading, meets, whole_scales }
import ./tables { Outlet }

// `wording` is the buyer's own, for quoting in a report.
pub data Requirement { outlet: Outlet, limits: Limits, wording: Text }

pub table Mistake | message: Str {
  no_outlet       | "expected an outlet from 0 to 15 and a colon, as in outlet 1:"
  repeated_outlet | "this outlet already has a line"
  bad_measure     | "expected weight, color or blemish"
  bad_bound       | "expected at least, over, at most or under"
  bad_weight      | "expected whole grams, from 0 g to 65535 g"
  bad_color       | "expected a whole color, from 0 to 100"
  bad_blemish     | "expected a percentage from 0% to 100%, with at most one decimal place"
  impossible      | "no fruit can meet these limits"
  hiding_comment  | "a comment may hide a requirement"
}

pub data BadLine { number: Int, mistake: Mistake }

// Whether a requirement is for this line's outlet, and accepts just the fruit that meets all of its
// conditions. Limits always accept some fruit, so this is false if any part can't be understood.
pub spec fn is_stated_by(requirement: Requirement, line: Str) -> Bool {
  (head, rest) = line.cut(':')
  rest is some(conditions) and parse_outlet(head) == requirement.outlet and every fruit: Fruit {
    meets(fruit, requirement.limits) == meets_conditions(fruit, conditions.split(',').list())
  }
}

spec fn meets_conditions(fruit: Fruit, conditions: [Str]) -> Bool {
  meets(fruit, whole_scales)
    and every condition in conditions { meets_condition(fruit, condition.words().list()) }
}

spec fn meets_condition(fruit: Fruit, words: [Str]) -> Bool {
  words.size > 0
    and Measure.from_name(words[0]) is some(measure)
    and every limit in words[1..].split_where(word => word == "and") {
      meets_limit(measure, fruit.get(measure), limit)
    }
}

spec fn meets_limit(measure: Measure, reading: Int, words: [Str]) -> Bool {
  match words {
    ["at", "least", ..] => amount_in(measure, words[2..]) is some(amount) and reading >= amount
    ["at", "most", ..] => amount_in(measure, words[2..]) is some(amount) and reading <= amount
    ["over", ..] => amount_in(measure, words[1..]) is some(amount) and reading > amount
    ["under", ..] => amount_in(measure, words[1..]) is some(amount) and reading < amount
    else => false
  }
}

spec fn amount_in(measure: Measure, words: [Str]) -> Int? { measure.reading_in(words.join(" ")) }

pub fn parse(text: Str) -> List<Requirement> {
  // No line is skipped, and no requirement is made up.
  claim if succeeds {
    every line in text.lines() {
      content = line.cut('#').0
      content.is_blank() or any requirement in result { is_stated_by(requirement, content) }
    }
  }

  claim if succeeds {
    every requirement in result {
      any line in text.lines() { is_stated_by(requirement, line.cut('#').0) }
    }
  }

  claim if succeeds {
    every i in 0..result.size, j in 0..i { result[i].outlet != result[j].outlet }
  }

  var parsed = List<Requirement>()
  for index, line in text.lines() {
    if may_hide_requirement(line) { fail BadLine { number: index + 1, mistake: :hiding_comment } }

    content = line.cut('#').0
    if content.is_blank() { continue }

    next = parse_line(content) catch mistake { fail BadLine { number: index + 1, mistake } }
    if parsed.any(earlier => earlier.outlet == next.outlet) {
      fail BadLine { number: index + 1, mistake: :repeated_outlet }
    }

    parsed.push(next)
  }

  parsed
}

fn parse_line(line: Str) -> Requirement {
  claim if succeeds { is_stated_by(result, line) }

  (head, some(conditions)) = line.cut(':') else fail Mistake.no_outlet
  outlet = parse_outlet(head) else fail Mistake.no_outlet

  var limits = whole_scales
  for condition in conditions.split(',').list() { narrow_by(edit limits, condition.words().list()) }
  Requirement { outlet, limits, wording: conditions.words().list().join(" ") }
}

// Reads the words of one condition, such as "color over 5 and under 9".
fn narrow_by(edit limits: Limits, words: [Str]) {
  claim if succeeds {
    every fruit: Fruit {
      meets(fruit, limits) == (meets(fruit, old limits) and meets_condition(fruit, words))
    }
  }

  name = words.first() else fail Mistake.bad_measure
  measure = Measure.from_name(name) else fail Mistake.bad_measure
  parts = words[1..].split_where(word => word == "and")
  for done, limit in parts {
    invariant every fruit: Fruit {
      meets(fruit, limits)
        == (meets(fruit, old limits)
          and every earlier in parts[..done] { meets_limit(measure, fruit.get(measure), earlier) })
    }

    (bound, amount) = parse_limit(measure, limit)
    limits.get(measure) = narrowed(limits.get(measure), bound, amount) else fail Mistake.impossible
  }
}

fn parse_outlet(head: Str) -> Outlet? {
  digits = try head.trim().strip_prefix("outlet")
  Outlet.of(try digits.trim().parse_digits(10))
}

type Bound = at_least | over | at_most | under

fn parse_limit(measure: Measure, words: [Str]) -> (Bound, Reading) {
  claim if succeeds {
    every reading: Int {
      allows(result.0, result.1, reading) == meets_limit(measure, reading, words)
    }
  }

  (bound, amount_at) = match words {
    ["at", "least", ..] => (Bound.at_least, 2)
    ["at", "most", ..] => (Bound.at_most, 2)
    ["over", ..] => (Bound.over, 1)
    ["under", ..] => (Bound.under, 1)
    else => fail Mistake.bad_bound
  }

  amount = measure.parse_amount(words[amount_at..].join(" ")) else fail match measure {
    :weight => Mistake.bad_weight
    :color => Mistake.bad_color
    :blemish => Mistake.bad_blemish
  }

  (bound, amount)
}

spec fn allows(bound: Bound, amount: Int, reading: Int) -> Bool {
  match bound {
    :at_least => reading >= amount
    :over => reading > amount
    :at_most => reading <= amount
    :under => reading < amount
  }
}

// Returns the part of a range that a limit allows, or none if it allows no part.
fn narrowed(range: Range, bound: Bound, amount: Reading) -> Range? {
  claim every reading: Int {
    (result is some(left) and left.has(reading))
      == (range.has(reading) and allows(bound, amount, reading))
  }

  match bound {
    :at_least => range.cut_to(amount, range.high)
    :over => range.cut_to(amount + 1, range.high)
    :at_most => range.cut_to(range.low, amount)
    :under => range.cut_to(range.low, amount - 1)
  }
}
