import ./buyers { random_buyer, tops }
import ./measures { ByMeasure }
import ./samples { readings_near }

test "a line gives an outlet's limits, and other measures are free" {
  text =
    "# Export\r\n\r\noutlet 12:  blemish at most 1.5%, weight over 150 g and under 300 g # net\r\n"
  limits = Limits {
    weight: Range { low: 151, high: 299 },
    color: Range { low: 0, high: 100 },
    blemish: Range { low: 0, high: 15 },
  }

  wording = "blemish at most 1.5%, weight over 150 g and under 300 g"
  expect parse(text) == [Requirement { outlet: 12, limits, wording }]
}

test "every limit on a measure counts" {
  [one] =
    parse("outlet 1: color at least 70, color at least 60 and at most 70") else panic("one line")
  expect one.limits.color == Range { low: 70, high: 70 }
}

test "a line that can't be understood is refused, and not skipped" {
  (line, mistake) = each(
    ("weight over 150 g", Mistake.no_outlet),
    ("outlet 16: color over 5", Mistake.no_outlet),
    ("outlet 257: color over 5", Mistake.no_outlet),
    ("outlet 1, 2: color over 5", Mistake.no_outlet),
    ("outlet 3: color over 5", Mistake.repeated_outlet),
    ("outlet 1:", Mistake.bad_measure),
    ("outlet 1: color over 5,", Mistake.bad_measure),
    ("outlet 1: size over 5", Mistake.bad_measure),
    ("outlet 1: color", Mistake.bad_bound),
    ("outlet 1: color over 5 and", Mistake.bad_bound),
    ("outlet 1: color over 5 and weight over 9 g", Mistake.bad_bound),
    ("outlet 1: color over 5 or under 2", Mistake.bad_color),
    ("outlet 1: weight over", Mistake.bad_weight),
    ("outlet 1: blemish under 2,5%", Mistake.bad_blemish),
    ("outlet 1: color over 5 and under 6", Mistake.impossible),
    ("outlet 1: weight under 0 g", Mistake.impossible),
    ("outlet 1: blemish over 100%", Mistake.impossible),
  )

  expect parse("outlet 3: color over 1\n\n{line}") fails BadLine { number: 3, mistake: found }
    and found == mistake
}

test "damaged text is read or refused, without a panic" (position: u8, inserted: Text) {
  line = "outlet 1: weight at least 150 g and under 300 g, blemish at most 1.5%"
  at = Int(position) % line.size
  _ = parse("{line[..at]}{inserted}{line[at + 1..]}") catch BadLine(_) { [] }
}

pub const marks = ByMeasure<List<Reading>> {
  weight: [120, 300],
  color: [40, 75],
  blemish: [20, 100],
}

test "drawn text is accepted, and allows just the readings that all its limits do" (seed: u32) {
  buyer = random_buyer(seed, marks)
  parsed = parse(buyer.text)
  expect parsed.size == buyer.lines.size
  for at, line in buyer.lines {
    expect parsed[at].outlet == line.outlet and parsed[at].wording == line.wording
    for measure in Measure.all {
      for reading in readings_near(line.amounts(measure), tops.get(measure)) {
        expect parsed[at].limits.get(measure).has(reading) == line.allows(measure, reading)
      }
    }
  }
}

test "the last limit of a long line counts, and a mistake there is refused" {
  (filler, last) = each((", color over 1", ", color"), (" and over 1", " and"))
  line = "outlet 1: color over 1{filler.repeat(each(3, 4, 1000))}{last}"
  expect parse("{line} under 50")[0].limits.color == Range { low: 2, high: 49 }
  expect parse("{line} below 50") fails BadLine { number: 1, mistake: :bad_bound }
}
