// Draws a buyer's requirements as text, along with what they mean. Nothing here calls the parser.
import random { Rng }
import ./measures { ByMeasure, Measure, Reading }
import ./samples

pub table Comparison | words: Str {
  at_least           | "at least"
  over               | "over"
  at_most            | "at most"
  under              | "under"
}

pub data Limit { measure: Measure, comparison: Comparison, amount: Reading }

// `wording` is what follows the colon, with single spaces.
pub data Line { outlet: u8, limits: List<Limit>, wording: Text }

pub data Buyer { lines: List<Line>, text: Text }

pub const tops = ByMeasure<Reading> { weight: 65535, color: 100, blemish: 1000 }

pub fn Line.is_too_low(self, measure: Measure, reading: Int) -> Bool {
  @limits.any(
    limit => limit.measure == measure and match limit.comparison {
      :at_least => reading < limit.amount
      :over => reading <= limit.amount
      else => false
    }
  )
}

pub fn Line.is_too_high(self, measure: Measure, reading: Int) -> Bool {
  @limits.any(
    limit => limit.measure == measure and match limit.comparison {
      :at_most => reading > limit.amount
      :under => reading >= limit.amount
      else => false
    }
  )
}

pub fn Line.allows(self, measure: Measure, reading: Int) -> Bool {
  not @is_too_low(measure, reading) and not @is_too_high(measure, reading)
}

pub fn Line.amounts(self, measure: Measure) -> List<Reading> {
  @limits.filter(limit => limit.measure == measure).map(limit => limit.amount)
}

fn Line.can_be_met(self, measure: Measure) -> Bool {
  samples.readings_near(@amounts(measure), tops.get(measure)).any(one => @allows(measure, one))
}

// Most limits are on or beside one of `marks`. Low outlets come up most, as in `random_table`.
pub fn random_buyer(seed: u32, marks: ByMeasure<List<Reading>>) -> Buyer {
  var rng = random.new(seed)
  var outlets = List.filled_by([2, 3, 4, 16][rng.below(4)], outlet => u8(outlet))
  rng.shuffle(edit outlets)
  outlets.truncate(1 + rng.below(2 * outlets.size))

  var lines = List<Line>(), text = pick(edit rng, ["", "\u{feff}"])
  for outlet in outlets {
    line = draw_line(edit rng, outlet, marks)
    if not lines.is_empty() { text.add(pick(edit rng, ["\n", "\r\n"])) }
    text.add(pick(edit rng, ["", "", "  ", " \n", "# outlet {outlet}: color over 99\n"]))
    text.add("outlet {outlet}: {line.wording}".replace(" ", pick(edit rng, [" ", " ", " \t"])))
    text.add(pick(edit rng, ["", "", " # agreed: 3 May, #2", "#, weight under 1 g"]))
    lines.push(line)
  }

  Buyer { lines, text: text + pick(edit rng, ["\n", "\r\n", "\r\n\r\n"]) }
}

// A line has up to eight conditions, of up to four limits each. Some fruit can meet them all.
fn draw_line(edit rng: Rng, outlet: u8, marks: ByMeasure<List<Reading>>) -> Line {
  var line = Line { outlet, limits: [], wording: "" }, conditions = List<Text>()
  for _ in 0..[1, 2, 3, 5, 8][rng.below(5)] {
    measure = Measure.all[rng.below(3)]
    count = [1, 1, 2, 4][rng.below(4)]
    var phrases = List<Text>()
    while phrases.size < count {
      limit = draw_limit(edit rng, measure, marks.get(measure))
      line.limits.push(limit)
      if line.can_be_met(measure) {
        phrases.push(phrase(edit rng, limit))
      } else {
        _ = line.limits.pop()
      }
    }

    conditions.push("{measure.name} {phrases.join(" and ")}")
  }

  Line { ..line, wording: conditions.join(pick(edit rng, [", ", ",", " , "])) }
}

fn draw_limit(edit rng: Rng, measure: Measure, marks: [Reading]) -> Limit {
  top = tops.get(measure)
  near = samples.readings_near(marks, top)
  amount = if rng.below(3) == 0 { rng.below(min(top, 500)) } else { near[rng.below(near.size)] }
  Limit { measure, comparison: Comparison.all[rng.below(4)], amount }
}

fn phrase(edit rng: Rng, limit: Limit) -> Text {
  amount = limit.amount
  gap = pick(edit rng, ["", " "])
  written = match limit.measure {
    :weight => "{amount}{gap}g"
    :color => "{amount}"
    :blemish if amount % 10 == 0 and rng.below(2) == 0 => "{amount / 10}{gap}%"
    :blemish => "{amount / 10}.{amount % 10}{gap}%"
  }

  "{limit.comparison.words} {written}"
}

fn pick(edit rng: Rng, choices: [Text]) -> Text { choices[rng.below(choices.size)] }
