// Tables that several modules' tests share.
import crc
import random
import ./bands { Span }
import ./grid { Block }
import ./legacy { Legacy, Readings }
import ./measures { Fruit, Reading }
import ./rule_file
import ./rules { Rule }
import ./tables

// Adds the checksum that a table ends with.
pub fn sealed(body: [u8]) -> List<u8> {
  var packed = copy body
  packed.put_be32(crc.crc32(0, body))
  packed
}

// Packed by hand. It has edges at 120 g, color 70 and 2.0% blemish, and outlets 1 to 8 in order.
pub fn eight_cells() -> List<u8> {
  sealed(concat(["CGT1", [1, 1, 1], [0, 120, 0, 70, 0, 20], [0x12, 0x34, 0x56, 0x78]]))
}

// Each measure has edges at 1 to 31. `pairs` has all the cells' outlets, two to a byte.
pub fn largest_table(pairs: [u8]) -> List<u8> {
  var header = concat(["CGT1", [31, 31, 31]])
  for at in 0..3 * 31 { header.put_be16(u16(1 + at % 31)) }
  sealed(header + pairs)
}

const full_weight_edges: List<Text> = List.filled_by(31, at => "{60 + 10 * at} g")

// Compiles rules for a table that has 31 weight edges, from 60 g to 360 g.
pub fn full_table(rule_lines: [Text], color_edges: Str = "none") -> List<u8> {
  Legacy.compile("""
    weight edges: {full_weight_edges.join(", ")}
    color edges: {color_edges}
    blemish edges: none
    {rule_lines.join("\n")}
    """)
}

// Returns rules that need all of `full_table`'s weight edges. The bands feed outlets 1 and 2 in
// turn, apart from the heaviest, which goes to outlet 0.
pub fn stripes() -> List<Text> {
  List.filled_by(31, at => "outlet {1 + at % 2}: weight under {full_weight_edges[at]}")
}

// Draws rising edges, which are often neighbors or at an end of the scale.
fn draw_edges(edit rng: random.Rng, most: Int, lowest: Int, highest: Int) -> List<Int> {
  var edges = List<Int>()
  for _ in 0..rng.below(most + 1) {
    edges.push(match rng.below(4) {
      0 => lowest + rng.below(3)
      1 => highest - rng.below(3)
      else => lowest + rng.below(min(highest - lowest, 400))
    })
  }

  edges.sort()
  edges.dedup()
  edges
}

// Packs a table of random cells straight from the documented layout, with no rules behind it.
pub fn random_table(seed: u32, most_edges: Int = 4) -> List<u8> {
  var rng = random.new(seed)
  weight = draw_edges(edit rng, most_edges, 1, 65535)
  color = draw_edges(edit rng, most_edges, 1, 100)
  blemish = draw_edges(edit rng, most_edges, 0, 999)
  draw_cells(edit rng, weight, color, blemish)
}

// The same, but one or two measures have 30 or 31 edges, and the rest have at most one.
pub fn crowded_table(seed: u32) -> List<u8> {
  var rng = random.new(seed), edges = List<List<Int>>()
  for _ in 0..3 { edges.push(draw_edges(edit rng, 1, 1, 100)) }
  for _ in 0..2 {
    measure_at = rng.below(3)
    edges[measure_at] = List.filled_by(30 + rng.below(2), at => 3 * at + 2)
  }

  draw_cells(edit rng, edges[0], edges[1], edges[2])
}

fn draw_cells(edit rng: random.Rng, weight: [Int], color: [Int], blemish: [Int]) -> List<u8> {
  var body = concat(["CGT1", [u8(weight.size), u8(color.size), u8(blemish.size)]])
  for edge in weight + color + blemish { body.put_be16(u16(edge)) }

  outlet_count = [2, 3, 16][rng.below(3)]
  for at in 0..(weight.size + 1) * (color.size + 1) * (blemish.size + 1) {
    outlet = u8(rng.below(outlet_count))
    if at % 2 == 0 { body.push(outlet << 4) } else { body[body.size - 1] |= outlet }
  }

  sealed(body)
}

// Returns both ends of a scale, and the readings on and beside each of these.
pub fn readings_near(marks: [Reading], top: Reading) -> List<Reading> {
  var near: List<Reading> = [0, top]
  for mark in marks {
    for reading in max(mark - 1, 0)..=min(mark + 1, top) { near.push_unique(reading) }
  }

  near
}

// Returns a fruit for every combination of the readings near these.
pub fn fruit_near(weights: [Reading], colors: [Reading], blemishes: [Reading]) -> List<Fruit> {
  var all = List<Fruit>()
  for weight in readings_near(weights, 65535) {
    for color in readings_near(colors, 100) {
      for blemish in readings_near(blemishes, 1000) { all.push(Fruit { weight, color, blemish }) }
    }
  }

  all
}

pub fn old_outlets(packed: [u8], all: [Fruit]) -> List<u8> {
  readings = all.map(fruit => Readings {
    weight: u16(fruit.weight),
    color: u16(fruit.color),
    blemish: u16(fruit.blemish),
  })

  Legacy.lookup(packed, readings) else panic("the old reader refused the table")
}

fn draw_span(edit rng: random.Rng, all: Span) -> Span {
  one = rng.below(all.last + 1)
  other = rng.below(all.last + 1)
  match rng.below(4) {
    0 => all
    1 => Span { first: 0, last: one }
    2 => Span { first: one, last: all.last }
    else => Span { first: min(one, other), last: max(one, other) }
  }
}

// Returns rules that overlap, and often share an outlet or hide one another.
pub fn random_rules(seed: u32, extent: Block, count: Size) -> List<Rule> {
  var rng = random.new(seed), drawn = List<Rule>()
  outlet_count = [3, 16][rng.below(2)]
  for _ in 0..count {
    weight = draw_span(edit rng, extent.weight)
    color = draw_span(edit rng, extent.color)
    blemish = draw_span(edit rng, extent.blemish)
    drawn.push(Rule {
      block: Block { weight, color, blemish },
      outlet: u8(rng.below(outlet_count)),
    })
  }

  drawn
}

// Compiles eight drawn rules into a table that has the same edges as `shape`.
pub fn table_from_random_rules(seed: u32, shape: [u8]) -> List<u8> {
  table = tables.read(shape)
  Legacy.compile(rule_file.write(table, random_rules(seed, table.extent(), 8)))
}
