// Chooses a repaired table's edges.
import ./bands { Axis, first_above, max_bands, passes_in_old_lookup }
import ./measures { Fruit, Measure, Reading, meets, whole_scales }
import ./pieces { Edges, are_valid, lowest, share_band, share_piece }
import ./routing { Routing }

const max_edges = max_bands - 1

// `all` has the old edges and the added ones, and `axis` has those of them that weren't dropped.
pub data EdgePlan { added: List<Reading>, dropped: List<Reading>, all: List<Reading>, axis: Axis }

pub data TooManyEdges { measure: Measure, needed: Size }

// Whether two fruit are one reading apart across an edge, and otherwise alike.
spec fn straddle(measure: Measure, edge: Int, below: Fruit, above: Fruit) -> Bool {
  meets(below, whole_scales)
    and meets(above, whole_scales)
    and above.weight == below.weight + Int(measure == :weight)
    and above.color == below.color + Int(measure == :color)
    and above.blemish == below.blemish + Int(measure == :blemish)
    and not passes_in_old_lookup(measure, below.get(measure), edge)
    and passes_in_old_lookup(measure, above.get(measure), edge)
}

pub spec fn is_needed(routing: Routing, measure: Measure, edge: Int) -> Bool {
  opaque

  any below: Fruit, above: Fruit {
    straddle(measure, edge, below, above)
      and routing.destination(below) != routing.destination(above)
  }
}

pub spec fn has_needed(routing: Routing, measure: Measure, edges: [Reading]) -> Bool {
  every edge: Reading {
    if is_needed(routing, measure, edge) { edges.has(edge) }
  }
}

pub fn plan(routing: Routing, measure: Measure) -> EdgePlan {
  spec had = routing.table.axes.get(measure).edges
  claim fails == (needed_edges(routing, measure).size > 31)
  claim if succeeds {
    result.axis.measure == measure and has_needed(routing, measure, result.axis.edges)
  }

  claim if succeeds {
    every edge: Reading {
      result.added.has(edge) == (is_needed(routing, measure, edge) and not had.has(edge))
        and result.all.has(edge) == (had.has(edge) or result.added.has(edge))
        and result.axis.edges.has(edge) == (result.all.has(edge) and not result.dropped.has(edge))
    }
  }

  // No more are dropped than have to be, and an edge below a dropped one stays only if it's needed.
  claim if succeeds { result.dropped.is_empty() or result.axis.edges.size == 31 }
  claim if succeeds {
    every edge in result.dropped {
      had.has(edge)
        and every other in result.axis.edges { other > edge or is_needed(routing, measure, other) }
    }
  }

  claim if succeeds {
    are_valid(measure, result.all)
      and are_valid(measure, result.added)
      and are_valid(measure, result.dropped)
  }

  needed = needed_edges(routing, measure)
  if needed.size > max_edges { fail TooManyEdges { measure, needed: needed.size } }

  old_edges = routing.table.axes.get(measure).edges
  added = needed.filter(edge => not old_edges.has(edge))
  unneeded = old_edges.filter(edge => not needed.has(edge))
  all = merged(measure, needed, unneeded)
  excess = max(all.size - max_edges, 0)
  kept = merged(measure, needed, unneeded[excess..])
  axis = Axis.of(measure, kept) else panic("the kept edges fit in a table")
  EdgePlan { added, dropped: unneeded[..excess], all, axis }
}

fn merged(measure: Measure, one: [Reading], other: [Reading]) -> List<Reading> {
  proved require are_valid(measure, one),
    are_valid(measure, other),
    every edge in one { not other.has(edge) }
  claim are_valid(measure, result) and result.size == one.size + other.size
  claim every edge: Reading { result.has(edge) == (one.has(edge) or other.has(edge)) }

  (one + other).sorted()
}

pub fn needed_edges(routing: Routing, measure: Measure) -> List<Reading> {
  claim are_valid(measure, result)
  claim every edge: Reading { result.has(edge) == is_needed(routing, measure, edge) }

  possible = routing.possible_edges()
  candidates = possible.get(measure)
  needed = candidates.filter(edge => separates_any(routing, possible, measure, edge))

  // Two fruit across any other edge share a piece, and so a destination.
  prove has_needed(routing, measure, candidates)
  prove every edge in candidates {
    if is_needed(routing, measure, edge) { needed.has(edge) }
  }

  needed
}

fn separates_any(routing: Routing, possible: Edges, measure: Measure, edge: Reading) -> Bool {
  proved require pieces.are_all_valid(possible), routing.is_uniform_between(possible)
  proved require 1 <= first_above(measure, edge) <= measure.top
  claim result == is_needed(routing, measure, edge)

  section = cross_section(possible, measure)
  proof section_shows_need(routing, possible, measure, section, edge)
  section.any(fruit => separates(routing, measure, edge, fruit))
}

// Returns one fruit from each piece that the other two measures' edges cut.
fn cross_section(edges: Edges, measure: Measure) -> List<Fruit> {
  proved require pieces.are_all_valid(edges)
  claim is_cross_section(result, edges, measure)

  var others = copy edges
  others.get(measure) = []
  pieces.cut_by(others).map(piece => lowest(piece))
}

spec fn is_cross_section(section: [Fruit], edges: Edges, measure: Measure) -> Bool {
  (every sample in section { meets(sample, whole_scales) }) and every fruit: Fruit {
    if meets(fruit, whole_scales) {
      any sample in section { stands_for(sample, fruit, edges, measure) }
    }
  }
}

spec fn stands_for(sample: Fruit, fruit: Fruit, edges: Edges, measure: Measure) -> Bool {
  (measure == :weight or share_band(:weight, edges.weight, fruit.weight, sample.weight))
    and (measure == :color or share_band(:color, edges.color, fruit.color, sample.color))
    and (measure == :blemish or share_band(:blemish, edges.blemish, fruit.blemish, sample.blemish))
}

// Whether the two fruit on either side of an edge, and otherwise like this one, end up apart.
fn separates(routing: Routing, measure: Measure, edge: Reading, fruit: Fruit) -> Bool {
  proved require 1 <= first_above(measure, edge) <= measure.top, meets(fruit, whole_scales)
  claim if result { is_needed(routing, measure, edge) }

  above = first_above(measure, edge)
  routing.destination(with_reading(fruit, measure, above - 1))
    != routing.destination(with_reading(fruit, measure, above))
}

fn with_reading(take fruit: Fruit, measure: Measure, reading: Reading) -> Fruit {
  fruit.get(measure) = reading
  fruit
}

// An edge that parts two fruit also parts the two that stand for them.
proof fn section_shows_need(
  routing: Routing,
  possible: Edges,
  measure: Measure,
  section: [Fruit],
  edge: Reading,
) {
  require routing.is_uniform_between(possible), is_cross_section(section, possible, measure)
  claim every below: Fruit, above: Fruit {
    if straddle(measure, edge, below, above)
        and routing.destination(below) != routing.destination(above) {
      possible.get(measure).has(edge)
        and any fruit in section { separates(routing, measure, edge, fruit) }
    }
  } by {
    if section.first_where(one => stands_for(one, below, possible, measure)) is some(sample) {
      prove share_piece(possible, below, with_reading(sample, measure, below.get(measure)))
      prove share_piece(possible, above, with_reading(sample, measure, above.get(measure)))
    }
  }
}

// Walking from one fruit up to the other never crosses a needed edge.
proof fn same_along(
  routing: Routing,
  measure: Measure,
  edges: [Reading],
  fruit: Fruit,
  low: Reading,
  high: Reading,
) {
  require has_needed(routing, measure, edges), meets(fruit, whole_scales)
  require low <= high <= measure.top, share_band(measure, edges, low, high)
  decreases high - low
  claim routing.destination(with_reading(fruit, measure, low))
    == routing.destination(with_reading(fruit, measure, high))

  if low < high {
    edge = bands.edge_below(measure, high)
    prove not edges.has(edge)
    same_along(routing, measure, edges, fruit, low, high - 1)
  }
}

// Fruit that no needed edge parts has one destination.
pub proof fn needed_edges_suffice(routing: Routing, edges: Edges, one: Fruit, other: Fruit) {
  require has_needed(routing, :weight, edges.weight),
    has_needed(routing, :color, edges.color),
    has_needed(routing, :blemish, edges.blemish)
  require share_piece(edges, one, other)
  claim routing.destination(one) == routing.destination(other)

  same_along(
    routing,
    :weight,
    edges.weight,
    one,
    min(one.weight, other.weight),
    max(one.weight, other.weight),
  )
  same_along(
    routing,
    :color,
    edges.color,
    Fruit { ..one, weight: other.weight },
    min(one.color, other.color),
    max(one.color, other.color),
  )
  same_along(
    routing,
    :blemish,
    edges.blemish,
    other,
    min(one.blemish, other.blemish),
    max(one.blemish, other.blemish),
  )
}
