// Chooses a repaired table's edges.
import ./bands { Axis, first_above, max_bands }
import ./measures { Fruit, Measure, Reading }
import ./pieces { lowest }
import ./routing { Routing }

const max_edges = max_bands - 1

// `all` has the old edges and the added ones, and `axis` has those of them that weren't dropped.
pub data EdgePlan { added: List<Reading>, dropped: List<Reading>, all: List<Reading>, axis: Axis }

pub data TooManyEdges { measure: Measure, needed: Size }

pub fn plan(routing: Routing, measure: Measure) -> EdgePlan {
  needed = needed_edges(routing, measure)
  if needed.size > max_edges { fail TooManyEdges { measure, needed: needed.size } }

  old_edges = routing.table.axes.get(measure).edges
  added = needed.filter(edge => not old_edges.has(edge))
  unneeded = old_edges.filter(edge => not needed.has(edge))
  all = (needed + unneeded).sorted()
  excess = max(all.size - max_edges, 0)
  kept = (needed + unneeded[excess..]).sorted()
  axis = Axis.of(measure, kept) else panic("the kept edges fit in a table")
  EdgePlan { added, dropped: unneeded[..excess], all, axis }
}

// Tries each edge with one fruit from each piece of the other two measures.
fn needed_edges(routing: Routing, measure: Measure) -> List<Reading> {
  var others = routing.possible_edges()
  candidates = replace(edit others.get(measure), [])
  section = pieces.cut_by(others)
  candidates.filter(edge => section.any(piece => separates(routing, measure, edge, lowest(piece))))
}

// Whether the two fruit on either side of an edge, and otherwise like this one, end up apart.
fn separates(routing: Routing, measure: Measure, edge: Reading, fruit: Fruit) -> Bool {
  above = first_above(measure, edge)
  routing.destination(with_reading(fruit, measure, above - 1))
    != routing.destination(with_reading(fruit, measure, above))
}

fn with_reading(take fruit: Fruit, measure: Measure, reading: Reading) -> Fruit {
  fruit.get(measure) = reading
  fruit
}
