// Where a repair sends each fruit, reading by reading.
import ./bands { edge_below }
import ./measures { Fruit, Measure, Range, Reading, meets, whole_scales }
import ./pieces { Edges, lowest, share_band, share_piece }
import ./requirements { Requirement }
import ./tables { Outlet, Table }

// `table` is the old one, and the best fallback comes first.
pub data Routing { table: Table, wanted: List<Requirement>, fallbacks: List<Outlet> }

fn Routing.accepts(self, outlet: Outlet, fruit: Fruit) -> Bool {
  @wanted.all(requirement => requirement.outlet != outlet or meets(fruit, requirement.limits))
}

spec fn Routing.refuses(self, outlet: Outlet, fruit: Fruit) -> Bool {
  any requirement in @wanted {
    requirement.outlet == outlet and not meets(fruit, requirement.limits)
  }
}

spec fn Routing.all_refuse(self, outlets: [Outlet], fruit: Fruit) -> Bool {
  every outlet in outlets { @refuses(outlet, fruit) }
}

// Returns none if the fruit is stranded: it must move, and no fallback accepts it.
pub fn Routing.destination(self, fruit: Fruit) -> Outlet? {
  spec own = @table.outlet_for(fruit)
  claim every requirement in @wanted {
    if result == requirement.outlet { meets(fruit, requirement.limits) }
  }

  claim (result == own) == not @refuses(own, fruit)
  claim (result is none) == (@refuses(own, fruit) and @all_refuse(@fallbacks, fruit))
  claim every at, fallback in @fallbacks {
    if @refuses(own, fruit)
        and @all_refuse(@fallbacks[..at], fruit)
        and not @refuses(fallback, fruit) {
      result == fallback
    }
  }

  current = @table.outlet_for(fruit)
  if @accepts(current, fruit) { return current }
  @fallbacks.first_where(fallback => @accepts(fallback, fruit))
}

// Whether each piece has one destination, so that any fruit in it can stand for the rest.
pub spec fn Routing.is_uniform_between(self, edges: Edges) -> Bool {
  every one: Fruit, other: Fruit {
    if share_piece(edges, one, other) { @destination(one) == @destination(other) }
  }
}

// Returns the table's edges and those of the buyer's limits.
pub fn Routing.possible_edges(self) -> Edges {
  claim pieces.are_all_valid(result)
  claim @is_uniform_between(result)

  Edges {
    weight: @possible_edges_of(:weight),
    color: @possible_edges_of(:color),
    blemish: @possible_edges_of(:blemish),
  }
}

spec fn has_ends_of(measure: Measure, edges: [Reading], range: Range) -> Bool {
  (not (0 < range.low <= measure.top) or edges.has(edge_below(measure, range.low)))
    and (range.high >= measure.top or edges.has(edge_below(measure, range.high + 1)))
}

fn Routing.possible_edges_of(self, measure: Measure) -> List<Reading> {
  claim pieces.are_valid(measure, result)
  claim every edge in @table.axes.get(measure).edges { result.has(edge) }
  claim every requirement in @wanted {
    has_ends_of(measure, result, requirement.limits.get(measure))
  }

  var edges = @table.axes.get(measure).edges
  for requirement in @wanted {
    range = requirement.limits.get(measure)
    if 0 < range.low <= measure.top { edges.push(edge_below(measure, range.low)) }
    if range.high < measure.top { edges.push(edge_below(measure, range.high + 1)) }
  }

  edges.sort()
  edges.dedup()
  edges
}

pub spec fn Routing.is_stranded(self, fruit: Fruit) -> Bool {
  meets(fruit, whole_scales) and @destination(fruit) is none
}

pub spec fn Routing.is_lowest_stranded(self, fruit: Fruit) -> Bool {
  @is_stranded(fruit) and every other: Fruit {
    if @is_stranded(other) {
      (fruit.weight, fruit.color, fruit.blemish) <= (other.weight, other.color, other.blemish)
    }
  }
}

pub fn Routing.lowest_stranded(self) -> Fruit? {
  claim match result {
    some(fruit) => @is_lowest_stranded(fruit)
    none => every fruit: Fruit { not @is_stranded(fruit) }
  }

  all = pieces.cut_by(@possible_edges())
  lowest(try all.first_where(piece => @destination(lowest(piece)) is none))
}
