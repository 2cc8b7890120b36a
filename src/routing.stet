// Where a repair sends each fruit, reading by reading.
import ./bands { edge_below }
import ./measures { Fruit, Measure, Reading, meets }
import ./pieces { Edges, lowest }
import ./requirements { Requirement }
import ./tables { Outlet, Table }

// `table` is the old one, and the best fallback comes first.
pub data Routing { table: Table, wanted: List<Requirement>, fallbacks: List<Outlet> }

fn Routing.accepts(self, outlet: Outlet, fruit: Fruit) -> Bool {
  @wanted.all(line => line.outlet != outlet or meets(fruit, line.limits))
}

// Returns none if the fruit is stranded: it must move, and no fallback accepts it.
pub fn Routing.destination(self, fruit: Fruit) -> Outlet? {
  current = @table.outlet_for(fruit)
  if @accepts(current, fruit) { return current }
  @fallbacks.first_where(fallback => @accepts(fallback, fruit))
}

// Returns the table's edges and those of the buyer's limits, rising. Each piece that they cut has
// one destination, so any fruit in it can stand for the rest.
pub fn Routing.possible_edges(self) -> Edges {
  Edges {
    weight: @possible_edges_of(:weight),
    color: @possible_edges_of(:color),
    blemish: @possible_edges_of(:blemish),
  }
}

fn Routing.possible_edges_of(self, measure: Measure) -> List<Reading> {
  var edges = @table.axes.get(measure).edges
  for line in @wanted {
    range = line.limits.get(measure)
    if range.low > 0 { edges.push(edge_below(measure, range.low)) }
    if range.high < measure.top { edges.push(edge_below(measure, range.high + 1)) }
  }

  edges.sort()
  edges.dedup()
  edges
}

pub fn Routing.lowest_stranded(self) -> Fruit? {
  all = pieces.cut_by(@possible_edges())
  lowest(try all.first_where(piece => @destination(lowest(piece)) is none))
}
