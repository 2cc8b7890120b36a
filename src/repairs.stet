// Repairs a table to meet a buyer's requirements, and works out what that changes.
import ./edge_plans { EdgePlan }
import ./grid { Grid, block_of }
import ./measures { ByMeasure, Fruit, Limits }
import ./pieces { Edges, lowest }
import ./routing { Routing }
import ./tables { Axes, Outlet, Table }

pub data Move { from: Outlet, to: Outlet, piece: Limits }

// `emptied` has the outlets that had fruit, and now have none.
pub data Repair {
  table: Table,
  edges: ByMeasure<EdgePlan>,
  moves: List<Move>,
  emptied: List<Outlet>,
}

pub data Stranded { fruit: Fruit }

pub fn repair(routing: Routing) -> Repair {
  if routing.lowest_stranded() is some(fruit) { fail Stranded { fruit } }

  weight = edge_plans.plan(routing, :weight)
  color = edge_plans.plan(routing, :color)
  blemish = edge_plans.plan(routing, :blemish)
  axes: Axes = ByMeasure { weight: weight.axis, color: color.axis, blemish: blemish.axis }
  table = rerouted(routing, axes)

  all_edges = Edges { weight: weight.all, color: color.all, blemish: blemish.all }
  Repair {
    table,
    edges: ByMeasure { weight, color, blemish },
    moves: moves_between(routing.table, table, all_edges),
    emptied: emptied_outlets(routing.table, table),
  }
}

// The axes have every needed edge, so all the fruit in a cell has one destination.
fn rerouted(routing: Routing, axes: Axes) -> Table {
  var table = Table { axes, outlets: Grid<Outlet>.filled(0) }
  for cell in grid.cells(table.extent()) {
    fruit = lowest(table.readings(block_of(cell)))
    table.outlets.at(cell) = routing.destination(fruit) else panic("no fruit is stranded")
  }

  table
}

// `edges` has those of both tables. The sort is stable, so each pair's pieces stay in order.
fn moves_between(before: Table, after: Table, edges: Edges) -> List<Move> {
  proved require pieces.are_all_valid(edges)

  pieces.cut_by(edges)
    .map(piece => move_of(before, after, piece))
    .filter(move => move.from != move.to)
    .sorted_by(move => (move.from, move.to))
}

fn move_of(before: Table, after: Table, piece: Limits) -> Move {
  Move { from: before.outlet_for(lowest(piece)), to: after.outlet_for(lowest(piece)), piece }
}

fn emptied_outlets(before: Table, after: Table) -> List<Outlet> {
  List
    .filled_by(16, outlet => Outlet(outlet))
    .filter(outlet => feeds(before, outlet) and not feeds(after, outlet))
}

fn feeds(table: Table, outlet: Outlet) -> Bool {
  grid.cells(table.extent()).any(cell => table.outlets.at(cell) == outlet)
}
