// Repairs a table to meet a buyer's requirements, and works out what that changes.
import ./audit
import ./edge_plans { EdgePlan, has_needed, needed_edges }
import ./grid { Cell, Grid, block_of }
import ./measures { ByMeasure, Fruit, Limits, Measure, meets, whole_scales }
import ./pieces { Edges, lowest, share_piece }
import ./routing { Routing }
import ./tables { Axes, Outlet, Table }
import ./unfed_outlets { Unfed, are_emptied, are_never_fed, gets_fruit }

pub data Move { from: Outlet, to: Outlet, piece: Limits }

pub data Repair { table: Table, edges: ByMeasure<EdgePlan>, moves: List<Move>, unfed: Unfed }

pub data Stranded { fruit: Fruit }

spec fn follows(table: Table, routing: Routing) -> Bool {
  every fruit: Fruit {
    if meets(fruit, whole_scales) { routing.destination(fruit) == table.outlet_for(fruit) }
  }
}

// Whether these list exactly the fruit that moved, once each, with its old outlet and its new one.
pub spec fn are_moves_between(moves: [Move], before: Table, after: Table) -> Bool {
  (every move in moves { move.from != move.to and is_true_of(move, before, after) })
    and every fruit: Fruit {
      if meets(fruit, whole_scales) and before.outlet_for(fruit) != after.outlet_for(fruit) {
        moves.count(move => meets(fruit, move.piece)) == 1
      }
    }
}

spec fn is_true_of(move: Move, before: Table, after: Table) -> Bool {
  every fruit: Fruit {
    if meets(fruit, move.piece) {
      meets(fruit, whole_scales)
        and move.from == before.outlet_for(fruit)
        and move.to == after.outlet_for(fruit)
    }
  }
}

pub fn repair(routing: Routing) -> Repair {
  claim if succeeds { follows(result.table, routing) }
  claim if succeeds { audit.meets_all(result.table, routing.wanted) }
  claim if succeeds { are_moves_between(result.moves, routing.table, result.table) }
  claim if succeeds {
    are_emptied(result.unfed.emptied, routing.table, result.table)
  }

  claim if succeeds { are_never_fed(result.unfed.never_fed, routing, result.table) }

  // No buyer is left without fruit unnoticed, and none is named twice.
  claim if succeeds {
    every requirement in routing.wanted {
      (result.unfed.emptied + result.unfed.never_fed).count(outlet => outlet == requirement.outlet)
        == if gets_fruit(requirement.outlet, result.table) { 0 } else { 1 }
    }
  }

  claim if succeeds {
    every measure: Measure {
      result.edges.get(measure) == edge_plans.plan(routing, measure)
        and result.table.axes.get(measure) == result.edges.get(measure).axis
    }
  }

  claim if fails Stranded(stranded) { routing.is_lowest_stranded(stranded.fruit) }
  claim if fails {
    (any fruit: Fruit { routing.is_stranded(fruit) })
      or any measure: Measure { needed_edges(routing, measure).size > 31 }
  }

  if routing.lowest_stranded() is some(fruit) { fail Stranded { fruit } }

  weight = edge_plans.plan(routing, :weight)
  color = edge_plans.plan(routing, :color)
  blemish = edge_plans.plan(routing, :blemish)
  axes: Axes = ByMeasure { weight: weight.axis, color: color.axis, blemish: blemish.axis }
  table = rerouted(routing, axes)

  all_edges = Edges { weight: weight.all, color: color.all, blemish: blemish.all }
  Repair {
    table,
    edges: ByMeasure { weight, color, blemish },
    moves: by_outlets(moves_between(routing.table, table, all_edges)),
    unfed: unfed_outlets.find(routing, table),
  }
}

fn rerouted(routing: Routing, axes: Axes) -> Table {
  proved require has_all_needed(routing, axes)
  claim result.axes == axes and follows(result, routing)

  var table = Table { axes, outlets: Grid<Outlet>.filled(0) }
  cells = grid.cells(table.extent())
  spec shape = table
  for done, cell in cells {
    invariant every fruit: Fruit {
      if meets(fruit, whole_scales) and cells[..done].has(shape.cell_of(fruit)) {
        routing.destination(fruit) == table.outlets.at(shape.cell_of(fruit))
      }
    }

    table.outlets.at(cell) = destination_of(routing, table, cell)
  }

  table
}

spec fn has_all_needed(routing: Routing, axes: Axes) -> Bool {
  has_needed(routing, :weight, axes.weight.edges)
    and has_needed(routing, :color, axes.color.edges)
    and has_needed(routing, :blemish, axes.blemish.edges)
}

fn destination_of(routing: Routing, table: Table, cell: Cell) -> Outlet {
  proved require has_all_needed(routing, table.axes), grid.contains(table.extent(), cell)
  claim every fruit: Fruit {
    if meets(fruit, whole_scales) and table.cell_of(fruit) == cell {
      routing.destination(fruit) == result
    }
  }

  sample = lowest(table.readings(block_of(cell)))
  prove every fruit: Fruit {
    if meets(fruit, whole_scales) and table.cell_of(fruit) == cell {
      routing.destination(fruit) == routing.destination(sample)
    }
  } by {
    edges = Edges {
      weight: table.axes.weight.edges,
      color: table.axes.color.edges,
      blemish: table.axes.blemish.edges,
    }

    edge_plans.needed_edges_suffice(routing, edges, fruit, sample)
  }

  routing.destination(sample) else panic("no fruit is stranded")
}

spec fn has_edges_of(edges: Edges, table: Table) -> Bool {
  (every edge in table.axes.weight.edges { edges.weight.has(edge) })
    and (every edge in table.axes.color.edges { edges.color.has(edge) })
    and (every edge in table.axes.blemish.edges { edges.blemish.has(edge) })
}

fn moves_between(before: Table, after: Table, edges: Edges) -> List<Move> {
  proved require pieces.are_all_valid(edges),
    has_edges_of(edges, before),
    has_edges_of(edges, after)
  claim are_moves_between(result, before, after)

  all = pieces.cut_by(edges)
  prove every one: Fruit, other: Fruit {
    if share_piece(edges, one, other) {
      before.cell_of(one) == before.cell_of(other) and after.cell_of(one) == after.cell_of(other)
    }
  }

  prove every piece in all { is_true_of(move_of(before, after, piece), before, after) }
  trips = all.map(piece => move_of(before, after, piece))
  moves = trips.filter(move => move.from != move.to)
  prove every fruit: Fruit {
    if meets(fruit, whole_scales) and before.outlet_for(fruit) != after.outlet_for(fruit) {
      moves.count(move => meets(fruit, move.piece)) == 1
    }
  } by {
    prove trips.count(move => meets(fruit, move.piece)) == all.count(piece => meets(fruit, piece))
    prove every move in trips {
      if meets(fruit, move.piece) { move.from != move.to }
    }

    keeps_moves_of(fruit, trips)
  }

  moves
}

proof fn keeps_moves_of(fruit: Fruit, trips: [Move]) {
  require every move in trips {
    if meets(fruit, move.piece) { move.from != move.to }
  }

  claim trips.filter(move => move.from != move.to).count(move => meets(fruit, move.piece))
    == trips.count(move => meets(fruit, move.piece))
}

// The sort is stable, so each pair's pieces stay in order.
fn by_outlets(moves: [Move]) -> List<Move> {
  claim every move in result { moves.has(move) }
  claim every fruit: Fruit {
    result.count(move => meets(fruit, move.piece)) == moves.count(move => meets(fruit, move.piece))
  }

  moves.sorted_by(move => (move.from, move.to))
}

fn move_of(before: Table, after: Table, piece: Limits) -> Move {
  Move { from: before.outlet_for(lowest(piece)), to: after.outlet_for(lowest(piece)), piece }
}
