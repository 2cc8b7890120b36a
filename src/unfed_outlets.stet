// Finds the outlets that a repair leaves with no fruit.
import ./grid { block_of }
import ./measures { Fruit, meets, whole_scales }
import ./pieces { lowest }
import ./routing { Routing }
import ./tables { Outlet, Table, all_outlets }

// `emptied` has the outlets that had fruit, and now have none. `never_fed` has the buyer's outlets
// that get no fruit from either table. Both are in rising order.
pub data Unfed { emptied: List<Outlet>, never_fed: List<Outlet> }

pub spec fn gets_fruit(outlet: Outlet, table: Table) -> Bool {
  opaque

  any fruit: Fruit {
    meets(fruit, whole_scales) and table.outlet_for(fruit) == outlet
  }
}

pub spec fn are_emptied(outlets: [Outlet], before: Table, after: Table) -> Bool {
  every outlet: Outlet {
    outlets.has(outlet) == (gets_fruit(outlet, before) and not gets_fruit(outlet, after))
  }
}

pub spec fn are_never_fed(outlets: [Outlet], routing: Routing, after: Table) -> Bool {
  every outlet: Outlet {
    outlets.has(outlet)
      == ((any requirement in routing.wanted { requirement.outlet == outlet })
        and not gets_fruit(outlet, routing.table)
        and not gets_fruit(outlet, after))
  }
}

spec fn has_no_repeats(outlets: [Outlet]) -> Bool {
  every outlet: Outlet { outlets.count(one => one == outlet) <= 1 }
}

pub fn find(routing: Routing, after: Table) -> Unfed {
  claim are_emptied(result.emptied, routing.table, after), has_no_repeats(result.emptied)
  claim are_never_fed(result.never_fed, routing, after), has_no_repeats(result.never_fed)

  unfed_before = unfed_by(routing.table)
  unfed_after = unfed_by(after)
  Unfed {
    emptied: unfed_after.filter(outlet => not unfed_before.has(outlet)),
    never_fed: unfed_after.filter(
      outlet => unfed_before.has(outlet)
        and routing.wanted.any(requirement => requirement.outlet == outlet)
    ),
  }
}

fn unfed_by(table: Table) -> List<Outlet> {
  claim every outlet: Outlet { result.has(outlet) == not gets_fruit(outlet, table) }
  claim has_no_repeats(result)

  // Every cell holds some fruit, such as its lowest.
  prove every cell in grid.cells(table.extent()) { gets_fruit(table.outlets.at(cell), table) } by {
    sent = table.readings(block_of(cell))
    prove table.outlet_for(lowest(sent)) == table.outlets.at(cell)
  }

  fed = grid.cells(table.extent()).map(cell => table.outlets.at(cell))
  all_outlets.filter(outlet => not fed.has(outlet))
}
