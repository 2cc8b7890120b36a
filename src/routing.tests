import ./samples { eight_cells }

// Outlet 7 gets the fruit of at least 120 g and color 70, with at most 2.0% blemish.
fn routing_for(buyer: Str, fallbacks: [Outlet]) -> Routing {
  Routing { table: tables.read(eight_cells()), wanted: requirements.parse(buyer), fallbacks }
}

fn weighing(weight: Reading) -> Fruit { Fruit { weight, color: 70, blemish: 0 } }

const sizes = "outlet 7: weight at least 150 g\noutlet 9: weight at least 130 g"

test "a fruit stays where it's accepted, and else goes to the first fallback that accepts it" {
  routing = routing_for(sizes, [7, 9, 0, 1])
  expect [119, 120, 129, 130, 149, 150].map(weight => routing.destination(weighing(weight)))
    == [3, 0, 0, 9, 9, 7]
  expect routing.lowest_stranded() is none
  expect routing_for(sizes, [9]).destination(weighing(129)) is none
}

test "each limit gives an edge on its own side, unless it's at the end of a scale" {
  buyer = """
    outlet 1: weight over 204 g and at most 65535 g, color at least 0 and under 70
    outlet 2: weight at least 50 g, color at most 80, blemish over 0% and under 1.5%
    outlet 3: blemish at least 1.5% and at most 9%
    """

  expect routing_for(buyer, [0]).possible_edges()
    == Edges { weight: [50, 120, 205], color: [70, 81], blemish: [0, 14, 20, 90] }
}

test "the lowest stranded fruit goes by weight, then color, then blemish" {
  buyer = "outlet 7: weight under 200 g, color under 90, blemish under 1.5%"
  expect routing_for(buyer, [7]).lowest_stranded() == Fruit { weight: 120, color: 70, blemish: 15 }
  expect routing_for("{buyer}\noutlet 4: color under 100", [7]).lowest_stranded()
    == Fruit { weight: 0, color: 100, blemish: 21 }
}
