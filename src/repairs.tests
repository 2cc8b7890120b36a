import ./edge_plans { TooManyEdges }
import ./requirements
import ./samples { eight_cells, largest_table }

fn repair_of(packed: [u8], buyer: Str, fallbacks: [Outlet]) -> Repair {
  repair(Routing { table: tables.read(packed), wanted: requirements.parse(buyer), fallbacks })
}

test "a table that meets the requirements stays the same" {
  repaired = repair_of(eight_cells(), "outlet 7: weight at least 100 g", [7])
  expect tables.pack(repaired.table) == eight_cells()
  expect repaired.moves == [] and repaired.unfed.emptied == []
}

test "moves go by old outlet and then new, and split a band at a limit" {
  buyer = "outlet 7: weight at least 150 g\noutlet 2: color under 70\noutlet 0: weight over 129 g"
  moves = repair_of(eight_cells(), "{buyer}\noutlet 1: weight over 9 g", [0, 2, 9]).moves
  expect moves.map(move => (move.from, move.to, move.piece.weight.low, move.piece.weight.high))
    == [(1, 2, 0, 9), (7, 0, 130, 149), (7, 9, 120, 129)]
}

test "an outlet isn't emptied if it never had fruit, or gets other fruit in its place" {
  buyer = """
    outlet 8: color under 70
    outlet 9: color under 70
    outlet 3: weight at least 120 g
    outlet 1: weight at least 120 g
    """

  expect repair_of(eight_cells(), buyer, [3, 0]).unfed.emptied == [1, 8]
}

// Neighboring cells feed outlets 1 and 2 in turn.
fn checkers() -> List<u8> {
  var pairs = List<u8>()
  for row in 0..32 * 32 {
    pairs.grow_by(16, if (row / 32 + row) % 2 == 0 { 0x12 } else { 0x21 })
  }

  largest_table(pairs)
}

test "a stranded fruit is named first, and then the first measure that needs too many edges" {
  buyer = "outlet 1: blemish under 50%, color under 50\noutlet 2: color under 60"
  expect repair_of(checkers(), buyer, [1]) fails Stranded { .. }
  expect repair_of(checkers(), buyer, [0]) fails TooManyEdges { measure: :color, needed: 33 }
  expect repair_of(checkers(), "{buyer}, weight under 99 g", [0]) fails TooManyEdges {
    measure: :weight,
    needed: 32,
  }

  expect repair_of(checkers(), "outlet 1: blemish under 50%", [0]) fails TooManyEdges {
    measure: :blemish,
    needed: 32,
  }
}
