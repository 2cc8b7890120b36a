import ./measures { Reading }

type Ends = (Reading, Reading)

fn moved(weight: Ends, color: Ends, blemish: Ends = (0, 0)) -> Move {
  piece = Limits {
    weight: Range { low: weight.0, high: weight.1 },
    color: Range { low: color.0, high: color.1 },
    blemish: Range { low: blemish.0, high: blemish.1 },
  }

  Move { from: 1, to: 2, piece }
}

// Each row is a weight, each column is a color, and each # moves.
fn drawn(rows: [Str]) -> List<Move> {
  var moves = List<Move>()
  for weight, row in rows {
    for color, mark in row.bytes {
      if mark == '#' { moves.push(moved((weight, weight), (color, color))) }
    }
  }

  moves
}

expect joined([]) == []

test "a whole block becomes one move, up to the ends of the scales" {
  var moves = List<Move>()
  for weight in [(0, 65534), (65535, 65535)] {
    for color in [(0, 0), (1, 49), (50, 100)] {
      for blemish in [(0, 20), (21, 1000)] { moves.push(moved(weight, color, blemish)) }
    }
  }

  expect joined(moves) == [moved((0, 65535), (0, 100), (0, 1000))]
}

test "nothing is joined over a gap or at a corner" {
  moves = each(drawn(["#.#"]), drawn(["#", ".", "#"]), drawn(["#.", ".#"]))
  expect joined(moves) == moves
}

test "neighbors with different outlets aren't joined" {
  next = moved((1, 1), (0, 0))
  moves = [moved((0, 0), (0, 0)), each(Move { ..next, to: 3 }, Move { ..next, from: 3 })]
  expect joined(moves) == moves
}

test "an L leaves out its corner, and a ring its middle" {
  expect joined(drawn(["##", "#.", "#."])) == [moved((0, 0), (0, 1)), moved((1, 2), (0, 0))]
  expect joined(drawn(["###", "#.#", "###"]))
    == [moved((0, 0), (0, 2)), moved((1, 1), (0, 0)), moved((1, 1), (2, 2)), moved((2, 2), (0, 2))]
}

test "a T is two moves whichever way it lies, and the lowest weight comes first" {
  expect joined(drawn([".#.", "###"])) == [moved((0, 0), (1, 1)), moved((1, 1), (0, 2))]
  expect joined(drawn([".#", "##", ".#"])) == [moved((0, 2), (1, 1)), moved((1, 1), (0, 0))]
}
