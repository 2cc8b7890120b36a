// Joins a repair's moves into fewer, larger ones that list the same fruit.
import ./measures { Limits, Measure, Range }
import ./repairs { Move }

// The first of these wins a tie.
const orders: [[Measure; 3]; 6] = [
  [:blemish, :color, :weight],
  [:blemish, :weight, :color],
  [:color, :blemish, :weight],
  [:color, :weight, :blemish],
  [:weight, :blemish, :color],
  [:weight, :color, :blemish],
]

pub fn joined(moves: [Move]) -> List<Move> {
  moves.chunks_by(move => (move.from, move.to)).flat_map(group => joined_group(group))
}

// The order matters: a T comes out as two moves if its bar is joined first, and else as three.
fn joined_group(group: [Move]) -> List<Move> {
  var fewest = copy group
  for order in orders {
    var tried = copy group
    for measure in order { tried = joined_along(measure, tried) }
    if tried.size < fewest.size { fewest = tried }
  }

  fewest.sorted_by(move => (move.piece.weight.low, move.piece.color.low, move.piece.blemish.low))
}

fn joined_along(measure: Measure, moves: [Move]) -> List<Move> {
  in_rows = moves.sorted_by(move => {
    (one, other) = across(measure, move.piece)
    (one.low, other.low, move.piece.get(measure).low)
  })

  var runs = List<Move>()
  for move in in_rows {
    if runs.last() is some(run) and join(measure, run, move) is some(longer) {
      runs[runs.size - 1] = longer
    } else {
      runs.push(move)
    }
  }

  runs
}

// Returns none unless the second move begins where the first ends, and they're otherwise alike.
// Any other pair's lowest and highest readings would take in fruit that neither has.
fn join(measure: Measure, first: Move, second: Move) -> Move? {
  if (first.from, first.to) != (second.from, second.to) { return none }
  if across(measure, first.piece) != across(measure, second.piece) { return none }

  below = first.piece.get(measure)
  above = second.piece.get(measure)
  if below.high + 1 != above.low { return none }

  var both = first
  both.piece.get(measure) = Range { low: below.low, high: above.high }
  both
}

// Returns the ranges of the other two measures.
fn across(measure: Measure, piece: Limits) -> (Range, Range) {
  match measure {
    :weight => (piece.color, piece.blemish)
    :color => (piece.weight, piece.blemish)
    :blemish => (piece.weight, piece.color)
  }
}
