// Joins a repair's moves into fewer, larger ones that list the same fruit.
import ./measures { Fruit, Limits, Measure, Range, meets, whole_scales }
import ./repairs { Move, are_moves_between }
import ./tables { Outlet, Table }

// The first of these wins a tie.
const orders: [[Measure; 3]; 6] = [
  [:blemish, :color, :weight],
  [:blemish, :weight, :color],
  [:color, :blemish, :weight],
  [:color, :weight, :blemish],
  [:weight, :blemish, :color],
  [:weight, :color, :blemish],
]

// Whether each heading lists every fruit just as often as it did, in no more lines.
pub spec fn is_joining_of(short: [Move], long: [Move]) -> Bool {
  (every from: Outlet, to: Outlet, fruit: Fruit {
    times_listed(short, from, to, fruit) == times_listed(long, from, to, fruit)
  })
    and every from: Outlet, to: Outlet { line_count(short, from, to) <= line_count(long, from, to) }
}

spec fn times_listed(moves: [Move], from: Outlet, to: Outlet, fruit: Fruit) -> Int {
  moves.count(move => move.from == from and move.to == to and meets(fruit, move.piece))
}

spec fn line_count(moves: [Move], from: Outlet, to: Outlet) -> Int {
  moves.count(move => move.from == from and move.to == to)
}

pub fn joined(moves: [Move]) -> List<Move> {
  claim is_joining_of(result, moves)

  groups = moves.chunks_by(move => (move.from, move.to))
  var short = List<Move>()
  for done, group in groups {
    invariant is_joining_of(short, groups[..done].flat_map(one => one))

    short.append(joined_group(group))
  }

  short
}

// A short list never names a fruit that stayed put, or leaves out one that moved.
pub proof fn stays_exact(short: [Move], long: [Move], before: Table, after: Table) {
  require is_joining_of(short, long), are_moves_between(long, before, after)
  claim are_moves_between(short, before, after)

  prove every move in short, fruit: Fruit {
    if meets(fruit, move.piece) {
      meets(fruit, whole_scales)
        and move.from != move.to
        and move.from == before.outlet_for(fruit)
        and move.to == after.outlet_for(fruit)
    }
  } by {
    prove times_listed(long, move.from, move.to, fruit) > 0
  }

  prove every move in short { move.from != move.to }

  prove every fruit: Fruit {
    short.count(move => meets(fruit, move.piece)) == long.count(move => meets(fruit, move.piece))
  }
}

// The order matters: a T comes out as two moves if its bar is joined first, and else as three.
fn joined_group(group: [Move]) -> List<Move> {
  claim is_joining_of(result, group)

  var fewest = copy group
  for order in orders {
    var tried = copy group
    for measure in order { tried = joined_along(measure, tried) }
    if tried.size < fewest.size { fewest = tried }
  }

  fewest.sorted_by(move => (move.piece.weight.low, move.piece.color.low, move.piece.blemish.low))
}

fn joined_along(measure: Measure, moves: [Move]) -> List<Move> {
  claim is_joining_of(result, moves)

  in_rows = moves.sorted_by(move => {
    (one, other) = across(measure, move.piece)
    (one.low, other.low, move.piece.get(measure).low)
  })

  var runs = List<Move>()
  for done, move in in_rows {
    invariant is_joining_of(runs, in_rows[..done])

    if runs.last() is some(run) and join(measure, run, move) is some(longer) {
      runs[runs.size - 1] = longer
    } else {
      runs.push(move)
    }
  }

  runs
}

// Returns none unless the second move begins where the first ends, and they're otherwise alike.
// Any other pair's lowest and highest readings would take in fruit that neither has.
fn join(measure: Measure, first: Move, second: Move) -> Move? {
  if (first.from, first.to) != (second.from, second.to) { return none }
  if across(measure, first.piece) != across(measure, second.piece) { return none }

  below = first.piece.get(measure)
  above = second.piece.get(measure)
  if below.high + 1 != above.low { return none }

  var both = first
  both.piece.get(measure) = Range { low: below.low, high: above.high }
  both
}

// Returns the ranges of the other two measures.
fn across(measure: Measure, piece: Limits) -> (Range, Range) {
  match measure {
    :weight => (piece.color, piece.blemish)
    :color => (piece.weight, piece.blemish)
    :blemish => (piece.weight, piece.color)
  }
}
