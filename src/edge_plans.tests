import ./legacy { Legacy }
import ./requirements
import ./tables

// The table has 31 weight edges, from 10 g to 310 g, and outlet 3 is the only fallback.
fn plan_for(rule_text: Str, buyer: Str, measure: Measure = :weight) -> EdgePlan {
  weights = List.filled_by(31, at => "{10 * (at + 1)} g").join(", ")
  edges = "weight edges: {weights}\ncolor edges: 50\nblemish edges: none\n"
  table = tables.read(Legacy.compile("{edges}{rule_text}"))
  plan(Routing { table, wanted: requirements.parse(buyer), fallbacks: [3] }, measure)
}

test "a limit adds an edge only if it parts some fruit" {
  buyer = "outlet 1: color over 20 and under 90\noutlet 2: color under 60"
  color = plan_for("outlet 1: color at least 50", buyer, :color)
  expect color.added == [90] and color.axis.edges == [50, 90]
}

test "an edge is needed even if it parts just one pair of fruit" {
  buyer = "outlet 1: weight over 14 g, color over 6 and under 8, blemish over 1% and under 1.2%"
  expect plan_for("outlet 1: any fruit", buyer).added == [15]
}

test "an unneeded edge stays while there's room" {
  weight = plan_for("outlet 1: any fruit", "outlet 1: weight at least 200 g")
  expect weight.added == [] and weight.dropped == [] and weight.axis.edges.size == 31
}

test "the lowest edges that are unneeded after the repair make room" {
  rule_text = "outlet 5: weight under 10 g\noutlet 4: weight under 20 g\noutlet 1: any fruit"
  buyer = "outlet 4: weight over 99 g\noutlet 1: weight over 204 g and under 999 g"
  weight = plan_for(rule_text, buyer)
  expect weight.added == [205, 999] and weight.dropped == [20, 30]
  expect weight.all.size == 33 and weight.axis.edges.size == 31
  expect weight.axis.edges[..2] == [10, 40]
}

test "31 needed edges fit, and 32 don't" {
  stripes = List.filled_by(31, at => "outlet {1 + at % 2}: weight under {10 * (at + 1)} g")
  buyer = "outlet 0: weight under 999 g"
  expect plan_for(stripes[1..].join("\n"), buyer).dropped == [10]
  expect plan_for(stripes.join("\n"), buyer) fails TooManyEdges { measure: :weight, needed: 32 }
}
