import ./requirements
import ./samples { full_table, stripes }
import ./tables

// The table has 31 weight edges, from 60 g to 360 g, and outlet 3 is the only fallback.
fn plan_for(rule_lines: [Text], buyer: Str, measure: Measure = :weight) -> EdgePlan {
  table = tables.read(full_table(rule_lines, color_edges: "50"))
  plan(Routing { table, wanted: requirements.parse(buyer), fallbacks: [3] }, measure)
}

test "a limit adds an edge only if it parts some fruit" {
  buyer = "outlet 1: color over 20 and under 90\noutlet 2: color under 60"
  color = plan_for(["outlet 1: color at least 50"], buyer, :color)
  expect color.added == [90] and color.axis.edges == [50, 90]
}

test "an edge is needed even if it parts just one pair of fruit" {
  buyer = "outlet 1: weight over 64 g, color over 6 and under 8, blemish over 1% and under 1.2%"
  expect plan_for(["outlet 1: any fruit"], buyer).added == [65]
}

test "an unneeded edge stays while there's room" {
  weight = plan_for(["outlet 1: any fruit"], "outlet 1: weight at least 250 g")
  expect weight.added == [] and weight.dropped == [] and weight.axis.edges.size == 31
}

test "the lowest edges that are unneeded after the repair make room" {
  rule_lines: List<Text> = [
    "outlet 5: weight under 60 g",
    "outlet 4: weight under 70 g",
    "outlet 1: any fruit",
  ]
  buyer = "outlet 4: weight over 149 g\noutlet 1: weight over 254 g and under 999 g"
  weight = plan_for(rule_lines, buyer)
  expect weight.added == [255, 999] and weight.dropped == [70, 80]
  expect weight.all.size == 33 and weight.axis.edges.size == 31
  expect weight.axis.edges[..2] == [60, 90]
}

test "31 needed edges fit, and 32 don't" {
  buyer = "outlet 0: weight under 999 g"
  expect plan_for(stripes()[1..], buyer).dropped == [60]
  expect plan_for(stripes(), buyer) fails TooManyEdges { measure: :weight, needed: 32 }
}
