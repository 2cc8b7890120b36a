// Writes rules in the old compiler's language, which legacy/compile.h describes.
import ./bands { Axis }
import ./measures { Measure, Range }
import ./rules { Rule }
import ./tables { Table }

// Every edge is listed, even if no rule uses it, since the table has it.
pub fn write(table: Table, rules: [Rule]) -> Text {
  var text = ""
  for measure in Measure.all { text.add("{edges_line(table.axes.get(measure))}\n") }

  text.add(
    "\n# The first rule that matches wins. Other fruit goes to outlet 0, the end of the belt.\n"
  )
  for rule in rules { text.add("{rule_line(table, rule)}\n") }
  text
}

fn edges_line(axis: Axis) -> Text {
  if axis.edges.is_empty() { return "{axis.measure.name} edges: none" }
  "{axis.measure.name} edges: {axis.edges.map(edge => axis.measure.amount(edge)).join(", ")}"
}

pub fn rule_line(table: Table, rule: Rule) -> Text {
  limits = table.readings(rule.block)
  conditions = Measure.all.filter_map(measure => condition(measure, limits.get(measure)))
  if conditions.is_empty() { return "outlet {rule.outlet}: any fruit" }
  "outlet {rule.outlet}: {conditions.join(", ")}"
}

// Words each limit by the table's own edge, as in "under 160 g" and not "at most 159 g". Returns
// none if the range is the whole scale.
fn condition(measure: Measure, range: Range) -> Text? {
  var limits = List<Text>()
  if range.low > 0 {
    limits.push(match measure.on_edge {
      :above => "at least {measure.amount(range.low)}"
      :below => "over {measure.amount(range.low - 1)}"
    })
  }

  if range.high < measure.top {
    limits.push(match measure.on_edge {
      :above => "under {measure.amount(range.high + 1)}"
      :below => "at most {measure.amount(range.high)}"
    })
  }

  if limits.is_empty() { none } else { "{measure.name} {limits.join(" and ")}" }
}
