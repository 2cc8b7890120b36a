// Words what a repair changed, or why there can be none.
import ./edge_plans { TooManyEdges }
import ./measures { Measure, Reading }
import ./phrases { fruit_text, limits_text }
import ./repairs { Repair, Stranded }

pub fn write(repair: Repair) -> Text {
  var text = changes(repair)
  for outlet in repair.unfed.never_fed {
    text.add("Outlet {outlet} has a line, but gets no fruit.\n")
  }

  text
}

fn changes(repair: Repair) -> Text {
  if repair.moves.is_empty() { return "No fruit moved.\n" }

  var text = ""
  for measure in Measure.all {
    text.add(edge_lines("Added", measure, repair.edges.get(measure).added))
  }

  for measure in Measure.all {
    text.add(edge_lines("Dropped", measure, repair.edges.get(measure).dropped))
  }

  for group in repair.moves.chunks_by(move => (move.from, move.to)) {
    text.add("Moved from outlet {group[0].from} to outlet {group[0].to}:\n")
    for move in group { text.add("  {limits_text(move.piece)}\n") }
  }

  for outlet in repair.unfed.emptied { text.add("Outlet {outlet} now gets no fruit.\n") }
  text
}

fn edge_lines(verb: Str, measure: Measure, edges: [Reading]) -> Text {
  edges.map(edge => "{verb} {measure.name} edge {measure.amount(edge)}\n").join("")
}

pub fn stranded_text(stranded: Stranded) -> Text {
  "no fallback accepts {fruit_text(stranded.fruit)}"
}

pub fn too_many_edges_text(crowded: TooManyEdges) -> Text {
  "{crowded.measure.name} needs {crowded.needed} edges"
}
