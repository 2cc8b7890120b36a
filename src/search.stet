// Chooses which rules come next. This decides how short and readable the rules are, but not whether
// they're right.
import ./draft { Draft }
import ./grid { Block, Cell, Grid, block_around, block_of, contains }
import ./measures { Measure }
import ./rules { Rule, end_of_belt }
import ./tables { all_outlets }

// `gain` counts the undecided cells that the rule would decide, and `share` is their part of all
// that its outlet has left.
pub data Proposal { rule: Rule, gain: Size, share: F64 }

pub spec fn has_its_gain(draft: Draft, proposal: Proposal) -> Bool {
  proposal.gain > 0 and proposal.gain == draft.undecided(proposal.rule.block).size
}

// A table with no pattern needs thousands of rules, which would take too long at one to a round.
const proposals_per_pick = 64

// A rule that's stretched one way may be blocked in the next, so every order is tried.
const orders: [[Measure; 3]; 6] = [
  [:weight, :color, :blemish],
  [:weight, :blemish, :color],
  [:color, :weight, :blemish],
  [:color, :blemish, :weight],
  [:blemish, :weight, :color],
  [:blemish, :color, :weight],
]

// Returns at least one proposal, unless every cell is decided. The best comes first.
//
// Rules go by their share and not their size, so that a small exception comes before the large
// rule around it. The end of the belt loses a tie, since it needs no rule if it comes last.
pub fn best_proposals(draft: Draft) -> List<Proposal> {
  claim every proposal in result { draft.is_safe(proposal.rule) }
  claim every proposal in result { has_its_gain(draft, proposal) }
  claim result.is_empty() == draft.undecided(draft.table.extent()).is_empty()

  undecided = draft.undecided(draft.table.extent())
  var proposals = List<Proposal>()
  for outlet in all_outlets {
    members = undecided.filter(cell => draft.table.outlets.at(cell) == outlet)
    if not members.is_empty() { proposals.append(proposals_for(draft, members)) }
  }

  proposals.sort_by(each => (-each.share, each.rule.outlet == end_of_belt, -each.gain))
  proposals.truncate(proposals.size.ceil_div(proposals_per_pick))
  proposals
}

// `members` are the cells that one outlet has left.
fn proposals_for(draft: Draft, members: [Cell]) -> List<Proposal> {
  require members.size > 0
  proved require every cell in members { contains(draft.table.extent(), cell) }
  proved require members == draft.undecided(draft.table.extent())
    .filter(cell => draft.table.outlets.at(cell) == draft.table.outlets.at(members[0]))
  claim every proposal in result { draft.is_safe(proposal.rule) }
  claim every proposal in result { has_its_gain(draft, proposal) }
  claim result.size > 0

  whole = Rule { block: block_around(members), outlet: draft.table.outlets.at(members[0]) }
  if draft.can_add(whole) {
    proof has_as_many(draft, whole.block, members)
    return [Proposal { rule: whole, gain: members.size, share: 1.0 }]
  }

  var proposals = List<Proposal>(), is_covered = Grid.filled(false)
  for seed in members {
    if is_covered.at(seed) { continue }
    proposal = best_from(draft, seed, members.size)
    is_covered.fill(proposal.rule.block, true)
    proposals.push(proposal)
  }

  proposals
}

fn best_from(draft: Draft, seed: Cell, cells_left: Size) -> Proposal {
  proved require contains(draft.table.extent(), seed), not draft.decided.at(seed)
  claim draft.is_safe(result.rule)
  claim has_its_gain(draft, result)

  start = Rule { block: block_of(seed), outlet: draft.table.outlets.at(seed) }
  var best = start, gain = 1
  proof has_as_many(draft, start.block, [seed])
  for order in orders {
    var rule = start
    for measure in order { rule = draft.stretched(rule, measure) }

    gained = draft.undecided(rule.block)
    if gained.size > gain {
      best = Rule { ..rule, block: block_around(gained) }
      gain = gained.size
      proof has_as_many(draft, best.block, gained)
    }
  }

  Proposal { rule: best, gain, share: F64(gain) / F64(cells_left) }
}

proof fn has_as_many(draft: Draft, block: Block, members: [Cell]) {
  require members.all_distinct(cell => cell)
  require every cell: Cell {
    members.has(cell) == (contains(block, cell) and not draft.decided.at(cell))
  }

  claim draft.undecided(block).size == members.size

  grid.part_is_smaller(members, draft.undecided(block))
  grid.part_is_smaller(draft.undecided(block), members)
}
