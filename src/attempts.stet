// Drafts, polishes, prunes and measures a scale for each method.
import cores
import ./cells
import ./draft
import ./fine_percents
import ./leads
import ./lengths
import ./polish
import ./proposal { Proposal }
import ./pruning
import ./roundness
import ./scale { Method, Scale }

// `full` is the scale before its idle rules were dropped.
pub data Attempt { scale: Scale, full: Scale, length: Int, roughness: Int }

// Returns an attempt for each method.
pub fn with_single_raises(proposal: Proposal, methods: [Method]) -> List<Attempt> {
  first = cores.map(methods, method => finished(draft.scale_for(proposal, method), proposal))
  with_fine_percents(first, proposal)
}

pub fn finished(take drafted: Scale, proposal: Proposal) -> Attempt {
  measured(pruning.without_needless_rules(polish.polished(drafted, proposal), proposal), proposal)
}

// Finishes a scale whose rules are settled.
pub fn with_mended_bases(take scale: Scale, proposal: Proposal) -> Attempt {
  claim result.scale.method == (old scale).method

  measured(pruning.without_repeats(polish.with_mended_bases(scale, proposal), proposal), proposal)
}

// A percentage that's slightly off shows as stray cents, or as fractions that make up for them.
pub fn with_fine_percents(take all: List<Attempt>, proposal: Proposal) -> List<Attempt> {
  shortest = all.min_by(tried => tried.length) else return all
  unit = shortest.scale.method.rounding.unit
  listed = cells.exceptions_to(shortest.scale, proposal)
  if shortest.scale.fraction_count() == 0 and listed.all(cell => cell.is_far_off(unit)) {
    return all
  }

  cores.map(all, tried => {
    exact = refined(tried, proposal, hides_fractions: false, shortest.length) else tried
    refined(exact, proposal, hides_fractions: true, min(shortest.length, exact.length)) else exact
  })
}

// Returns a better attempt with percentages of three places, if one is found that's at most
// `to_match` long.
fn refined(first: Attempt, proposal: Proposal, hides_fractions: Bool, to_match: Int) -> Attempt? {
  method = first.full.method
  if method.step_basis == :rounded and method.raise_basis == :rounded { return none }
  if hides_fractions and method.first_year.is_given { return none }

  most_lines = to_match - first.full.base_rate_count() - first.full.rules.size
  rules = try fine_percents.rules_for(first.full, proposal, hides_fractions, most_lines)
  if rules == first.full.rules { return none }
  mended = with_mended_bases(draft.with_rules(proposal, method, rules), proposal)
  if mended.length > to_match { return none }

  // Polishing puts back a plain percentage wherever a finer one explains only one more cell.
  tried = finished(mended.full, proposal)
  is_better = (tried.length, cells.exception_count(tried.scale, proposal))
    < (first.length, cells.exception_count(first.scale, proposal))
  if is_better and leads.weak_raises(tried.scale, proposal).is_empty() { tried } else { none }
}

pub fn measured(take found: Scale, proposal: Proposal) -> Attempt {
  // Idle rules are counted before they're dropped, or a method could gain by missing a raise.
  length = lengths.of_scale(found, proposal)
  Attempt {
    scale: pruning.without_idle_rules(found, proposal),
    full: found,
    length,
    roughness: found.rules.sum(rule => roundness.roughness(rule.formula)),
  }
}
