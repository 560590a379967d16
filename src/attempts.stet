// Drafts, polishes and measures a scale for each method.
import cores
import ./cells
import ./draft
import ./fine_percents
import ./leads
import ./lengths
import ./polish
import ./proposal { Proposal }
import ./roundness
import ./scale { Method, Scale }

// `full` is the scale before its idle rules were dropped.
pub data Attempt { scale: Scale, full: Scale, length: Int, roughness: Int }

// Returns an attempt for each method.
pub fn with_single_raises(proposal: Proposal, methods: [Method]) -> List<Attempt> {
  first = cores.map(methods, method => finished(draft.scale_for(proposal, method), proposal))
  with_fine_percents(first, proposal)
}

fn finished(take drafted: Scale, proposal: Proposal) -> Attempt {
  measured(polish.polished(drafted, proposal), proposal)
}

// Finishes a scale whose rules are settled.
pub fn with_mended_bases(take scale: Scale, proposal: Proposal) -> Attempt {
  claim result.scale.method == (old scale).method

  measured(polish.with_mended_bases(scale, proposal), proposal)
}

// A percentage that's slightly off shows as stray cents, or as fractions that make up for them.
fn with_fine_percents(take all: List<Attempt>, proposal: Proposal) -> List<Attempt> {
  shortest = all.min_by(tried => tried.length) else return all
  unit = shortest.scale.method.rounding.unit
  listed = cells.exceptions_to(shortest.scale, proposal)
  if shortest.scale.fraction_count() == 0 and listed.all(cell => cell.is_far_off(unit)) {
    return all
  }

  cores.map(all, tried => {
    exact = refined(tried, proposal, hides_fractions: false, shortest.length) else tried
    refined(exact, proposal, hides_fractions: true, min(shortest.length, exact.length)) else exact
  })
}

// Returns a better attempt with percentages of three places, if one is found that's at most
// `to_match` long.
fn refined(first: Attempt, proposal: Proposal, hides_fractions: Bool, to_match: Int) -> Attempt? {
  method = first.full.method
  if method.step_basis == :rounded and method.raise_basis == :rounded { return none }
  if hides_fractions and method.first_year.is_given { return none }

  most_lines = to_match - first.full.base_rate_count() - first.full.rules.size
  rules = try fine_percents.rules_for(first.full, proposal, hides_fractions, most_lines)
  if rules == first.full.rules { return none }
  mended = with_mended_bases(draft.with_rules(proposal, method, rules), proposal)
  if mended.length > to_match { return none }

  // Polishing puts back a plain percentage wherever a finer one explains only one more cell.
  tried = finished(mended.full, proposal)
  is_better = (tried.length, cells.exception_count(tried.scale, proposal))
    < (first.length, cells.exception_count(first.scale, proposal))
  if is_better and leads.weak_raises(tried.scale, proposal).is_empty() { tried } else { none }
}

fn measured(take found: Scale, proposal: Proposal) -> Attempt {
  // Idle rules are counted before they're dropped, or a method could gain by missing a raise.
  length = lengths.of_scale(found, proposal)
  Attempt {
    scale: polish.without_idle_rules(found, proposal),
    full: found,
    length,
    roughness: found.rules.sum(rule => roundness.roughness(rule.formula)),
  }
}

// Returns the attempts with two-part raises that are shorter than all of `singles`.
pub fn shorter_with_two_parts(proposal: Proposal, singles: [Attempt]) -> List<Attempt> {
  drafted = cores.map(singles, single => Progress(proposal, single))
  polished = cores.map(likeliest(drafted, ratio: 4), progress => progress.polished(proposal))
  least = polished.map(progress => progress.estimate).min() else return []
  to_revise = likeliest(polished, ratio: 2).filter(progress => {
    progress.estimate == least or cells.exception_count(progress.best.scale, proposal) < messy
  })

  revised = cores.map(to_revise, progress => progress.revised(proposal))
  with_fine_percents(revised.filter(tried => tried.scale.has_two_part_raise()), proposal)
    .filter(tried => singles.all(single => tried.length < single.length))
}

// A scale with this many exceptions is very slow to polish, so it's only revised if it's the
// shortest.
const messy = 2000

// With this many lines to spare, all of a small table's methods are followed.
const slack = 50

// A second part can make up for some of a wrong method's rounding, which is slow to follow and
// leads nowhere. So a method is dropped if it needs `ratio` times as many lines as another, apart
// from the base rates that they all need.
fn likeliest(all: [Progress], ratio: Int) -> List<Progress> {
  least = all.map(progress => progress.estimate).min() else return []
  rates = all.map(progress => progress.best.scale.base_rate_count()).min() else return []
  all.filter(progress => progress.estimate - rates <= (least - rates) * ratio + slack)
}

// The search for two-part raises by one method. `best` has none until they make it shorter.
// `estimate` is the length that the method is known to reach.
data Progress { best: Attempt, single_draft: Scale, two_part_draft: Scale, estimate: Int }

fn Progress.new(proposal: Proposal, single: Attempt) -> Progress {
  single_draft = draft.scale_for(proposal, single.scale.method)
  two_part_draft = draft.with_two_parts(single_draft, proposal)
  estimate = min(single.length, measured(two_part_draft, proposal).length)
  Progress { best: single, single_draft, two_part_draft, estimate }
}

fn Progress.polished(self, proposal: Proposal) -> Progress {
  best = @improvement(@best, @two_part_draft, proposal) else @best
  Progress { ..self, best, estimate: best.length }
}

// How many times in a row the raises are chosen again. Each may put another year right.
const revisions = 3

// Chooses the raises again, from the earlier wages that the scale gives and not the printed ones.
fn Progress.revised(self, proposal: Proposal) -> Attempt {
  // Polishing may have bent one year's raise to suit a wrong one in another, so begin from the
  // draft.
  var best = copy @best, scale = copy @two_part_draft
  for _ in 0..revisions { scale = draft.with_traced_two_parts(scale, proposal) }
  if scale != @two_part_draft and @improvement(best, scale, proposal) is some(better) {
    best = better
  }

  for _ in 0..revisions {
    next = draft.with_traced_two_parts(copy best.full, proposal)
    if next == best.full { break }
    best = @improvement(best, next, proposal) else break
  }

  best
}

// Returns a polished draft, if it's shorter than `best`, or has rounder two-part raises.
fn Progress.improvement(self, best: Attempt, drafted: Scale, proposal: Proposal) -> Attempt? {
  tried = try @believed(drafted, proposal)
  is_rounder = best.scale.has_two_part_raise() and tried.roughness < best.roughness
  if tried.length < best.length or (tried.length == best.length and is_rounder) {
    tried
  } else {
    none
  }
}

// Polishes a draft. A year whose two-part raise then turns out too weak gets its single raises
// back. Returns none if no two-part raise is left.
fn Progress.believed(self, take scale: Scale, proposal: Proposal) -> Attempt? {
  while scale.has_two_part_raise() {
    tried = finished(copy scale, proposal)
    weak = leads.weak_raises(tried.scale, proposal)
    if weak.is_empty() {
      return if tried.scale.has_two_part_raise() { tried } else { none }
    }

    years = Set.of(weak.map(number => tried.scale.rules[number].at))
    scale = draft.with_raises(scale, proposal, (year, _) => {
      name = proposal.years[year]
      if not years.has(name) { return none }
      @single_draft.rules.filter(rule => rule.kind == :raise and rule.at == name)
    })
  }

  none
}
