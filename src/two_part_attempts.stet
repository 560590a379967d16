// The search for two-part raises. It starts from each method's attempt with single raises, and
// only goes on with the methods that look likely.
import cores
import ./attempts { Attempt }
import ./cells
import ./draft
import ./leads
import ./proposal { Proposal }
import ./scale { Scale }

// Returns the attempts with two-part raises that are shorter than all of `singles`.
pub fn shorter_than(singles: [Attempt], proposal: Proposal) -> List<Attempt> {
  drafted = cores.map(singles, single => Progress(proposal, single))
  polished = cores.map(likeliest(drafted, ratio: 4), progress => progress.polished(proposal))
  least = polished.map(progress => progress.known_length).min() else return []
  to_revise = likeliest(polished, ratio: 2).filter(progress => {
    progress.known_length == least or cells.exception_count(progress.best.scale, proposal) < messy
  })

  revised = cores.map(to_revise, progress => progress.revised(proposal))
  attempts.with_fine_percents(revised.filter(tried => tried.scale.has_two_part_raise()), proposal)
    .filter(tried => singles.all(single => tried.length < single.length))
}

// A scale with this many exceptions is very slow to polish, so it's only revised if it's the
// shortest.
const messy = 2000

// With this many lines to spare, all of a small table's methods are followed.
const slack = 50

// A second part can make up for some of a wrong method's rounding, which is slow to follow and
// leads nowhere. So a method is dropped if it needs `ratio` times as many lines as another, apart
// from the base rates that they all need.
fn likeliest(all: [Progress], ratio: Int) -> List<Progress> {
  least = all.map(progress => progress.known_length).min() else return []
  rates = all.map(progress => progress.best.scale.base_rate_count()).min() else return []
  all.filter(progress => progress.known_length - rates <= (least - rates) * ratio + slack)
}

// The search for two-part raises by one method. `best` has none until they make it shorter.
// `known_length` is the least that the method is known to reach.
data Progress { best: Attempt, single_draft: Scale, two_part_draft: Scale, known_length: Int }

fn Progress.new(proposal: Proposal, single: Attempt) -> Progress {
  single_draft = draft.scale_for(proposal, single.scale.method)
  two_part_draft = draft.with_two_parts(single_draft, proposal)
  known_length = min(single.length, attempts.measured(two_part_draft, proposal).length)
  Progress { best: single, single_draft, two_part_draft, known_length }
}

fn Progress.polished(self, proposal: Proposal) -> Progress {
  best = @improvement(@best, @two_part_draft, proposal) else @best
  Progress { ..self, best, known_length: best.length }
}

// How many times in a row the raises are chosen again. Each may put another year right.
const revisions = 3

// Chooses the raises again, from the earlier wages that the scale gives and not the printed ones.
fn Progress.revised(self, proposal: Proposal) -> Attempt {
  // Polishing may have bent one year's raise to suit a wrong one in another, so begin from the
  // draft.
  var best = copy @best, scale = copy @two_part_draft
  for _ in 0..revisions { scale = draft.with_traced_two_parts(scale, proposal) }
  if scale != @two_part_draft and @improvement(best, scale, proposal) is some(better) {
    best = better
  }

  for _ in 0..revisions {
    next = draft.with_traced_two_parts(copy best.full, proposal)
    if next == best.full { break }
    best = @improvement(best, next, proposal) else break
  }

  best
}

// Returns a polished draft, if it's shorter than `best`, or has rounder two-part raises.
fn Progress.improvement(self, best: Attempt, drafted: Scale, proposal: Proposal) -> Attempt? {
  tried = try @believed(drafted, proposal)
  is_rounder = best.scale.has_two_part_raise() and tried.roughness < best.roughness
  if tried.length < best.length or (tried.length == best.length and is_rounder) {
    tried
  } else {
    none
  }
}

// Polishes a draft. A year whose two-part raise then turns out too weak gets its single raises
// back. Returns none if no two-part raise is left.
fn Progress.believed(self, take scale: Scale, proposal: Proposal) -> Attempt? {
  while scale.has_two_part_raise() {
    tried = attempts.finished(copy scale, proposal)
    weak = leads.weak_raises(tried.scale, proposal)
    if weak.is_empty() {
      return if tried.scale.has_two_part_raise() { tried } else { none }
    }

    years = Set.of(weak.map(number => tried.scale.rules[number].at))
    scale = draft.with_raises(scale, proposal, (year, _) => {
      name = proposal.years[year]
      if not years.has(name) { return none }
      @single_draft.rules.filter(rule => rule.kind == :raise and rule.at == name)
    })
  }

  none
}
