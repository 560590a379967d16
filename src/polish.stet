// Improves a draft by trying small changes on the whole table. A draft is made from pairs of
// printed wages, so it can't see the fractions of a cent that are carried from one wage to the
// next.
import ./cells
import ./fits
import ./fractions
import ./increases { Formula, Unrounded, unrounded }
import ./lengths
import ./money { Wage }
import ./proposal { Proposal }
import ./roundness
import ./sampling
import ./scale { Scale, Slot }
import ./two_parts
import ./votes { Vote }

// A scale that's laid out so that a change can be tried on one grade at a time. `misses` has each
// grade's exceptions, as `lengths.estimate_for_grade` weighs them.
pub data Workbench { scale: Scale, slots: List<List<Slot>>, year_count: Size, misses: List<Int> }

pub fn Workbench.new(take scale: Scale, proposal: Proposal) -> Workbench {
  slots = scale.slots(proposal)
  var bench = Workbench { scale, slots, year_count: proposal.years.size, misses: [] }
  bench.misses = List.filled_by(bench.slots.size, grade => bench.count_misses(grade))
  bench
}

pub fn polished(take scale: Scale, proposal: Proposal) -> Workbench {
  var bench = Workbench(scale, proposal)
  bench.settle(bench.trials())
  bench
}

// Polishes the base rates, and leaves each cell's increase as it is.
pub fn with_mended_bases(take scale: Scale, proposal: Proposal) -> Workbench {
  claim result.scale.method == (old scale).method

  var bench = Workbench(scale, proposal)
  bench.settle([])
  bench
}

fn Workbench.settle(edit self, trials: [Trial]) {
  // Fractions come last, since they could make up for a wrong rule, which would then stay wrong.
  // Each change makes the scale shorter or rounder, so the loops end.
  while @improve(trials, with_fractions: false) {}
  while @improve(trials, with_fractions: true) {}
}

// Tries each change once, and returns whether it kept any.
fn Workbench.improve(edit self, trials: [Trial], with_fractions: Bool) -> Bool {
  var has_changed = false
  for grade in 0..@slots.size {
    if @mend_base(grade, with_fractions) { has_changed = true }
  }

  for trial in trials {
    for formula in trial.formulas {
      if @try_formula(trial, formula) { has_changed = true }
    }
  }

  has_changed
}

fn Workbench.count_misses(self, grade: Size) -> Int { @misses_in(@slots[grade]) }

pub fn Workbench.misses_in(self, slots: [Slot]) -> Int {
  traced = cells.trace_grade(@scale, slots, @year_count)
  lengths.estimate_for_grade(traced, @scale.method.rounding.unit)
}

// The other formulas that a rule might have, and the grades that a change would affect.
data Trial { rule: Size, formulas: List<Formula>, grades: List<Size> }

fn Workbench.trials(self) -> List<Trial> {
  var cast = List.filled(@scale.rules.size, List<Vote>())
  var grades = List.filled(@scale.rules.size, Set<Size>())
  for grade, slots in @slots {
    for slot in slots {
      :built(link) = slot.source else continue
      grades[link.rule].add(grade)
      kind = @scale.rules[link.rule].kind
      vote =
        sampling.vote(@scale.method, kind, slots[link.parent].proposed, slot.proposed) else continue
      cast[link.rule].push(vote)
    }
  }

  List.filled_by(@scale.rules.size, rule => {
    Trial {
      rule,
      formulas: runners_up(@scale.rules[rule].formula, cast[rule]),
      grades: grades[rule].keys(),
    }
  })
}

// Returns the formulas that the pairs of wages like about as much as this one. It's among them, so
// that a change can be undone once another rule has been put right.
fn runners_up(formula: Formula, cast: [Vote]) -> List<Formula> {
  var others = match formula {
    :single(increase) => roundness.neighbors(increase).map(near => Formula.single(near))
    :two_part(raise) => two_parts.neighbors(raise, cast).map(near => Formula.two_part(near))
  }

  others.push_unique(formula)
  if formula is :single(increase)
      and votes.winner_of_form(increase.form.opposite(), cast) is some(tally) {
    others.push(:single(tally.increase))
  }

  support = cast.count(vote => vote.is_for(formula))
  least_support = max(support - 1 - support / 100, 1)
  others.filter(other => cast.count(vote => vote.is_for(other)) >= least_support)
}

// Keeps the formula, and returns true, if it makes the scale shorter, or as short and rounder.
fn Workbench.try_formula(edit self, trial: Trial, formula: Formula) -> Bool {
  was = @scale.rules[trial.rule].formula
  to_beat = rank(was, trial.grades.sum(grade => @misses[grade]))
  if formula == was or rank(formula, 0) >= to_beat { return false }

  @scale.rules[trial.rule].formula = formula
  misses = trial.grades.map(grade => @count_misses(grade))
  if rank(formula, misses.sum()) >= to_beat {
    @scale.rules[trial.rule].formula = was
    return false
  }

  for index, grade in trial.grades { @misses[grade] = misses[index] }
  true
}

// Lower is better: the shortest estimate, and then the roundest.
fn rank(formula: Formula, misses: Int) -> (Int, Int, (Int, Int)) {
  (misses + lengths.penalty(formula), roundness.roughness(formula), roundness.tie_break(formula))
}

// If a grade's first cell is mistaken, or hides a fraction, then the cells that build on it point
// to another base rate. Keeps that rate, and returns true, if it makes the scale shorter.
fn Workbench.mend_base(edit self, grade: Size, with_fractions: Bool) -> Bool {
  if @misses[grade] == 0 or @scale.method.first_year.is_given { return false }
  first =
    @slots[grade].find_where(slot => slot.source is :base(_)) else panic("a grade has a base rate")
  :base(was) = @slots[grade][first].source else panic("it was just found")

  printed = @slots[grade][first].proposed else panic("a base rate is given to a cell with a wage")
  var rates: List<Unrounded> = @implied_rates(grade, first, printed).map(wage => unrounded(wage))
  var best = was
  if with_fractions {
    // Before fractions were allowed, one may have been mistaken for a wrong first cell.
    for near in Set.of([unrounded(printed), was]) {
      rates.push(fractions.estimate(@scale, @slots[grade], first, near) else continue)
    }
  }

  rounding = @scale.method.rounding
  for rate in rates {
    if rate == best { continue }
    @set_base(grade, first, rate)
    misses = @count_misses(grade)
    if misses + lengths.base_rate_penalty(rate, rounding)
        < @misses[grade] + lengths.base_rate_penalty(best, rounding) {
      best = rate
      @misses[grade] = misses
    }
  }

  @set_base(grade, first, best)
  best != was
}

// Returns no other rate if the next step or the next year bears the printed one out. A salary with
// cents is wrong even so.
fn Workbench.implied_rates(self, grade: Size, parent: Size, printed: Wage) -> List<Wage> {
  rounding = @scale.method.rounding
  is_whole = not rounding.hides_part_of(unrounded(printed))
  var rates = List<Wage>()
  for slot in @slots[grade] {
    :built(link) = slot.source else continue
    if link.parent != parent { continue }
    formula = @scale.rules[link.rule].formula
    wage = slot.proposed else continue
    if is_whole
        and formula.apply(unrounded(printed)) is some(exact)
        and rounding.round(exact) == wage {
      return [printed]
    }

    rates.append(fits.origins(formula, wage, rounding))
  }

  rates
}

fn Workbench.set_base(edit self, grade: Size, at: Size, rate: Unrounded) {
  edit slot = @slots[grade][at]
  slot.source = :base(rate)
  @scale.bases[grade].rates[slot.place.step] = rate
}
