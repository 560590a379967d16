// A scale's length, and the estimates of it that guide the search.
//
// Only `of_scale` decides which scale is saved. The estimates choose between drafts, or between
// small changes, within one method. They leave out what the choice can't change, and they don't all
// weigh a miss alike.
import ./cells { Cell }
import ./increases { Formula, Rounding, Unit, Unrounded }
import ./proposal { Proposal }
import ./roundness
import ./scale { Rule, Scale }

// What a large miss counts for, where a small one counts once. Drafting has no row, since a vote
// doesn't say how far off its wage is, and so every miss counts once there.
pub table Stage | large_miss: Int {
  saving        | 1
  polishing     | 2  // Two correct wages mustn't be blamed to save a stray cent.
  refining      | 0  // It's a mistake, whichever percentage of three places is chosen.
}

fn Stage.weight(self, cell: Cell, unit: Unit) -> Int {
  if cell.exception is none { return 0 }
  if cell.is_far_off(unit) { @large_miss } else { 1 }
}

// How many base rates, rules and exceptions a scale has, with the finer numbers counted twice.
pub fn of_scale(scale: Scale, proposal: Proposal) -> Int {
  unit = scale.method.rounding.unit
  exceptions = cells.trace_all(scale, proposal).sum(grade => grade.sum(cell => {
    if is_excused(cell, grade, unit) { 0 } else { Stage.saving.weight(cell, unit) }
  }))

  scale.base_rate_count() + scale.fraction_count() + of_rules(scale.rules) + exceptions
}

// A mistake that's carried into the next year is listed in both. A stray cent in the next step then
// isn't counted too, or a scale that takes the mistake for a base rate would win too easily.
fn is_excused(cell: Cell, grade: [Cell], unit: Unit) -> Bool {
  if cell.exception is none or cell.is_far_off(unit) { return false }
  :built(link) = cell.slot.source else return false
  grade[link.parent].is_mistyped(unit)
    and cells.year_after(grade, link.parent) is some(carried)
    and carried.is_far_off(unit)
}

// A rule counts once for each grade that it names, or else any number of stray cents could be
// passed off as one group's raise.
pub fn of_rules(rules: [Rule]) -> Int {
  rules.sum(rule => max(rule.grades.size, 1) + penalty(rule.formula))
}

// A percentage with more than two decimal places is likelier to be hiding a mistake than to have
// been agreed, so it counts against a scale as much as an exception does. So does a raise's second
// part, which counts as another rule.
pub fn penalty(formula: Formula) -> Size {
  :single(increase) = formula else return 1
  if roundness.is_unusual(increase) { 1 } else { 0 }
}

// A fraction that explains only one cell may be hiding a mistake, so it too counts as an exception
// does.
pub fn base_rate_penalty(rate: Unrounded, rounding: Rounding) -> Int {
  if rounding.hides_part_of(rate) { 1 } else { 0 }
}

// The estimate that polishing and pruning go by, for one grade's exceptions. Polishing adds the
// penalty of the number that it's changing. fine_percents adds up its own in the same way, but at
// the weight for refining, since it goes a year at a time.
pub fn estimate_for_grade(grade: [Cell], unit: Unit) -> Int {
  grade.sum(cell => Stage.polishing.weight(cell, unit))
}

// The estimate that chooses between drafts of one year's raises. two_parts counts its `lines`
// alike.
pub fn estimate_for_raises(rules: [Rule], missed_votes: Size) -> Int {
  of_rules(rules) + missed_votes
}

// The estimate that chooses between drafts of the step rules. A rule counts just once here,
// whatever its grades and its percentage.
pub fn estimate_for_steps(rule_count: Size, missed_votes: Size) -> Int { rule_count + missed_votes }
