// Which wages are a rule's, and what it takes for both forms to fit them. Only claims use this.
part of readings

// Every wage that a rule covers, with the wage that it builds on: either the exceptions or the
// rest.
pub spec fn pairs_of(rule: Int, scale: Scale, grades: [List<Cell>], is_exception: Bool) -> [Pair] {
  grades.flat_map(
    grade => grade.filter_map(cell => pair_of(rule, scale, grade, cell, is_exception))
  )
}

spec fn pair_of(rule: Int, scale: Scale, grade: [Cell], cell: Cell, is_exception: Bool) -> Pair? {
  :built(link) = cell.slot.source else return none
  if link.rule != rule or rule >= scale.rules.size { return none }
  if (cell.exception is not none) != is_exception { return none }
  parent = try grade.get(link.parent)
  Pair { from: try cells.starting_wage(scale, link, parent.carried()), to: try cell.slot.proposed }
}

// No wage that follows a rule is left out of its pairs, and the rule's own increase gives each one.
pub proof fn followers_are_paired(scale: Scale, grade: [Cell], at: Size, link: Link, wage: Wage) {
  require link.parent < at < grade.size, link.rule < scale.rules.size
  require grade[at].slot.source == :built(link), grade[at].slot.proposed == wage
  claim if grade[at].is_judged_by(scale, grade[..at]) and grade[at].exception is none {
    pair_of(link.rule, scale, grade, grade[at], is_exception: false) is some(pair)
      and pair.to == wage
      and fits.gives(scale.rules[link.rule].increase, pair, scale.method.rounding)
  }
}

// Whether `other` is of the other form, and gives all the wages that follow `saved`.
pub spec fn also_fits(
  other: Increase,
  saved: Increase,
  followed: [Pair],
  rounding: Rounding,
) -> Bool {
  other.form != saved.form
    and followed.size > 0
    and every pair in followed { fits.gives(other, pair, rounding) }
}

// Whether a twin for the same cells is found whenever there is one, and really does fit them.
pub spec fn is_twin_for(
  twin: Twin?,
  saved: Increase,
  followed: [Pair],
  rounding: Rounding,
) -> Bool {
  if twin is some(:same_cells(found)) { return also_fits(found, saved, followed, rounding) }
  every other: Increase { not also_fits(other, saved, followed, rounding) }
}

pub spec fn Reading.describes(self, rule: Int, scale: Scale, grades: [List<Cell>]) -> Bool {
  followed = pairs_of(rule, scale, grades, is_exception: false)
  scale.rules.get(rule) == @rule
    and @followed == followed.size
    and @covered == followed.size + pairs_of(rule, scale, grades, is_exception: true).size
    and is_twin_for(@twin, @rule.increase, followed, scale.method.rounding)
}
