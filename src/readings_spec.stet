// Which wages are a rule's, and what it takes for both forms to fit them. Only claims use this.
part of readings

// An exception's proposed wage has `departed` from its rule, and the rule's wage is `overridden`.
pub type Side = followed | departed | overridden

// All of a rule's wages on one side, each with the wage that it builds on.
pub spec fn pairs_of(rule: Int, scale: Scale, grades: [List<Cell>], side: Side) -> [Pair] {
  grades.flat_map(grade => grade.filter_map(cell => pair_of(rule, scale, grade, cell, side)))
}

spec fn pair_of(rule: Int, scale: Scale, grade: [Cell], cell: Cell, side: Side) -> Pair? {
  :built(link) = cell.slot.source else return none
  if link.rule != rule or rule >= scale.rules.size { return none }
  if (cell.exception is none) != (side == :followed) { return none }
  parent = try grade.get(link.parent)
  wage = if side == :overridden { cell.ruled } else { cell.slot.proposed }
  Pair { from: try cells.starting_wage(scale, link, parent.carried()), to: try wage }
}

spec fn Evidence.on(self, side: Side) -> [Pair] {
  match side {
    :followed => @followed
    :departed => @departed
    :overridden => @overridden
  }
}

// The wages that an increase has to give, to fit in a rule's place.
pub spec fn wages_to_fit(rule: Int, scale: Scale, grades: [List<Cell>]) -> [Pair] {
  followed = pairs_of(rule, scale, grades, :followed)
  if followed.size > 0 { followed } else { pairs_of(rule, scale, grades, :overridden) }
}

// No wage that follows a rule is left out of its pairs, and the rule's own increase gives each one.
pub proof fn followers_are_paired(scale: Scale, grade: [Cell], at: Size, link: Link, wage: Wage) {
  require link.parent < at < grade.size, link.rule < scale.rules.size
  require grade[at].slot.source == :built(link), grade[at].slot.proposed == wage
  claim if grade[at].is_judged_by(scale, grade[..at]) and grade[at].exception is none {
    pair_of(link.rule, scale, grade, grade[at], :followed) is some(pair)
      and pair.to == wage
      and fits.gives(scale.rules[link.rule].formula, pair, scale.method.rounding)
  }
}

// Whether one is a percentage and the other is a flat amount, or they're `then` raises with the
// same percentage in opposite orders.
spec fn is_alternative(other: Formula, saved: Formula) -> Bool {
  match (other, saved) {
    (:single(one), :single(two)) => one.form != two.form
    (:two_part(one), :two_part(two)) => one.hundredths == two.hundredths
      and (one.joint, two.joint) is (:flat_first, :percent_first) | (:percent_first, :flat_first)
    else => false
  }
}

// Whether `other` is of the other form, and gives all these wages.
pub spec fn also_fits(other: Formula, saved: Formula, pairs: [Pair], rounding: Rounding) -> Bool {
  is_alternative(other, saved)
    and pairs.size > 0
    and every pair in pairs { fits.gives(other, pair, rounding) }
}

// Whether a twin for the same cells is found whenever there is one, and really does fit them.
pub spec fn is_twin_for(twin: Twin?, saved: Formula, pairs: [Pair], rounding: Rounding) -> Bool {
  if twin is some(:same_cells(found)) { return also_fits(found, saved, pairs, rounding) }
  every other: Formula { not also_fits(other, saved, pairs, rounding) }
}

pub spec fn Reading.describes(self, rule: Int, scale: Scale, grades: [List<Cell>]) -> Bool {
  followed = pairs_of(rule, scale, grades, :followed)
  scale.rules.get(rule) == @rule
    and @followed == followed.size
    and @covered == followed.size + pairs_of(rule, scale, grades, :departed).size
    and is_twin_for(@twin, @rule.formula, wages_to_fit(rule, scale, grades), scale.method.rounding)
}

// Whether putting `other` in a rule's place would change a wage of any grade that has the rule.
pub spec fn changes_table(scale: Scale, grades: [List<Cell>], rule: Size, other: Formula) -> Bool {
  any grade in grades {
    cells.has_rule(grade, rule) and cells.changes_wage(scale, grade, rule, other)
  }
}
