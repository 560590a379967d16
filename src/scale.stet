// A scale's base rates and rules, and which of them each cell of the table comes from.
import ./increases { Formula, Rounding, Unrounded }
import ./money { Wage }
import ./proposal { Proposal }

// `bases` has an entry for each grade. Where several rules cover a cell, the last one counts.
pub data Scale { method: Method, bases: List<Base>, rules: List<Rule> }

pub fn Scale.base_rate_count(self) -> Int {
  @bases.sum(base => base.rates.count(rate => rate is not none))
}

pub fn Scale.has_two_part_raise(self) -> Bool { @rules.any(rule => rule.formula is :two_part(_)) }

// Counts the base rates that are finer than the table prints them. A given wage hides nothing, even
// if it has cents where wages round to the dollar.
pub fn Scale.fraction_count(self) -> Int {
  if @method.first_year.is_given { return 0 }
  @bases.sum(
    base => base.rates.count(rate => rate is some(exact) and @method.rounding.hides_part_of(exact))
  )
}

// The order in which the table was worked out, and where it was rounded. If the first year is
// given, each of its wages is a base rate, so `raised` and `step_basis` make no difference.
pub data Method {
  first_year: FirstYear = :stepped,
  raised: Raised = :every_step,
  step_basis: Basis = :rounded,
  raise_basis: Basis = :rounded,
  rounding: Rounding = Rounding {},
}

// Whether the first year's wages are built by step rules or are taken as given, and why.
pub table FirstYear | is_given: Bool {
  stepped           | false
  drifted           | true  // Its steps follow no rule to the cent.
  typed_in          | true  // Raises start from its printed wages, and go on unrounded.
}

// With `base_rates`, the other steps are built again from the raised rates each year.
pub type Raised = every_step | base_rates

// Which version of the earlier wage an increase is applied to.
pub type Basis = rounded | unrounded

pub type Kind = step | raise

pub fn Method.basis(self, kind: Kind) -> Basis {
  match kind {
    :step => @step_basis
    :raise => @raise_basis
  }
}

// A grade's first year, with an entry for each step. A step without a rate is built on the last.
pub data Base { year: Size, rates: List<Unrounded?> }

// `at` names a step or a year. If it's none, or `grades` is empty, the rule covers them all.
pub data Rule { kind: Kind, formula: Formula, at: Text? = none, grades: List<Size> = [] }

spec fn Rule.covers(self, kind: Kind, at: Str, grade: Size) -> Bool {
  @kind == kind and (@at is none or @at == at) and (@grades.is_empty() or @grades.has(grade))
}

// Whether this is the last rule to cover a step or a year of a grade, or none if no rule does.
spec fn is_rule_for(found: Size?, rules: [Rule], kind: Kind, at: Str, grade: Size) -> Bool {
  number = found else return every rule in rules { not rule.covers(kind, at, grade) }
  number < rules.size
    and rules[number].covers(kind, at, grade)
    and every later in number + 1..rules.size { not rules[later].covers(kind, at, grade) }
}

pub data Place { grade: Size, step: Size, year: Size }

// Returns the names of the grade, the step and the year.
pub fn Place.names(self, proposal: Proposal) -> List<Text> {
  grade = proposal.grades[@grade]
  [grade.name, grade.steps[@step].name, proposal.years[@year]]
}

pub data Slot { place: Place, proposed: Wage?, source: Source }
pub type Source = nothing | base(Unrounded) | built(Link)

// A position among the grade's slots, and one among the scale's rules.
pub data Link { parent: Size, rule: Size }

// Finds the rule that counts for a cell, without going through them all.
pub type RuleIndex { pub readonly rules: ProofOnly<List<Rule>>, last_rules: Map<Scope, Size> }
  claim is_index_of(@last_rules, @rules, @rules.size)

// A step or a year, and a grade. Either is none if the rule is for them all.
data Scope { kind: Kind, at: Text?, grade: Size? }

spec fn Rule.has_scope(self, scope: Scope) -> Bool {
  @kind == scope.kind
    and @at == scope.at
    and if scope.grade is some(grade) { @grades.has(grade) } else { @grades.is_empty() }
}

// Whether no scope's entry is an unrelated rule, or is older than one of the first `count` rules.
spec fn is_index_of(last_rules: Map<Scope, Size>, rules: [Rule], count: Int) -> Bool {
  (every scope, last in last_rules { last < rules.size and rules[last].has_scope(scope) })
    and every scope: Scope {
      every number, rule in rules {
        if number < count and rule.has_scope(scope) {
          last_rules.get(scope) is some(last) and number <= last
        }
      }
    }
}

pub fn RuleIndex.new(rules: [Rule]) -> RuleIndex {
  claim result.rules == rules

  var last_rules = Map<Scope, Size>()
  for index, rule in rules {
    scope = Scope { kind: rule.kind, at: rule.at, grade: none }
    if rule.grades.is_empty() { last_rules[scope] = index }
    for done, grade in rule.grades {
      invariant is_index_of(last_rules, rules, index)
      invariant if rule.grades.is_empty() { last_rules.get(scope) == index }
      invariant every seen in rule.grades[..done] {
        last_rules.get(Scope { ..scope, grade: seen }) == index
      }

      last_rules[Scope { ..scope, grade }] = index
    }
  }

  RuleIndex { rules: proof_only(rules), last_rules }
}

pub fn RuleIndex.find(self, kind: Kind, at: Str, grade: Size) -> Size? {
  claim is_rule_for(result, @rules, kind, at, grade)

  scopes: [(Text?, Size?); 4] = [(none, none), (at, none), (none, grade), (at, grade)]
  scopes.filter_map(scope => @last_rules.get(Scope { kind, at: scope.0, grade: scope.1 })).max()
}

// Whether the slots are one grade's cells, each once: a step at a time, with a slot for every year.
pub spec fn is_layout(slots: [Slot], proposal: Proposal, grade: Size) -> Bool {
  require grade < proposal.grades.size

  steps = proposal.grades[grade].steps
  slots.size == steps.size * proposal.years.size
    and every at, slot in slots { slot.is_cell_of(proposal, grade, at) }
}

pub spec fn Slot.is_cell_of(self, proposal: Proposal, grade: Size, at: Int) -> Bool {
  require grade < proposal.grades.size

  row = proposal.grades[grade].steps.get(@place.step) else return false
  @place.grade == grade
    and @place.year < row.wages.size
    and at == @place.step * proposal.years.size + @place.year
    and @proposed == row.wages[@place.year]
}

// Whether the slot at this position in its grade gets its wage from where legacy/FORMAT.md says.
pub spec fn Slot.has_own_source(self, at: Int, scale: Scale, proposal: Proposal) -> Bool {
  Place { grade, step, year } = @place
  base = scale.bases.get(grade) else return false
  row = proposal.grades.get(grade)?.steps.get(step) else return false
  year_name = proposal.years.get(year) else return false
  rate: Unrounded? = if step < base.rates.size { base.rates[step] } else { none }

  if year < base.year { return @source is :nothing }
  if year == base.year and rate is some(first) { return @source == :base(first) }
  rule: Size? = if @source is :built(link) { link.rule } else { none }
  if year > base.year and (scale.method.raised == :every_step or rate is not none) {
    is_rule_for(rule, scale.rules, :raise, year_name, grade) and @source.builds_only_on(at - 1)
  } else if step > 0 {
    is_rule_for(rule, scale.rules, :step, row.name, grade)
      and @source.builds_only_on(at - proposal.years.size)
  } else {
    @source is :nothing
  }
}

spec fn Source.builds_only_on(self, parent: Int) -> Bool {
  self is :nothing or (self is :built(link) and link.parent == parent)
}

// Returns each grade's slots.
pub fn Scale.slots(self, proposal: Proposal) -> List<List<Slot>> {
  claim result.size == proposal.grades.size
  claim every grade, slots in result { is_layout(slots, proposal, grade) }
  claim every slots in result {
    every at, slot in slots { slot.has_own_source(at, self, proposal) }
  }

  index = RuleIndex(@rules)
  List.filled_by(proposal.grades.size, grade => @grade_slots(proposal, grade, index))
}

fn Scale.grade_slots(self, proposal: Proposal, grade: Size, index: RuleIndex) -> List<Slot> {
  require grade < proposal.grades.size
  proved require index.rules == @rules
  claim is_layout(result, proposal, grade)
  claim every at, slot in result { slot.has_own_source(at, self, proposal) }

  base = @bases[grade]
  raises = proposal.years.map(year => index.find(:raise, year, grade))

  var slots = List<Slot>()
  for step, row in proposal.grades[grade].steps {
    invariant slots.size == step * proposal.years.size
    invariant every at, slot in slots { slot.is_cell_of(proposal, grade, at) }

    step_rule = index.find(:step, row.name, grade)
    is_raised = @method.raised == :every_step or base.rates[step] is not none
    for year, proposed in row.wages {
      invariant slots.size == step * proposal.years.size + year
      invariant every at, slot in slots { slot.has_own_source(at, self, proposal) }

      source: Source = if year < base.year {
        :nothing
      } else if year == base.year and base.rates[step] is some(rate) {
        :base(rate)
      } else if year > base.year and is_raised and raises[year] is some(rule) {
        :built(Link { parent: slots.size - 1, rule })
      } else if (year == base.year or not is_raised) and step > 0 and step_rule is some(rule) {
        :built(Link { parent: slots.size - row.wages.size, rule })
      } else {
        :nothing
      }

      slots.push(Slot { place: Place { grade, step, year }, proposed, source })
    }
  }

  slots
}
