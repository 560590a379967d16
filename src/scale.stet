// A scale's base rates and rules, and which of them each cell of the table comes from.
import ./increases { Increase, Rounding, Unrounded }
import ./money { Wage }
import ./proposal { Grade, Proposal }

// `bases` has an entry for each grade. Where several rules cover a cell, the last one counts.
pub data Scale { method: Method, bases: List<Base>, rules: List<Rule> }

pub fn Scale.base_rate_count(self) -> Int {
  @bases.sum(base => base.rates.count(rate => rate is not none))
}

// Counts the base rates that are finer than the table prints them.
pub fn Scale.fraction_count(self) -> Int {
  @bases.sum(
    base => base.rates.count(rate => rate is some(exact) and @method.rounding.hides_part_of(exact))
  )
}

// The order in which the table was worked out, and where it was rounded.
pub data Method {
  raised: Raised = :every_step,
  step_basis: Basis = :rounded,
  raise_basis: Basis = :rounded,
  rounding: Rounding = Rounding {},
}

// With `base_rates`, the other steps are built again from the raised rates each year.
pub type Raised = every_step | base_rates

// Which version of the earlier wage an increase is applied to.
pub type Basis = rounded | unrounded

pub type Kind = step | raise

pub fn Method.basis(self, kind: Kind) -> Basis {
  match kind {
    :step => @step_basis
    :raise => @raise_basis
  }
}

// A grade's first year, with an entry for each step. A step without a rate is built on the last.
pub data Base { year: Size, rates: List<Unrounded?> }

// `at` names a step or a year. If it's none, or `grades` is empty, the rule covers them all.
pub data Rule { kind: Kind, increase: Increase, at: Text? = none, grades: List<Size> = [] }

pub data Place { grade: Size, step: Size, year: Size }

// Returns the names of the grade, the step and the year.
pub fn Place.names(self, proposal: Proposal) -> List<Text> {
  grade = proposal.grades[@grade]
  [grade.name, grade.steps[@step].name, proposal.years[@year]]
}

pub data Slot { place: Place, proposed: Wage?, source: Source }
pub type Source = nothing | base(Unrounded) | built(Link)

// A position among the grade's slots, and one among the scale's rules.
pub data Link { parent: Size, rule: Size }

// Finds the rule that counts for a cell, without going through them all.
pub type RuleIndex { last_rules: Map<(Kind, Text?, Size?), Size> }

pub fn RuleIndex.new(rules: [Rule]) -> RuleIndex {
  var last_rules = Map<(Kind, Text?, Size?), Size>()
  for index, rule in rules {
    if rule.grades.is_empty() { last_rules[(rule.kind, rule.at, none)] = index }
    for grade in rule.grades { last_rules[(rule.kind, rule.at, grade)] = index }
  }

  RuleIndex { last_rules }
}

pub fn RuleIndex.find(self, kind: Kind, at: Str, grade: Size) -> Size? {
  scopes: [(Text?, Size?); 4] = [(none, none), (at, none), (none, grade), (at, grade)]
  scopes.filter_map(scope => @last_rules.get((kind, scope.0, scope.1))).max()
}

// Whether the slots are one grade's cells, each once: a step at a time, with a slot for every year.
pub spec fn is_layout(slots: [Slot], proposal: Proposal, grade: Size) -> Bool {
  require grade < proposal.grades.size

  steps = proposal.grades[grade].steps
  slots.size == steps.size * proposal.years.size
    and every at, slot in slots { slot.is_cell_of(proposal, grade, at) }
}

pub spec fn Slot.is_cell_of(self, proposal: Proposal, grade: Size, at: Int) -> Bool {
  require grade < proposal.grades.size

  row = proposal.grades[grade].steps.get(@place.step) else return false
  @place.grade == grade
    and @place.year < row.wages.size
    and at == @place.step * proposal.years.size + @place.year
    and @proposed == row.wages[@place.year]
}

// Returns each grade's slots.
pub fn Scale.slots(self, proposal: Proposal) -> List<List<Slot>> {
  claim result.size == proposal.grades.size
  claim every grade, slots in result { is_layout(slots, proposal, grade) }

  index = RuleIndex(@rules)
  List.filled_by(proposal.grades.size, grade => @grade_slots(proposal, grade, index))
}

fn Scale.grade_slots(self, proposal: Proposal, grade: Size, index: RuleIndex) -> List<Slot> {
  require grade < proposal.grades.size
  claim is_layout(result, proposal, grade)

  base = @bases[grade]
  raises = proposal.years.map(year => index.find(:raise, year, grade))

  var slots = List<Slot>()
  for step, row in proposal.grades[grade].steps {
    invariant slots.size == step * proposal.years.size
    invariant every at, slot in slots { slot.is_cell_of(proposal, grade, at) }

    step_rule = index.find(:step, row.name, grade)
    is_raised = @method.raised == :every_step or base.rates[step] is not none
    for year, proposed in row.wages {
      invariant slots.size == step * proposal.years.size + year
      invariant every at, slot in slots { slot.is_cell_of(proposal, grade, at) }

      source: Source = if year < base.year {
        :nothing
      } else if year == base.year and base.rates[step] is some(rate) {
        :base(rate)
      } else if year > base.year and is_raised and raises[year] is some(rule) {
        :built(Link { parent: slots.size - 1, rule })
      } else if (year == base.year or not is_raised) and step > 0 and step_rule is some(rule) {
        :built(Link { parent: slots.size - row.wages.size, rule })
      } else {
        :nothing
      }

      slots.push(Slot { place: Place { grade, step, year }, proposed, source })
    }
  }

  slots
}
