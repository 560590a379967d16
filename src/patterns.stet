// Chooses rules to cover the table's steps or raises, from the most general to the most particular.
import ./increases { Formula, Increase, TwoPart }
import ./lengths
import ./roundness
import ./scale { Kind, Rule }
import ./two_parts
import ./votes { Vote }

// One cell's vote. `at` is the name of its step or its year, whichever the rules are about.
pub data Sample { grade: Size, at: Str, vote: Vote }

// What a single cell suggests is an exception and not a rule. It takes more to believe in a group
// of grades, since among many grades two will agree by chance.
const min_gain = 2
const min_group_gain = 3

// Returns the rules for one year's samples.
pub fn raise_rules(year: Str, samples: [Sample]) -> List<Rule> {
  var draft = Draft(:raise, samples)
  everything = draft.everything()

  // Every year has its raise, so there's nothing unusual in one that only a single cell shows.
  draft.try_all_grades(everything, year, least_gain: 1)
  draft.try_some_grades(everything, year)
  draft.finish()
}

// Returns better rules for a year than `current`, with a two-part raise for all grades, if any are
// found.
pub fn two_part_rules(year: Str, samples: [Sample], current: [Rule]) -> List<Rule>? {
  to_beat = rank(current, samples)
  if to_beat.estimate < 2 { return none }

  grades =
    samples.group_by(sample => sample.grade).values().map(part => part.map(sample => sample.vote))
  drafts = two_parts.candidates(grades, most_lines: to_beat.estimate - 2)
    .filter_map(raise => rules_with(raise, year, samples))
  best = try drafts.min_by(rules => rank(rules, samples))
  if rank(best, samples) < to_beat { best } else { none }
}

// Returns none unless the raise fits at least half of the samples that it's left with.
fn rules_with(raise: TwoPart, year: Str, samples: [Sample]) -> List<Rule>? {
  var draft = Draft(:raise, samples)
  everything = draft.everything()
  draft.add(everything, Rule { kind: :raise, formula: :two_part(raise), at: year })
  draft.try_some_grades(everything, year)

  covered = everything.filter(index => draft.owners[index] == 0)
  support = covered.count(index => draft.is_explained(index))
  if support > 0 and support * 2 >= covered.size { draft.finish() } else { none }
}

// Lower is better, so single raises win if they're as short.
data Rank { estimate: Int, has_two_parts: Bool, roughness: Int, tie_break: (Int, Int) }

Rank is Ordered

// Ranks a year's rules, of which only the first can be for all grades.
fn rank(rules: [Rule], samples: [Sample]) -> Rank {
  var formulas = Map<Size?, Formula>()
  for rule in rules {
    if rule.grades.is_empty() { formulas[none] = rule.formula }
    for grade in rule.grades { formulas[grade] = rule.formula }
  }

  misses = samples.count(sample => {
    not ((formulas.get(sample.grade) else formulas.get(none)) is some(formula)
      and sample.vote.is_for(formula))
  })

  Rank {
    estimate: lengths.estimate_for_raises(rules, misses),
    has_two_parts: formulas.get(none) is some(:two_part(_)),
    roughness: rules.sum(rule => roundness.roughness(rule.formula)),
    tie_break: formulas.get(none).map(formula => roundness.tie_break(formula)) else (0, 0),
  }
}

pub fn step_rules(samples: [Sample]) -> List<Rule> {
  var by_step = Draft(:step, samples)
  everything = by_step.everything()
  steps = everything.group_by(index => samples[index].at)
  by_step.try_all_grades(everything, none, min_gain)

  // A later rule hides an earlier one, so it matters whether steps or grades are looked at first.
  var by_grade = copy by_step
  by_grade.try_some_grades(everything, none)
  for name, part in steps {
    by_step.try_all_grades(part, name, min_gain)
    by_grade.try_all_grades(part, name, min_gain)
  }

  by_step.try_some_grades(everything, none)

  var best = if by_grade.estimate() < by_step.estimate() { by_grade } else { by_step }
  for name, part in steps { best.try_some_grades(part, name) }
  best.finish()
}

// `owners` has the rule that counts for each sample. A `part` below is a list of samples'
// positions.
type Draft { kind: Kind, samples: [Sample], rules: List<Rule>, owners: List<Size?> }

fn Draft.new(kind: Kind, samples: [Sample]) -> Draft {
  Draft { kind, samples, rules: [], owners: List.filled(samples.size, none) }
}

fn Draft.everything(self) -> List<Size> { List.filled_by(@samples.size, index => index) }

fn Draft.is_explained(self, index: Size) -> Bool {
  @owners[index] is some(owner) and @samples[index].vote.is_for(@rules[owner].formula)
}

fn Draft.estimate(self) -> Int {
  rules = Set.of(@owners.filter_map(owner => owner))
  lengths.estimate_for_steps(rules.size, @everything().count(index => not @is_explained(index)))
}

fn Draft.winner(self, part: [Size]) -> Increase? {
  votes.winner(part.map(index => @samples[index].vote))?.increase
}

// Returns how many more samples a new rule would explain, or 0 unless it fits at least half of
// them.
fn Draft.gain(self, part: [Size], increase: Increase) -> Int {
  support = part.count(index => @samples[index].vote.is_for(:single(increase)))
  if support * 2 < part.size { 0 } else { support - part.count(index => @is_explained(index)) }
}

// Returns the samples' favorite increase, if it gains enough to be a rule.
fn Draft.improvement(self, part: [Size], least_gain: Int) -> Increase? {
  if part.count(index => not @is_explained(index)) < least_gain { return none }
  increase = try @winner(part)
  if @gain(part, increase) - lengths.penalty(:single(increase)) >= least_gain {
    increase
  } else {
    none
  }
}

fn Draft.add(edit self, part: [Size], take rule: Rule) {
  for index in part { @owners[index] = @rules.size }
  @rules.push(rule)
}

fn Draft.add_for_grades(edit self, grades: [List<Size>], at: Text?, increase: Increase) {
  listed = grades.map(part => @samples[part[0]].grade)
  @add(grades.flat_map(part => part), Rule {
    kind: @kind,
    formula: :single(increase),
    at,
    grades: listed,
  })
}

fn Draft.try_all_grades(edit self, part: [Size], at: Text?, least_gain: Int) {
  increase = @improvement(part, least_gain) else return
  @add(part, Rule { kind: @kind, formula: :single(increase), at })
}

fn Draft.try_some_grades(edit self, part: [Size], at: Text?) {
  grades = part.group_by(index => @samples[index].grade).values()
  while @try_group(grades, at) {}

  var loners = Map<Increase, List<List<Size>>>()
  for grade in grades {
    increase = @improvement(grade, min_gain) else continue
    loners.get_or_insert(increase, []).push(grade)
  }

  for increase, alike in loners { @add_for_grades(alike, at, increase) }
}

// Looks for an increase that's shared by a good part of the grades that aren't explained yet.
fn Draft.try_group(edit self, grades: [List<Size>], at: Text?) -> Bool {
  unexplained = grades.filter(part => part.count(index => @is_explained(index)) * 2 < part.size)
  increase = @winner(unexplained.flat_map(part => part)) else return false
  members = unexplained.filter(part => @gain(part, increase) > 0)
  gain = members.sum(part => @gain(part, increase)) - lengths.penalty(:single(increase))
  if gain < min_group_gain or members.size * 4 < unexplained.size { return false }

  @add_for_grades(members, at, increase)
  true
}

// Drops the rules that later ones have hidden, and lets each single increase be chosen again by
// only the samples that it still has.
fn Draft.finish(self) -> List<Rule> {
  owned = @everything().group_by(index => @owners[index])
  var rules = List<Rule>()
  for number, rule in @rules {
    part = owned.get(number) else continue
    least_support = if @kind == :raise { 1 } else { min_gain }
    if part.count(index => @is_explained(index)) < least_support { continue }

    if rule.formula is :two_part(_) {
      rules.push(rule)
      continue
    }

    increase = @winner(part) else panic("the rule itself has support")
    remaining = Set.of(part.map(index => @samples[index].grade))
    grades = rule.grades.filter(grade => remaining.has(grade))
    rules.push(Rule { ..rule, formula: :single(increase), grades })
  }

  rules
}
