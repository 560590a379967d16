// The report for the committee: how the table was worked out, and which cells break the pattern.
import json
import unicode
import ./cells { Cell }
import ./increases { Formula, Increase }
import ./money { Wage }
import ./proposal { Proposal }
import ./readings { Reading, Twin }
import ./scale { FirstYear, Method, Rule, Scale }
import ./shortest { Finding }

// `twins` and `exceptions` are the rows of the last two sections, without their headings.
pub data Report { overview: Text, twins: List<List<Text>>, exceptions: List<List<Text>> }

pub fn of(proposal: Proposal, finding: Finding, grades: [List<Cell>]) -> Report {
  // Each exception has a row, and there are no other rows.
  claim every grade in grades {
    every cell in grade {
      if cell.exception is not none {
        any row in result.exceptions { highlights(row, cell, proposal) }
      }
    }
  }

  claim result.exceptions.size
    == grades.sum(grade => grade.count(cell => cell.exception is not none))

  // They're in the order of the scale file's, and of the list's.
  claim result.exceptions == cells.exceptions(grades).map(cell => exception_row(proposal, cell))

  // If any increase of the other form gives all the wages that a rule sets, then a row shows the
  // rule beside one that does. The row has the note just if that one would change a wage.
  claim every number, rule in finding.best.rules {
    spec wages = readings.wages_to_fit(number, finding.best, grades)
    spec rounding = finding.best.method.rounding
    if any other: Formula { readings.also_fits(other, rule.formula, wages, rounding) } {
      any shown: Formula {
        readings.also_fits(shown, rule.formula, wages, rounding) and any row in result.twins {
          shows_both(row, rule, shown, proposal)
            and has_note(row) == readings.changes_table(finding.best, grades, number, shown)
        }
      }
    }
  }

  exceptions = cells.exceptions(grades)
  rules = readings.of(proposal, finding, grades)
  sections: List<Text> = [
    summary(finding.best, grades, exceptions),
    method_section(finding),
    rules_section(proposal, rules),
  ]

  Report {
    overview: sections.filter(section => not section.is_empty()).join("\n"),
    twins: rules.filter_map(reading => twin_row(proposal, finding.best.method, reading)),
    exceptions: exceptions.map(cell => exception_row(proposal, cell)),
  }
}

pub fn Report.text(self) -> Text {
  claim if not @twins.is_empty() { result.contains(twins_table(@twins)) }
  claim if not @exceptions.is_empty() { result.ends_with(exceptions_table(@exceptions)) }

  twins = if @twins.is_empty() { "" } else { twins_table(@twins) + "\n" }
  ending = if @exceptions.is_empty() {
    "No cell breaks the pattern.\n"
  } else {
    exceptions_table(@exceptions)
  }

  "{@overview}\n{twins}{ending}"
}

fn summary(scale: Scale, grades: [List<Cell>], exceptions: [Cell]) -> Text {
  wages = grades.sum(grade => grade.count(cell => cell.slot.proposed is not none))
  rates = scale.base_rate_count().with_noun("base rate", "base rates")
  rules = scale.rules.size.with_noun("rule", "rules")
  others = exceptions.size.with_noun("exception", "exceptions")
  saved = "Saved {wages.with_noun("wage", "wages")} as {rates}, {rules} and {others}.\n"
  if why_given(scale.method.first_year) is some(reason) { return "{saved}{reason}\n" }
  if scale.fraction_count() == 0 { return saved }

  finer = scale.fraction_count().with_noun("base rate has", "base rates have")
  "{saved}{finer} a fraction of a {scale.method.rounding.unit.name} that the table doesn't print.\n"
}

table why_given(first_year: FirstYear) -> Str? {
  :stepped  => none
  :drifted  => "The first year's steps follow no rule to the cent, so its wages are taken as given."
  :typed_in => "Raises start from the first year's printed wages, so those are taken as given."
}

// Returns a phrase for each of the choices that make up a method.
fn choices(method: Method) -> List<Text> {
  direction = match method.rounding.direction {
    :nearest => "to the nearest"
    :down => "down to the"
    :up => "up to the"
  }

  rounding = "wages round {direction} {method.rounding.unit.name}"
  raise_basis = "raises build on {method.raise_basis.name} wages"
  if method.first_year.is_given { return [rounding, raise_basis] }

  raised = match method.raised {
    :every_step => "raises go to every step"
    :base_rates => "raises go to base rates only"
  }

  [rounding, raised, "steps build on {method.step_basis.name} wages", raise_basis]
}

fn method_section(finding: Finding) -> Text {
  var rows: List<List<Text>> = [["METHOD", "OR JUST AS WELL"]]
  for index, choice in choices(finding.best.method) {
    others = Set.of(finding.rivals.map(rival => choices(rival.method)[index])).keys()
    rows.push([choice, others.filter(other => other != choice).join("; ")])
  }

  unicode.format_table(rows, [])
}

fn rules_section(proposal: Proposal, all: [Reading]) -> Text {
  if all.is_empty() { return "" }
  var rows: List<List<Text>> = [["RULE", "INCREASE", "CELLS THAT FIT", "GRADES"]]
  for reading in all {
    rows.push([
      rule_name(reading.rule),
      increase_text(reading.rule.formula),
      "{reading.followed} of {reading.covered}",
      grade_names(proposal, reading.rule),
    ])
  }

  unicode.format_table(rows, [:left, :right, :right])
}

const twins_heading: List<List<Text>> = [["BOTH FIT", "SAVED AS", "COULD ALSO BE", "GRADES"]]

fn twins_table(rows: [List<Text>]) -> Text { unicode.format_table(twins_heading + rows, []) }

spec fn shows_both(row: [Text], rule: Rule, other: Formula, proposal: Proposal) -> Bool {
  [name, saved, also, grades, ..] = row else return false
  name == rule_name(rule)
    and saved == increase_text(rule.formula)
    and also == increase_text(other)
    and grades == grade_names(proposal, rule)
    and (row.size == 4 or has_note(row))
}

spec fn has_note(row: [Text]) -> Bool { row.size == 5 and row[4] == "would change a later wage" }

fn twin_row(proposal: Proposal, method: Method, reading: Reading) -> List<Text>? {
  claim (result is none) == (reading.twin is none)
  claim if reading.twin is some(:same_cells(other)) {
    result is some(row) and shows_both(row, reading.rule, other, proposal)
  }

  claim if result is some(row) { has_note(row) == reading.twin_changes_wage }

  other = twin_text(try reading.twin, method)
  rule = reading.rule
  var row: List<Text> = [
    rule_name(rule),
    increase_text(rule.formula),
    other,
    grade_names(proposal, rule),
  ]
  if reading.twin_changes_wage { row.push("would change a later wage") }
  row
}

fn twin_text(twin: Twin, method: Method) -> Text {
  match twin {
    :same_cells(formula) => increase_text(formula)
    :other_cells(increase) => "{increase_text(:single(increase))}, with other exceptions"
    :other_method(increase, other) => {
      changes = choices(other).filter(choice => not choices(method).has(choice))
      "{increase_text(:single(increase))}, if {changes.join(" and ")}"
    }
  }
}

fn rule_name(rule: Rule) -> Text {
  if rule.at is some(at) { "{rule.kind.name} {at}" } else { "each {rule.kind.name}" }
}

fn grade_names(proposal: Proposal, rule: Rule) -> Text {
  if rule.grades.is_empty() { return "all" }
  rule.grades.map(grade => listed_name(proposal.grades[grade].name)).join(", ")
}

// A name is quoted if it could be taken for several grades, or for all of them.
fn listed_name(name: Str) -> Text {
  is_unclear = name.has(',') or name.has('"') or name.equals_no_case_ascii("all")
  if is_unclear { json.quote(name) } else { name }
}

fn increase_text(formula: Formula) -> Text {
  if formula is :single(Increase { form: :flat, .. }) {
    "{formula.text()} flat"
  } else {
    formula.text()
  }
}

const exceptions_heading: List<List<Text>> = [
  ["EXCEPTION", "STEP", "YEAR", "PROPOSED", "BY RULE", "DIFFERENCE"],
]

fn exceptions_table(rows: [List<Text>]) -> Text {
  unicode.format_table(exceptions_heading + rows, [:left, :left, :left, :right, :right, :right])
}

// Whether a row names the cell, and gives its proposed wage and its rule's.
spec fn highlights(row: [Text], cell: Cell, proposal: Proposal) -> Bool {
  [grade_name, step_name, year_name, proposed, ruled, ..] = row else return false
  place = cell.slot.place
  grade = proposal.grades.get(place.grade) else return false
  grade.name == grade_name
    and grade.steps.get(place.step)?.name == step_name
    and proposal.years.get(place.year) == year_name
    and shows_wage(proposed, cell.slot.proposed)
    and shows_wage(ruled, cell.ruled)
}

spec fn shows_wage(text: Str, wage: Wage?) -> Bool {
  if wage is some(cents) { money.spells(text, cents) } else { text == "none" }
}

pub fn exception_row(proposal: Proposal, cell: Cell) -> List<Text> {
  claim highlights(result, cell, proposal)

  var row = cell.slot.place.names(proposal)
  row.append([wage_text(cell.slot.proposed), wage_text(cell.ruled), difference(cell) else ""])
  if cell.exception == :onward { row.push("later wages build on this") }
  row
}

fn wage_text(wage: Wage?) -> Text { money.dollars(wage else return "none") }

fn difference(cell: Cell) -> Text? {
  cents = try cell.difference()
  "{if cents > 0 { "+" } else { "" }}{money.dollars(cents)}"
}
