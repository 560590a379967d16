// Writes a scale in the comparison tool's format, which legacy/FORMAT.md describes.
import json
import ./cells { Cell }
import ./increases { Unrounded, million }
import ./money
import ./proposal { Proposal }
import ./scale { Base, Method, Rule, Scale }

pub const beginning = "wage-scale"

pub fn text(proposal: Proposal, scale: Scale, exceptions: [Cell]) -> Text {
  claim result.starts_with(beginning)

  // An older copy of the comparison tool refuses version 2, so it's only used where it's needed.
  version = if scale.has_two_part_raise() { 2 } else { 1 }
  var lines: List<Text> = ["years {words(proposal.years)}"]
  lines.append(method_lines(scale.method))

  var steps_in_force = ""
  for number, grade in proposal.grades {
    steps = "steps {words(grade.steps.map(step => step.name))}"
    if steps != steps_in_force { lines.push(steps) }
    steps_in_force = steps
    lines.push("grade {word(grade.name)} {base_words(proposal, scale.bases[number])}")
  }

  for rule in scale.rules { lines.push(rule_line(proposal, rule)) }
  for cell in exceptions { lines.push(exception_line(proposal, cell)) }

  beginning + " {version}\n" + lines.join("\n") + "\n"
}

fn method_lines(method: Method) -> List<Text> {
  [
    "round {method.rounding.direction.name} {money.dollars(method.rounding.unit.cents)}",
    "apply raises to {method.raised.name.replace("_", "-")}",
    "build steps on {method.step_basis.name}",
    "build raises on {method.raise_basis.name}",
  ]
}

fn base_words(proposal: Proposal, base: Base) -> Text {
  last = base.rates.find_last_where(rate => rate is not none) else panic("a grade has a base rate")
  rates = base.rates[..last + 1].map(rate => rate.map(exact => rate_text(exact)) else "-")
  "base {word(proposal.years[base.year])} {rates.join(" ")}"
}

type FineDollars = Decimal(8)

fn rate_text(rate: Unrounded) -> Text {
  if rate % million == 0 { return money.dollars(rate / million) }
  FineDollars.units(rate).text().without_trailing_zeros()
}

fn rule_line(proposal: Proposal, rule: Rule) -> Text {
  var line = "{rule.kind.name} {rule.formula.text()}"
  if rule.at is some(at) { line.add(" at {word(at)}") }
  if not rule.grades.is_empty() {
    line.add(" for {words(rule.grades.map(grade => proposal.grades[grade].name))}")
  }

  line
}

fn exception_line(proposal: Proposal, cell: Cell) -> Text {
  wage = cell.slot.proposed.map(cents => money.dollars(cents)) else "none"
  onward = if cell.exception == :onward { " onward" } else { "" }
  "except {words(cell.slot.place.names(proposal))} {wage}{onward}"
}

fn word(name: Str) -> Text {
  is_plain = name.bytes.all(byte => byte.is_letter() or byte.is_digit() or byte == '-')
  if is_plain and not name.is_empty() { name } else { json.quote(name) }
}

fn words(names: [Text]) -> Text { names.map(name => word(name)).join(" ") }

expect words(["2027-28", "Clerk II", "6\"\n"]) == `2027-28 "Clerk II" "6\"\n"`
