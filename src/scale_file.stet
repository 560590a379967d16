// Writes a scale in the comparison tool's format, which legacy/FORMAT.md describes.
import json
import ./money
import ./proposal { Proposal }

pub fn text(proposal: Proposal) -> Text {
  var lines: List<Text> = ["wage-scale 1", "years {words(proposal.years)}"]
  for grade in proposal.grades {
    lines.push("steps {words(grade.steps.map(step => step.name))}")
    lines.push("grade {word(grade.name)}")
    for step in grade.steps {
      for year, cell in step.wages {
        wage = cell else continue
        place = words([grade.name, step.name, proposal.years[year]])
        lines.push("except {place} {money.dollars(wage)}")
      }
    }
  }

  lines.join("\n") + "\n"
}

fn word(name: Str) -> Text {
  is_plain = name.bytes.all(byte => byte.is_letter() or byte.is_digit() or byte == '-')
  if is_plain and not name.is_empty() { name } else { json.quote(name) }
}

fn words(names: [Text]) -> Text { names.map(name => word(name)).join(" ") }

expect words(["2027-28", "Clerk II", "6\"\n"]) == `2027-28 "Clerk II" "6\"\n"`
