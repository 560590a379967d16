// Runs the search for the tests of each topic, and checks its answer with the real Python reader.
import random
import ./cells { Cell }
import ./increases { Formula, Increase }
import ./money
import ./old_reader { OldReader }
import ./proposal { Proposal }
import ./report
import ./scale { Place, Scale }
import ./scale_file
import ./search
import ./tables { opening }

pub fn expand(text: Str) -> Proposal {
  :ok(expanded) = OldReader.expand(text) else panic("the old reader refused:\n{text}")
  expanded
}

// Returns the scale file that's found for a table, after checking what every file has to do.
pub fn file_for(proposed: Proposal, allows_two_parts: Bool = false) -> Text {
  best = search.infer(proposed, allows_two_parts).best
  listed = cells.exceptions_to(best, proposed)
  text = scale_file.text(proposed, best, listed)
  expect expand(text) == proposed

  // Without its line, an exception gets the wage that the report says its rule gives.
  for index, cell in listed.first_items(5) {
    var others = copy listed
    _ = others.remove(index)
    place = cell.slot.place
    wages =
      expand(scale_file.text(proposed, best, others)).grades[place.grade].steps[place.step].wages
    expect wages[place.year] == cell.ruled and cell.ruled != cell.slot.proposed
  }

  // Each rule sets some wage, which is lost if the rule gives less than nothing.
  for number in 0..best.rules.size {
    var spoiled = copy best
    spoiled.rules[number].formula = :single(Increase { form: :flat, amount: -money.max_wage - 1 })
    expect expand(scale_file.text(proposed, spoiled, listed)) != proposed
  }

  expect_no_repeats(best, proposed)
  text
}

// Returns the increase that each cell gets.
pub fn increases_in(saved: Scale, proposed: Proposal) -> List<Formula?> {
  saved.slots(proposed).flat_map(slots => slots).map(slot => {
    if slot.source is :built(link) { saved.rules[link.rule].formula } else { none }
  })
}

// Some cell gets another increase if any rule is left out, or any grade is left out of a rule.
pub fn expect_no_repeats(saved: Scale, proposed: Proposal) {
  before = increases_in(saved, proposed)
  for number, rule in saved.rules {
    for at in 0..max(rule.grades.size, 1) {
      var cut = copy saved
      if rule.grades.size > 1 {
        _ = cut.rules[number].grades.remove(at)
      } else {
        _ = cut.rules.remove(number)
      }

      expect increases_in(cut, proposed) != before
    }
  }
}

pub fn expect_rediscovered(text: Str) { expect file_for(expand(text)) == text }

pub fn expect_rediscovered_with_option(text: Str) {
  expect file_for(expand(text), allows_two_parts: true) == text
}

pub fn exceptions_in(proposed: Proposal) -> List<Cell> {
  cells.exceptions_to(search.infer(proposed).best, proposed)
}

pub fn listed_places(proposed: Proposal) -> List<Place> {
  exceptions_in(proposed).map(cell => cell.slot.place)
}

// Returns the report, after checking that the file has this version and expands to the table.
pub fn report_for(csv: Str, allows_two_parts: Bool = false, version: Int = 1) -> Text {
  proposed = proposal.parse(csv)
  finding = search.infer(proposed, allows_two_parts)
  grades = cells.trace_all(finding.best, proposed)
  file = scale_file.text(proposed, finding.best, cells.exceptions(grades))
  expect file.starts_with("wage-scale {version}\n") and expand(file) == proposed
  report.of(proposed, finding, grades).text()
}

pub fn is_given(csv: Str) -> Bool { report_for(csv).lines()[1].ends_with("taken as given.") }

// Returns the rules that are found for a spreadsheet that carries unrounded wages, as most do. Its
// base rates hide fractions of a cent.
pub fn rules_found(seed: Int, grade_count: Size, step_count: Size, rules: [Text]) -> List<Text> {
  var rng = random.new(seed)
  rates =
    List.filled_by(grade_count, _ => "{15 + rng.below(35)}.{rng.below(1_000_000).zero_pad(6)}")
  year_count = 1 + rules.count(rule => rule.starts_with("raise"))
  method = "build steps on unrounded\nbuild raises on unrounded\n"
  file_for(expand(opening(year_count, step_count, rates, method) + rules.join("\n")))
    .lines()
    .filter(line => line.starts_with("step ") or line.starts_with("raise "))
    .map(line => Text(line))
}
