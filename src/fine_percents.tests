import random
import ./helpers { expand, expect_rediscovered_with_option, listed_places, report_for, rules_found }
import ./increases { Increase }
import ./scale { Place }
import ./search
import ./tables { contract, drawn_grades, drawn_percent, drawn_place, mistype, two_part_contract }

test "a raise with three decimal places is found on unrounded wages" {
  csv = """
    grade,step,2027,2028,2029
    Custodian,1,23.87,24.47,25.16
    Custodian,2,24.59,25.20,25.91
    Custodian,3,25.33,25.96,26.69
    Custodian,4,26.09,26.74,27.50
    Custodian,5,26.87,27.54,28.32
    Custodian,6,27.68,28.37,29.17
    Custodian,7,28.51,29.22,30.05
    Custodian,8,29.37,30.10,30.95
    Clerk,1,25.82,26.47,27.21
    Clerk,2,26.59,27.26,28.03
    Clerk,3,27.39,28.07,28.87
    Clerk,4,28.21,28.92,29.73
    Clerk,5,29.06,29.78,30.62
    Clerk,6,29.93,30.68,31.55
    Clerk,7,30.83,31.60,32.49
    Clerk,8,31.75,32.55,33.47
    Mechanic,1,36.96,37.88,38.95
    Mechanic,2,38.07,39.02,40.12
    Mechanic,3,39.21,40.19,41.33
    Mechanic,4,40.39,41.40,42.57
    Mechanic,5,41.60,42.64,43.85
    Mechanic,6,42.85,43.92,45.16
    Mechanic,7,44.14,45.24,46.52
    Mechanic,8,45.46,46.60,47.92
    Engineer,1,41.67,42.71,43.92
    Engineer,2,42.92,43.99,45.24
    Engineer,3,44.21,45.31,46.59
    Engineer,4,45.54,46.67,47.99
    Engineer,5,46.91,48.08,49.44
    Engineer,6,48.32,49.53,50.92
    Engineer,7,49.77,51.01,52.46
    Engineer,8,51.26,52.54,54.03

    """

  expect report_for(csv) == """
    Saved 96 wages as 4 base rates, 3 rules and 0 exceptions.

    METHOD                           OR JUST AS WELL
    wages round to the nearest cent
    raises go to every step
    steps build on rounded wages
    raises build on unrounded wages

    RULE        INCREASE  CELLS THAT FIT  GRADES
    each step         3%        28 of 28  all
    raise 2028      2.5%        32 of 32  all
    raise 2029    2.826%        32 of 32  all

    No cell breaks the pattern.

    """
}

// As a price index might give.
fn drawn_fine_percent(edit rng: random.Rng) -> Text {
  Increase { form: :percent, amount: 15_000 + 10 * rng.below(3000) }.text()
}

// A plain percentage may stand in for a fine one that explains only one more cell, at that length.
test "a correct table with percentages of three places gets a scale as short as its contract" {
  var rng = random.new(each(0..80))
  (grade_count, year_count) = (4 + rng.below(3), 2 + rng.below(4))
  var text = drawn_grades(edit rng, grade_count, 6 + rng.below(5), year_count)
  text.add("round {["nearest", "down", "up"][rng.below(3)]} 0.01\n")
  text.add("apply raises to {["every-step", "base-rates"][rng.below(2)]}\n")
  text.add("build steps on {["rounded", "unrounded"][rng.below(2)]}\nbuild raises on unrounded\n")

  has_fine_steps = rng.below(2) == 0
  text.add("step {if has_fine_steps { drawn_fine_percent(edit rng) } else { "3%" }}\n")
  for year in 1..year_count {
    text.add("raise {drawn_fine_percent(edit rng)} at {2027 + year}\n")
  }

  proposed = expand(text)
  best = search.infer(proposed).best
  length = best.base_rate_count()
    + best.fraction_count()
    + lengths.of_rules(best.rules)
    + cells.exception_count(best, proposed)
  expect length <= grade_count + (if has_fine_steps { 2 } else { 1 }) + 2 * (year_count - 1)
}

test "a large spreadsheet's raises of three places are found, though its base rates hide fractions" {
  seed = each(0..6)
  var rng = random.new(seed), rules: List<Text> = ["step {drawn_percent(edit rng)}"]
  for year in 2028..=2031 { rules.push("raise {drawn_fine_percent(edit rng)} at {year}") }
  expect rules_found(seed, 40, 10, rules) == rules
}

test "a percentage of three places isn't believed for the sake of one cell" {
  plain = contract.replace("raises on rounded", "raises on unrounded")
  var proposed = expand(plain)
  var rng = random.new(each(0..60))
  place = Place { ..drawn_place(edit rng, proposed), year: 1 + rng.below(4) }
  mistype(edit proposed, place, each(-1, 1))
  expect search.infer(proposed).best.rules == search.infer(expand(plain)).best.rules
  expect listed_places(proposed) == [place]
}

test "a raise of three places is found beside a two-part raise" {
  fine = two_part_contract("3% min 0.90").replace("2.75%", "2.846%")
  expect_rediscovered_with_option(fine.replace("raises on rounded", "raises on unrounded"))
}
