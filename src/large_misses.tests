import random
import ./draft
import ./drift
import ./helpers { expand, is_given, listed_places, report_for }
import ./increases { Formula, Increase, Rounding }
import ./money { Wage }
import ./proposal { Step }
import ./scale { Method, Place, Rule }
import ./search
import ./shortest { Singles }
import ./tables {
  drawn_mistake, drifted_contract, first_year_table, mistype, typed_in_contract, typed_in_wages,
}

// Grade A's steps are 100.00, 200.00 and so on, by a rule of its own. B has only the rules in
// `own`.
fn lent_to(wages: Str, unit: Unit, own: [Rule] = []) -> (Scale, Proposal) {
  var csv = "grade,step,a\n"
  for step in 0..3 { csv.add("A,{step},{100 * (step + 1)}\n") }
  for step, wage in wages.words().list() { csv.add("B,{step},{wage}\n") }

  proposed = proposal.parse(csv)
  by_step = Formula.single(Increase { form: :flat, amount: 10_000 })
  rules = own + [Rule { kind: :step, formula: by_step, grades: [0] }]
  stepped = draft.with_rules(proposed, Method { rounding: Rounding { unit } }, rules)
  (lending.with_lent_rules(stepped, proposed), proposed)
}

fn is_mistaken(wages: Str, unit: Unit = :cent, own: [Rule] = []) -> Bool {
  (judged, proposed) = lent_to(wages, unit, own)
  has_large_miss(judged, proposed)
}

test "a grade with no rule is held to the same limits by another's" {
  expect not is_mistaken("500 600 700 {each("800.08", "799.92")}")
  expect is_mistaken("500 600 700 {each("800.09", "799.91")}")
  expect not is_mistaken("500 600 700 {each("808", "792")}", :dollar)
  expect is_mistaken("500 600 700 {each("809", "791")}", :dollar)
}

test "steps that don't mostly follow that rule stay unchecked" {
  wages = each("500 600 750", "500 600 700 850 1030", "500 630 790 900", "500 650")
  expect not is_mistaken(wages)
  expect lent_to(wages, :cent).0.base_rate_count() == 1 + wages.words().count()
}

test "one mistake counts against that rule once, wherever the next step goes on from" {
  expect is_mistaken(each("500 650 700 800", "500 650 750 850", "450 600 700 800"))
}

test "a step that has a rule is still judged by it" {
  formula = Formula.single(Increase { form: :flat, amount: 25_000 })
  own: List<Rule> = [Rule { kind: :step, formula, at: "4" }]
  expect not is_mistaken("500 600 700 800 1050", :cent, own)
  expect is_mistaken("500 600 700 800 900", :cent, own)
}

// Steps are about 3% apart, and B's are too uneven to get a rule of their own.
const uneven = """
  grade,step,2027,2028
  A,1,22.66,23.23
  A,2,23.35,23.93
  A,3,24.07,24.67
  A,4,24.79,25.41
  A,5,25.51,26.15
  A,6,26.28,26.94
  A,7,27.07,27.75
  A,8,27.88,28.58
  B,1,26.67,27.34
  B,2,27.49,28.18
  B,3,28.29,29.00
  B,4,29.13,29.86
  B,5,30.03,30.78
  B,6,30.92,31.69
  B,7,31.84,32.64
  B,8,32.80,33.62
  C,1,31.77,32.56
  C,2,32.71,33.53
  C,3,33.70,34.54
  C,4,34.71,35.58
  C,5,35.76,36.65
  C,6,36.83,37.75
  C,7,37.93,38.88
  C,8,39.06,40.04

  """

test "a correct table is taken as given, though one grade's steps have no rule" {
  expect report_for(uneven) == """
    Saved 48 wages as 24 base rates, 1 rule and 0 exceptions.
    The first year's steps follow no rule to the cent, so its wages are taken as given.

    METHOD                           OR JUST AS WELL
    wages round to the nearest cent
    raises build on rounded wages    raises build on unrounded wages

    RULE        INCREASE  CELLS THAT FIT  GRADES
    raise 2028      2.5%        24 of 24  all

    No cell breaks the pattern.

    """
}

test "a large mistake in that grade doesn't pass for drift" {
  (wage, next) = each(("29.92", "30.67"), ("20.92", "21.44"))
  csv = uneven.replace("30.92,31.69", "{wage},{next}")
  expect not is_given(csv)
  expect report_for(csv).contains("\nB          6     2027     {wage}    30.93  ")
}

test "until a large mistake in a drifted first year is corrected, a raise can be slightly off" {
  csv = """
    grade,step,2027,2028
    Custodian,1,21.89,22.44
    Custodian,2,22.57,23.13
    Custodian,3,23.22,23.80
    Custodian,4,23.94,24.54
    Custodian,5,23.64,24.23
    Custodian,6,25.38,26.01
    Custodian,7,26.16,26.81
    Custodian,8,26.93,27.60
    Clerk,1,26.37,27.03
    Clerk,2,27.16,27.84
    Clerk,3,28.00,28.70
    Clerk,4,28.83,29.55
    Clerk,5,29.69,30.43
    Clerk,6,30.59,31.35
    Clerk,7,31.49,32.28
    Clerk,8,32.44,33.25
    Mechanic,1,30.24,31.00
    Mechanic,2,31.14,31.92
    Mechanic,3,32.08,32.88
    Mechanic,4,33.04,33.87
    Mechanic,5,34.05,34.90
    Mechanic,6,35.05,35.93
    Mechanic,7,36.10,37.00
    Mechanic,8,37.18,38.11

    """

  expect report_for(csv) == """
    Saved 48 wages as 3 base rates, 2 rules and 14 exceptions.

    METHOD                         OR JUST AS WELL
    wages round down to the cent
    raises go to every step
    steps build on rounded wages
    raises build on rounded wages

    RULE        INCREASE  CELLS THAT FIT  GRADES
    each step         3%         9 of 21  Custodian, Clerk, Mechanic
    raise 2028     2.52%        22 of 24  all

    EXCEPTION  STEP  YEAR  PROPOSED  BY RULE  DIFFERENCE
    Custodian  2     2027     22.57    22.54       +0.03  later wages build on this
    Custodian  3     2027     23.22    23.24       -0.02  later wages build on this
    Custodian  4     2027     23.94    23.91       +0.03  later wages build on this
    Custodian  5     2027     23.64    24.65       -1.01
    Custodian  5     2028     24.23    25.27       -1.04
    Custodian  7     2027     26.16    26.14       +0.02  later wages build on this
    Custodian  8     2027     26.93    26.94       -0.01  later wages build on this
    Clerk      3     2027     28.00    27.97       +0.03  later wages build on this
    Clerk      4     2027     28.83    28.84       -0.01  later wages build on this
    Clerk      6     2027     30.59    30.58       +0.01
    Clerk      8     2027     32.44    32.43       +0.01  later wages build on this
    Mechanic   3     2027     32.08    32.07       +0.01  later wages build on this
    Mechanic   5     2027     34.05    34.03       +0.02
    Mechanic   5     2028     34.90    34.88       +0.02

    """
}

// If no rule is found for its step, the mistake is a base rate, and shows in the year after.
test "drift never hides a first-year mistake that's well over the limit" {
  (seed, unit) = (each(0..20), each(1, 100))
  var proposed = expand(drifted_contract(seed, unit))
  (grade, step) = (seed % 8, 1 + seed % 6)
  mistype(edit proposed, Place { grade, step, year: 0 }, each(-18, 18) * unit)

  places = listed_places(proposed)
  expect places.any(place => place.grade == grade and place.step == step and place.year <= 1)
}

// Returns a table whose steps are up to two cents or dollars off this percentage, with one wage
// that's further off. The second year builds on them all.
fn drifted_table(
  edit rng: random.Rng,
  percent: Int,
  unit: Wage,
  place: Place,
  mistake: Int,
) -> Proposal {
  grades = List.filled_by(4, grade => {
    var exact = (if unit == 1 { 1500 + rng.below(2500) } else { 30_000 + rng.below(50_000) }) * 1000
    var steps = List<Step>()
    for step in 0..8 {
      var first = exact / 1000 + rng.below(5) - 2
      if grade == place.grade and step == place.step { first += mistake }
      steps.push(Step { name: "{step}", wages: [first * unit, (first * 1025 + 500) / 1000 * unit] })
      exact = exact * (100 + percent) / 100
    }

    Grade { name: "{grade}", steps }
  })

  Proposal { years: ["a", "b"], grades }
}

test "a large mistake is only taken as given if no grade has about the right step rule" {
  var rng = random.new(each(0..120))
  (percent, unit) = (2 + rng.below(3), if rng.below(3) == 0 { 100 } else { 1 })
  place = Place { grade: rng.below(4), step: 1 + rng.below(7), year: 0 }
  proposed = drifted_table(edit rng, percent, unit, place, drawn_mistake(edit rng))

  stepped = shortest.with_step_rules(proposed, allows_two_parts: false, Singles(proposed)).best
  has_right_rule = stepped.rules.any(rule => {
    rule.at is none
      and rule.formula is :single(Increase { form: :percent, amount })
      and (amount - percent * 10_000).abs() <= 500
  })

  // It's listed wherever it would otherwise have passed for drift.
  if has_right_rule and drift.has_drifted(stepped, proposed) {
    expect not search.infer(proposed).best.method.first_year.is_given
    expect listed_places(proposed).has(place)
  }
}

test "a typed-in wage that starts a dollar short is listed, and doesn't become two step rules" {
  csv = typed_in_wages.replace("39.81,41.00,42.03,43.19", "38.81,39.97,40.97,42.10")
  expect not is_given(csv)
  expect report_for(csv).contains("\nMechanic   3     2027     38.81    39.81       -1.00")
}

test "the note that later wages build on a typed-in mistake can come a year late" {
  csv = typed_in_wages.replace("39.81,41.00,42.03,43.19", "38.81,39.97,40.97,42.10") + "\n"

  expect report_for(csv) == """
    Saved 80 wages as 4 base rates, 4 rules and 13 exceptions.

    METHOD                           OR JUST AS WELL
    wages round to the nearest cent
    raises go to every step
    steps build on rounded wages     steps build on unrounded wages
    raises build on unrounded wages  raises build on rounded wages

    RULE        INCREASE  CELLS THAT FIT  GRADES
    each step         3%        15 of 16  all
    raise 2028        3%        14 of 20  all
    raise 2029      2.5%        17 of 20  all
    raise 2030     2.75%        17 of 20  all

    EXCEPTION  STEP  YEAR  PROPOSED  BY RULE  DIFFERENCE
    Custodian  2     2029     23.04    23.03       +0.01  later wages build on this
    Custodian  3     2028     23.14    23.15       -0.01  later wages build on this
    Custodian  3     2030     24.38    24.37       +0.01
    Custodian  4     2028     23.83    23.84       -0.01
    Custodian  4     2030     25.10    25.11       -0.01
    Custodian  5     2028     24.54    24.55       -0.01
    Clerk      4     2029     31.76    31.75       +0.01
    Mechanic   2     2028     39.81    39.80       +0.01
    Mechanic   2     2030     41.93    41.92       +0.01
    Mechanic   3     2027     38.81    39.81       -1.00
    Mechanic   3     2028     39.97    41.00       -1.03  later wages build on this
    Engineer   4     2028     49.58    49.59       -0.01  later wages build on this
    Engineer   5     2029     52.34    52.35       -0.01  later wages build on this

    """
}

// It can stay unlisted only where the scale with step rules leaves too few stray cents to doubt it.
test "a large mistake in a typed-in first year is never taken as given, and is listed" {
  var rng = random.new(each(0..80))
  unit: Wage = each(1, 100)

  // The mistaken grade shares its percentage with one other, or with them all.
  percents = if rng.below(2) == 0 { [3, 3, 3, 3, 3] } else { [3, 3, 2, 4, 5] }
  var first_year = first_year_table(edit rng, percents, 5, unit)
  place = Place { grade: 0, step: 1 + rng.below(4), year: 0 }
  mistype(edit first_year, place, drawn_mistake(edit rng) * unit)
  proposed = expand(typed_in_contract(edit rng, first_year, unit))

  best = search.infer(proposed).best
  listed = cells.exceptions_to(best, proposed).map(cell => cell.slot.place)
  expect not best.method.first_year.is_given
  expect listed.has(place) or listed.count(other => other.year > 0) < 2
}
