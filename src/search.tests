// Ordinary contracts are found again, and any table gets a file. The tests of each special case are
// beside the module that deals with it.
import random
import ./helpers { expand, expect_rediscovered, file_for, report_for }
import ./increases { Increase }
import ./money { Wage }
import ./proposal { Grade, Step }
import ./tables { contract }

test "a contract is found again from its table, whichever way it was rounded" {
  expect_rediscovered(
    contract
      .replace("nearest", each("nearest", "down", "up"))
      .replace("every-step", each("every-step", "base-rates"))
      .replace("steps on rounded", each("steps on rounded", "steps on unrounded"))
      .replace("raises on rounded", each("raises on rounded", "raises on unrounded"))
  )
}

test "a rate that printed wages leave in doubt is settled by what's carried" {
  carried = contract.replace("on rounded", "on unrounded")
  expect_rediscovered(
    carried.replace("3.5%", each("1.37%", "4.13%")).replace("2.75%", each("3.62%", "1.38%"))
  )
}

test "rules for one grade and exceptions are found again" {
  expect_rediscovered(
    contract + each(
      "raise 1.25 at 2031 for A\n",
      "except B 3 2028 24.41\n",
      "except B 3 2027 23.57\nexcept C 1 2030 40.00\n",
      "except C 6 2028 36.00 onward\n",
      "except A 6 2027 none\nexcept A 6 2028 none\n",
    )
  )
}

test "a grade can begin in a later year" {
  expect_rediscovered(contract.replace("B base 2027", "B base 2029"))
}

test "a grade may begin late or have its own raise, and a row with no wages is left out" {
  csv = """
    grade,step,2027,2028,2029,2030
    Custodian,1,18.43,18.90,19.52,19.92
    Custodian,2,18.99,19.47,20.11,20.52
    Custodian,3,19.56,20.05,20.71,21.13
    Custodian,4,20.15,20.66,21.34,21.77
    Custodian,5,21.16,21.69,22.40,22.85
    "Clerk, Senior",1,24.17,24.78,25.59,26.62
    "Clerk, Senior",2,24.90,25.53,26.36,27.42
    "Clerk, Senior",3,25.65,26.30,27.16,28.25
    "Clerk, Senior",4,26.42,27.09,27.98,29.10
    "Clerk, Senior",5,27.75,28.45,29.38,30.56
    Mechanic,1,31.58,32.37,33.43,34.10
    Mechanic,2,32.53,33.35,34.44,35.13
    Mechanic,3,33.51,34.35,35.47,36.18
    Mechanic,4,34.52,35.39,36.55,37.29
    Mechanic,5,36.25,37.16,38.37,39.14
    Dispatcher,1,,,27.91,28.47
    Dispatcher,2,,,28.75,29.33
    Dispatcher,3,,,29.62,30.22
    Dispatcher,4,,,30.51,31.13
    Dispatcher,5,,,32.04,32.69
    Intern,1,,,,

    """

  expect report_for(csv) == """
    Saved 70 wages as 4 base rates, 6 rules and 0 exceptions.

    METHOD                         OR JUST AS WELL
    wages round up to the cent
    raises go to every step
    steps build on rounded wages
    raises build on rounded wages

    RULE        INCREASE  CELLS THAT FIT  GRADES
    each step         3%        12 of 12  all
    step 5            5%          4 of 4  all
    raise 2028      2.5%        15 of 15  all
    raise 2029     3.25%        15 of 15  all
    raise 2030        2%        15 of 15  all
    raise 2030        4%          5 of 5  "Clerk, Senior"

    No cell breaks the pattern.

    """
}

test "steps that have no pattern are listed as base rates" {
  text = file_for(
    proposal.parse("grade,step,a,b\nA,1,20,22\nA,2,21.70,23.87\nA,3,22,24.20\nA,4,29,31.90")
  )
  expect text.ends_with("grade A base a 20.00 21.70 22.00 29.00\nraise 10% at b\n")
}

fn vast_percentages(proposed: Proposal) -> List<Increase> {
  saved = infer(proposed).best.rules
    .filter_map(rule => if rule.formula is :single(one) { one } else { none })
  saved.filter(increase => increase.form == :percent and increase.amount.abs() > 1_000_000)
}

test "a grade that's paid 0.00 until it begins gets no vast percentage" {
  var proposed = expand(contract.replace("raises on rounded", "raises on unrounded"))
  steps = [1, 2, 3].map(step => Step { name: "{step}", wages: [0, 0, 0, 1450 + 50 * step, none] })
  proposed.grades.push(Grade { name: "Intern", steps })

  expect vast_percentages(proposed) == []
}

fn drawn_wage(edit rng: random.Rng, can_be_blank: Bool) -> Wage? {
  match rng.below(8) {
    0 if can_be_blank => none
    0..=3 => 0
    else => 30_000 + rng.below(1000)
  }
}

test "no percentage is over 100 if all wages are alike, apart from zeros and blanks" {
  var rng = random.new(each(0..1000))
  grades = List.filled_by(1 + rng.below(3), grade => {
    steps = List.filled_by(1 + rng.below(4), step => {
      wages: List<Wage?> = List.filled_by(3, year => drawn_wage(edit rng, can_be_blank: year > 0))
      Step { name: "{step}", wages }
    })

    Grade { name: "{grade}", steps }
  })

  expect vast_percentages(Proposal { years: ["a", "b", "c"], grades }) == []
}

// Wages are drawn from the whole range, and from a few that make patterns by accident.
type Drawn = blank | small(Small) | any_wage(Wage)
type Small = Int where 0 <= it <= 6

fn Drawn.wage(self) -> Wage? {
  match self {
    :blank => none
    :small(count) => count * 50
    :any_wage(wage) => wage
  }
}

test "any table at all comes back to the cent" (
  rows: List<(Small, Wage, [Drawn; 3])>,
  name: Text,
  at: Small,
) {
  set_time_limit(120s)
  var grades = Map<Text, List<Step>>()
  for (grade, wage, drawn) in rows {
    var wages = drawn.map(cell => cell.wage())
    wages.insert(at % 4, wage)
    edit steps = grades.get_or_insert("{name}{grade % 3}", [])
    steps.push(Step { name: "{steps.size}{name}", wages })
  }

  proposed = Proposal {
    years: ["at", "for", "-", "none"],
    grades: grades.map((grade, steps) => Grade { name: grade, steps }),
  }

  single = file_for(proposed)
  either = file_for(proposed, allows_two_parts: true)
  expect either == single or either.starts_with("wage-scale 2\n")
}
