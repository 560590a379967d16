// The contracts and tables that tests of several topics start from, and mistakes to put in them.
import random
import ./increases { Increase }
import ./money { Wage }
import ./proposal { Grade, Proposal, Step }
import ./scale { Place }

pub const contract = """
  wage-scale 1
  years 2027 2028 2029 2030 2031
  round nearest 0.01
  apply raises to every-step
  build steps on rounded
  build raises on rounded
  steps 1 2 3 4 5 6
  grade A base 2027 18.43
  grade B base 2027 22.17
  grade C base 2027 27.91
  steps 1 2 3 4
  grade "D 2" base 2027 35.06
  step 3.5%
  raise 2.75% at 2028
  raise 0.85 at 2029
  raise 3% at 2030
  raise 2.2% at 2031

  """

pub fn two_part_contract(raise: Str) -> Text {
  contract.replace("wage-scale 1", "wage-scale 2").replace("raise 3% at", "raise {raise} at")
}

// Returns a contract's opening lines, as far as its base rates. `rates` has each grade's, and
// `method` has any lines on how the table is worked out.
pub fn opening(year_count: Size, step_count: Size, rates: [Text], method: Str = "") -> Text {
  years = List.filled_by(year_count, at => "{2027 + at}")
  steps = List.filled_by(step_count, step => "{step + 1}")
  var text = "wage-scale 1\nyears {years.join(" ")}\n{method}steps {steps.join(" ")}\n"
  for grade, own in rates { text.add("grade G{grade} base 2027 {own}\n") }
  text
}

// Returns an opening in which each grade has one base rate.
pub fn drawn_grades(
  edit rng: random.Rng,
  grade_count: Size,
  step_count: Size,
  year_count: Size,
) -> Text {
  rates = List.filled_by(grade_count, _ => money.dollars(1500 + rng.below(3500)))
  opening(year_count, step_count, rates)
}

pub fn drawn_percent(edit rng: random.Rng) -> Text {
  Increase { form: :percent, amount: 10_000 + 2_500 * rng.below(16) }.text()
}

// Returns the file that gives each grade these first-year wages, and then three drawn raises.
fn given_contract(
  edit rng: random.Rng,
  grades: [List<Wage>],
  rounding: Str,
  raise_basis: Str,
) -> Text {
  method = """
    round {rounding}
    apply raises to every-step
    build steps on rounded
    build raises on {raise_basis}

    """

  rates = grades.map(wages => wages.map(wage => money.dollars(wage)).join(" "))
  var text = opening(year_count: 4, grades[0].size, rates, method)
  for year in 2028..=2030 { text.add("raise {drawn_percent(edit rng)} at {year}\n") }
  text
}

// Returns a contract whose first year is a cent or a dollar off its step pattern, here and there.
pub fn drifted_contract(seed: Int, unit: Wage) -> Text {
  var rng = random.new(seed)
  per_mille = 1020 + 5 * rng.below(6)
  grades = List.filled_by(8, _ => {
    var exact = (if unit == 1 { 1500 + rng.below(2500) } else { 30_000 + rng.below(50_000) }) * 1000
    var wages = List<Wage>()
    for _ in 0..7 {
      wages.push((exact / 1000 + rng.below(3) - 1) * unit)
      exact = exact * per_mille / 1000
    }

    wages
  })

  rounding = "{["nearest", "down", "up"][seed % 3]} {money.dollars(unit)}"
  given_contract(edit rng, grades, rounding, raise_basis: ["rounded", "unrounded"][seed % 2])
}

// Returns a table whose steps are these percentages apart, one for each grade.
pub fn first_year_table(
  edit rng: random.Rng,
  percents: [Int],
  step_count: Size,
  unit: Wage,
) -> Proposal {
  grades = List.filled_by(percents.size, grade => {
    var wage = if unit == 1 { 1500 + rng.below(3500) } else { 30_000 + rng.below(50_000) }
    var steps = List<Step>()
    for step in 0..step_count {
      steps.push(Step { name: "{step + 1}", wages: [wage * unit] })
      wage = (wage * (100 + percents[grade]) + 50) / 100
    }

    Grade { name: "G{grade}", steps }
  })

  Proposal { years: ["2027"], grades }
}

// Returns the file for a spreadsheet that has this year typed in, and carries three more unrounded.
pub fn typed_in_contract(edit rng: random.Rng, first_year: Proposal, unit: Wage) -> Text {
  grades = first_year.grades.map(
    grade => grade.steps.map(step => step.wages[0] else panic("no cell is blank"))
  )
  rounding = "{["nearest", "down", "up"][rng.below(3)]} {money.dollars(unit)}"
  given_contract(edit rng, grades, rounding, raise_basis: "unrounded")
}

// Returns a table of whole dollars, in which each step and each year adds a flat amount.
pub fn whole_dollar_table(edit rng: random.Rng, lowest: Int) -> Proposal {
  (step_count, by_step, by_year) = (3 + rng.below(2), 1 + rng.below(2), 1 + rng.below(2))
  grades = List.filled_by(2 + rng.below(2), grade => {
    base = lowest + rng.below(15)
    steps = List.filled_by(step_count, step => {
      wages: List<Wage?> = List.filled_by(3, year => (base + step * by_step + year * by_year) * 100)
      Step { name: "{step}", wages }
    })

    Grade { name: "{grade}", steps }
  })

  Proposal { years: ["a", "b", "c"], grades }
}

pub fn drawn_place(edit rng: random.Rng, proposed: Proposal) -> Place {
  grade = rng.below(proposed.grades.size)
  step = rng.below(proposed.grades[grade].steps.size)
  Place { grade, step, year: rng.below(proposed.years.size) }
}

pub fn drawn_mistake(edit rng: random.Rng) -> Int {
  [18, 27, 45, 100, 900][rng.below(5)] * if rng.below(2) == 0 { 1 } else { -1 }
}

pub fn wage_at(proposed: Proposal, place: Place) -> Wage {
  proposed.grades[place.grade].steps[place.step].wages[place.year] else panic("no cell is blank")
}

pub fn mistype(edit proposed: Proposal, place: Place, cents: Int) {
  wage = wage_at(proposed, place) + cents
  proposed.grades[place.grade].steps[place.step].wages[place.year] = wage
}

// The first year is typed in as printed, and each later one is a formula on the year before.
pub const typed_in_wages = """
  grade,step,2027,2028,2029,2030
  Custodian,1,21.18,21.82,22.36,22.98
  Custodian,2,21.82,22.47,23.04,23.67
  Custodian,3,22.47,23.14,23.72,24.38
  Custodian,4,23.14,23.83,24.43,25.10
  Custodian,5,23.83,24.54,25.16,25.85
  Clerk,1,27.52,28.35,29.05,29.85
  Clerk,2,28.35,29.20,29.93,30.75
  Clerk,3,29.20,30.08,30.83,31.68
  Clerk,4,30.08,30.98,31.76,32.63
  Clerk,5,30.98,31.91,32.71,33.61
  Mechanic,1,37.52,38.65,39.61,40.70
  Mechanic,2,38.65,39.81,40.80,41.93
  Mechanic,3,39.81,41.00,42.03,43.19
  Mechanic,4,41.00,42.23,43.29,44.48
  Mechanic,5,42.23,43.50,44.58,45.81
  Engineer,1,44.06,45.38,46.52,47.80
  Engineer,2,45.38,46.74,47.91,49.23
  Engineer,3,46.74,48.14,49.35,50.70
  Engineer,4,48.14,49.58,50.82,52.22
  Engineer,5,49.58,51.07,52.34,53.78
  """
