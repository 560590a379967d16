// The contracts and tables that tests of several topics start from, and mistakes to put in them.
import random
import ./increases { Increase }
import ./money { Wage }
import ./proposal { Grade, Proposal, Step }
import ./scale { Place }

pub const contract = """
  wage-scale 1
  years 2027 2028 2029 2030 2031
  round nearest 0.01
  apply raises to every-step
  build steps on rounded
  build raises on rounded
  steps 1 2 3 4 5 6
  grade A base 2027 18.43
  grade B base 2027 22.17
  grade C base 2027 27.91
  steps 1 2 3 4
  grade "D 2" base 2027 35.06
  step 3.5%
  raise 2.75% at 2028
  raise 0.85 at 2029
  raise 3% at 2030
  raise 2.2% at 2031

  """

pub fn two_part_contract(raise: Str) -> Text {
  contract.replace("wage-scale 1", "wage-scale 2").replace("raise 3% at", "raise {raise} at")
}

// Returns a contract's opening lines, as far as its base rates. `rates` has each grade's, and
// `method` has any lines on how the table is worked out.
pub fn opening(year_count: Size, step_count: Size, rates: [Text], method: Str = "") -> Text {
  years = List.filled_by(year_count, at => "{2027 + at}")
  steps = List.filled_by(step_count, step => "{step + 1}")
  var text = "wage-scale 1\nyears {years.join(" ")}\n{method}steps {steps.join(" ")}\n"
  for grade, own in rates { text.add("grade G{grade} base 2027 {own}\n") }
  text
}

// Returns an opening in which each grade has one base rate.
pub fn drawn_grades(
  edit rng: random.Rng,
  grade_count: Size,
  step_count: Size,
  year_count: Size,
) -> Text {
  rates = List.filled_by(grade_count, _ => money.dollars(1500 + rng.below(3500)))
  opening(year_count, step_count, rates)
}

pub fn drawn_percent(edit rng: random.Rng) -> Text {
  Increase { form: :percent, amount: 10_000 + 2_500 * rng.below(16) }.text()
}

// Returns the file that gives each grade these first-year wages, and then three drawn raises.
fn given_contract(
  edit rng: random.Rng,
  grades: [List<Wage>],
  rounding: Str,
  raise_basis: Str,
) -> Text {
  method = """
    round {rounding}
    apply raises to every-step
    build steps on rounded
    build raises on {raise_basis}

    """

  rates = grades.map(wages => wages.map(wage => money.dollars(wage)).join(" "))
  var text = opening(year_count: 4, grades[0].size, rates, method)
  for year in 2028..=2030 { text.add("raise {drawn_percent(edit rng)} at {year}\n") }
  text
}

// Returns a contract whose first year is a cent or a dollar off its step pattern, here and there.
pub fn drifted_contract(seed: Int, unit: Wage) -> Text {
  var rng = random.new(seed)
  per_mille = 1020 + 5 * rng.below(6)
  grades = List.filled_by(8, _ => {
    var exact = (if unit == 1 { 1500 + rng.below(2500) } else { 30_000 + rng.below(50_000) }) * 1000
    var wages = List<Wage>()
    for _ in 0..7 {
      wages.push((exact / 1000 + rng.below(3) - 1) * unit)
      exact = exact * per_mille / 1000
    }

    wages
  })

  rounding = "{["nearest", "down", "up"][seed % 3]} {money.dollars(unit)}"
  given_contract(edit rng, grades, rounding, raise_basis: ["rounded", "unrounded"][seed % 2])
}

// Returns a table whose steps are these percentages apart, one for each grade.
pub fn first_year_table(
  edit rng: random.Rng,
  percents: [Int],
  step_count: Size,
  unit: Wage,
) -> Proposal {
  grades = List.filled_by(percents.size, grade => {
    var wage = if unit == 1 { 1500 + rng.below(3500) } else { 30_000 + rng.below(50_000) }
    var steps = List<Step>()
    for step in 0..step_count {
      steps.push(Step { name: "{step + 1}", wages: [wage * unit] })
      wage = (wage * (100 + percents[grade]) + 50) / 100
    }

    Grade { name: "G{grade}", steps }
  })

  Proposal { years: ["2027"], grades }
}

// Returns the file for a spreadsheet that has this year typed in, and carries three more unrounded.
pub fn typed_in_contract(edit rng: random.Rng, first_year: Proposal, unit: Wage) -> Text {
  grades = first_year.grades.map(
    grade => grade.steps.map(step => step.wages[0] else panic("no cell is blank"))
  )
  rounding = "{["nearest", "down", "up"][rng.below(3)]} {money.dollars(unit)}"
  given_contract(edit rng, grades, rounding, raise_basis: "unrounded")
}

// Returns a table of whole dollars, in which each step and each year adds a flat amount.
pub fn whole_dollar_table(edit rng: random.Rng, lowest: Int) -> Proposal {
  (step_count, by_step, by_year) = (3 + rng.below(2), 1 + rng.below(2), 1 + rng.below(2))
  grades = List.filled_by(2 + rng.below(2), grade => {
    base = lowest + rng.below(15)
    steps = List.filled_by(step_count, step => {
      wages: List<Wage?> = List.filled_by(3, year => (base + step * by_step + year * by_year) * 100)
      Step { name: "{step}", wages }
    })

    Grade { name: "{grade}", steps }
  })

  Proposal { years: ["a", "b", "c"], grades }
}

pub fn drawn_place(edit rng: random.Rng, proposed: Proposal) -> Place {
  grade = rng.below(proposed.grades.size)
  step = rng.below(proposed.grades[grade].steps.size)
  Place { grade, step, year: rng.below(proposed.years.size) }
}

pub fn drawn_mistake(edit rng: random.Rng) -> Int {
  [18, 27, 45, 100, 900][rng.below(5)] * if rng.below(2) == 0 { 1 } else { -1 }
}

pub fn wage_at(proposed: Proposal, place: Place) -> Wage {
  proposed.grades[place.grade].steps[place.step].wages[place.year] else panic("no cell is blank")
}

pub fn mistype(edit proposed: Proposal, place: Place, cents: Int) {
  wage = wage_at(proposed, place) + cents
  proposed.grades[place.grade].steps[place.step].wages[place.year] = wage
}
