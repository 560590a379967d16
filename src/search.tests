import random
import ./attempts
import ./draft
import ./helpers {
  exceptions_in, expand, expect_no_repeats, expect_rediscovered, file_for, increases_in,
  listed_places,
}
import ./increases { Increase }
import ./money { Wage }
import ./proposal { Grade, Step }
import ./scale { Kind, Method, Place, Raised, Rule }
import ./tables {
  contract, drawn_grades, drawn_mistake, drawn_percent, drawn_place, drifted_contract, mistype,
  wage_at, whole_dollar_table,
}

test "a contract is found again from its table, whichever way it was rounded" {
  expect_rediscovered(
    contract
      .replace("nearest", each("nearest", "down", "up"))
      .replace("every-step", each("every-step", "base-rates"))
      .replace("steps on rounded", each("steps on rounded", "steps on unrounded"))
      .replace("raises on rounded", each("raises on rounded", "raises on unrounded"))
  )
}

const salaries = contract
  .replace("18.43", "38412.00")
  .replace("22.17", "46133.00")
  .replace("27.91", "58007.00")
  .replace("35.06", "72951.00")
  .replace("0.01", "1.00")
  .replace("0.85", "1750.00")

test "salaries can be rounded to the dollar" { expect_rediscovered(salaries) }

test "a first salary with cents is the exception, even if the next step could be built on it" {
  proposed = expand(salaries + "except B 1 2027 46133.{each("27", "54", "81")}\n")
  expect listed_places(proposed) == [Place { grade: 1, step: 0, year: 0 }]
}

test "rules for one grade and exceptions are found again" {
  expect_rediscovered(
    contract + each(
      "raise 1.25 at 2031 for A\n",
      "except B 3 2028 24.41\n",
      "except B 3 2027 23.57\nexcept C 1 2030 40.00\n",
      "except C 6 2028 36.00 onward\n",
      "except A 6 2027 none\nexcept A 6 2028 none\n",
    )
  )
}

test "a grade can begin in a later year" {
  expect_rediscovered(contract.replace("B base 2027", "B base 2029"))
}

test "steps that have no pattern are listed as base rates" {
  text = file_for(
    proposal.parse("grade,step,a,b\nA,1,20,22\nA,2,21.70,23.87\nA,3,22,24.20\nA,4,29,31.90")
  )
  expect text.ends_with("grade A base a 20.00 21.70 22.00 29.00\nraise 10% at b\n")
}

// Wages are drawn from the whole range, and from a few that make patterns by accident.
type Drawn = blank | small(Small) | any_wage(Wage)
type Small = Int where 0 <= it <= 6

fn Drawn.wage(self) -> Wage? {
  match self {
    :blank => none
    :small(count) => count * 50
    :any_wage(wage) => wage
  }
}

test "any table at all comes back to the cent" (
  rows: List<(Small, Wage, [Drawn; 3])>,
  name: Text,
  at: Small,
) {
  set_time_limit(120s)
  var grades = Map<Text, List<Step>>()
  for (grade, wage, drawn) in rows {
    var wages = drawn.map(cell => cell.wage())
    wages.insert(at % 4, wage)
    edit steps = grades.get_or_insert("{name}{grade % 3}", [])
    steps.push(Step { name: "{steps.size}{name}", wages })
  }

  proposed = Proposal {
    years: ["at", "for", "-", "none"],
    grades: grades.map((grade, steps) => Grade { name: grade, steps }),
  }

  single = file_for(proposed)
  either = file_for(proposed, allows_two_parts: true)
  expect either == single or either.starts_with("wage-scale 2\n")
}

test "a rate that printed wages leave in doubt is settled by what's carried" {
  carried = contract.replace("on rounded", "on unrounded")
  expect_rediscovered(
    carried.replace("3.5%", each("1.37%", "4.13%")).replace("2.75%", each("3.62%", "1.38%"))
  )
}

test "a mistake in a grade's first cell is that cell's exception" {
  expect_rediscovered(contract + "except B 1 2027 {each("22.71", "22.16", "2217.00")}\n")
}

test "a mistyped base rate doesn't leave a pay cut that nobody gets" {
  rows = "A,1,19.26,18.52,19.47,20.24,20.91\n"
    + "A,2,18.67,18.93,19.90,20.70,21.38\n"
    + "A,3,19.09,19.36,20.35,21.17,21.87\n"
  text = file_for(proposal.parse("grade,step,2027,2028,2029,2030,2031\n{rows}"))
  expect not text.contains("raise -") and text.contains("except A 1 2027 19.26\n")
}

test "a method doesn't win by giving up a raise that another one finds" {
  text = file_for(proposal.parse("grade,step,a,b,c,d,e\nA,1,37.57,38.99,40.55,41.46,42.86"))
  expect text.contains("raise 2.25% at d\n") and not text.contains("except")
}

fn vast_percentages(proposed: Proposal) -> List<Increase> {
  saved = infer(proposed).best.rules
    .filter_map(rule => if rule.formula is :single(one) { one } else { none })
  saved.filter(increase => increase.form == :percent and increase.amount.abs() > 1_000_000)
}

test "a grade that's paid 0.00 until it begins gets no vast percentage" {
  var proposed = expand(contract.replace("raises on rounded", "raises on unrounded"))
  steps = [1, 2, 3].map(step => Step { name: "{step}", wages: [0, 0, 0, 1450 + 50 * step, none] })
  proposed.grades.push(Grade { name: "Intern", steps })

  expect vast_percentages(proposed) == []
}

test "no percentage is over 100 if all wages are alike, apart from zeros and blanks" {
  var rng = random.new(each(0..1000))
  grades = List.filled_by(1 + rng.below(3), grade => {
    steps = List.filled_by(1 + rng.below(4), step => {
      wages: List<Wage?> = List.filled_by(3, year => drawn_wage(edit rng, can_be_blank: year > 0))
      Step { name: "{step}", wages }
    })

    Grade { name: "{grade}", steps }
  })

  expect vast_percentages(Proposal { years: ["a", "b", "c"], grades }) == []
}

fn drawn_wage(edit rng: random.Rng, can_be_blank: Bool) -> Wage? {
  match rng.below(8) {
    0 if can_be_blank => none
    0..=3 => 0
    else => 30_000 + rng.below(1000)
  }
}

test "any hourly wage that's a dollar off is the one exception, though all are whole dollars" {
  var rng = random.new(each(0..200))
  var proposed = whole_dollar_table(edit rng, lowest: each(15, 70))
  place = drawn_place(edit rng, proposed)
  mistype(edit proposed, place, if rng.below(2) == 0 { 100 } else { -100 })
  expect listed_places(proposed) == [place]
}

// With three steps and two years, the wages around any cell say what it should be.
test "a mistyped wage is the one exception, even if no other grade has its step rule" {
  var rng = random.new(each(0..300))
  (grade_count, year_count) = (1 + rng.below(3), 2 + rng.below(4))
  var text = drawn_grades(edit rng, grade_count, 3 + rng.below(3), year_count)
  for kind in ["steps", "raises"] {
    text.add("build {kind} on {["rounded", "unrounded"][rng.below(2)]}\n")
  }

  for grade in 0..grade_count { text.add("step {drawn_percent(edit rng)} for G{grade}\n") }
  for year in 1..year_count {
    text.add("raise {drawn_percent(edit rng)} at {2027 + year}\n")
  }

  var proposed = expand(text)
  place = Place { ..drawn_place(edit rng, proposed), year: rng.below(2) }
  mistype(edit proposed, place, drawn_mistake(edit rng))
  expect listed_places(proposed) == [place]
}

fn far_off_places(proposed: Proposal) -> List<Place> {
  exceptions_in(proposed).filter(cell => cell.is_far_off(:cent)).map(cell => cell.slot.place)
}

test "stray cents in a grade don't move the blame for a mistake in its first step" {
  var rng = random.new(each(0..150))
  var text = drawn_grades(edit rng, 5, 4, 2) + "step 3%\nraise {drawn_percent(edit rng)} at 2028\n"
  for step in 1..4 {
    wage = wage_at(expand(text), Place { grade: 0, step, year: 0 })
    text.add("except G0 {step + 1} 2027 {money.dollars(wage + rng.below(3) - 1)} onward\n")
  }

  var proposed = expand(text)
  place = Place { grade: 0, step: 0, year: rng.below(2) }
  mistype(edit proposed, place, drawn_mistake(edit rng))
  expect far_off_places(proposed) == [place]
}

test "nor do they move it to the next step, where later years build on the mistake" {
  var rng = random.new(each(0..60))
  plain = drawn_grades(edit rng, 5, 5, 3) + "step 3%\nraise 2% at 2028\nraise 2.5% at 2029\n"
  var text = copy plain
  for step, cents in [0, 0, drawn_mistake(edit rng), rng.below(5) - 2, 0] {
    wage = wage_at(expand(plain), Place { grade: 0, step, year: 0 })
    text.add("except G0 {step + 1} 2027 {money.dollars(wage + cents)} onward\n")
  }

  places = far_off_places(expand(text))
  expect places.has(Place { grade: 0, step: 2, year: 0 })
  expect places.all(place => place.grade == 0 and place.step == 2)
}

test "the attempts that were made for one reason give the same finding for the other" {
  proposed = expand(drifted_contract(0, 1))
  var used = Singles(proposed), fresh = Singles(proposed)
  _ = shortest.as_given(proposed, :drifted, allows_two_parts: false, edit used)
  expect shortest.as_given(proposed, :typed_in, allows_two_parts: true, edit used)
    == shortest.as_given(proposed, :typed_in, allows_two_parts: true, edit fresh)
}

// Returns a rule of either kind and any scope, with one of just two increases.
fn drawn_rule(edit rng: random.Rng, proposed: Proposal) -> Rule {
  kind = Kind.all[rng.below(2)]
  name = if kind == :step { "{1 + rng.below(3)}" } else { proposed.years[1 + rng.below(2)] }
  increase = Increase { form: :flat, amount: 100 + 100 * rng.below(2) }
  var rule = Rule { kind, formula: :single(increase) }
  if rng.below(2) == 0 { rule.at = name }
  for grade in 0..proposed.grades.size {
    if rng.below(3) == 0 { rule.grades.push(grade) }
  }

  rule
}

test "whatever rules a scale has, none is saved as a repeat, and no cell's increase is lost" {
  var rng = random.new(each(0..2000))
  proposed = whole_dollar_table(edit rng, lowest: 15)
  rules = List.filled_by(2 + rng.below(10), _ => drawn_rule(edit rng, proposed))
  drafted = draft.with_rules(proposed, Method { raised: Raised.all[rng.below(2)] }, rules)

  finished = attempts.with_mended_bases(drafted, proposed)
  expect increases_in(finished.full, proposed) == increases_in(drafted, proposed)
  expect_no_repeats(finished.scale, proposed)
}
