import ./draft
import ./increases { Formula, Increase, Rounding }
import ./scale { Method, Rule }

// Grade A's steps are 100.00, 200.00 and so on, by a rule of its own. B has only the rules in
// `own`.
fn lent_to(wages: Str, unit: Unit, own: [Rule] = []) -> (Scale, Proposal) {
  var csv = "grade,step,a\n"
  for step in 0..3 { csv.add("A,{step},{100 * (step + 1)}\n") }
  for step, wage in wages.words().list() { csv.add("B,{step},{wage}\n") }

  proposed = proposal.parse(csv)
  by_step = Formula.single(Increase { form: :flat, amount: 10_000 })
  rules = own + [Rule { kind: :step, formula: by_step, grades: [0] }]
  stepped = draft.with_rules(proposed, Method { rounding: Rounding { unit } }, rules)
  (lending.with_lent_rules(stepped, proposed), proposed)
}

fn is_mistaken(wages: Str, unit: Unit = :cent, own: [Rule] = []) -> Bool {
  (judged, proposed) = lent_to(wages, unit, own)
  has_large_miss(judged, proposed)
}

test "a grade with no rule is held to the same limits by another's" {
  expect not is_mistaken("500 600 700 {each("800.08", "799.92")}")
  expect is_mistaken("500 600 700 {each("800.09", "799.91")}")
  expect not is_mistaken("500 600 700 {each("808", "792")}", :dollar)
  expect is_mistaken("500 600 700 {each("809", "791")}", :dollar)
}

test "steps that don't mostly follow that rule stay unchecked" {
  wages = each("500 600 750", "500 600 700 850 1030", "500 630 790 900", "500 650")
  expect not is_mistaken(wages)
  expect lent_to(wages, :cent).0.base_rate_count() == 1 + wages.words().count()
}

test "one mistake counts against that rule once, wherever the next step goes on from" {
  expect is_mistaken(each("500 650 700 800", "500 650 750 850", "450 600 700 800"))
}

test "a step that has a rule is still judged by it" {
  formula = Formula.single(Increase { form: :flat, amount: 25_000 })
  own: List<Rule> = [Rule { kind: :step, formula, at: "4" }]
  expect not is_mistaken("500 600 700 800 1050", :cent, own)
  expect is_mistaken("500 600 700 800 900", :cent, own)
}
