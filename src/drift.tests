import ./draft
import ./increases { Increase, Rounding, unrounded }
import ./scale { Base, Method, Rule }

// Judges one grade whose steps should be 100.00, 200.00 and so on.
// Only `rated_step` has a base rate.
fn is_suspected_of(wages: Str, unit: Unit, rated_step: Size = 0) -> Bool {
  var csv = "grade,step,a\n", rates = List<increases.Unrounded?>()
  for step, wage in wages.words().list() {
    csv.add("G,{step},{wage}\n")
    rates.push(if step == rated_step { unrounded(10_000 * (step + 1)) } else { none })
  }

  stepped = Scale {
    method: Method { rounding: Rounding { unit } },
    bases: [Base { year: 0, rates }],
    rules: [Rule { kind: :step, formula: :single(Increase { form: :flat, amount: 10_000 }) }],
  }

  is_suspected(stepped, proposal.parse(csv))
}

test "the limit is 8.00 either way where wages round to the dollar" {
  expect is_suspected_of("100 208 292 408 492 608", :dollar)
  expect not is_suspected_of("100 208 292 408 492 {each("608.01", "591.99")}", :dollar)
}

test "the limit is 0.08 either way where wages round to the cent" {
  expect is_suspected_of("100 200.08 299.92 400.08 499.92 600.08", :cent)
  expect not is_suspected_of("100 200.08 299.92 400.08 499.92 {each("600.09", "599.91")}", :cent)
}

test "a wage that has none by rule is over the limit" {
  expect not is_suspected_of("100 200 301 399 501 599 701", :dollar, rated_step: 1)
}

// Grade A's steps are 100.00, 200.00 and so on, by a rule of its own. B has only the rules in
// `own`.
fn lent_to(wages: Str, unit: Unit, own: [Rule] = []) -> (Scale, Proposal) {
  var csv = "grade,step,a\n"
  for step in 0..3 { csv.add("A,{step},{100 * (step + 1)}\n") }
  for step, wage in wages.words().list() { csv.add("B,{step},{wage}\n") }

  proposed = proposal.parse(csv)
  by_step = Formula.single(Increase { form: :flat, amount: 10_000 })
  rules = own + [Rule { kind: :step, formula: by_step, grades: [0] }]
  stepped = draft.with_rules(proposed, Method { rounding: Rounding { unit } }, rules)
  (with_lent_rules(stepped, proposed), proposed)
}

fn is_mistaken(wages: Str, unit: Unit = :cent, own: [Rule] = []) -> Bool {
  (judged, proposed) = lent_to(wages, unit, own)
  has_large_miss(judged, proposed)
}

test "a grade with no rule is held to the same limits by another's" {
  expect not is_mistaken("500 600 700 {each("800.08", "799.92")}")
  expect is_mistaken("500 600 700 {each("800.09", "799.91")}")
  expect not is_mistaken("500 600 700 {each("808", "792")}", :dollar)
  expect is_mistaken("500 600 700 {each("809", "791")}", :dollar)
}

test "steps that don't mostly follow that rule stay unchecked" {
  wages = each("500 600 750", "500 600 700 850 1030", "500 630 790 900", "500 650")
  expect not is_mistaken(wages)
  expect lent_to(wages, :cent).0.base_rate_count() == 1 + wages.words().count()
}

test "one mistake counts against that rule once, wherever the next step goes on from" {
  expect is_mistaken(each("500 650 700 800", "500 650 750 850", "450 600 700 800"))
}

test "a step that has a rule is still judged by it" {
  formula = Formula.single(Increase { form: :flat, amount: 25_000 })
  own: List<Rule> = [Rule { kind: :step, formula, at: "4" }]
  expect not is_mistaken("500 600 700 800 1050", :cent, own)
  expect is_mistaken("500 600 700 800 900", :cent, own)
}
