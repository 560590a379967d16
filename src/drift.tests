import ./increases { Increase, Rounding, Unit, Unrounded, unrounded }
import ./scale { Base, Method, Rule }

// Judges one grade whose steps should be 100.00, 200.00 and so on.
// Only `rated_step` has a base rate.
fn has_drifted_at(wages: Str, unit: Unit, rated_step: Size = 0) -> Bool {
  var csv = "grade,step,a\n", rates = List<Unrounded?>()
  for step, wage in wages.words().list() {
    csv.add("G,{step},{wage}\n")
    rates.push(if step == rated_step { unrounded(10_000 * (step + 1)) } else { none })
  }

  stepped = Scale {
    method: Method { rounding: Rounding { unit } },
    bases: [Base { year: 0, rates }],
    rules: [Rule { kind: :step, formula: :single(Increase { form: :flat, amount: 10_000 }) }],
  }

  has_drifted(stepped, proposal.parse(csv))
}

test "the limit is 8.00 either way where wages round to the dollar" {
  expect has_drifted_at("100 208 292 408 492 608", :dollar)
  expect not has_drifted_at("100 208 292 408 492 {each("608.01", "591.99")}", :dollar)
}

test "the limit is 0.08 either way where wages round to the cent" {
  expect has_drifted_at("100 200.08 299.92 400.08 499.92 600.08", :cent)
  expect not has_drifted_at("100 200.08 299.92 400.08 499.92 {each("600.09", "599.91")}", :cent)
}

test "a wage that has none by rule is over the limit" {
  expect not has_drifted_at("100 200 301 399 501 599 701", :dollar, rated_step: 1)
}
