import ./increases { Increase, Rounding, TwoPart, unrounded }
import ./old_reader { OldReader }
import ./scale { Basis }

fn one_row_scale(first: money.Wage, rule: Rule, method: Method = Method {}) -> Scale {
  Scale { method, bases: [Base { year: 0, rates: [unrounded(first)] }], rules: [rule] }
}

test "only a file with a two-part raise is version 2" {
  proposed = proposal.parse("grade,step,2027,2028\nA,1,20.00,20.90")
  floor = TwoPart { joint: :at_least, hundredths: 300, cents: 90 }
  rule = Rule { kind: :raise, formula: :two_part(floor), at: "2028" }
  file = text(proposed, one_row_scale(2000, rule), [])
  expect file.starts_with("wage-scale 2\n") and file.ends_with("\nraise 3% min 0.90 at 2028\n")

  flat = Rule { kind: :raise, formula: :single(Increase { form: :flat, amount: 90 }) }
  expect text(proposed, one_row_scale(2000, flat), []).starts_with("wage-scale 1\n")
}

test "the old reader gives a two-part raise the wages that this program does" (
  first: money.Wage,
  raise: TwoPart,
  rounding: Rounding,
  raise_basis: Basis,
) {
  rule = Rule { kind: :raise, formula: :two_part(raise) }
  saved = one_row_scale(first, rule, Method { rounding, raise_basis })
  proposed = proposal.parse("grade,step,a,b,c\nA,1,0,0,0")
  :ok(expanded) = OldReader.expand(text(proposed, saved, [])) else panic("it was refused")
  expect cells.exceptions_to(saved, expanded) == []
}
