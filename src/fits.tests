import ./increases { unrounded }

fn fit_text(form: Form, wages: [(Wage, Wage)]) -> Text {
  pairs = wages.map(((from, to)) => Pair { from: unrounded(from), to })
  (fit_all(form, pairs, Rounding {}) else return "none").text()
}

test "wages that are close together fit both forms" {
  wages: [(Wage, Wage); 2] = [(2000, 2060), (2010, 2070)]
  expect fit_text(:percent, wages) == "3%" and fit_text(:flat, wages) == "0.60"
}

expect fit_text(:flat, [(2000, 2060), (3000, 3090)]) == "none"
expect fit_text(:percent, [(2000, 2060), (3000, 3060)]) == "none"
expect fit_text(:percent, [(4000, 4125), (8000, 8250)]) == "3.125%"
expect fit_text(:percent, [(2000, 1900)]) == "-5%"
expect fit_text(:percent, [(0, 0)]) == "0%" and fit_text(:percent, [(0, 1)]) == "none"

type Modest = Int where 1 <= it <= 100_000

test "a wage is among the origins of what a two-part raise takes it to" (
  joint: increases.Joint,
  hundredths: Modest,
  cents: Modest,
  from: Modest,
) {
  raise = TwoPart { joint, hundredths, cents }
  exact = raise.apply(unrounded(from)) else panic("it's far from the largest wage")
  to = Rounding {}.round(exact) else panic("it's far from the largest wage")
  expect origins(:two_part(raise), to, Rounding {}).has(from)
}

type Offset = Int where -150 <= it <= 150

test "a flat part fits a pair just if the raise gives its wage" (
  raise: TwoPart,
  from: Unrounded,
  rounding: Rounding,
  offset: Offset,
) {
  to = rounding.round(raise.apply(from) else return) else return
  other = TwoPart { ..raise, cents: Cents.of(raise.cents + offset) else return }
  pair = LoosePair { least_from: from, most_from: from, to, rounding }
  expect pair.flat_parts(raise.joint, raise.hundredths, raise.hundredths).has(other.cents)
    == pair.allows(other)
  expect pair.allows(other) == (other.apply(from) is some(exact) and rounding.round(exact) == to)
}
