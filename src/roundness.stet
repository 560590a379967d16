// The search's taste in numbers. Of the increases that fit, the one that was agreed is likely to be
// the roundest.
import ./increases { Amount, Form, Formula, Increase, max_amount, million }
import ./spans { Span }

// The multiples that people bargain in, likeliest first.
table Grid          | form: Form | size: Int | roughness: Size {
  whole_percent     | :percent   | 10_000    | 0
  half_percent      | :percent   | 5_000     | 0
  quarter_percent   | :percent   | 2_500     | 1
  tenth_percent     | :percent   | 1_000     | 1
  twentieth_percent | :percent   | 500       | 2
  eighth_percent    | :percent   | 1_250     | 2
  two_places        | :percent   | 100       | 3
  three_places      | :percent   | 10        | 4
  four_places       | :percent   | 1         | 5
  dollar            | :flat      | 100       | 0
  quarter           | :flat      | 25        | 0
  nickel            | :flat      | 5         | 1
  cent              | :flat      | 1         | 2
}

pub fn roundest(form: Form, span: Span) -> Increase? {
  claim (result is none) == span.is_empty()
  claim if result is some(found) { found.form == form and span.has(found.amount) }

  if span.is_empty() { return none }

  // Every percentage takes zero to zero, and the middle of such a span means nothing.
  is_endless = span.low == -max_amount or span.high == max_amount
  aim = if is_endless { 0.clamp(span.low, span.high) } else { (span.low + span.high).floor_div(2) }
  for grid in Grid.all {
    if grid.form != form { continue }
    amount = (aim + grid.size / 2).floor_div(grid.size) * grid.size
    if span.low <= amount <= span.high { return Increase { form, amount } }
  }

  panic("each form has a grid of 1")
}

// Returns 0 for a round increase such as 3%, and more for one such as 3.17%.
pub fn roughness(formula: Formula) -> Size {
  match formula {
    :single(increase) => part_roughness(increase)
    :two_part(raise) => part_roughness(raise.percent()) + part_roughness(raise.flat())
  }
}

fn part_roughness(increase: Increase) -> Size {
  grid =
    Grid.all.first_where(grid => grid.form == increase.form and increase.amount % grid.size == 0)
  (grid else panic("each form has a grid of 1")).roughness
}

// Decides between two-part raises that are equally rough, and lower is better. In a salary, 1000.00
// is rounder than 971.00, and that's rounder than 970.75. After that, the flat amount comes first.
pub fn tie_break(formula: Formula) -> (Int, Int) {
  :two_part(raise) = formula else return (0, 0)
  var zeros = 0, rest: Int = raise.cents
  while rest % 10 == 0 { (zeros, rest) = (zeros + 1, rest / 10) }
  (-max(zeros - 1, 0), Int(raise.joint))
}

// Whether it's a percentage with more than two decimal places, other than an eighth.
pub fn is_unusual(increase: Increase) -> Bool {
  part_roughness(increase) > Grid.two_places.roughness
}

// How many of the finest usual increments to look on either side. A cent of doubt in a wage of
// 10.00 is 0.1%.
const reach = 10

// Returns the usual increases that are close to this one.
pub fn neighbors(increase: Increase) -> List<Increase> {
  var found = List<Increase>()
  for grid in Grid.all {
    if grid.form != increase.form or grid.roughness > Grid.two_places.roughness { continue }
    count = if grid == :two_places { reach } else { 1 }
    below = increase.amount.floor_div(grid.size)
    for multiple in below - count..=below + count {
      amount = Amount.of(multiple * grid.size) else continue
      if increase.form == :percent and amount < -million { continue }  // No cut is over 100%.
      if amount != increase.amount { found.push_unique(Increase { ..increase, amount }) }
    }
  }

  found
}

// Returns this formula, and if it's a percentage, those of three places that are close to it.
pub fn thousandths_near(formula: Formula) -> List<Formula> {
  var found: List<Formula> = [formula]
  :single(Increase { form: :percent, amount }) = formula else return found
  size = Grid.three_places.size
  for distance in 0..=2 * reach {
    for multiple in [amount / size - distance, amount / size + distance] {
      near = Amount.of(multiple * size) else continue
      if near >= -million {
        found.push_unique(:single(Increase { form: :percent, amount: near }))
      }
    }
  }

  found
}
