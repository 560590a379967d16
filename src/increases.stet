// The old reader's arithmetic: how an increase is applied to a wage, and how the result is rounded.
import ./money { Wage, max_wage }

pub const million = 1_000_000
pub const max_amount = max_wage * million

// A wage in millionths of a cent.
pub type Unrounded = Int where 0 <= it <= max_amount

pub fn unrounded(wage: Wage) -> Unrounded { wage * million }

pub type Direction = nearest | down | up

pub table Unit | cents: Wage {
  cent         | 1
  dollar       | 100
}

pub data Rounding { direction: Direction = :nearest, unit: Unit = :cent }

// What's added to a wage before it's cut to a whole number of units.
fn Rounding.offset(self) -> Int {
  match @direction {
    :nearest => unrounded(@unit.cents) / 2
    :down => 0
    :up => unrounded(@unit.cents) - 1
  }
}

// Returns none if the wage would be too large.
pub fn Rounding.round(self, exact: Unrounded) -> Wage? {
  claim if exact <= (max_wage - 99) * million { result is not none }
  claim if result is some(wage) {
    spec error = wage * million - exact
    spec unit = @unit.cents * million
    wage % @unit.cents == 0 and match @direction {
      :nearest => -unit < 2 * error <= unit
      :down => -unit < error <= 0
      :up => 0 <= error < unit
    }
  }

  Wage.of((exact + @offset()) / unrounded(@unit.cents) * @unit.cents)
}

pub fn Rounding.hides_part_of(self, exact: Unrounded) -> Bool {
  exact % unrounded(@unit.cents) != 0
}

// Returns the least and the most that round to this wage, or none if nothing does.
pub fn Rounding.undo(self, wage: Wage) -> (Unrounded, Unrounded)? {
  claim every exact: Unrounded {
    (@round(exact) == wage) == (result is some((least, most)) and least <= exact <= most)
  }

  if wage % @unit.cents != 0 { return none }
  least = unrounded(wage) - @offset()
  (max(least, 0), min(least + unrounded(@unit.cents) - 1, max_amount))
}

pub type Form = percent | flat

pub fn Form.opposite(self) -> Form {
  if self == :flat { :percent } else { :flat }
}

// Cents if the increase is flat, and otherwise millionths of the wage, so that 2.5% is 25,000. The
// range is enough to take one cent to the largest wage.
pub type Amount = Int where -max_amount <= it <= max_amount

pub data Increase { form: Form, amount: Amount }

// Returns none if the wage would be negative or too large.
pub fn Increase.apply(self, earlier: Unrounded) -> Unrounded? {
  // A flat amount is paid exactly, and a percentage is short by under a millionth of a cent.
  claim every later: Unrounded {
    (result == later) == match @form {
      :flat => later - earlier == @amount * 1_000_000
      :percent => 0 <= earlier * @amount - (later - earlier) * 1_000_000 < 1_000_000
    }
  }

  exact = match @form {
    :flat => i128(earlier) + i128(@amount) * million
    :percent => (i128(earlier) * (million + @amount)).floor_div(million)
  }

  if 0 <= exact <= max_amount { Int(exact) } else { none }
}

type Percent = Decimal(4)

pub fn Increase.text(self) -> Text {
  match @form {
    :flat => money.dollars(@amount)
    :percent => "{Percent.units(@amount).text().without_trailing_zeros()}%"
  }
}

// How a raise's two parts go together, as in `0.50 then 2%`, `2% then 0.50`, `3% min 0.90` and
// `3% max 1.00`.
pub type Joint = flat_first | percent_first | at_least | at_most

// Returns the other order of a `then` raise.
pub fn Joint.reversed(self) -> Joint? {
  match self {
    :flat_first => :percent_first
    :percent_first => :flat_first
    :at_least | :at_most => none
  }
}

// The reader takes four decimal places, but a two-part raise is only ever saved with two.
pub const hundredth = 100
pub type Hundredths = Int where 1 <= it <= max_amount / hundredth
pub type Cents = Int where 1 <= it <= max_amount

// A percentage, in hundredths of a percent, and a flat amount.
pub data TwoPart { joint: Joint, hundredths: Hundredths, cents: Cents }

pub fn TwoPart.percent(self) -> Increase {
  Increase { form: :percent, amount: @hundredths * hundredth }
}

pub fn TwoPart.flat(self) -> Increase { Increase { form: :flat, amount: @cents } }

// Returns none if the wage would be too large.
pub fn TwoPart.apply(self, earlier: Unrounded) -> Unrounded? {
  // Only the percentage is cut, to a millionth of a cent, and nothing is rounded between the parts.
  claim every later: Unrounded {
    spec flat = @cents * 1_000_000
    spec percent = earlier * @hundredths / 10_000
    (result == later)
      == (later - earlier == match @joint {
        :flat_first => flat + (earlier + flat) * @hundredths / 10_000
        :percent_first => percent + flat
        :at_least => max(percent, flat)
        :at_most => min(percent, flat)
      })
  }

  match @joint {
    :flat_first => @percent().apply(try @flat().apply(earlier))
    :percent_first => @flat().apply(try @percent().apply(earlier))
    :at_least => max(try @percent().apply(earlier), try @flat().apply(earlier))
    :at_most => {
      capped = @flat().apply(earlier) else return @percent().apply(earlier)
      min(@percent().apply(earlier) else return capped, capped)
    }
  }
}

pub fn TwoPart.text(self) -> Text {
  (percent, flat) = (@percent().text(), @flat().text())
  match @joint {
    :flat_first => "{flat} then {percent}"
    :percent_first => "{percent} then {flat}"
    :at_least => "{percent} min {flat}"
    :at_most => "{percent} max {flat}"
  }
}

// What a rule does to a wage. Only a year's raise for all grades is ever given two parts.
pub type Formula = single(Increase) | two_part(TwoPart)

pub fn Formula.apply(self, earlier: Unrounded) -> Unrounded? {
  match self {
    :single(increase) => increase.apply(earlier)
    :two_part(raise) => raise.apply(earlier)
  }
}

pub fn Formula.text(self) -> Text {
  match self {
    :single(increase) => increase.text()
    :two_part(raise) => raise.text()
  }
}
