// Runs the arithmetic backward, to find the increases that take one wage to another, and the wages
// that an increase may have started from.
import ./increases {
  Amount, Cents, Form, Formula, Hundredths, Increase, Joint, Rounding, TwoPart, Unrounded,
  hundredth, max_amount, million,
}
import ./money { Wage }
import ./roundness
import ./spans { Span, no_amounts }

pub data Pair { from: Unrounded, to: Wage }

pub spec fn gives(formula: Formula, pair: Pair, rounding: Rounding) -> Bool {
  formula.apply(pair.from) is some(exact) and rounding.round(exact) == pair.to
}

// A wage, and the one before it, which is only known to be between two.
pub data LoosePair { least_from: Unrounded, most_from: Unrounded, to: Wage, rounding: Rounding }

pub fn LoosePair.allows(self, raise: TwoPart) -> Bool {
  (least_to, most_to) = @rounding.undo(@to) else return false
  least = raise.apply(@least_from) else return false
  least <= most_to and not (raise.apply(@most_from) is some(most) and most < least_to)
}

// Returns the amounts that give the wage `to`, from a wage that's only known to be between two.
pub fn fitting_between(
  form: Form,
  least_from: Unrounded,
  most_from: Unrounded,
  to: Wage,
  rounding: Rounding,
) -> Span {
  (least_to, most_to) = rounding.undo(to) else return no_amounts
  match form {
    :flat => Span {
      low: (least_to - most_from).ceil_div(million),
      high: (most_to - least_from).floor_div(million),
    }
    :percent => {
      low = least_percent(most_from, least_to)
      high = least_percent(least_from, most_to + 1) - 1
      if low > high { no_amounts } else { Span { low, high } }
    }
  }
}

// Returns the least percentage that takes `from` to `target` or more, or one past the largest.
fn least_percent(from: Unrounded, target: Int) -> Int {
  require 0 <= target <= max_amount + 1
  claim -max_amount <= result <= max_amount + 1
  claim every amount: Amount {
    (from * (million + amount) >= target * million) == (amount >= result)
  }

  if from == 0 {
    return if target == 0 { -max_amount } else { max_amount + 1 }
  }

  factor = (i128(target) * million + from - 1) / from
  Int(min(factor - million, max_amount + 1))
}

pub fn fitting(form: Form, pair: Pair, rounding: Rounding) -> Span {
  claim every amount: Amount {
    result.has(amount) == gives(:single(Increase { form, amount }), pair, rounding)
  }

  fitting_between(form, pair.from, pair.from, pair.to, rounding)
}

// Returns the roundest increase of this form that fits every pair, if any does.
pub fn fit_all(form: Form, pairs: [Pair], rounding: Rounding) -> Increase? {
  claim if result is some(found) {
    found.form == form and every pair in pairs { gives(:single(found), pair, rounding) }
  }

  claim every amount: Amount {
    if pairs.all(pair => gives(:single(Increase { form, amount }), pair, rounding)) {
      result is not none
    }
  }

  var common = Span { low: -max_amount, high: max_amount }
  for at, pair in pairs {
    invariant every amount: Amount {
      common.has(amount)
        == pairs[..at].all(seen => gives(:single(Increase { form, amount }), seen, rounding))
    }

    span = fitting(form, pair, rounding)
    common = Span { low: max(common.low, span.low), high: min(common.high, span.high) }
  }

  roundness.roundest(form, common)
}

// Returns the largest percentage that doesn't by itself give more than the wage, if there is one.
pub fn LoosePair.most_percent(self) -> Int? {
  (_, most_to) = try @rounding.undo(@to)
  if @least_from == 0 { none } else { least_percent(@least_from, most_to + 1) - 1 }
}

// Returns the flat amounts that fit, beside some percentage from `least` to `most`.
pub fn LoosePair.flat_parts(self, joint: Joint, least: Hundredths, most: Hundredths) -> Span {
  (least_to, most_to) = @rounding.undo(@to) else return no_amounts
  (slow, fast) = (million + least * hundredth, million + most * hundredth)
  (low, high) = match joint {
    :flat_first => (
      least_to_reach(least_to, fast) - @most_from,
      least_to_reach(most_to + 1, slow) - 1 - @least_from,
    )
    :percent_first => (least_to - scaled(@most_from, fast), most_to - scaled(@least_from, slow))
    :at_least => {
      if scaled(@least_from, slow) > most_to { return no_amounts }
      (
        if scaled(@most_from, fast) >= least_to { 0 } else { least_to - @most_from },
        most_to - @least_from,
      )
    }
    :at_most => {
      if scaled(@most_from, fast) < least_to { return no_amounts }
      if scaled(@least_from, slow) <= most_to {
        return Span { low: max((least_to - @most_from).ceil_div(million), 1), high: max_amount }
      }

      (least_to - @most_from, most_to - @least_from)
    }
  }

  Span { low: max(low.ceil_div(million), 1), high: high.floor_div(million) }
}

// Returns a wage times `factor` millionths, or one past the largest wage.
fn scaled(from: Unrounded, factor: Int) -> Int {
  require factor >= million

  Int(min(i128(from) * factor / million, max_amount + 1))
}

// Returns the least wage that's `target` or more when it's scaled.
fn least_to_reach(target: Int, factor: Int) -> Int {
  require 0 <= target <= max_amount + 1, factor >= million
  claim every from: Int { (from * factor >= target * million) == (from >= result) }

  Int((i128(target) * million + factor - 1) / factor)
}

fn fitting_flat_parts(
  joint: Joint,
  hundredths: Hundredths,
  pair: Pair,
  rounding: Rounding,
) -> Span {
  claim every cents: Cents {
    result.has(cents) == gives(:two_part(TwoPart { joint, hundredths, cents }), pair, rounding)
  }

  loose = LoosePair { least_from: pair.from, most_from: pair.from, to: pair.to, rounding }
  loose.flat_parts(joint, hundredths, hundredths)
}

// Returns the raise with this joint and percentage that fits every pair, and has the roundest flat
// amount, if any does.
pub fn fit_flat_part(
  joint: Joint,
  hundredths: Hundredths,
  pairs: [Pair],
  rounding: Rounding,
) -> TwoPart? {
  claim if result is some(found) {
    found.joint == joint
      and found.hundredths == hundredths
      and every pair in pairs { gives(:two_part(found), pair, rounding) }
  }

  claim every cents: Cents {
    if pairs.all(pair => gives(:two_part(TwoPart { joint, hundredths, cents }), pair, rounding)) {
      result is not none
    }
  }

  var common = Span { low: 1, high: max_amount }
  for at, pair in pairs {
    invariant every cents: Cents {
      common.has(cents) == pairs[..at].all(
        seen => gives(:two_part(TwoPart { joint, hundredths, cents }), seen, rounding)
      )
    }

    span = fitting_flat_parts(joint, hundredths, pair, rounding)
    common = Span { low: max(common.low, span.low), high: min(common.high, span.high) }
  }

  TwoPart { joint, hundredths, cents: (try roundness.roundest(:flat, common)).amount }
}

// Returns the rounded wages that this formula might have taken to `to`.
pub fn origins(formula: Formula, to: Wage, rounding: Rounding) -> List<Wage> {
  estimate = match formula {
    :single(Increase { form: :flat, amount }) => to - amount
    :single(Increase { amount, .. }) if amount > -million => before_percent(to, amount)
    :single(_) => return []
    :two_part(raise) => {
      (percent, less_flat) = (raise.percent().amount, max(to - raise.cents, 0))
      match raise.joint {
        :flat_first => before_percent(to, percent) - raise.cents
        :percent_first => before_percent(less_flat, percent)
        :at_least => min(before_percent(to, percent), less_flat)
        :at_most => max(before_percent(to, percent), less_flat)
      }
    }
  }

  unit = rounding.unit.cents
  [-1, 0, 1].filter_map(offset => Wage.of((estimate / unit + offset) * unit))
}

fn before_percent(to: Wage, amount: Amount) -> Int { to * million / (million + amount) }
