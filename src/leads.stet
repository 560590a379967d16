// A second part can always be bent to take in a wrong wage or two. So a two-part raise is only
// believed if it gives several more wages than any single increase would.
import ./cells { Cell }
import ./fits { Pair }
import ./increases { Amount, Form, Increase, Rounding }
import ./proposal { Proposal }
import ./readings { Evidence }
import ./scale { Scale }
import ./spans { Span }

const min_lead = 3

// Returns the positions of the scale's two-part raises that don't lead by enough.
pub fn weak_raises(scale: Scale, proposal: Proposal) -> List<Size> {
  claim if result.is_empty() {
    has_only_strong_raises(scale, cells.trace_all(scale, proposal))
  }

  var weak = List<Size>()
  for number, evidence in readings.evidence_by_rule(scale, cells.trace_all(scale, proposal)) {
    if scale.rules[number].formula is :two_part(_)
        and not has_lead(evidence, scale.method.rounding) {
      weak.push(number)
    }
  }

  weak
}

fn has_lead(evidence: Evidence, rounding: Rounding) -> Bool {
  claim if result {
    leads_by_three(evidence.followed, evidence.departed, rounding)
  }

  covered = evidence.followed + evidence.departed
  most = evidence.followed.size - min_lead
  gives_at_most(:percent, covered, rounding, most) and gives_at_most(:flat, covered, rounding, most)
}

// Whether no increase of this form gives more than `limit` of the wages.
fn gives_at_most(form: Form, pairs: [Pair], rounding: Rounding, limit: Int) -> Bool {
  claim every single: Increase {
    if result and single.form == form {
      pairs.count(pair => fits.gives(:single(single), pair, rounding)) <= limit
    }
  }

  spans = pairs.map(pair => fits.fitting(form, pair, rounding))
  prove every single: Increase {
    if single.form == form {
      pairs.count(pair => fits.gives(:single(single), pair, rounding))
        == spans.count(span => span.has(single.amount))
    }
  }

  overlaps_at_most(spans, limit)
}

// Whether no amount is in more than `limit` of the spans.
fn overlaps_at_most(all: [Span], limit: Int) -> Bool {
  claim if result {
    every amount: Amount { all.count(span => span.has(amount)) <= limit }
  }

  if limit < 0 { return false }
  spans = all.filter(span => not span.is_empty())
  lows = spans.map(span => span.low).sorted()
  highs = spans.map(span => span.high).sorted()

  // Before one more span begins, another has to have ended.
  is_sparse = every at in limit..spans.size { highs[at - limit] < lows[at] }
  prove every amount: Amount {
    if is_sparse { all.count(span => span.has(amount)) <= limit }
  } by {
    spec begun = lows.count(low => low <= amount)
    spec ended = highs.count(high => high < amount)
    begun_less_ended(all, amount)
    permutation_filter(lows, spans.map(span => span.low), low => low <= amount)
    permutation_filter(highs, spans.map(span => span.high), high => high < amount)
    prove begun == spans.map(span => span.low).count(low => low <= amount)
    prove ended == spans.map(span => span.high).count(high => high < amount)
    counted_items_come_first(lows, amount + 1)
    counted_items_come_first(highs, amount)
    prove begun == lows.count(low => low < amount + 1)
    prove if is_sparse and begun > limit { highs[begun - 1 - limit] < lows[begun - 1] }
    prove if is_sparse { begun - ended <= limit }
  }

  is_sparse
}

// The spans that have an amount are those that have begun by then, less those that have ended.
proof fn begun_less_ended(all: [Span], amount: Amount) {
  spec spans = all.filter(span => not span.is_empty())
  claim all.count(span => span.has(amount))
    == spans.map(span => span.low).count(low => low <= amount)
      - spans.map(span => span.high).count(high => high < amount)

  if all.size > 0 { begun_less_ended(all[..all.size - 1], amount) }
}

proof fn counted_items_come_first(sorted: [Amount], bound: Int) {
  require every i in 0..sorted.size {
    every j in i..sorted.size { sorted[i] <= sorted[j] }
  }

  claim every at, item in sorted { (item < bound) == (at < sorted.count(each => each < bound)) }

  if sorted.size > 0 { counted_items_come_first(sorted[..sorted.size - 1], bound) }
}

// Whether each two-part raise gives at least three more of the wages that it covers than any single
// increase would, from the same earlier wages.
pub spec fn has_only_strong_raises(scale: Scale, grades: [List<Cell>]) -> Bool {
  every number, rule in scale.rules {
    if rule.formula is :two_part(_) {
      leads_by_three(
        readings.pairs_of(number, scale, grades, :followed),
        readings.pairs_of(number, scale, grades, :departed),
        scale.method.rounding,
      )
    }
  }
}

spec fn leads_by_three(followed: [Pair], departed: [Pair], rounding: Rounding) -> Bool {
  every single: Increase {
    (followed + departed).count(pair => fits.gives(:single(single), pair, rounding)) + 3
      <= followed.size
  }
}
