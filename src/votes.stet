// Finds the increase that the most pairs of wages agree on. One wrong wage spoils only the pairs
// that it's in, so it can't pull the answer away from the rest.
import ./fits { LoosePair }
import ./increases { Form, Formula, Increase, Rounding, Unrounded }
import ./lengths
import ./money { Wage }
import ./roundness
import ./spans { Span, no_amounts }

// The increases that would explain one wage, given the wage before it. There are too many two-part
// raises to list, so `wages` is kept to try them on.
pub data Vote { percent: Span, flat: Span, wages: LoosePair }

// `hidden` is the range that the earlier wage may have had before it was rounded. That makes no
// difference to a flat increase, which carries the hidden part along as it is.
pub fn Vote.new(
  from: Unrounded,
  hidden: (Unrounded, Unrounded),
  to: Wage,
  rounding: Rounding,
) -> Vote {
  Vote {
    percent: fits.fitting_between(:percent, hidden.0, hidden.1, to, rounding),
    flat: fits.fitting_between(:flat, from, from, to, rounding),
    wages: LoosePair { least_from: hidden.0, most_from: hidden.1, to, rounding },
  }
}

// Returns a vote for the single increases that any of these is for. Their wages have to be a cent
// or a dollar apart, so that there's no gap between them.
pub fn either(cast: [Vote]) -> Vote? {
  Vote {
    ..try cast.first(),
    percent: hull(cast.map(vote => vote.percent)),
    flat: hull(cast.map(vote => vote.flat)),
  }
}

fn hull(all: [Span]) -> Span {
  spans = all.filter(span => not span.is_empty())
  (some(low), some(high)) =
    (spans.map(span => span.low).min(), spans.map(span => span.high).max()) else return no_amounts
  Span { low, high }
}

fn Vote.span(self, form: Form) -> Span {
  match form {
    :percent => @percent
    :flat => @flat
  }
}

pub fn Vote.is_for(self, formula: Formula) -> Bool {
  match formula {
    :single(increase) => @span(increase.form).has(increase.amount)
    :two_part(raise) => @wages.allows(raise)
  }
}

pub data Tally { increase: Increase, support: Size }

// Lower is better: the most support, and then the roundest.
fn Tally.rank(self) -> (Int, Int) {
  (lengths.penalty(:single(@increase)) - @support, roundness.roughness(:single(@increase)))
}

pub fn winner(votes: [Vote]) -> Tally? {
  Form.all.filter_map(form => winner_of_form(form, votes)).min_by(tally => tally.rank())
}

pub fn winner_of_form(form: Form, votes: [Vote]) -> Tally? {
  most_covered(form, votes.map(vote => vote.span(form)))
}

// Sweeps upward through the amounts, a stretch at a time, counting the spans that cover each
// stretch.
pub fn most_covered(form: Form, all: [Span]) -> Tally? {
  spans = all.filter(span => not span.is_empty())
  var starts: List<Int> = spans.map(span => span.low)
  var ends: List<Int> = spans.map(span => span.high + 1)
  starts.sort_by_int(start => start)
  ends.sort_by_int(end => end)

  var best: Tally? = none, started = 0, ended = 0, low = try starts.first()
  var best_rank = (0, 0)
  loop {
    while starts.get(started) == low { started += 1 }
    while ends.get(ended) == low { ended += 1 }
    next_end = ends.get(ended) else return best
    next = if starts.get(started) is some(start) { min(start, next_end) } else { next_end }

    // Roundness can make up for one vote at most.
    support = started - ended
    if support > 0 and not (best is some(leader) and leader.support > support + 1) {
      increase = roundness.roundest(form, Span { low, high: next - 1 }) else panic("it isn't empty")
      tally = Tally { increase, support }
      rank = tally.rank()
      if best is none or rank < best_rank { (best, best_rank) = (tally, rank) }
    }

    low = next
  }
}
