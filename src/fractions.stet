// A spreadsheet's base rate is often the unrounded result of an earlier contract. The table doesn't
// print its fraction of a cent, but the wages that are built on it give the fraction away.
import ./increases { Rounding, Unrounded, unrounded }
import ./money { Wage }
import ./scale { Scale, Slot }
import ./spans { Span, no_amounts }
import ./votes

// The fraction is found to one part in this many of the rounding unit.
const parts = 10_000

pub const all = Span { low: 0, high: parts }

// Returns the unrounded rate that suits the most cells, for the base rate that's in slot `first`.
pub fn estimate(scale: Scale, slots: [Slot], first: Size, rate: Unrounded) -> Unrounded? {
  rounding = scale.method.rounding
  (least, most) = try rounding.undo(try rounding.round(rate))

  // Until it's rounded, each wage is a straight line in the base rate, so the two ends are enough.
  // A raise's floor or cap only bends that line by a few percent.
  var ends: List<(Unrounded, Unrounded)?> = List.filled(slots.size, none), spans = List<Span>()
  for at, slot in slots {
    ends[at] = if at == first { (least, most) } else { carry(scale, slot, ends) }
    (low, high) = ends[at] else continue
    if low != high {
      spans.push(giving(slot.proposed else continue, low, high, rounding))
    }
  }

  fraction = (try votes.most_covered(:flat, spans)).increase.amount
  min(least + fraction * (unrounded(rounding.unit.cents) / parts), most)
}

// Returns the fractions that give a wage, which the least fraction takes to `low` and the most to
// `high`.
pub fn giving(wage: Wage, low: Unrounded, high: Unrounded, rounding: Rounding) -> Span {
  (least_to, most_to) = rounding.undo(wage) else return no_amounts
  if most_to < low or least_to > high { return no_amounts }
  if low == high { return all }

  Span {
    low: share(max(least_to, low) - low, high - low, :up),
    high: share(min(most_to, high) - low, high - low, :down),
  }
}

fn carry(scale: Scale, slot: Slot, ends: [(Unrounded, Unrounded)?]) -> (Unrounded, Unrounded)? {
  :built(link) = slot.source else return none
  rule = scale.rules[link.rule]
  if scale.method.basis(rule.kind) == :rounded { return none }
  (low, high) = try ends[link.parent]
  (try rule.formula.apply(low), try rule.formula.apply(high))
}

fn share(part: Int, whole: Int, rounding: Round) -> Int {
  part.mul_div(parts, whole, rounding) else panic("the part is no more than the whole")
}
