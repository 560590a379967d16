// A range of amounts, which is empty if `low` is above `high`.
import ./increases { Amount }

pub data Span { low: Amount, high: Amount }

pub const no_amounts = Span { low: 1, high: 0 }

pub fn Span.has(self, amount: Amount) -> Bool { @low <= amount <= @high }
pub fn Span.is_empty(self) -> Bool { @low > @high }

pub fn Span.overlap(self, other: Span) -> Span {
  Span { low: max(@low, other.low), high: min(@high, other.high) }
}
