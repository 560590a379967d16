import ./increases { Cents, Joint, TwoPart }

expect roundest(:percent, Span { low: 29_999, high: 30_000 })?.amount == 30_000
expect roundest(:percent, Span { low: 31_650, high: 31_790 })?.amount == 31_700

test "of two equally rough raises, the one with more zeros wins, and then the flat amount first" {
  raises: List<(Joint, Cents)> = [
    (:percent_first, 100_000),
    (:flat_first, 97_000),
    (:percent_first, 97_000),
    (:flat_first, 97_100),
    (:flat_first, 97_075),
  ]
  ranks =
    raises.map(((joint, cents)) => tie_break(:two_part(TwoPart { joint, hundredths: 300, cents })))
  expect every at in 1..ranks.size { ranks[at - 1] < ranks[at] }
}
