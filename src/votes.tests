import ./increases { unrounded }

fn elect(wages: [(Wage, Wage)]) -> Text {
  votes = wages.map(((from, to)) => {
    Vote(unrounded(from), (unrounded(from), unrounded(from)), to, Rounding {})
  })

  tally = winner(votes) else return "none"
  "{tally.increase.text()} by {tally.support}"
}

expect elect([]) == "none"
expect elect([(2000, 2060), (2500, 2757), (3000, 3090)]) == "3% by 2"
expect elect([(2000, 2075), (2500, 2575), (3000, 3090), (4000, 4075)]) == "0.75 by 3"

test "an odd percentage isn't chosen just to take in a wage that's a cent off" {
  expect elect([(2000, 2060), (3000, 3090), (90_000, 92_701)]) == "3% by 2"
}

type Near = Int where -40 <= it <= 40

test "the sweep finds as good an amount as trying them all" (ends: List<(Near, Near)>, form: Form) {
  votes = ends.map(((low, high)) => {
    Vote {
      ..Vote(0, (0, 0), 0, Rounding {}),
      percent: Span { low, high },
      flat: Span { low, high },
    }
  })

  var tallies = List<Tally>()
  for amount in -40..=40 {
    increase = Increase { form, amount }
    support = votes.count(vote => vote.is_for(:single(increase)))
    if support > 0 { tallies.push(Tally { increase, support }) }
  }

  found = winner_of_form(form, votes)
  expect found.map(tally => tally.rank()) == tallies.map(tally => tally.rank()).min()
  if found is some(tally) { expect tallies.has(tally) }
}
