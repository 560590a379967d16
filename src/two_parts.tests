import random
import ./increases { Direction, Rounding, unrounded }
import ./money { Wage }

fn vote(from: Wage, to: Wage, rounding: Rounding = Rounding {}) -> Vote {
  Vote(unrounded(from), (unrounded(from), unrounded(from)), to, rounding)
}

fn raised(raise: TwoPart, from: Wage, rounding: Rounding = Rounding {}) -> Wage {
  exact = raise.apply(unrounded(from)) else panic("it's far from the largest wage")
  rounding.round(exact) else panic("it's far from the largest wage")
}

fn rank(year: Year, raise: TwoPart) -> (Int, Int) {
  lines = year.grades.sum(grade => grade.lines(grade.wages.count(pair => pair.allows(raise))))
  (lines, roundness.roughness(:two_part(raise)))
}

test "halving finds as good a raise as trying them all" {
  (seed, joint) = (each(0..30), each(Joint.all))
  var rng = random.new(seed)
  rounding = Rounding { direction: Direction.all[seed % 3] }
  agreed = TwoPart { joint, hundredths: 50 + rng.below(100), cents: 15 + rng.below(20) }
  grades = List.filled_by(2 + rng.below(4), _ => {
    own = if rng.below(4) == 0 { TwoPart { ..agreed, cents: 10 + rng.below(30) } } else { agreed }
    List.filled_by(1 + rng.below(3), _ => {
      from = 1500 + rng.below(2500)
      vote(from, raised(own, from, rounding) + if rng.below(6) == 0 { 1 } else { 0 }, rounding)
    })
  })

  year = Year { ..Year(grades, 0), most_lines: 99 }
  var ranks = List<(Int, Int)>()
  for hundredths in 1..=year.top {
    for cents in 1..=100 { ranks.push(rank(year, TwoPart { joint, hundredths, cents })) }
  }

  expect year.best(joint).map(raise => rank(year, raise)) == ranks.min()
}

test "a raise is found among thousands of wages, even if only three reach its cap" {
  agreed = each(
    TwoPart { joint: :flat_first, hundredths: 217, cents: 33 },
    TwoPart { joint: :at_most, hundredths: 300, cents: 149 },
  )

  wages = List.filled_by(3000, at => 1500 + at) + [5001, 5100, 5200]
  grades: List<List<Vote>> = wages.map(from => [vote(from, raised(agreed, from))])
  expect candidates(grades, most_lines: 0).has(agreed)
}

test "wages that are alike and rise vastly don't keep it busy" {
  grades: List<List<Vote>> = [1, 1000, 2000, 3000].map(extra => [vote(100, 900_000_000 + extra)])
  expect candidates(grades, most_lines: 1) == []
}
