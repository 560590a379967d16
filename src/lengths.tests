import ./draft
import ./increases { Increase }
import ./scale { Method }

expect penalty(:single(Increase { form: :percent, amount: 31_700 })) == 0
expect penalty(:single(Increase { form: :percent, amount: 31_710 })) == 1

// Returns what the exceptions count for when saving and when polishing, in a grade that starts at
// 10.00, with steps of 1.00 and a raise of 10%.
fn weighed(rows: Str) -> (Int, Int) {
  proposed = proposal.parse("grade,step,a,b\nG,1,10,11\n{rows}")
  saved = draft.with_rules(proposed, Method {}, [
    Rule { kind: :step, formula: :single(Increase { form: :flat, amount: 100 }) },
    Rule { kind: :raise, formula: :single(Increase { form: :percent, amount: 100_000 }) },
  ])

  (of_scale(saved, proposed) - 3, estimate_for_grade(cells.trace_all(saved, proposed)[0], :cent))
}

test "a large miss counts once when saving, and twice when polishing" {
  expect weighed("G,2,11,12.10") == (0, 0)
  expect weighed("G,2,11,12.18") == (1, 1)
  expect weighed("G,2,11,12.19") == (1, 2)
}

test "a stray cent isn't counted in the step after a mistake, if that's carried into the next year" {
  expect weighed("G,2,15,16.50\nG,3,12.01,13.20") == (2, 5)
  expect weighed("G,2,15,12.10\nG,3,12.01,13.20") == (2, 3)
  expect weighed("G,2,15,16.50\nG,3,12.50,13.20") == (3, 6)
}
