import random
import ./attempts
import ./draft
import ./helpers { expect_no_repeats, file_for, increases_in }
import ./increases { Increase }
import ./scale { Kind, Method, Raised }
import ./tables { whole_dollar_table }

test "a mistyped base rate doesn't leave a pay cut that nobody gets" {
  rows = "A,1,19.26,18.52,19.47,20.24,20.91\n"
    + "A,2,18.67,18.93,19.90,20.70,21.38\n"
    + "A,3,19.09,19.36,20.35,21.17,21.87\n"
  text = file_for(proposal.parse("grade,step,2027,2028,2029,2030,2031\n{rows}"))
  expect not text.contains("raise -") and text.contains("except A 1 2027 19.26\n")
}

// Returns a rule of either kind and any scope, with one of just two increases.
fn drawn_rule(edit rng: random.Rng, proposed: Proposal) -> Rule {
  kind = Kind.all[rng.below(2)]
  name = if kind == :step { "{1 + rng.below(3)}" } else { proposed.years[1 + rng.below(2)] }
  increase = Increase { form: :flat, amount: 100 + 100 * rng.below(2) }
  var rule = Rule { kind, formula: :single(increase) }
  if rng.below(2) == 0 { rule.at = name }
  for grade in 0..proposed.grades.size {
    if rng.below(3) == 0 { rule.grades.push(grade) }
  }

  rule
}

test "whatever rules a scale has, none is saved as a repeat, and no cell's increase is lost" {
  var rng = random.new(each(0..2000))
  proposed = whole_dollar_table(edit rng, lowest: 15)
  rules = List.filled_by(2 + rng.below(10), _ => drawn_rule(edit rng, proposed))
  drafted = draft.with_rules(proposed, Method { raised: Raised.all[rng.below(2)] }, rules)

  finished = attempts.with_mended_bases(drafted, proposed)
  expect increases_in(finished.full, proposed) == increases_in(drafted, proposed)
  expect_no_repeats(finished.scale, proposed)
}
