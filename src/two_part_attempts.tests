import random
import ./helpers { expand, expect_rediscovered_with_option, file_for }
import ./money
import ./scale { Place }
import ./search
import ./tables { contract, drawn_grades, drawn_percent, drawn_place, mistype, two_part_contract }

test "each two-part raise is found again, whichever way the table was rounded" {
  expect_rediscovered_with_option(
    two_part_contract(each("0.50 then 2%", "2% then 0.50", "3% min 0.90", "3% max 0.90"))
      .replace("nearest", each("nearest", "down", "up"))
      .replace("steps on rounded", each("steps on rounded", "steps on unrounded"))
      .replace("raises on rounded", each("raises on rounded", "raises on unrounded"))
  )
}

test "a table with no two-part raise gets the same scale and rivals with the option" {
  proposed = expand(
    contract.replace("nearest", each("nearest", "down", "up"))
      + each("", "raise 1.25 at 2031 for A\n", "except C 5 2031 36.00\nexcept C 6 2031 37.00\n")
  )

  expect search.infer(proposed, allows_two_parts: true) == search.infer(proposed)
}

test "a floor that just one whole grade gets is saved as its own raise, which is as short" {
  proposed = expand(two_part_contract("3% min 0.70"))
  expect file_for(proposed, allows_two_parts: true)
    .contains("raise 3% at 2030\nraise 0.70 at 2030 for A\n")
}

test "a grade's own raise isn't taken for the cap" {
  expect_rediscovered_with_option(
    two_part_contract("3% max 0.95")
      .replace("raise 2.2%", "raise 1.10 at 2030 for \"D 2\"\nraise 2.2%")
  )
}

test "the rounder order is saved, and of two that are as round, the flat amount first" {
  expect_rediscovered_with_option(
    two_part_contract(each("25% then 1.00", "0.60 then 50%", "0.56 then 12.5%"))
  )
}

test "a two-part raise that printed wages leave in doubt is settled by what's carried" {
  raise = each("2% then 0.32", "2.81% max 0.85", "0.25 then 1.74%", "3.66% then 0.93")
  expect_rediscovered_with_option(two_part_contract(raise).replace("on rounded", "on unrounded"))
}

test "a wage that follows a typing mistake still shows the second part" {
  capped = two_part_contract("3% max 1.13")
  expect_rediscovered_with_option(capped + each("", "except \"D 2\" 3 2029 93.44\n"))
}

fn drawn_two_parts(edit rng: random.Rng) -> Text {
  (percent, flat) = (drawn_percent(edit rng), money.dollars(40 + 5 * rng.below(25)))
  if rng.below(2) == 0 { return "{flat} then {percent}" }
  "{percent} {["then", "min", "max"][rng.below(3)]} {flat}"
}

// No single raise fits the second year, so it casts doubt on first-year wages that are right.
test "where all grades have the same steps, a two-part raise gets none a step rule of its own" {
  var rng = random.new(each(0..200))
  step_count = 4 + rng.below(2)
  var text = drawn_grades(edit rng, 8 + rng.below(8), step_count, year_count: 2)
    .replace("wage-scale 1", "wage-scale 2")
  text.add("round {["nearest", "down", "up"][rng.below(3)]} 0.01\n")
  text.add("build steps on {["rounded", "unrounded"][rng.below(2)]}\n")
  text.add("step {drawn_percent(edit rng)}\n")
  if rng.below(2) == 0 { text.add("step {drawn_percent(edit rng)} at {step_count}\n") }
  text.add("raise {drawn_two_parts(edit rng)} at 2028\n")

  var proposed = expand(text)
  place = Place { ..drawn_place(edit rng, proposed), year: 0 }
  mistype(edit proposed, place, [-1, 1, 3, 27][rng.below(4)])

  best = search.infer(proposed, allows_two_parts: true).best
  expect best.rules.filter(rule => rule.kind == :step and not rule.grades.is_empty()) == []
}
