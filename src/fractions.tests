import random
import ./helpers { expand, file_for, rules_found }
import ./tables { contract, drawn_percent }

test "a base rate's hidden fraction of a cent isn't mistaken for exceptions" {
  carried = contract.replace("on rounded", "on unrounded").replace("22.17", "22.1738")
  text = file_for(expand(carried + "except B 3 2029 30.00\n"))
  expect text.contains("grade A base 2027 18.43\ngrade B base 2027 22.173")
  expect text.ends_with("raise 2.2% at 2031\nexcept B 3 2029 30.00\n") and text.count("except") == 1
}

test "stray cents in many grades aren't mistaken for groups with raises of their own" {
  raises: List<Text> = ["raise 3% at 2028", "raise 2.5% at 2029", "raise 2.75% at 2030"]
  expect rules_found(1, 100, 1, raises) == raises
}

test "a large spreadsheet's own rules are found, and no others" {
  (seed, step_count) = (each(0..8), each(1, 2, 3))
  var rng = random.new(seed), rules = List<Text>()
  if step_count > 1 { rules.push("step {drawn_percent(edit rng)}") }
  for year in 2028..2031 + rng.below(3) { rules.push("raise {drawn_percent(edit rng)} at {year}") }

  expect rules_found(seed, 200, step_count, rules) == rules
}
