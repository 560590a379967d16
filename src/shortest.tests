import random
import ./helpers { expand, expect_rediscovered, file_for, listed_places }
import ./scale { Place }
import ./tables { contract, drawn_place, drifted_contract, mistype, whole_dollar_table }

fn tries_dollars(wages: Str) -> Bool {
  proposed = proposal.parse("grade,step,a,b,c,d\nA,1,{wages}")
  methods(proposed, each(FirstYear.all)).any(method => method.rounding.unit == :dollar)
}

test "rounding to the dollar is tried just if most wages are whole dollars of 100.00 or more" {
  expect tries_dollars("100,100,100,99.50") and tries_dollars("100,,,")
  expect not tries_dollars("99,99,100,100") and not tries_dollars("100.01,100.01,100,100")
}

const salaries = contract
  .replace("18.43", "38412.00")
  .replace("22.17", "46133.00")
  .replace("27.91", "58007.00")
  .replace("35.06", "72951.00")
  .replace("0.01", "1.00")
  .replace("0.85", "1750.00")

test "salaries can be rounded to the dollar" { expect_rediscovered(salaries) }

test "a first salary with cents is the exception, even if the next step could be built on it" {
  proposed = expand(salaries + "except B 1 2027 46133.{each("27", "54", "81")}\n")
  expect listed_places(proposed) == [Place { grade: 1, step: 0, year: 0 }]
}

test "any hourly wage that's a dollar off is the one exception, though all are whole dollars" {
  var rng = random.new(each(0..200))
  var proposed = whole_dollar_table(edit rng, lowest: each(15, 70))
  place = drawn_place(edit rng, proposed)
  mistype(edit proposed, place, if rng.below(2) == 0 { 100 } else { -100 })
  expect listed_places(proposed) == [place]
}

test "a method doesn't win by giving up a raise that another one finds" {
  text = file_for(proposal.parse("grade,step,a,b,c,d,e\nA,1,37.57,38.99,40.55,41.46,42.86"))
  expect text.contains("raise 2.25% at d\n") and not text.contains("except")
}

test "the attempts that were made for one reason give the same finding for the other" {
  proposed = expand(drifted_contract(0, 1))
  var used = Singles(proposed), fresh = Singles(proposed)
  _ = as_given(proposed, :drifted, allows_two_parts: false, edit used)
  expect as_given(proposed, :typed_in, allows_two_parts: true, edit used)
    == as_given(proposed, :typed_in, allows_two_parts: true, edit fresh)
}
