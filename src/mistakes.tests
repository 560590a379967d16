// Which wage is blamed for a typing mistake. Drafting, polishing and the choice of scale all have a
// say in that.
import random
import ./helpers { exceptions_in, expand, expect_rediscovered, listed_places, report_for }
import ./money
import ./proposal { Proposal }
import ./scale { Place }
import ./tables {
  contract, drawn_grades, drawn_mistake, drawn_percent, drawn_place, mistype, wage_at,
}

test "a mistake in a grade's first cell is that cell's exception" {
  expect_rediscovered(contract + "except B 1 2027 {each("22.71", "22.16", "2217.00")}\n")
}

// With three steps and two years, the wages around any cell say what it should be.
test "a mistyped wage is the one exception, even if no other grade has its step rule" {
  var rng = random.new(each(0..300))
  (grade_count, year_count) = (1 + rng.below(3), 2 + rng.below(4))
  var text = drawn_grades(edit rng, grade_count, 3 + rng.below(3), year_count)
  for kind in ["steps", "raises"] {
    text.add("build {kind} on {["rounded", "unrounded"][rng.below(2)]}\n")
  }

  for grade in 0..grade_count { text.add("step {drawn_percent(edit rng)} for G{grade}\n") }
  for year in 1..year_count {
    text.add("raise {drawn_percent(edit rng)} at {2027 + year}\n")
  }

  var proposed = expand(text)
  place = Place { ..drawn_place(edit rng, proposed), year: rng.below(2) }
  mistype(edit proposed, place, drawn_mistake(edit rng))
  expect listed_places(proposed) == [place]
}

fn far_off_places(proposed: Proposal) -> List<Place> {
  exceptions_in(proposed).filter(cell => cell.is_far_off(:cent)).map(cell => cell.slot.place)
}

test "stray cents in a grade don't move the blame for a mistake in its first step" {
  var rng = random.new(each(0..150))
  var text = drawn_grades(edit rng, 5, 4, 2) + "step 3%\nraise {drawn_percent(edit rng)} at 2028\n"
  for step in 1..4 {
    wage = wage_at(expand(text), Place { grade: 0, step, year: 0 })
    text.add("except G0 {step + 1} 2027 {money.dollars(wage + rng.below(3) - 1)} onward\n")
  }

  var proposed = expand(text)
  place = Place { grade: 0, step: 0, year: rng.below(2) }
  mistype(edit proposed, place, drawn_mistake(edit rng))
  expect far_off_places(proposed) == [place]
}

test "nor do they move it to the next step, where later years build on the mistake" {
  var rng = random.new(each(0..60))
  plain = drawn_grades(edit rng, 5, 5, 3) + "step 3%\nraise 2% at 2028\nraise 2.5% at 2029\n"
  var text = copy plain
  for step, cents in [0, 0, drawn_mistake(edit rng), rng.below(5) - 2, 0] {
    wage = wage_at(expand(plain), Place { grade: 0, step, year: 0 })
    text.add("except G0 {step + 1} 2027 {money.dollars(wage + cents)} onward\n")
  }

  places = far_off_places(expand(text))
  expect places.has(Place { grade: 0, step: 2, year: 0 })
  expect places.all(place => place.grade == 0 and place.step == 2)
}

test "a raise that rests on one wage doesn't pass its mistake on to the next step" {
  rows = "A,1,21.54,21.61,\nA,2,21.64,22.24,22.60\nA,3,22.27,22.89,23.26"
  expect report_for("grade,step,a,b,c\n{rows}").ends_with("""
    A          1     a        21.54    21.03       +0.51
    A          1     c         none    21.96

    """)
}

test "a stray cent in the step after a mistake doesn't let a scale that hides the mistake win" {
  csv = """
    grade,step,2027,2028
    A,1,41.12,42.15
    A,2,42.15,43.20
    A,3,43.19,44.27
    A,4,44.27,45.38
    A,5,45.38,46.51
    A,6,46.52,47.68
    A,7,47.68,48.87
    A,8,48.87,50.09
    B,1,39.82,40.82
    B,2,40.82,41.84
    B,3,41.84,42.89
    B,4,42.89,43.96
    B,5,43.95,45.05
    B,6,45.05,46.18
    B,7,46.18,47.33
    B,8,47.35,48.53
    C,1,27.89,28.59
    C,2,28.57,29.28
    C,3,19.28,19.76
    C,4,30.03,30.78
    C,5,30.78,31.55
    C,6,31.55,32.34
    C,7,32.34,33.15
    C,8,33.15,33.98

    """

  expect report_for(csv).contains("\nC          3     2027     19.28    29.28      -10.00\n")
}
