import ./increases { TwoPart, unrounded }
import ./scale { Base, Method, Rule }

const floor = Rule {
  kind: :raise,
  formula: :two_part(TwoPart { joint: :at_least, hundredths: 300, cents: 90 }),
}

// Judges `3% min 0.90` for grades of one step, each written as its two wages.
fn is_weak(wages: Str, other_rules: List<Rule> = []) -> Bool {
  var csv = "grade,step,a,b\n"
  for grade, row in wages.words().list() { csv.add("G{grade},1,{row}\n") }
  proposed = proposal.parse(csv)
  bases = proposed.grades.map(grade => {
    Base { year: 0, rates: [grade.steps[0].wages[0].map(wage => unrounded(wage))] }
  })

  weak_raises(Scale { method: Method {}, bases, rules: [floor] + other_rules }, proposed) != []
}

const at_floor = "10,10.90 15,15.90 20,20.90"
const by_percent = "40,41.20 50,51.50 60,61.80"

test "each part has to show in three wages" {
  expect not is_weak("{at_floor} {by_percent}")
  expect is_weak("{at_floor} {by_percent}".replace(each("10.90", "41.20"), "99.99"))
}

test "a wage that both parts give shows neither" {
  expect is_weak("10,10.90 15,15.90 30,30.90 {by_percent}")
}

test "the single increase may be one that fits the raise's exceptions, to four decimal places" {
  departed = "1000,1041.23 2000,2082.47 3000,3123.70"
  expect not is_weak("{at_floor} {by_percent} {departed}")
  expect is_weak("{at_floor} {by_percent} {departed} 4000,4164.94")
}

test "a grade that has a raise of its own doesn't count" {
  own = Rule { kind: :raise, formula: :single(Increase { form: :flat, amount: 90 }), grades: [0] }
  expect is_weak("{at_floor} {by_percent}", [own])
}

type Near = Int where -6 <= it <= 6

test "the overlap is what trying every amount gives" (ends: List<(Near, Near)>, limit: Near) {
  spans = ends.map(((low, high)) => Span { low, high })
  expect overlaps_at_most(spans, limit)
    == every amount in -6..=6 { spans.count(span => span.has(amount)) <= limit }
}
