import ./increases { Increase }
import ./scale { Base, Method, Rule }

// Lists the exceptions for one grade that starts at 10.00, with steps of 1.00 and raises of 10%.
fn exceptions_for(rows: Str, method: Method = Method {}) -> List<Text> {
  rules: List<Rule> = [
    Rule { kind: :step, formula: :single(Increase { form: :flat, amount: 100 }) },
    Rule { kind: :raise, formula: :single(Increase { form: :percent, amount: 100_000 }) },
  ]
  rates = Scale { method, bases: [Base { year: 0, rates: [unrounded(1000), none] }], rules }
  exceptions_to(rates, proposal.parse("grade,step,a,b,c\n{rows}")).map(cell => {
    place = cell.slot.place
    kind = cell.exception else panic("it's listed")
    "{place.step},{place.year} {kind.name}, not {cell.ruled else panic("every cell has a rule")}"
  })
}

expect exceptions_for("G,1,10,11,12.10\nG,2,11,12.10,13.31") == []
expect exceptions_for("G,1,10,11,12.10\nG,2,11,12,13.10", Method { raised: :base_rates }) == []

test "a wage that's a cent off is an exception" {
  expect exceptions_for("G,1,10,11.01,12.10\nG,2,11,12.10,13.31") == ["0,1 once, not 1100"]
}

test "an adjustment that later years build on is one exception" {
  expect exceptions_for("G,1,10,11,12.10\nG,2,11,20,22") == ["1,1 onward, not 1210"]
}

test "a blank cell is an exception" {
  expect exceptions_for("G,1,10,11,12.10\nG,2,,12.10,13.31") == ["1,0 once, not 1100"]
}

test "a step's last year has no year after it" {
  proposed = proposal.parse("grade,step,a,b\nG,1,10,11\nG,2,20,21")
  bare = Scale { method: Method {}, bases: [Base { year: 0, rates: [none, none] }], rules: [] }
  grade = trace_all(bare, proposed)[0]
  expect [0, 1, 2, 3].map(at => year_after(grade, at)?.slot.proposed) == [1100, none, 2100, none]
}
