import ./increases { Rounding }
import ./spans { Span }

const names: List<Text> = ["a", "b", "c", "d", "e"]

// Each row is a grade, and each digit is a cell that only that many cents would explain.
fn samples_of(rows: [Str], at: fn(Size) -> Size) -> List<Sample> {
  var samples = List<Sample>()
  for grade, row in rows {
    for column, digit in row.bytes {
      cents = Int(digit - '0')
      vote = Vote { ..Vote(0, (0, 0), cents, Rounding {}), percent: Span { low: 1, high: 0 } }
      samples.push(Sample { grade, at: names[at(column)], vote })
    }
  }

  samples
}

fn describe(rules: [Rule]) -> Text {
  rules.map(rule => "{amount_of(rule)} {rule.at else "*"} {rule.grades}").join("; ")
}

fn amount_of(rule: Rule) -> Int {
  :single(increase) = rule.formula else panic("no two-part raise was asked for")
  increase.amount
}

fn steps(rows: [Str]) -> Text { describe(step_rules(samples_of(rows, column => column))) }
fn raises(rows: [Str]) -> Text { describe(raise_rules("a", samples_of(rows, _ => 0))) }

test "one odd cell doesn't become a rule" {
  expect raises(["333", "373", "333"]) == "3 a []"
  expect raises(["3", "7", "3"]) == "3 a []"
  expect steps(["333", "373", "333"]) == "3 * []"
}

test "a grade can have its own raise" { expect raises(["333", "777", "333"]) == "3 a []; 7 a [1]" }

test "grades with one step each can share a raise" {
  expect raises(["3", "7", "3", "7", "3", "7", "3"]) == "3 a []; 7 a [1, 3, 5]"
}

test "steps can differ by step, by grade, or both" {
  expect steps(["3337", "3337"]) == "3 * []; 7 d []"
  expect steps(["111", "222", "333"]) == "1 * [0]; 2 * [1]; 3 * [2]"
  expect steps(["11119", "22229", "33339"]) == "1 * [0]; 2 * [1]; 3 * [2]; 9 e []"
}

test "wages with no pattern get no rules" {
  expect steps(["123", "456"]) == "" and raises(["123", "456"]) == "" and raises([]) == ""
}
