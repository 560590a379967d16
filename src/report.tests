// The report's method, rules and exceptions, then its alternatives, and then their notes.
import ./helpers { report_for }
import ./increases { Cents, Joint, TwoPart, unrounded }
import ./proposal { Grade }
import ./scale { Base, Basis }

const example: Str = embed "../examples/wages.csv"
const example_report: Str = embed "../examples/report.txt"

expect report_for(example) == example_report

test "a table that doesn't show where it was rounded says so" {
  report = report_for("grade,step,a,b\nA,1,10.10,11.11\nA,2,20.20,22.22")
  expect report.contains("  wages round down to the cent; wages round up to the cent\n")
  expect report.contains("  raises build on unrounded wages\n")
  expect report.ends_with("No cell breaks the pattern.\n")
}

test "a rule for one grade doesn't read as a rule for two others, or for all" {
  name = each(`"Clerk, Senior"`, `"all"`)
  others = "grade,step,a,b\nClerk,1,10,11\nClerk,2,20,22\nSenior,1,35,38.50\n"
  expect report_for("{others}{name},1,10,12\n{name},2,27,32.40").contains("2 of 2  {name}\n")
}

test "no two lists of grades are worded alike" {
  names: List<Text> = ["A", "B", "A, B", "A,", "all", `"all"`, `"A`, `B"`, `"A, B"`, "A\\"]
  proposed = Proposal { years: [], grades: names.map(name => Grade { name, steps: [] }) }
  var lists: List<List<Size>> = [[]]
  for grade in 0..names.size { lists.append(lists.map(list => list + [grade])) }

  var meanings = Map<Text, List<Size>>()
  for grades in lists {
    rule = Rule { kind: :raise, formula: :single(Increase { form: :flat, amount: 1 }), grades }
    expect meanings.get_or_insert(grade_names(proposed, rule), grades) == grades
  }
}

test "a missing wage is highlighted" {
  report = report_for("grade,step,a,b\nA,1,10,11\nA,2,20,\nA,3,30,33\nA,4,40,44")
  expect report.ends_with("\nA          2     b         none    22.00\n")
}

test "a name can't split its exception's row, or hide it on a terminal" {
  report = report_for("grade,step,a,b\nA,1,10,11\nB,1,30,33\n\"C\n\u{1b}[8m\",1,20,25")
  expect report.ends_with("\nC\u{fffd}\u{fffd}[8m     1     b        25.00    22.00       +3.00\n")
}

// Returns the rows under BOTH FIT, with single spaces.
fn both_fit(rows: Str, years: Str = "a,b") -> List<Text> {
  report = report_for("grade,step,{years}\n{rows}")
  (_, some(section)) = report.cut_text("BOTH FIT") else return []
  section.cut_text("\n\n").0.lines()[1..].map(line => line.words().list().join(" "))
}

test "a raise that's both flat and a percentage is shown as both, whichever is saved" {
  expect both_fit("A,1,20.00,20.60\nB,1,20.10,20.70") == ["raise b 3% 0.60 flat all"]
  expect both_fit("A,1,21.00,21.50\nB,1,21.10,21.60") == ["raise b 0.50 flat 2.375% all"]
}

test "a raise that's only one of them is shown once" {
  expect both_fit(each("A,1,20,20.60\nB,1,30,30.90", "A,1,20,20.60\nB,1,30,30.60")) == []
}

test "an exception doesn't hide that both fit" {
  expect both_fit("A,1,20.00,20.60\nB,1,20.10,20.70\nC,1,30,45") == ["raise b 3% 0.60 flat all"]
}

test "both are shown for a raise to a blank base rate that the other steps build on" {
  rows = "A,1,21.54,21.61,\nA,2,22.17,22.24,22.60\nA,3,22.22,22.89,23.26\nA,4,22.87,23.56,23.94"
  expect both_fit(rows, years: "a,b,c")
    == ["raise b 0.3% 0.07 flat all", "raise c 1.6% 0.35 flat all"]
}

test "both are shown if they fit as many cells, but different ones" {
  expect both_fit("A,1,10,10.30\nB,1,20,20.60\nC,1,30,30.60")
    == ["raise b 3% 0.60 flat, with other exceptions all"]
}

test "an alternative with other exceptions is shown beside the saved rule's exceptions" {
  csv = """
    grade,step,2027,2028
    Aide,1,15.00,15.45
    Clerk,1,20.00,20.60
    Mechanic,1,30.00,30.60

    """

  expect report_for(csv) == """
    Saved 6 wages as 3 base rates, 1 rule and 1 exception.

    METHOD                           OR JUST AS WELL
    wages round to the nearest cent  wages round down to the cent; wages round up to the cent
    raises go to every step          raises go to base rates only
    steps build on rounded wages     steps build on unrounded wages
    raises build on rounded wages    raises build on unrounded wages

    RULE        INCREASE  CELLS THAT FIT  GRADES
    raise 2028        3%          2 of 3  all

    BOTH FIT    SAVED AS  COULD ALSO BE                     GRADES
    raise 2028  3%        0.60 flat, with other exceptions  all

    EXCEPTION  STEP  YEAR  PROPOSED  BY RULE  DIFFERENCE
    Mechanic   1     2028     30.60    30.90       -0.30

    """
}

test "both are shown if one of them needs another method" {
  expect both_fit("A,1,21,21.50\nA,2,26,26.50\nA,3,31,31.50")
    == ["raise b 0.50 flat 2.4%, if raises go to base rates only all"]
}

type Starting = Int where 1500 <= it <= 1540
type Flat = Int where 0 <= it <= 100

// The model tries every rate in turn, and rounds half up.
test "a flat raise has a twin exactly when some percentage gives the same wages" (
  first: Starting,
  second: Starting,
  flat: Flat,
) {
  wages = [first, second]
  has_percent = any rate in 0..70_000 {
    wages.all(wage => (wage * rate + 500_000) / 1_000_000 == flat)
  }

  rows = wages.map(wage => "{money.dollars(wage)},{money.dollars(wage + flat)}")
  shown = both_fit("A,1,{rows[0]}\nB,1,{rows[1]}")
  expect shown.any(row => not row.contains(",")) == has_percent
  if has_percent {
    expect shown[0].contains("%") and shown[0].contains(" {money.dollars(flat)} flat")
  }
}

// Reports on a scale for grades of one step each, whose raises are given and not found.
fn both_fit_for(rows: Str, raises: [Formula], basis: Basis = :rounded) -> List<Text> {
  years = ["a", "b", "c"].first_items(raises.size + 1)
  proposed = proposal.parse("grade,step,{years.join(",")}\n{rows}")
  best = Scale {
    method: Method { raise_basis: basis },
    bases: proposed.grades.map(grade => {
      Base { year: 0, rates: [grade.steps[0].wages[0].map(wage => unrounded(wage))] }
    }),
    rules: List.filled_by(raises.size, at => Rule {
      kind: :raise,
      formula: raises[at],
      at: years[at + 1],
    }),
  }

  report = of(proposed, Finding { best, rivals: [] }, cells.trace_all(best, proposed))
  expect report.exceptions == []
  report.twins.map(row => row.join("|"))
}

fn two_percent(joint: Joint, cents: Cents) -> Formula {
  :two_part(TwoPart { joint, hundredths: 200, cents })
}

test "a `then` raise is shown in the other order, if that fits" {
  rows = "A,1,20.00,20.91\nB,1,30.24,31.35"
  expect both_fit_for(rows, [two_percent(:flat_first, 50)])
    == ["raise b|0.50 then 2%|2% then 0.51|all"]
  expect both_fit_for(rows, [two_percent(:percent_first, 51)])
    == ["raise b|2% then 0.51|0.50 then 2%|all"]
  expect both_fit_for("A,1,20.00,21.15\nB,1,30.24,31.59\nC,1,30.25,31.61", [
    two_percent(:percent_first, 75),
  ]) == []
}

test "a floor or a cap has no alternative" {
  expect both_fit_for("A,1,20.00,20.50\nB,1,30.00,30.60", [two_percent(:at_least, 50)]) == []
  expect both_fit_for("A,1,20.00,20.40\nB,1,30.00,30.50", [two_percent(:at_most, 50)]) == []
}

test "an alternative that would change another step's wage says so" {
  expect report_for("grade,step,2027,2028\nClerk,1,31.97,32.84\nClerk,2,33.56,34.49\n") == """
    Saved 4 wages as 1 base rate, 2 rules and 0 exceptions.

    METHOD                          OR JUST AS WELL
    wages round down to the cent
    raises go to base rates only
    steps build on unrounded wages
    raises build on rounded wages   raises build on unrounded wages

    RULE        INCREASE  CELLS THAT FIT  GRADES
    each step         5%          2 of 2  all
    raise 2028     2.75%          1 of 1  all

    BOTH FIT    SAVED AS  COULD ALSO BE  GRADES
    raise 2028  2.75%     0.87 flat      all     would change a later wage

    No cell breaks the pattern.

    """
}

test "only the alternatives that would change a later year's wage say so" {
  expect report_for("grade,step,2027,2028,2029,2030\nEngineer,1,47.79,49.10,50.09,51.09\n") == """
    Saved 4 wages as 1 base rate, 3 rules and 0 exceptions.

    METHOD                           OR JUST AS WELL
    wages round to the nearest cent  wages round up to the cent; wages round down to the cent
    raises go to every step          raises go to base rates only
    steps build on rounded wages     steps build on unrounded wages
    raises build on unrounded wages  raises build on rounded wages

    RULE        INCREASE  CELLS THAT FIT  GRADES
    raise 2028     2.75%          1 of 1  all
    raise 2029        2%          1 of 1  all
    raise 2030        2%          1 of 1  all

    BOTH FIT    SAVED AS  COULD ALSO BE  GRADES
    raise 2028  2.75%     1.31 flat      all     would change a later wage
    raise 2029  2%        0.99 flat      all     would change a later wage
    raise 2030  2%        1.00 flat      all

    No cell breaks the pattern.

    """
}

test "the other order has the note if it would change a later wage" {
  doubled = Formula.single(Increase { form: :percent, amount: 1_000_000 })
  shown =
    both_fit_for("A,1,20.00,20.81,41.62", [two_percent(:percent_first, 41), doubled], :unrounded)
  expect shown[0] == "raise b|2% then 0.41|0.40 then 2%|all"
  later =
    both_fit_for("A,1,20.00,20.71,41.42", [two_percent(:percent_first, 31), doubled], :unrounded)
  expect later[0] == "raise b|2% then 0.31|0.30 then 2%|all|would change a later wage"
}
