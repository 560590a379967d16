fn report_for(csv: Str) -> Text {
  proposed = proposal.parse(csv)
  finding = search.infer(proposed)
  of(proposed, finding, cells.trace_all(finding.best, proposed)).text()
}

const example: Str = embed "../examples/wages.csv"
const example_report: Str = embed "../examples/report.txt"

expect report_for(example) == example_report

test "a missing wage is highlighted" {
  report = report_for("grade,step,a,b\nA,1,10,11\nA,2,20,\nA,3,30,33\nA,4,40,44")
  expect report.ends_with("\nA          2     b         none    22.00\n")
}

test "a name can't split its exception's row, or hide it on a terminal" {
  report = report_for("grade,step,a,b\nA,1,10,11\nB,1,30,33\n\"C\n\u{1b}[8m\",1,20,25")
  expect report.ends_with("\nC\u{fffd}\u{fffd}[8m     1     b        25.00    22.00       +3.00\n")
}

test "a table that doesn't show where it was rounded says so" {
  report = report_for("grade,step,a,b\nA,1,10.10,11.11\nA,2,20.20,22.22")
  expect report.contains("  wages round down to the cent; wages round up to the cent\n")
  expect report.contains("  raises build on unrounded wages\n")
  expect report.ends_with("No cell breaks the pattern.\n")
}

// Returns the rows under BOTH FIT, with single spaces.
fn both_fit(rows: Str, years: Str = "a,b") -> List<Text> {
  report = report_for("grade,step,{years}\n{rows}")
  (_, some(section)) = report.cut_text("BOTH FIT") else return []
  section.cut_text("\n\n").0.lines()[1..].map(line => line.words().list().join(" "))
}

test "a raise that's both flat and a percentage is shown as both, whichever is saved" {
  expect both_fit("A,1,20.00,20.60\nB,1,20.10,20.70") == ["raise b 3% 0.60 flat all"]
  expect both_fit("A,1,21.00,21.50\nB,1,21.10,21.60") == ["raise b 0.50 flat 2.375% all"]
}

test "a raise that's only one of them is shown once" {
  expect both_fit(each("A,1,20,20.60\nB,1,30,30.90", "A,1,20,20.60\nB,1,30,30.60")) == []
}

test "an exception doesn't hide that both fit" {
  expect both_fit("A,1,20.00,20.60\nB,1,20.10,20.70\nC,1,30,45") == ["raise b 3% 0.60 flat all"]
}

test "both are shown for a raise to a blank base rate that the other steps build on" {
  rows = "A,1,21.54,21.61,\nA,2,21.64,22.24,22.60\nA,3,22.27,22.89,23.26"
  expect both_fit(rows, years: "a,b,c")
    == ["raise b 0.3% 0.07 flat all", "raise c 1.6% 0.35 flat all"]
}

test "both are shown if they fit as many cells, but different ones" {
  expect both_fit("A,1,10,10.30\nB,1,20,20.60\nC,1,30,30.60")
    == ["raise b 3% 0.60 flat, with other exceptions all"]
}

test "both are shown if one of them needs another method" {
  expect both_fit("A,1,21,21.50\nA,2,26,26.50\nA,3,31,31.50")
    == ["raise b 0.50 flat 2.4%, if raises go to base rates only all"]
}

type Starting = Int where 1500 <= it <= 1540
type Flat = Int where 0 <= it <= 100

// The model tries every rate in turn, and rounds half up.
test "a flat raise has a twin exactly when some percentage gives the same wages" (
  first: Starting,
  second: Starting,
  flat: Flat,
) {
  wages = [first, second]
  has_percent = any rate in 0..70_000 {
    wages.all(wage => (wage * rate + 500_000) / 1_000_000 == flat)
  }

  rows = wages.map(wage => "{money.dollars(wage)},{money.dollars(wage + flat)}")
  shown = both_fit("A,1,{rows[0]}\nB,1,{rows[1]}")
  expect shown.any(row => not row.contains(",")) == has_percent
  if has_percent {
    expect shown[0].contains("%") and shown[0].contains(" {money.dollars(flat)} flat")
  }
}

test "a rule for one grade doesn't read as a rule for two others, or for all" {
  name = each(`"Clerk, Senior"`, `"all"`)
  others = "grade,step,a,b\nClerk,1,10,11\nClerk,2,20,22\nSenior,1,35,38.50\n"
  expect report_for("{others}{name},1,10,12\n{name},2,27,32.40").contains("2 of 2  {name}\n")
}

test "no two lists of grades are worded alike" {
  names: List<Text> = ["A", "B", "A, B", "A,", "all", `"all"`, `"A`, `B"`, `"A, B"`, "A\\"]
  proposed = Proposal { years: [], grades: names.map(name => proposal.Grade { name, steps: [] }) }
  var lists: List<List<Size>> = [[]]
  for grade in 0..names.size { lists.append(lists.map(list => list + [grade])) }

  var meanings = Map<Text, List<Size>>()
  for grades in lists {
    rule = Rule { kind: :raise, increase: Increase { form: :flat, amount: 1 }, grades }
    expect meanings.get_or_insert(grade_names(proposed, rule), grades) == grades
  }
}

// Takes a line for each grade, with its name and its 2027 wages. Each rises by exactly 3% and 2.5%.
fn raised_table(first_year: Str) -> Text {
  var csv = "grade,step,2027,2028,2029\n"
  for line in first_year.lines() {
    words = line.words().list()
    for step in 1..words.size {
      first = money.parse_wage(words[step]) else panic("it's a wage")
      second = (first * 1030 + 500) / 1000
      wages = [first, second, (second * 1025 + 500) / 1000].map(wage => money.dollars(wage))
      csv.add("{words[0]},{step},{wages.join(",")}\n")
    }
  }

  csv
}

const drifted = """
  Custodian 17.58 18.18 18.81 19.50 20.18 20.87
  Clerk 22.24 23.02 23.81 24.65 25.51 26.41
  Driver 27.18 28.12 29.11 30.12 31.18 32.27
  Mechanic 31.97 33.10 34.27 35.45 36.69 38.00
  Engineer 36.45 37.72 39.04 40.40 41.82 43.28
  """

test "a correct table whose first year has drifted gets its raises, and no exception" {
  expect report_for(raised_table(drifted)) == """
    Saved 90 wages as 30 base rates, 2 rules and 0 exceptions.
    The first year's steps follow no rule to the cent, so its wages are taken as given.

    METHOD                           OR JUST AS WELL
    wages round to the nearest cent
    raises build on rounded wages

    RULE        INCREASE  CELLS THAT FIT  GRADES
    raise 2028        3%        30 of 30  all
    raise 2029      2.5%        30 of 30  all

    No cell breaks the pattern.

    """
}

test "a mistake in a later year isn't lost among drifted wages" {
  expect report_for(raised_table(drifted).replace("30.73", "30.37")) == """
    Saved 90 wages as 30 base rates, 2 rules and 1 exception.
    The first year's steps follow no rule to the cent, so its wages are taken as given.

    METHOD                           OR JUST AS WELL
    wages round to the nearest cent
    raises build on rounded wages

    RULE        INCREASE  CELLS THAT FIT  GRADES
    raise 2028        3%        30 of 30  all
    raise 2029      2.5%        29 of 30  all

    EXCEPTION  STEP  YEAR  PROPOSED  BY RULE  DIFFERENCE
    Driver     3     2029     30.37    30.73       -0.36

    """
}
