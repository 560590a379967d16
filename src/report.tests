fn report_for(csv: Str) -> Text {
  proposed = proposal.parse(csv)
  finding = search.infer(proposed)
  text(proposed, finding, cells.trace_all(finding.best, proposed))
}

const example: Str = embed "../examples/wages.csv"
const example_report: Str = embed "../examples/report.txt"

expect report_for(example) == example_report

test "a missing wage is highlighted" {
  report = report_for("grade,step,a,b\nA,1,10,11\nA,2,20,\nA,3,30,33\nA,4,40,44")
  expect report.ends_with("\nA          2     b         none    22.00\n")
}

test "a table that doesn't show where it was rounded says so" {
  report = report_for("grade,step,a,b\nA,1,10.10,11.11\nA,2,20.20,22.22")
  expect report.contains("  wages round down to the cent; wages round up to the cent\n")
  expect report.contains("  raises build on unrounded wages\n")
  expect report.ends_with("No cell breaks the pattern.\n")
}
