import ./helpers { report_for }

test "rows are gathered by grade, in the table's order" {
  text =
    "\u{feff}Grade, Step ,2028,2027\r\nB,Start,\"$1,000\",\r\n,,,\r\nA,1,2,3\r\nB,1, 4.5 ,5\r\n"
  expect parse(text) == Proposal {
    years: ["2028", "2027"],
    grades: [
      Grade {
        name: "B",
        steps: [
          Step { name: "Start", wages: [100_000, none] },
          Step { name: "1", wages: [450, 500] },
        ],
      },
      Grade { name: "A", steps: [Step { name: "1", wages: [200, 300] }] },
    ],
  }
}

test "a step with no wages is left out" {
  expect parse("grade,step,2027\nA,1,\nB,1,5\n").grades.map(grade => grade.name) == ["B"]
}

fn refusal(text: Str) -> Text {
  _ = parse(text) catch e { return "{e.line}: {e.problem}" }
  "accepted"
}

expect refusal("") == "1: the table is empty"
expect refusal("grade,step,2027\n") == "1: the table has no wages"
expect refusal("A,1,20\n") == "1: expected the columns grade and step, and then one per year"
expect refusal("grade,step,2027,2027\n") == "1: each year needs a name of its own"
expect refusal("grade,step,2027,\n") == "1: each year needs a name of its own"
expect refusal("grade,step,2027\nA,1,1,200\n") == "2: expected 3 cells, but found 4"
expect refusal("grade,step,2027\n,1,20\n") == "2: each row needs a grade and a step"
expect refusal("grade,step,2027\nA,1,20\nA,1,21\n") == `3: step "1" of "A" is listed twice`
expect refusal("grade,step,2027\nA,1,\"20\n") == "2: a quote isn't closed"

expect refusal("grade,step,2027\nA,1,20.125\n")
  == `2: "20.125" isn't a wage to the cent, from 0 to 9999999999.99`

test "a second header isn't read as wages of 2,027.00 and so on" {
  again = each("grade,step,2027", "Grade,STEP,2028")
  expect refusal("grade,step,2027\nA,1,20\n{again}\nB,1,30\n") == "3: the header is repeated"
}

test "a refusal's line counts blank lines, spacers and the line breaks in a cell" {
  text = "\n,,\ngrade,step,2027\n\"A\nnights\",1,20\n\n,\nB,1,\"0,500\"\nC,1,x\n"
  expect refusal(text) == `8: "0,500" isn't a wage to the cent, from 0 to 9999999999.99`
}

test "a second header is refused when it comes from a joined file or heads a section" {
  again = each("\u{feff}grade,step,2027,2028", "Part-time,Step,2027,2028")
  text = "grade,step,2027,2028\nA,1,20,21\n{again}\nB,1,30,31\n"
  expect refusal(text) == "3: the header is repeated"
}

const labels: List<Text> = ["grade,step", "Pay grade,Step", "Class,Level", "Part-time,STEP"]

test "a row that repeats the years is never read as wages" (first: u16, more: u8, rows_above: u8) {
  years = List.filled_by(2 + more % 5, at => "{Int(first) + at}").join(",")
  wages = years.replace(",", ".00,")
  above = List.filled_by(rows_above % 5, step => "A,{step},{wages}\n").join("")
  text = "grade,step,{years}\n{above}{each(labels)},{years}\nB,1,{wages}\n"
  expect refusal(text) == "{above.count("\n") + 2}: the header is repeated"
}

test "a byte-order mark where two files were joined changes nothing" (last_year: u16) {
  header = "grade,step,{last_year}"
  above = "grade,step,2027\nA,1,20\n"
  below = each(header, "A,1,21", "A,2,21", "B,1,30", ",,", "") + "\n"
  (plain, marked) = (above + below, "{above}\u{feff}{below}")
  expect refusal(marked) == refusal(plain)
  if refusal(plain) == "accepted" { expect parse(marked) == parse(plain) }
}

expect refusal("grade,step,2027\nA,1,20\nPart-time,Step,2027\n") == "3: the header is repeated"

test "a wage can be the same as its year" {
  expect refusal("grade,step,2027\nA,1,2027\n") == "accepted"
  expect refusal("grade,step,2027,2028\nA,1,{each("2027,2100", "2027.00,2028.00")}\n") == "accepted"
}

test "a spreadsheet's export is read with its dollar signs, spacer rows and mixed grades" {
  csv = """
    Grade,Step,FY27,FY28,FY29
    Teacher, A ,"$48,213.00","$49,539.00","$51,339.00"
    Nurse, A ,"$61,877.00","$63,579.00","$65,379.00"
    Counselor, A ,"$73,459.00","$75,479.00","$77,279.00"
    ,,,,
    Teacher, B ,"$49,900.00","$51,272.00","$53,072.00"
    Nurse, B ,"$64,043.00","$65,804.00","$67,604.00"
    Counselor, B ,"$76,030.00","$78,121.00","$79,921.00"
    ,,,,
    Teacher, C ,"$51,647.00","$53,067.00","$54,867.00"
    Nurse, C ,"$66,285.00","$68,017.00","$69,908.00"
    Counselor, C ,"$78,691.00","$80,855.00","$82,655.00"
    ,,,,
    Teacher, D ,"$53,455.00","$54,925.00","$56,725.00"
    Nurse, D ,"$68,605.00","$70,492.00","$72,292.00"
    Counselor, D ,"$81,445.00","$83,685.00","$85,485.00"

    """

  expect report_for("\u{feff}" + csv.replace("\n", "\r\n")) == """
    Saved 36 wages as 3 base rates, 3 rules and 1 exception.

    METHOD                             OR JUST AS WELL
    wages round to the nearest dollar
    raises go to every step
    steps build on rounded wages
    raises build on rounded wages

    RULE            INCREASE  CELLS THAT FIT  GRADES
    each step           3.5%          9 of 9  all
    raise FY28         2.75%        11 of 12  all
    raise FY29  1800.00 flat        12 of 12  all

    EXCEPTION  STEP  YEAR  PROPOSED   BY RULE  DIFFERENCE
    Nurse      C     FY28  68017.00  68108.00      -91.00

    """
}
