// These tests run the real main, and the real Python reader, on a simulated machine.
import glue
import server/scenarios { CommandResult, check_all_or_nothing, read_file, run_command }

const wages = "grade,step,2027,2028\nClerk,1,20.00,20.60\n"
const list_header = "grade,step,year,proposed,by rule,difference,note\n"
const earlier_scale = "wage-scale 1\nyears 2026\n"
const earlier_list = list_header + "Clerk,1,2026,19.00,19.10,-0.10,\n"

fn with_table(text: Str, scene: fn()) {
  scenarios.run(
    main,
    autostart: false,
    files: [("in", text), ("out", earlier_scale), ("list", earlier_list)],
    scene,
  )
}

fn expect_refusal(arguments: Str, exit_code: u8, message: Str) {
  table_before = read_file("in")
  expect run_command(arguments) == CommandResult { exit_code, stderr: "wagescale: {message}\n" }
  expect read_file("in") == table_before and read_file("out") == earlier_scale
  expect read_file("list") == earlier_list
}

test "a table is saved as a scale file" with scenarios {
  with_table(wages, () => {
    ran = run_command("in out")
    expect ran.exit_code == 0 and ran.stderr == ""
    expect ran.stdout.starts_with("Saved 2 wages as 1 base rate, 1 rule and 0 exceptions.\n")
    expect read_file("out") is some(text) and text.starts_with("wage-scale 1\nyears 2027 2028\n")
  })
}

test "a bad table is refused" with scenarios {
  with_table(wages + "Clerk,2\n", () => {
    expect_refusal("in out", 1, "line 3: expected 4 cells, but found 2")
  })
}

test "a step that's listed twice is refused by its line, and a blank line counts" with scenarios {
  with_table(wages + "\nClerk,2,21.00,21.63\nClerk,1,22.00,22.66\n", () => {
    expect_refusal("in out", 1, `line 5: step "1" of "Clerk" is listed twice`)
  })
}

test "a wage that can't be read to the cent is refused" with scenarios {
  cell = each("0,500", "20.605", "n/a")
  with_table(wages + "Clerk,2,21.00,\"{cell}\"\n", () => {
    expect_refusal(
      "in out",
      1,
      "line 3: \"{cell}\" isn't a wage to the cent, from 0 to 9999999999.99",
    )
  })
}

test "a missing table is refused, and the table is never overwritten" with scenarios {
  with_table(wages, () => {
    expect_refusal("other out", 2, `"other": no such file or folder`)
    expect_refusal("in ./in", 2, "OUT is the table itself")
  })
}

test "nothing is saved if the old reader is a cent off" with scenarios {
  OldReader.expand.answer_next(:ok(proposal.parse(wages.replace("20.60", "20.61"))))
  with_table(wages, () => {
    message = "the old reader expanded the file to other wages, so nothing was saved"
    expect_refusal("in out", 3, message)
  })
}

test "nothing is saved if the old reader refuses the file" with scenarios {
  OldReader.expand.answer_next(:failed(glue.LibraryError { message: "line 2" }))
  with_table(wages, () => {
    expect_refusal("in out", 3, "the old reader refused the file (line 2), so nothing was saved")
  })
}

test "nothing is saved if the old reader doesn't answer" with scenarios {
  OldReader.expand.answer_next(each(:timed_out, :canceled, :malformed))
  with_table(wages, () => {
    expect_refusal("in out", 3, "the old reader didn't answer, so nothing was saved")
  })
}

test "whatever fails, the scale file is the old one or the new one" with scenarios {
  with_table(wages, () => check_all_or_nothing("in out"))
}

const floored = """
  grade,step,2027,2028
  A,1,10.00,10.90
  B,1,15.00,15.90
  C,1,20.00,20.90
  D,1,40.00,41.20
  E,1,50.00,51.50
  F,1,60.00,61.80
  """

test "a two-part raise is only saved with the option" with scenarios {
  with_table(floored, () => {
    ran = run_command("--two-part in out")
    expect ran.stdout.starts_with("Saved 12 wages as 6 base rates, 1 rule and 0 exceptions.\n")
    expect read_file("out") is some(text)
      and text.starts_with("wage-scale 2\n")
      and text.ends_with("\nraise 3% min 0.90 at 2028\n")

    expect run_command("in out").exit_code == 0
    expect read_file("out") is some(single) and single.starts_with("wage-scale 1\n")
    expect run_command("--help").stdout.contains("--two-part         also look for")
  })
}

test "the help explains --exceptions" with scenarios {
  with_table(wages, () => {
    expect run_command("--help").stdout.contains("--exceptions FILE  also save the exceptions")
  })
}

test "a run that saves no scale file leaves the list as it was" with scenarios {
  with_table("grade,step,2027,2028\nClerk,1,20.00,twenty\n", () => {
    message = `line 2: "twenty" isn't a wage to the cent, from 0 to 9999999999.99`
    expect_refusal("--exceptions list in out", 1, message)
  })
}

test "so does one whose scale file can't be written, or isn't confirmed" with scenarios {
  with_table(wages, () => {
    expect_refusal("--exceptions list in missing/out", 2, `"missing/out": no such file or folder`)
    expect_refusal("--exceptions list in in", 2, "OUT is the table itself")

    OldReader.expand.answer_next(:timed_out)
    message = "the old reader didn't answer, so nothing was saved"
    expect_refusal("--exceptions list in out", 3, message)
  })
}

test "the list is never written over the table" with scenarios {
  with_table(wages, () => {
    expect_refusal("--exceptions ./in in out", 2, "--exceptions ./in is the table itself")
  })
}

test "the list is never written over the scale file, even if that's new" with scenarios {
  with_table(wages, () => {
    message = "./out isn't empty or a list of exceptions, so it won't be replaced"
    expect_refusal("--exceptions ./out in out", 2, message)

    stderr = "wagescale: --exceptions ./new is the scale file itself\n"
    expect run_command("--exceptions ./new in new") == CommandResult { exit_code: 2, stderr }
    expect read_file("new") is some(text) and text.starts_with("wage-scale 1\n")
  })
}

test "a list that can't be written is named, and no report is printed" with scenarios {
  with_table(wages, () => {
    stderr = "wagescale: \"missing/list.csv\": no such file or folder\n"
    expect run_command("--exceptions missing/list.csv in out")
      == CommandResult { exit_code: 2, stderr }
  })
}

test "an empty name for the list is refused" with scenarios {
  with_table(wages, () => {
    expect_refusal("--exceptions= in out", 2, "--exceptions: the path is empty (see --help)")
  })
}

test "whatever fails, the list is the old one, or the new one beside the new scale file"
    with scenarios {
  with_table(wages, () => {
    expect run_command("in plain").exit_code == 0
    ran = simulate(() => run_command("--exceptions list in out"))
    if ran.exit_code == 0 or read_file("list") != earlier_list {
      expect read_file("list") == list_header and read_file("out") == read_file("plain")
    }
  })
}

// Checks the list and the report, and that the option changes nothing else.
fn expect_list(csv: Str, rows: Str, printed: Str, options: Str = "") {
  with_table(csv, () => {
    expect run_command("{options}in plain") == CommandResult { stdout: printed }
    for list in ["list", "new"] {
      expect run_command("{options}--exceptions {list} in out") == CommandResult { stdout: printed }
      expect read_file(list) == list_header + rows and read_file("out") == read_file("plain")
    }
  })
}

test "the list has a row for each exception, in the report's order" with scenarios {
  csv = """
    grade,step,2027,2028,2029
    Custodian,1,18.49,18.95,19.47
    Custodian,2,19.04,19.52,20.06
    Custodian,3,19.61,20.10,20.65
    Custodian,4,20.20,20.71,21.28
    Clerk,1,26.47,27.13,27.88
    Clerk,2,27.26,27.94,28.71
    Clerk,3,28.08,28.51,29.57
    Clerk,4,28.92,29.64,30.46
    Mechanic,1,33.53,34.37,35.32
    Mechanic,2,34.54,35.40,36.37
    Mechanic,3,35.58,36.47,37.47
    Mechanic,4,36.65,38.57,39.63
    Engineer,1,40.55,41.56,42.70
    Engineer,2,41.77,42.81,43.99
    Engineer,3,43.02,44.10,45.31
    Engineer,4,44.31,45.42,46.67

    """

  rows = """
    Clerk,3,2028,28.51,28.78,-0.27,
    Mechanic,4,2028,38.57,37.57,1.00,later wages build on this

    """

  printed = """
    Saved 48 wages as 4 base rates, 3 rules and 2 exceptions.

    METHOD                           OR JUST AS WELL
    wages round to the nearest cent
    raises go to every step
    steps build on rounded wages
    raises build on rounded wages

    RULE        INCREASE  CELLS THAT FIT  GRADES
    each step         3%        12 of 12  all
    raise 2028      2.5%        14 of 16  all
    raise 2029     2.75%        16 of 16  all

    EXCEPTION  STEP  YEAR  PROPOSED  BY RULE  DIFFERENCE
    Clerk      3     2028     28.51    28.78       -0.27
    Mechanic   4     2028     38.57    37.57       +1.00  later wages build on this

    """

  expect_list(csv, rows, printed)
}

test "with no exception, the list has only its header" with scenarios {
  csv = """
    grade,step,2027,2028,2029
    Custodian,1,18.49,18.86,19.47
    Custodian,2,19.04,19.42,20.05
    Custodian,3,19.61,20.00,20.65
    Custodian,4,20.20,20.60,21.27
    Clerk,1,26.47,27.00,27.88
    Clerk,2,27.26,27.81,28.71
    Clerk,3,28.08,28.64,29.57
    Clerk,4,28.92,29.50,30.46
    Mechanic,1,33.53,34.20,35.31
    Mechanic,2,34.54,35.23,36.37
    Mechanic,3,35.58,36.29,37.47
    Mechanic,4,36.65,37.38,38.59
    Engineer,1,40.55,41.36,42.70
    Engineer,2,41.77,42.61,43.99
    Engineer,3,43.02,43.88,45.31
    Engineer,4,44.31,45.20,46.67

    """

  printed = """
    Saved 48 wages as 4 base rates, 3 rules and 0 exceptions.

    METHOD                           OR JUST AS WELL
    wages round to the nearest cent
    raises go to every step
    steps build on rounded wages
    raises build on rounded wages

    RULE        INCREASE  CELLS THAT FIT  GRADES
    each step         3%        12 of 12  all
    raise 2028        2%        16 of 16  all
    raise 2029     3.25%        16 of 16  all

    No cell breaks the pattern.

    """

  expect_list(csv, "", printed)
}

test "the list quotes a name, and leaves a missing wage empty" with scenarios {
  csv = """
    grade,step,2027,2028,2029
    Custodian,1,18.49,19.39,19.87
    Custodian,2,19.04,19.94,20.44
    Custodian,3,19.61,20.51,21.02
    Custodian,4,20.20,21.10,21.63
    "Clerk, ""Senior""",1,26.47,27.37,28.05
    "Clerk, ""Senior""",2,27.26,28.16,28.95
    "Clerk, ""Senior""",3,28.08,28.98,29.70
    "Clerk, ""Senior""",4,28.92,29.82,30.57
    Mechanic,1,33.53,34.54,35.40
    Mechanic,2,34.54,35.58,36.47
    Mechanic,3,35.58,36.65,37.57
    Mechanic,4,36.65,37.75,38.69
    Engineer,1,40.55,41.77,42.81
    Engineer,2,41.77,,44.10
    Engineer,3,43.02,44.31,45.42
    Engineer,4,44.31,45.64,46.78

    """

  rows = """
    "Clerk, ""Senior""",2,2029,28.95,28.86,0.09,
    Engineer,2,2028,,43.02,,

    """

  printed = """
    Saved 47 wages as 4 base rates, 3 rules and 2 exceptions.

    METHOD                           OR JUST AS WELL
    wages round to the nearest cent
    raises go to every step
    steps build on rounded wages
    raises build on rounded wages

    RULE           INCREASE  CELLS THAT FIT  GRADES
    each step            3%        12 of 12  all
    raise 2028  3% min 0.90        15 of 15  all
    raise 2029         2.5%        15 of 16  all

    EXCEPTION        STEP  YEAR  PROPOSED  BY RULE  DIFFERENCE
    Clerk, "Senior"  2     2029     28.95    28.86       +0.09
    Engineer         2     2028      none    43.02

    """

  expect_list(csv, rows, printed, "--two-part ")
}

test "a list with a negative difference is refused as a table" with scenarios {
  with_table(list_header + "Clerk,3,2028,28.51,28.78,-0.27,\n", () => {
    expect_refusal("in out", 1, `line 2: "-0.27" isn't a wage to the cent, from 0 to 9999999999.99`)
  })
}

test "so is one with only its header" with scenarios {
  with_table(list_header, () => expect_refusal("in out", 1, "line 1: the table has no wages"))
}

const first_table = """
  grade,step,2027,2028,2029
  Aide,1,15.00,16.00,17.00
  Aide,2,16.00,17.00,17.00
  Aide,3,17.00,18.00,19.00
  Cook,1,21.00,22.00,23.00
  Cook,2,22.00,23.00,24.00
  Cook,3,23.00,24.00,25.00

  """

const second_table = """
  grade,step,2027,2028,2029,2030,2031
  Clerk,1,23.45,24.15,24.93,25.68,26.39
  Clerk,2,24.39,25.12,25.94,26.72,27.45
  Clerk,3,24.37,26.13,26.98,27.79,28.55
  Clerk,4,26.38,27.17,28.05,28.89,29.68

  """

test "a second table isn't replaced by the scale file or the list" with scenarios {
  arguments = each("first.csv second.csv", "--exceptions second.csv first.csv first.scale")
  files = [("first.csv", first_table), ("second.csv", second_table)]
  scenarios.run(main, autostart: false, files: files.map(x => (x.0, x.1.bytes)), () => {
    ran = run_command(arguments)
    expect read_file("second.csv") == second_table and read_file("first.scale") is none
    expect ran.exit_code == 2 and ran.stdout == "" and ran.stderr.contains("second.csv")
  })
}

// What a file may hold, and whether a scale file or a list may then replace it.
table Earlier      | text: Str                          | kind: Str {
  empty            | ""                                 | "either"
  scale            | "wage-scale 2\nyears 2026\n"       | "scale"
  first_word       | "wage-scale"                       | "scale"
  part_of_word     | "wage-scal"                        | "other"
  after_blank_line | "\nwage-scale 1\n"                 | "other"
  list             | "grade,step,year,proposed,by rule,difference,note\nA" | "list"
  resaved_list     | "grade,step,year,proposed,by rule,difference,note\r\n" | "list"
  part_of_header   | "grade,step,year,proposed,by rule,difference\n" | "other"
  wage_table       | "grade,step,2027\nClerk,1,20.00\n" | "other"
  blank_line       | "\n"                               | "other"
}

test "a run saves both files if each is empty or of its kind, and otherwise neither"
    with scenarios {
  (out, list) = (each(Earlier.all), each(Earlier.all))
  files = [("in", wages), ("old.scale", out.text), ("old.csv", list.text)]
  scenarios.run(main, autostart: false, files: files.map(y => (y.0, y.1.bytes)), () => {
    ran = run_command("--exceptions old.csv in old.scale")
    if out.kind is "either" | "scale" and list.kind is "either" | "list" {
      expect ran.exit_code == 0 and read_file("old.csv") == list_header
      expect read_file("old.scale") is some(text) and text.starts_with("wage-scale 1\nyears 2027")
    } else {
      expect read_file("old.scale") == out.text and read_file("old.csv") == list.text
      expect ran.exit_code == 2 and ran.stdout == ""
      expect ran.stderr.contains(
        if out.kind is "either" | "scale" { "old.csv" } else { "old.scale" }
      )
    }
  })
}

test "a missed raise is listed where hourly wages are whole dollars" with scenarios {
  printed = """
    Saved 18 wages as 2 base rates, 3 rules and 1 exception.

    METHOD                           OR JUST AS WELL
    wages round to the nearest cent  wages round down to the cent; wages round up to the cent
    raises go to every step          raises go to base rates only
    steps build on rounded wages     steps build on unrounded wages
    raises build on rounded wages    raises build on unrounded wages

    RULE         INCREASE  CELLS THAT FIT  GRADES
    each step   1.00 flat          4 of 4  all
    raise 2028  1.00 flat          6 of 6  all
    raise 2029  1.00 flat          5 of 6  all

    EXCEPTION  STEP  YEAR  PROPOSED  BY RULE  DIFFERENCE
    Aide       2     2029     17.00    18.00       -1.00

    """

  expect_list(first_table, "Aide,2,2029,17.00,18.00,-1.00,\n", printed)
}

test "a mistyped step is listed, and not the correct wage after it" with scenarios {
  printed = """
    Saved 20 wages as 1 base rate, 5 rules and 1 exception.

    METHOD                           OR JUST AS WELL
    wages round to the nearest cent
    raises go to every step
    steps build on rounded wages
    raises build on rounded wages

    RULE        INCREASE  CELLS THAT FIT  GRADES
    each step         4%          2 of 3  all
    raise 2028        3%          4 of 4  all
    raise 2029     3.25%          4 of 4  all
    raise 2030        3%          4 of 4  all
    raise 2031     2.75%          4 of 4  all

    EXCEPTION  STEP  YEAR  PROPOSED  BY RULE  DIFFERENCE
    Clerk      3     2027     24.37    25.37       -1.00

    """

  expect_list(second_table, "Clerk,3,2027,24.37,25.37,-1.00,\n", printed)
}

test "a mistyped raise is listed, and not two correct wages before it" with scenarios {
  csv = """
    grade,step,2027,2028
    Custodian,1,20.50,20.91
    Custodian,2,21.12,21.54
    Custodian,3,21.75,22.19
    Custodian,4,22.40,22.85
    Clerk,1,27.28,27.83
    Clerk,2,28.10,28.66
    Clerk,3,28.94,29.52
    Clerk,4,29.81,30.41
    Mechanic,1,33.42,33.82
    Mechanic,2,34.42,35.11
    Mechanic,3,35.45,36.16
    Mechanic,4,36.52,37.25
    Engineer,1,44.58,45.47
    Engineer,2,45.92,46.84
    Engineer,3,47.29,48.24
    Engineer,4,48.71,49.68
    Nurse,1,46.89,47.83
    Nurse,2,48.30,49.27
    Nurse,3,49.75,50.75
    Nurse,4,51.24,52.26

    """

  printed = """
    Saved 40 wages as 5 base rates, 2 rules and 1 exception.
    1 base rate has a fraction of a cent that the table doesn't print.

    METHOD                           OR JUST AS WELL
    wages round to the nearest cent
    raises go to every step
    steps build on unrounded wages
    raises build on rounded wages

    RULE        INCREASE  CELLS THAT FIT  GRADES
    each step         3%        15 of 15  all
    raise 2028        2%        19 of 20  all

    EXCEPTION  STEP  YEAR  PROPOSED  BY RULE  DIFFERENCE
    Mechanic   1     2028     33.82    34.09       -0.27

    """

  expect_list(csv, "Mechanic,1,2028,33.82,34.09,-0.27,\n", printed)
}
