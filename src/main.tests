// These tests run the real main, and the real Python reader, on a simulated machine.
import glue
import server/scenarios { CommandResult, check_all_or_nothing, read_file, run_command }

const wages = "grade,step,2027,2028\nClerk,1,20.00,20.60\n"

fn with_table(text: Str, scene: fn()) {
  scenarios.run(main, autostart: false, files: [("in", text), ("out", "earlier")], scene)
}

fn expect_refusal(arguments: Str, exit_code: u8, message: Str) {
  table_before = read_file("in")
  expect run_command(arguments) == CommandResult { exit_code, stderr: "wagescale: {message}\n" }
  expect read_file("in") == table_before and read_file("out") == "earlier"
}

test "a table is saved as a scale file" with scenarios {
  with_table(wages, () => {
    ran = run_command("in out")
    expect ran.exit_code == 0 and ran.stderr == ""
    expect ran.stdout.starts_with("Saved 2 wages as 1 base rate, 1 rule and 0 exceptions.\n")
    expect read_file("out") is some(text) and text.starts_with("wage-scale 1\nyears 2027 2028\n")
  })
}

test "a bad table is refused" with scenarios {
  with_table(wages + "Clerk,2\n", () => {
    expect_refusal("in out", 1, "line 3: expected 4 cells, but found 2")
  })
}

test "a wage that can't be read to the cent is refused" with scenarios {
  cell = each("0,500", "20.605", "n/a")
  with_table(wages + "Clerk,2,21.00,\"{cell}\"\n", () => {
    expect_refusal(
      "in out",
      1,
      "line 3: \"{cell}\" isn't a wage to the cent, from 0 to 9999999999.99",
    )
  })
}

test "a missing table is refused, and the table is never overwritten" with scenarios {
  with_table(wages, () => {
    expect_refusal("other out", 2, `"other": no such file or folder`)
    expect_refusal("in ./in", 2, "OUT is the table itself")
  })
}

test "nothing is saved if the old reader is a cent off" with scenarios {
  OldReader.expand.answer_next(:ok(proposal.parse(wages.replace("20.60", "20.61"))))
  with_table(wages, () => {
    message = "the old reader expanded the file to other wages, so nothing was saved"
    expect_refusal("in out", 3, message)
  })
}

test "nothing is saved if the old reader refuses the file" with scenarios {
  OldReader.expand.answer_next(:failed(glue.LibraryError { message: "line 2" }))
  with_table(wages, () => {
    expect_refusal("in out", 3, "the old reader refused the file (line 2), so nothing was saved")
  })
}

test "nothing is saved if the old reader doesn't answer" with scenarios {
  OldReader.expand.answer_next(each(:timed_out, :canceled, :malformed))
  with_table(wages, () => {
    expect_refusal("in out", 3, "the old reader didn't answer, so nothing was saved")
  })
}

test "whatever fails, the scale file is the old one or the new one" with scenarios {
  with_table(wages, () => check_all_or_nothing("in out"))
}

const floored = """
  grade,step,2027,2028
  A,1,10.00,10.90
  B,1,15.00,15.90
  C,1,20.00,20.90
  D,1,40.00,41.20
  E,1,50.00,51.50
  F,1,60.00,61.80
  """

test "a two-part raise is only saved with the option" with scenarios {
  with_table(floored, () => {
    ran = run_command("--two-part in out")
    expect ran.stdout.starts_with("Saved 12 wages as 6 base rates, 1 rule and 0 exceptions.\n")
    expect read_file("out") is some(text)
      and text.starts_with("wage-scale 2\n")
      and text.ends_with("\nraise 3% min 0.90 at 2028\n")

    expect run_command("in out").exit_code == 0
    expect read_file("out") is some(single) and single.starts_with("wage-scale 1\n")
    expect run_command("--help").stdout.contains("--two-part  also look for")
  })
}
