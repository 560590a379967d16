// Writes the exceptions as CSV, for a spreadsheet.
import ./cells { Cell }
import ./money
import ./proposal { Proposal }
import ./report

// This leaves out the line's ending, which a spreadsheet may change.
pub const beginning = "grade,step,year,proposed,by rule,difference,note"
const header = beginning + "\n"

pub fn text(proposal: Proposal, exceptions: [Cell]) -> Text {
  claim result.starts_with(beginning)

  header + rows(proposal, exceptions).map(fields => line(fields)).join("")
}

fn rows(proposal: Proposal, exceptions: [Cell]) -> List<List<Text>> {
  claim result.size == exceptions.size
  claim every at, cell in exceptions {
    says_the_same(result[at], report.exception_row(proposal, cell))
  }

  exceptions.map(cell => row(proposal, cell))
}

// Whether a row of the list is the report's row, less any `none` and any plus sign.
pub spec fn says_the_same(listed: [Text], reported: [Text]) -> Bool {
  listed.size == 7
    and 6 <= reported.size <= 7
    and (every at in 0..3 { listed[at] == reported[at] })
    and (every at in 3..5 {
      if listed[at] == "" { reported[at] == "none" } else { listed[at] == reported[at] }
    })
    and (listed[5] == reported[5] or "+".bytes + listed[5].bytes == reported[5].bytes)
    and if reported.size == 7 { listed[6] == reported[6] } else { listed[6] == "" }
}

fn row(proposal: Proposal, cell: Cell) -> List<Text> {
  claim says_the_same(result, report.exception_row(proposal, cell))

  note: Text = if cell.exception == :onward { "later wages build on this" } else { "" }
  cell.slot.place.names(proposal)
    + [amount(cell.slot.proposed), amount(cell.ruled), amount(cell.difference()), note]
}

fn amount(cents: Int?) -> Text { money.dollars(cents else return "") }

fn line(fields: [Text]) -> Text {
  fields.map(field => quoted_if_needed(field)).join(",") + "\n"
}

// The csv library isn't used, since it also quotes a name that begins with a byte-order mark.
fn quoted_if_needed(field: Str) -> Text {
  if not field.bytes.any(byte => byte is ',' | '"' | '\n' | '\r') { return field }
  `"` + field.replace(`"`, `""`) + `"`
}
