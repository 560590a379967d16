// Writes the exceptions as CSV, for a spreadsheet.
import ./cells { Cell }
import ./money
import ./proposal { Proposal }

const header = "grade,step,year,proposed,by rule,difference,note\n"

pub fn text(proposal: Proposal, exceptions: [Cell]) -> Text {
  header + exceptions.map(cell => line(row(proposal, cell))).join("")
}

fn row(proposal: Proposal, cell: Cell) -> List<Text> {
  note: Text = if cell.exception == :onward { "later wages build on this" } else { "" }
  cell.slot.place.names(proposal)
    + [amount(cell.slot.proposed), amount(cell.ruled), amount(cell.difference()), note]
}

fn amount(cents: Int?) -> Text { money.dollars(cents else return "") }

fn line(fields: [Text]) -> Text {
  fields.map(field => quoted_if_needed(field)).join(",") + "\n"
}

// The csv library isn't used, since it also quotes a name that begins with a byte-order mark.
fn quoted_if_needed(field: Str) -> Text {
  if not field.bytes.any(byte => byte is ',' | '"' | '\n' | '\r') { return field }
  `"` + field.replace(`"`, `""`) + `"`
}
