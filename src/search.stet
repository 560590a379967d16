// Finds the scale to save for a table: first with single raises, and then with two-part raises, if
// those are allowed.
import ./cells
import ./first_year
import ./leads
import ./proposal { Proposal }
import ./shortest { Finding, Singles }

pub fn infer(proposal: Proposal, allows_two_parts: Bool = false) -> Finding {
  // Unless there's a two-part raise, the answer is just what the search without them found.
  claim any first_year.stepped_or_given(_, allows, _) returned plain {
    not allows and (result == plain or (allows_two_parts and result.best.has_two_part_raise()))
  }

  // Either way, it has been through the rules on taking the first year as given.
  claim any first_year.stepped_or_given(searched, _, _) returned found {
    searched == proposal and result == found
  }

  claim leads.has_only_strong_raises(result.best, cells.trace_all(result.best, proposal))

  var singles = Singles(proposal)
  var finding = first_year.stepped_or_given(proposal, allows_two_parts: false, edit singles)
  if finding.best.has_two_part_raise() { panic("only single raises were searched for") }
  if allows_two_parts {
    other = first_year.stepped_or_given(proposal, allows_two_parts: true, edit singles)

    // Lending a step rule changes the wages that a raise starts from, which may leave it weak.
    if other.best.has_two_part_raise() and leads.weak_raises(other.best, proposal).is_empty() {
      finding = other
    }
  }

  finding
}
