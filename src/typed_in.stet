// A spreadsheet often has its first year typed in as printed, and carries the later years
// unrounded. No scale with step rules does both, so the nearest one leaves stray cents in the later
// years.
import ./cells { Cell }
import ./draft
import ./proposal { Proposal }
import ./scale { Method, Scale }

// One stray cent may be a typing mistake.
const min_gain = 2

// Whether the scale that takes the first year as given shows that it was typed in.
pub fn explains_stray_cents(given: Scale, stepped: Scale, proposal: Proposal) -> Bool {
  gain = later_exceptions(stepped, proposal).size - later_exceptions(given, proposal).size
  given.method.raise_basis == :unrounded and gain >= min_gain
}

// Over this many rows, a raise that gives all but one wage in twenty is beyond doubt.
const many_rows = 500
const wages_per_miss = 20

// A shortcut for speed, since searching with the first year given can take as long again. If the
// raises are beyond doubt, it's enough to try those.
pub fn is_worth_searching(stepped: Scale, proposal: Proposal) -> Bool {
  misses = later_exceptions(stepped, proposal)
  if misses.size < min_gain { return false }

  rows = proposal.grades.flat_map(grade => grade.steps)
  is_in_doubt = misses.group_by(cell => cell.slot.place.year).any((year, missed) => {
    missed.size * wages_per_miss > rows.count(row => row.wages[year] is not none)
  })

  if is_in_doubt or rows.size < many_rows { return true }

  rounding = stepped.method.rounding
  method = Method { first_year: :typed_in, raise_basis: :unrounded, rounding }
  raises = stepped.rules.filter(rule => rule.kind == :raise)
  explains_stray_cents(draft.with_rules(proposal, method, raises), stepped, proposal)
}

// Returns the exceptions that come after their grade's first year.
fn later_exceptions(scale: Scale, proposal: Proposal) -> List<Cell> {
  cells.exceptions_to(scale, proposal)
    .filter(cell => cell.slot.place.year > scale.bases[cell.slot.place.grade].year)
}
