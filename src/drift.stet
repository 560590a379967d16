// A table's first year is usually today's pay, and past rounding may have left its steps a cent or
// two off any pattern. A table can't tell that drift from small mistakes, so this goes by how many
// of those wages miss their rules, and by how much.
import ./cells
import ./large_misses
import ./proposal { Proposal }
import ./scale { Scale }

const min_misses = 5
const wages_per_miss = 20

// Whether many of the first-year wages are exceptions to this scale, and all by very little.
pub fn has_drifted(scale: Scale, proposal: Proposal) -> Bool {
  claim if result {
    large_misses.has_only_small_misses(
      cells.trace_all(scale, proposal),
      proposal,
      scale.method.rounding.unit,
    )
  }

  wages = large_misses.first_year_wages(cells.trace_all(scale, proposal), proposal)
  misses = wages.count(cell => cell.exception is not none)
  misses >= min_misses
    and misses * wages_per_miss > wages.size
    and not large_misses.has_large_miss(scale, proposal)
}
