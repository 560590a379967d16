// Decides whether the first year is built by step rules, or is taken as given. drift and typed_in
// have the two reasons to take it as given, and large_misses has the check that both must pass.
import ./cells
import ./drift
import ./large_misses
import ./proposal { Proposal }
import ./scale { FirstYear }
import ./shortest { Finding, Singles }
import ./typed_in

pub fn stepped_or_given(
  proposal: Proposal,
  allows_two_parts: Bool,
  edit singles: Singles,
) -> Finding {
  // The scale with step rules is only given up for one with fewer exceptions, or for one that lists
  // a first-year mistake. The first year is never taken as given if that would hide a wage that's
  // more than a few cents from its rule, or from the one that its grade is lent.
  claim any shortest.with_step_rules(_, _, _) returned stepped {
    if result.best.method.first_year.is_given {
      spec is_for_drift = result.best.method.first_year == :drifted
      cells.exception_count(result.best, proposal) < cells.exception_count(stepped.best, proposal)
        and large_misses.hides_no_mistake(stepped.best, proposal)
        and is_for_drift == drift.has_drifted(stepped.best, proposal)
        and (is_for_drift or typed_in.explains_stray_cents(result.best, stepped.best, proposal))
    } else {
      result == stepped
        or result == large_misses.listing_mistake(stepped, proposal)
        or any shortest.raised_at_every_step(_, _, _) returned raised {
          result == large_misses.listing_mistake(raised, proposal)
        }
    }
  }

  // Unless it's for drift, that also holds of a scale whose raises go to every step.
  claim if result.best.method.first_year == :typed_in {
    (any shortest.raised_at_every_step(_, _, _) returned raised {
      large_misses.hides_no_mistake(raised.best, proposal)
    })
      or any shortest.with_step_rules(_, _, _) returned stepped {
        stepped.best.method.raised == :every_step
          and large_misses.hides_no_mistake(stepped.best, proposal)
      }
  }

  stepped = shortest.with_step_rules(proposal, allows_two_parts, singles)
  is_drifted = drift.has_drifted(stepped.best, proposal)
  if not is_drifted and not typed_in.is_worth_searching(stepped.best, proposal) { return stepped }

  reason: FirstYear = if is_drifted { :drifted } else { :typed_in }
  given = shortest.as_given(proposal, reason, allows_two_parts, edit singles)
  is_better = cells.exception_count(given.best, proposal)
      < cells.exception_count(stepped.best, proposal)
    and (is_drifted or typed_in.explains_stray_cents(given.best, stepped.best, proposal))
  if not is_better { return stepped }

  if large_misses.listing_mistake(stepped, proposal) is some(listing) { return listing }

  // Where steps are built again each year, a mistake that's in every year passes for a step rule.
  if not is_drifted and stepped.best.method.raised == :base_rates {
    raised = shortest.raised_at_every_step(proposal, allows_two_parts, singles)
    if large_misses.listing_mistake(raised, proposal) is some(listing) { return listing }
  }

  given
}
