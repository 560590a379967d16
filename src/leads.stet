// A second part can always be bent to take in a wrong wage or two. So a two-part raise is only
// believed if it gives several more wages than any single increase would.
import ./cells
import ./fits { Span }
import ./increases { Form, Rounding }
import ./proposal { Proposal }
import ./readings { Evidence }
import ./scale { Scale }

const min_lead = 3

// Returns the positions of the scale's two-part raises that don't lead by enough.
pub fn weak_raises(scale: Scale, proposal: Proposal) -> List<Size> {
  var weak = List<Size>()
  for number, evidence in readings.evidence_by_rule(scale, cells.trace_all(scale, proposal)) {
    if scale.rules[number].formula is :two_part(_)
        and not has_lead(evidence, scale.method.rounding) {
      weak.push(number)
    }
  }

  weak
}

fn has_lead(evidence: Evidence, rounding: Rounding) -> Bool {
  covered = evidence.followed + evidence.departed
  Form.all.all(form => {
    spans = covered.map(pair => fits.fitting(form, pair, rounding))
    overlaps_at_most(spans, evidence.followed.size - min_lead)
  })
}

// Whether no amount is in more than `limit` of the spans.
fn overlaps_at_most(all: [Span], limit: Int) -> Bool {
  if limit < 0 { return false }
  spans = all.filter(span => not span.is_empty())
  lows = spans.map(span => span.low).sorted()
  highs = spans.map(span => span.high).sorted()

  // Before one more span begins, another has to have ended.
  every at in limit..spans.size { highs[at - limit] < lows[at] }
}
