// Finds the two-part raise that suits one year's wages best.
//
// Beside a given percentage, each wage is explained by a span of flat amounts, and the best amount
// is where the spans overlap most. Beside a whole range of percentages the spans are only wider, so
// the same count says how well any of them could do. The likeliest range is halved until it's a
// single percentage.
import ./fits { LoosePair }
import ./increases { Cents, Hundredths, Joint, TwoPart, hundredth, max_amount }
import ./lengths
import ./roundness
import ./spans { Span }
import ./votes { Vote }

// Both parts of a `then` raise show in every wage, so about this many are enough to find it by.
const sample_size = 200

// A year usually takes under a hundred halvings. One whose wages are nearly all alike, and rise
// vastly, could take billions.
const max_halvings = 2000

// Takes each grade's votes, and returns the best raise with each joint. One is left out if it needs
// more than `most_lines` exceptions and raises for single grades, or fits under half of the wages.
pub fn candidates(grades: [List<Vote>], most_lines: Int) -> List<TwoPart> {
  whole = Year(grades, most_lines)
  sampled = Year(thinned(grades), most_lines)
  Joint.all.filter_map(joint => if joint.reversed() is none {
    whole.best(joint)
  } else {
    sampled.best(joint)
  })
}

// Returns the raises that are close to this one, in either order.
pub fn neighbors(raise: TwoPart, cast: [Vote]) -> List<TwoPart> {
  var found = roundness.neighbors(raise.flat())
    .filter_map(flat => { TwoPart { ..raise, cents: try Cents.of(flat.amount) } })

  // Another percentage needs another flat amount to make up for it.
  for percent in roundness.neighbors(raise.percent()) + [raise.percent()] {
    if percent.amount % hundredth != 0 { continue }
    hundredths = Hundredths.of(percent.amount / hundredth) else continue
    for joint in Joint.all.filter(
      joint => joint == raise.joint or joint == raise.joint.reversed()
    ) {
      spans = cast.map(vote => vote.wages.flat_parts(joint, hundredths, hundredths))
      flat = votes.most_covered(:flat, spans) else continue
      found.push_unique(TwoPart { joint, hundredths, cents: flat.increase.amount })
    }
  }

  found
}

fn thinned(grades: [List<Vote>]) -> List<List<Vote>> {
  stride = max(grades.sum(cast => cast.size) / sample_size, 1)
  var kept = List<List<Vote>>(), seen = 0
  for cast in grades {
    var some_votes = List<Vote>()
    for vote in cast {
      if seen % stride == 0 { some_votes.push(vote) }
      seen += 1
    }

    if not some_votes.is_empty() { kept.push(some_votes) }
  }

  kept
}

// `lines_alone` is the most lines that the grade can need, since it may have a raise of its own.
data GradeYear { wages: List<LoosePair>, lines_alone: Int }

fn GradeYear.new(cast: [Vote]) -> GradeYear {
  wages = cast.map(vote => vote.wages)
  if votes.winner(cast) is some(own) and own.support * 2 >= cast.size {
    lines = 1 + lengths.penalty(:single(own.increase)) + cast.size - own.support
    return GradeYear { wages, lines_alone: min(lines, cast.size) }
  }

  GradeYear { wages, lines_alone: cast.size }
}

fn GradeYear.lines(self, explained: Int) -> Int { min(@wages.size - explained, @lines_alone) }

// No percentage above `top` is worth trying, since it alone is more than any wage rose by.
data Year { grades: List<GradeYear>, top: Hundredths, most_lines: Int }

fn Year.new(cast: [List<Vote>], most_lines: Int) -> Year {
  grades = cast.map(each_grade => GradeYear(each_grade))
  own_raises = grades.count(grade => grade.lines_alone < grade.wages.size)
  half = grades.sum(grade => grade.wages.size) / 2
  rises = grades.flat_map(grade => grade.wages.filter_map(pair => pair.most_percent()))
  top = (rises.max() else 0).ceil_div(hundredth).round_up(100).clamp(1, max_amount / hundredth)
  Year { grades, top, most_lines: min(most_lines, half + own_raises) }
}

// The percentages from `least` to `most`. No raise with one of them needs fewer `lines`, or is
// less rough in as few. `cents` is the best flat amount, once there's just one percentage.
data Range { least: Hundredths, most: Hundredths, lines: Int, roughness: Int, cents: Cents }

fn is_likelier(one: Range, other: Range) -> Bool {
  (one.lines, one.roughness, one.most - one.least, one.least)
    < (other.lines, other.roughness, other.most - other.least, other.least)
}

fn Year.best(self, joint: Joint) -> TwoPart? {
  var open = Heap.of([try @judge(joint, 1, @top)], is_likelier)
  for _ in 0..max_halvings {
    Range { least, most, cents, .. } = try open.pop(is_likelier)
    if least == most { return TwoPart { joint, hundredths: least, cents } }

    middle = (least + most) / 2
    if @judge(joint, least, middle) is some(lower) { open.push(lower, is_likelier) }
    if @judge(joint, middle + 1, most) is some(upper) { open.push(upper, is_likelier) }
  }

  none
}

// Returns none if no percentage in the range is good enough.
fn Year.judge(self, joint: Joint, least: Hundredths, most: Hundredths) -> Range? {
  (lines, stretches) = @fewest_lines(joint, least, most)
  if lines > @most_lines { return none }

  percent =
    try roundness.roundest(:percent, Span { low: least * hundredth, high: most * hundredth })
  flats = stretches.filter_map(stretch => roundness.roundest(:flat, stretch))
  flat = try flats.min_by(each_flat => roundness.roughness(:single(each_flat)))
  roughness = roundness.roughness(
    if least == most {
      :two_part(TwoPart { joint, hundredths: least, cents: flat.amount })
    } else {
      :single(percent)
    }
  )

  Range { least, most, lines, roughness, cents: flat.amount }
}

// Where one of a grade's spans begins or ends.
data Edge { at: Int, grade: Size, change: Int }

// Sweeps upward through the flat amounts, and returns the stretches that need the fewest lines.
fn Year.fewest_lines(self, joint: Joint, least: Hundredths, most: Hundredths) -> (Int, List<Span>) {
  var edges = List<Edge>()
  for number, grade in @grades {
    for pair in grade.wages {
      span = pair.flat_parts(joint, least, most)
      if span.is_empty() { continue }
      edges.push(Edge { at: span.low, grade: number, change: 1 })
      edges.push(Edge { at: span.high + 1, grade: number, change: -1 })
    }
  }

  edges.sort_by_int(edge => edge.at)

  var explained = List.filled(@grades.size, 0), lines = @grades.sum(grade => grade.lines(0))
  var fewest = lines, stretches = List<Span>()
  for index, edge in edges {
    grade = @grades[edge.grade]
    lines -= grade.lines(explained[edge.grade])
    explained[edge.grade] += edge.change
    lines += grade.lines(explained[edge.grade])

    next = edges.get(index + 1) else break
    if next.at == edge.at or lines > fewest { continue }
    if lines < fewest { stretches.clear() }
    fewest = lines

    // A cap that no wage reaches has no highest amount, but there's a round one within a dollar.
    stretches.push(Span { low: edge.at, high: min(next.at - 1, edge.at + 100) })
  }

  (fewest, stretches)
}
