// Finds percentages with three decimal places, such as a price index gives. Where wages are carried
// unrounded, a pair of printed wages can't tell those from their neighbors. Nor can a change to one
// rule, since its error may be making up for another's. So this chooses them all again, a year at a
// time, and keeps the best few choices until later years tell them apart.
import ./cells { Cell }
import ./fractions
import ./increases { Formula, Unrounded, unrounded }
import ./lengths { Stage }
import ./money { Wage }
import ./proposal { Proposal }
import ./roundness
import ./scale { Rule, Scale }
import ./spans { Span }

// A thousandth of a percent moves about one wage in thirty, so this many rows are enough.
const sample_size = 300
const choices_kept = 8

// Returns the scale's rules with the percentages that suit the table best, or none if those would
// need more than `most_lines` small exceptions and finer numbers. Either no base rate hides a
// fraction, or any may at no cost. If they had a cost, some percentage would save a few by chance.
pub fn rules_for(
  scale: Scale,
  proposal: Proposal,
  hides_fractions: Bool,
  most_lines: Int,
) -> List<Rule>? {
  stride = max(proposal.grades.sum(grade => grade.steps.size) / sample_size, 1)
  year_count = proposal.years.size
  grades = scale.slots(proposal)
    .chunks(stride)
    .map(chunk => cells.trace_grade(scale, chunk[0], year_count))
  sheet = Sheet { scale, grades, stride, year_count, hides_fractions, most_lines }

  formulas = scale.rules.map(rule => rule.formula)
  tracks =
    grades.map(grade => Frozen.of(Track { lines: List.filled(grade.size / year_count, none) }))
  var choices: List<Choice> = [Choice { formulas, tracks }], chosen = Set<Size>()
  for year in 0..year_count {
    for rule, members in sheet.grades_by_rule(year) {
      var best = List<Choice>()
      for edit choice in choices {
        if rule is some(number) and not chosen.has(number) {
          for formula in roundness.thousandths_near(scale.rules[number].formula) {
            choice.formulas[number] = formula
            sheet.offer(edit best, choice, choice.rank.after(formula), members, year)
          }
        } else {
          sheet.offer(edit best, choice, choice.rank, members, year)
        }
      }

      choices = best
      if rule is some(number) { chosen.add(number) }
    }
  }

  winner = try choices.first()
  List.filled_by(scale.rules.size, at => Rule { ..scale.rules[at], formula: winner.formulas[at] })
}

// A formula for each rule, and how far each grade has come with them.
data Choice { formulas: List<Formula>, tracks: List<Frozen<Track>>, rank: Rank = Rank {} }

// Lower is better. `estimate` counts the finer percentages' penalties as well as the misses.
data Rank { estimate: Int = 0, misses: Int = 0, roughness: Int = 0 }

Rank is Ordered

fn Rank.after(self, formula: Formula) -> Rank {
  Rank {
    ..self,
    estimate: @estimate + lengths.penalty(formula),
    roughness: @roughness + roundness.roughness(formula),
  }
}

// A grade's wages in one year, and the fractions that its base rate can still be hiding.
data Track { lines: List<Line?>, fractions: Span = fractions.all }

// An unrounded wage, if the base rate hides the least that it could, and if it hides the most.
type Line = (Unrounded, Unrounded)

fn exactly(wage: Unrounded) -> Line { (wage, wage) }

data Sheet {
  scale: read Scale,
  grades: [List<Cell>],
  stride: Int,  // how many of the table's grades each of these stands for
  year_count: Size,
  hides_fractions: Bool,
  most_lines: Int,
}

// Groups the grades by their raise in this year, or in their first, by their rule for each step.
fn Sheet.grades_by_rule(self, year: Size) -> Map<Size?, List<Size>> {
  numbers: List<Size> = List.filled_by(@grades.size, grade => grade)
  numbers.group_by(grade => @main_rule(@grades[grade], year))
}

fn Sheet.main_rule(self, grade: [Cell], year: Size) -> Size? {
  for at in year..grade.size by @year_count {
    :built(link) = grade[at].slot.source else continue
    rule = @scale.rules[link.rule]
    if rule.kind == :raise or rule.at is none { return link.rule }
  }

  none
}

// Takes some grades through a year, and adds the outcome to `best` if it ranks well enough.
fn Sheet.offer(
  self,
  edit best: List<Choice>,
  choice: Choice,
  take rank: Rank,
  members: [Size],
  year: Size,
) {
  to_beat = best.get(choices_kept - 1)?.rank else Rank { estimate: @most_lines + 1 }
  var moved = List<Frozen<Track>>()
  for grade in members {
    var track = Track { ..choice.tracks[grade] }
    misses = @advance(edit track, @grades[grade], year, choice.formulas) * @stride
    rank = Rank { ..rank, estimate: rank.estimate + misses, misses: rank.misses + misses }
    if rank >= to_beat { return }
    moved.push(Frozen.of(track))
  }

  var outcome = Choice { ..choice, rank }
  for at, grade in members { outcome.tracks[grade] = moved[at] }
  best.insert(best.count(kept => kept.rank <= rank), outcome)
  best.truncate(choices_kept)
}

// Moves a track on to this year, and returns what the wages that it misses count for.
fn Sheet.advance(self, edit track: Track, grade: [Cell], year: Size, formulas: [Formula]) -> Int {
  rounding = @scale.method.rounding
  var misses = 0
  for step in 0..track.lines.size {
    cell = grade[step * @year_count + year]
    line = @by_rule(track, grade, cell, formulas)
    track.lines[step] = line
    if cell.is_far_off(rounding.unit) {
      misses += Stage.refining.large_miss
      if cell.exception == :onward {
        track.lines[step] = cell.carried().map(wage => exactly(wage))
      }
    } else if line is some((low, high)) and cell.slot.proposed is some(wage) {
      left = track.fractions.overlap(fractions.giving(wage, low, high, rounding))
      if left.is_empty() { misses += 1 } else { track.fractions = left }
    }
  }

  misses
}

fn Sheet.by_rule(self, track: Track, grade: [Cell], cell: Cell, formulas: [Formula]) -> Line? {
  match cell.slot.source {
    :nothing => none
    :base(_) => {
      // Only a grade's first base rate can hide a fraction.
      wage = try @believed(cell)
      may_hide = @hides_fractions and track.lines.all(line => line is none)
      (if may_hide { @scale.method.rounding.undo(wage) } else { none })
        else exactly(unrounded(wage))
    }
    :built(link) => {
      (formula, parent) = (formulas[link.rule], grade[link.parent])
      (low, high) = match @scale.method.basis(@scale.rules[link.rule].kind) {
        :rounded => exactly(unrounded(try @believed(parent)))
        :unrounded => try track.lines[parent.slot.place.step]
      }

      (try formula.apply(low), try formula.apply(high))
    }
  }
}

// Returns the printed wage, unless it's a typing mistake.
fn Sheet.believed(self, cell: Cell) -> Wage? {
  if cell.is_mistyped(@scale.method.rounding.unit) { cell.ruled } else { cell.slot.proposed }
}
