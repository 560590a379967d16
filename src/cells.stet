// Works out what a scale's rules give for each cell, and makes an exception where that's wrong.
import ./increases { Formula, Unit, Unrounded, unrounded }
import ./money { Wage }
import ./proposal { Proposal }
import ./scale { Link, Place, Rule, Scale, Slot, Source }

// Later cells build on an onward exception's wage, and on the rules' wage after any other.
pub type Exception = once | onward

// `ruled` is what the rules give for this cell, and `exact` is that before it's rounded.
pub data Cell { slot: Slot, exact: Unrounded?, ruled: Wage?, exception: Exception? }

// Returns the wage that later cells build on.
pub fn Cell.carried(self) -> Unrounded? {
  if @exception == :onward { unrounded(try @slot.proposed) } else { @exact }
}

// Returns how many cents the proposed wage is above the rules', if there are both.
pub fn Cell.difference(self) -> Int? { (try @slot.proposed) - (try @ruled) }

// In cents or dollars, whichever wages round to. Swapping two digits makes at least nine.
const max_drift = 8

// Whether it's an exception that rounding, now or in the past, couldn't account for.
pub fn Cell.is_far_off(self, unit: Unit) -> Bool {
  @exception is not none and not is_near(@slot.proposed, @ruled, unit)
}

pub fn Cell.is_mistyped(self, unit: Unit) -> Bool { @exception == :once and @is_far_off(unit) }

pub fn is_near(wage: Wage?, other: Wage?, unit: Unit) -> Bool {
  (some(first), some(second)) = (wage, other) else return false
  (first - second).abs() <= max_drift * unit.cents
}

// Returns the cell that has the same step as the one at this position, a year later.
pub fn year_after(grade: [Cell], at: Size) -> read Cell? {
  next = try grade.get(at + 1)
  if next.slot.place.step == grade[at].slot.place.step { next } else { none }
}

fn round(scale: Scale, exact: Unrounded?) -> Wage? { scale.method.rounding.round(try exact) }

// Returns the wage that a link's increase is applied to.
pub fn starting_wage(scale: Scale, link: Link, carried: Unrounded?) -> Unrounded? {
  match scale.method.basis(scale.rules[link.rule].kind) {
    :rounded => unrounded(try round(scale, carried))
    :unrounded => carried
  }
}

fn build(scale: Scale, link: Link, carried: Unrounded?) -> Unrounded? {
  build_by(scale.rules[link.rule].formula, scale, link, carried)
}

fn build_by(formula: Formula, scale: Scale, link: Link, carried: Unrounded?) -> Unrounded? {
  formula.apply(try starting_wage(scale, link, carried))
}

fn evaluate(scale: Scale, source: Source, earlier: [Cell]) -> Unrounded? {
  match source {
    :nothing => none
    :base(rate) => rate
    :built(link) => build(scale, link, earlier[link.parent].carried())
  }
}

// Returns a cell for each of one grade's slots.
pub fn trace_grade(scale: Scale, slots: [Slot], year_count: Size) -> List<Cell> {
  claim result.size == slots.size
  claim every at, cell in result { cell.slot == slots[at] }

  // A cell is an exception exactly when the rules, applied to the cells before it, don't give its
  // proposed wage.
  claim every at, cell in result {
    cell.exact == evaluate(scale, cell.slot.source, result[..at])
  }

  claim every cell in result { cell.ruled == round(scale, cell.exact) }
  claim every cell in result {
    (cell.exception is none) == (cell.ruled == cell.slot.proposed)
  }

  var cells = List<Cell>()
  cells.reserve(slots.size)
  for at, slot in slots {
    exact = evaluate(scale, slot.source, cells)
    ruled = round(scale, exact)
    exception: Exception? = if ruled == slot.proposed {
      none
    } else {
      choose_exception(scale, slots, at, year_count, exact)
    }

    cells.push(Cell { slot, exact, ruled, exception })
  }

  cells
}

// A typing mistake leaves the next step and the next year alone, while an adjustment moves them
// too.
fn choose_exception(
  scale: Scale,
  slots: [Slot],
  at: Size,
  year_count: Size,
  exact: Unrounded?,
) -> Exception {
  proposed = slots[at].proposed else return :once
  unit = scale.method.rounding.unit
  var lead = 0
  for next in [at + 1, at + year_count] {
    child = slots.get(next) else continue
    :built(link) = child.source else continue
    if link.parent != at { continue }
    if exact is none { return :onward }
    moved = round(scale, build(scale, link, unrounded(proposed)))
    unmoved = round(scale, build(scale, link, exact))
    if moved == child.proposed or unmoved == child.proposed {
      if moved == child.proposed { lead += 1 }
      if unmoved == child.proposed { lead -= 1 }
    } else if not is_near(proposed, round(scale, exact), unit) {
      // After a large miss, a stray cent doesn't hide which wage the next one follows.
      if is_near(moved, child.proposed, unit) { lead += 1 }
      if is_near(unmoved, child.proposed, unit) { lead -= 1 }
    }
  }

  if lead > 0 { :onward } else { :once }
}

// Whether these are the table's cells, each once, with its own place and proposed wage.
pub spec fn is_whole_table(grades: [List<Cell>], proposal: Proposal) -> Bool {
  width = proposal.years.size
  grades.size == proposal.grades.size and every grade, cells in grades {
    cells.size == proposal.grades[grade].steps.size * width
      and every step, row in proposal.grades[grade].steps {
        every year, wage in row.wages {
          cells.get(step * width + year) is some(cell)
            and cell.slot.place == Place { grade, step, year }
            and cell.slot.proposed == wage
        }
      }
  }
}

// Whether a cell is an exception exactly if the rules, applied to the cells before it, don't give
// its proposed wage.
pub spec fn Cell.is_judged_by(self, scale: Scale, earlier: [Cell]) -> Bool {
  @exact == evaluate(scale, @slot.source, earlier)
    and @ruled == round(scale, @exact)
    and (@exception is none) == (@ruled == @slot.proposed)
}

// Returns each grade's cells.
pub fn trace_all(scale: Scale, proposal: Proposal) -> List<List<Cell>> {
  claim is_whole_table(result, proposal)
  claim every cells in result {
    every at, cell in cells { cell.is_judged_by(scale, cells[..at]) }
  }

  claim every cells in result {
    every at, cell in cells { cell.slot.has_own_source(at, scale, proposal) }
  }

  scale.slots(proposal).map(slots => trace_grade(scale, slots, proposal.years.size))
}

// Returns the cells that the file and the report list.
pub fn exceptions(grades: [List<Cell>]) -> List<Cell> {
  claim every cells in grades {
    every cell in cells {
      if cell.exception is not none { result.has(cell) }
    }
  }

  claim every cell in result { cell.exception is not none }
  claim every cell in result {
    any cells in grades { cells.has(cell) }
  }

  claim result.size == grades.sum(cells => cells.count(cell => cell.exception is not none))

  grades.flat_map(cells => cells.filter(cell => cell.exception is not none))
}

pub fn exceptions_to(scale: Scale, proposal: Proposal) -> List<Cell> {
  exceptions(trace_all(scale, proposal))
}

pub fn exception_count(scale: Scale, proposal: Proposal) -> Size {
  exceptions_to(scale, proposal).size
}

// Whether any of a grade's wages would change if one rule had another increase, and the rest of the
// file, exceptions included, stayed as it is.
pub fn changes_wage(scale: Scale, grade: [Cell], rule: Size, other: Formula) -> Bool {
  reworked(scale, grade, rule, other)
    .any(cell => cell.exception is none and cell.ruled != cell.slot.proposed)
}

pub spec fn has_rule(grade: [Cell], rule: Int) -> Bool {
  any cell in grade { cell.slot.source is :built(link) and link.rule == rule }
}

fn reworked(scale: Scale, grade: [Cell], rule: Size, other: Formula) -> List<Cell> {
  claim result.size == grade.size
  claim every at, cell in result {
    cell.slot == grade[at].slot and cell.exception == grade[at].exception
  }

  // The cells are just as any scale with that one change would work them out.
  claim every swapped: Scale {
    if differs_only_by(swapped, scale, rule, other) {
      every at, cell in result {
        cell.exact == evaluate(swapped, cell.slot.source, result[..at])
          and cell.ruled == round(swapped, cell.exact)
      }
    }
  }

  // A grade that doesn't have the rule stays as it is, so it needn't be tried.
  claim if not has_rule(grade, rule)
      and every at, cell in grade { cell.is_judged_by(scale, grade[..at]) } {
    result == grade
  }

  var cells = List<Cell>()
  for cell in grade {
    exact = if cell.slot.source is :built(link) and link.rule == rule {
      build_by(other, scale, link, cells[link.parent].carried())
    } else {
      evaluate(scale, cell.slot.source, cells)
    }

    cells.push(Cell { ..cell, exact, ruled: round(scale, exact) })
  }

  cells
}

spec fn differs_only_by(scale: Scale, saved: Scale, rule: Size, other: Formula) -> Bool {
  scale.method == saved.method
    and scale.rules.size == saved.rules.size
    and every number, was in saved.rules {
      scale.rules[number] == if number == rule { Rule { ..was, formula: other } } else { was }
    }
}
