// Improves a draft by trying small changes on the whole table. A draft is made from pairs of
// printed wages, so it can't see the fractions of a cent that are carried from one wage to the
// next.
import ./cells
import ./draft
import ./fits
import ./increases { Form, Increase }
import ./money { Wage }
import ./proposal { Proposal }
import ./scale { Scale, Slot }
import ./votes { Vote }

// `misses` has each grade's number of exceptions.
type Workbench { scale: Scale, slots: List<List<Slot>>, year_count: Size, misses: List<Int> }

pub fn polished(take scale: Scale, proposal: Proposal) -> Scale {
  slots = scale.slots(proposal)
  var bench = Workbench { scale, slots, year_count: proposal.years.size, misses: [] }
  bench.misses = List.filled_by(bench.slots.size, grade => bench.count_misses(grade))
  trials = bench.trials()

  // Each change makes the scale shorter or rounder, so this ends.
  loop {
    var has_changed = false
    for grade in 0..bench.slots.size {
      if bench.mend_base(grade) { has_changed = true }
    }

    for trial in trials {
      for increase in trial.increases {
        if bench.try_increase(trial, increase) { has_changed = true }
      }
    }

    if not has_changed { return bench.scale }
  }
}

fn Workbench.count_misses(self, grade: Size) -> Int {
  cells.trace_grade(@scale, @slots[grade], @year_count).count(cell => cell.exception is not none)
}

// The other increases that a rule might have, and the grades that a change would affect.
data Trial { rule: Size, increases: List<Increase>, grades: List<Size> }

fn Workbench.trials(self) -> List<Trial> {
  var cast = List.filled(@scale.rules.size, List<Vote>())
  var grades = List.filled(@scale.rules.size, Set<Size>())
  for grade, slots in @slots {
    for slot in slots {
      :built(link) = slot.source else continue
      grades[link.rule].add(grade)
      kind = @scale.rules[link.rule].kind
      vote =
        draft.vote(@scale.method, kind, slots[link.parent].proposed, slot.proposed) else continue
      cast[link.rule].push(vote)
    }
  }

  List.filled_by(@scale.rules.size, rule => {
    Trial {
      rule,
      increases: runners_up(@scale.rules[rule].increase, cast[rule]),
      grades: grades[rule].keys(),
    }
  })
}

// Returns the increases that the pairs of wages like about as much as this one. It's among them, so
// that a change can be undone once another rule has been put right.
fn runners_up(increase: Increase, cast: [Vote]) -> List<Increase> {
  var others = fits.neighbors(increase) + [increase]
  if votes.winner_of_form(increase.form.opposite(), cast) is some(tally) {
    others.push(tally.increase)
  }

  support = cast.count(vote => vote.is_for(increase))
  least_support = max(support - 1 - support / 100, 1)
  others.filter(other => cast.count(vote => vote.is_for(other)) >= least_support)
}

// Keeps the increase, and returns true, if it makes the scale shorter, or as short and rounder.
fn Workbench.try_increase(edit self, trial: Trial, increase: Increase) -> Bool {
  was = @scale.rules[trial.rule].increase
  to_beat = rank(was, trial.grades.sum(grade => @misses[grade]))
  if increase == was or rank(increase, 0) >= to_beat { return false }

  @scale.rules[trial.rule].increase = increase
  misses = trial.grades.map(grade => @count_misses(grade))
  if rank(increase, misses.sum()) >= to_beat {
    @scale.rules[trial.rule].increase = was
    return false
  }

  for index, grade in trial.grades { @misses[grade] = misses[index] }
  true
}

fn rank(increase: Increase, misses: Int) -> (Int, Int) {
  (misses + fits.penalty(increase), fits.roughness(increase))
}

// If the mistake is in a grade's first cell, then the cells that build on it point to another base
// rate. Keeps that rate, and returns true, if it leaves fewer exceptions.
fn Workbench.mend_base(edit self, grade: Size) -> Bool {
  if @misses[grade] == 0 { return false }
  first =
    @slots[grade].find_where(slot => slot.source is :base(_)) else panic("a grade has a base rate")
  :base(was) = @slots[grade][first].source else panic("it was just found")

  var best = was
  for rate in @implied_rates(grade, first) {
    @set_base(grade, first, rate)
    misses = @count_misses(grade)
    if misses < @misses[grade] {
      best = rate
      @misses[grade] = misses
    }
  }

  @set_base(grade, first, best)
  best != was
}

fn Workbench.implied_rates(self, grade: Size, parent: Size) -> List<Wage> {
  var rates = List<Wage>()
  for slot in @slots[grade] {
    :built(link) = slot.source else continue
    if link.parent != parent { continue }
    increase = @scale.rules[link.rule].increase
    rates.append(fits.origins(increase, slot.proposed else continue, @scale.method.rounding))
  }

  rates
}

fn Workbench.set_base(edit self, grade: Size, at: Size, rate: Wage) {
  edit slot = @slots[grade][at]
  slot.source = :base(rate)
  @scale.bases[grade].rates[slot.place.step] = rate
}
