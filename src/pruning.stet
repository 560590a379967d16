// Drops the rules that a scale doesn't need.
import ./cells { Cell }
import ./polish { Workbench }
import ./proposal { Proposal }
import ./scale { Link, Place, Rule, Scale, Slot }

// Takes each rule away from the grades that would get the same increases without it.
pub fn without_repeats(take bench: Workbench, proposal: Proposal) -> Scale {
  claim result.method == (old bench).scale.method

  rules = needed(bench.scale.rules, proposal.grades.size, (rule, grade, others) => {
    is_repeat(bench, proposal, rule, grade, others)
  })

  Scale { ..bench.scale, rules }
}

// Drops the repeats, and also a grade's own step rule if that explains nothing more than the others
// would. So this can change a cell's increase.
pub fn without_needless_rules(take bench: Workbench, proposal: Proposal) -> Scale {
  all = bench.scale.rules
  rules = needed(all, proposal.grades.size, (rule, grade, others) => {
    is_own_step = all[rule].kind == :step and not all[rule].grades.is_empty()
    is_repeat(bench, proposal, rule, grade, others)
      or (is_own_step and try_without(edit bench, proposal, rule, grade, others))
  })

  Scale { ..bench.scale, rules }
}

// Takes each rule away from the grades that can do without it. `can_do_without` is given the rule,
// the grade, and the rules that the grade has kept so far. A rule only hides earlier ones, so one
// pass is enough.
fn needed(
  rules: [Rule],
  grade_count: Size,
  can_do_without: fn(Size, Size, [Size]) -> Bool,
) -> List<Rule> {
  var kept = List<Rule>(), earlier = List.filled(grade_count, List<Size>())
  for number, rule in rules {
    if rule.grades.is_empty() {
      if every grade, others in earlier { can_do_without(number, grade, others) } { continue }
      for edit others in earlier { others.push(number) }
      kept.push(rule)
      continue
    }

    var grades = List<Size>()
    for grade in rule.grades {
      if can_do_without(number, grade, earlier[grade]) { continue }
      grades.push(grade)
      earlier[grade].push(number)
    }

    if not grades.is_empty() { kept.push(Rule { ..rule, grades }) }
  }

  kept
}

fn is_repeat(
  bench: Workbench,
  proposal: Proposal,
  rule: Size,
  grade: Size,
  others: [Size],
) -> Bool {
  bench.slots[grade].all(slot => {
    :built(link) = slot.source else return true
    link.rule != rule
      or (stand_in(bench.scale, proposal, slot, rule, others) is some(other)
        and bench.scale.rules[other].formula == bench.scale.rules[rule].formula)
  })
}

// Gives a rule's cells in one grade to the others, and returns true, if that adds no misses.
fn try_without(
  edit bench: Workbench,
  proposal: Proposal,
  rule: Size,
  grade: Size,
  others: [Size],
) -> Bool {
  var slots = copy bench.slots[grade]
  for edit slot in slots {
    :built(link) = slot.source else continue
    if link.rule != rule { continue }
    other = stand_in(bench.scale, proposal, slot, rule, others) else return false
    slot.source = :built(Link { ..link, rule: other })
  }

  misses = bench.misses_in(slots)
  if misses > bench.misses[grade] { return false }
  bench.slots[grade] = slots
  bench.misses[grade] = misses
  true
}

// Returns the last of a grade's other rules that would cover this cell in place of `rule`.
fn stand_in(scale: Scale, proposal: Proposal, slot: Slot, rule: Size, others: [Size]) -> Size? {
  kind = scale.rules[rule].kind
  Place { grade, step, year } = slot.place
  at = if kind == :step { proposal.grades[grade].steps[step].name } else { proposal.years[year] }
  others.last_where(number => {
    other = scale.rules[number]
    other.kind == kind and (other.at is none or other.at == at)
  })
}

// A rule that was drafted from a mistaken wage may end up setting none. Dropping it changes the
// exceptions, which may leave another rule idle, or a repeat of the one that it hid.
pub fn without_idle_rules(take scale: Scale, proposal: Proposal) -> Scale {
  loop {
    working = working_rules(cells.trace_all(scale, proposal))
    if working.size == scale.rules.size { return scale }
    scale.rules = working.sorted().map(number => scale.rules[number])
    scale = without_repeats(Workbench(scale, proposal), proposal)
  }
}

// Returns the rules that give some cell its wage, whether directly or by way of earlier cells.
fn working_rules(grades: [List<Cell>]) -> List<Size> {
  var working = Set<Size>()
  for grade in grades {
    var is_built_on = List.filled(grade.size, false)
    for at, cell in reverse grade {
      :built(link) = cell.slot.source else continue
      is_paid = cell.exception is none and cell.ruled is not none
      if is_paid or (is_built_on[at] and cell.exception != :onward) {
        working.add(link.rule)
        is_built_on[link.parent] = true
      }
    }
  }

  working.keys()
}
