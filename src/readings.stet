// How well each of a scale's rules fits the cells that it covers.
import ./cells { Cell }
import ./fits { Pair }
import ./scale { Rule, Scale }

// `covered` counts the rule's cells, and `followed` those that aren't exceptions.
pub data Reading { rule: Rule, covered: Size, followed: Size }

data Evidence { pair: Pair, is_followed: Bool }

pub fn of(scale: Scale, grades: [List<Cell>]) -> List<Reading> {
  evidence = evidence_by_rule(scale, grades)
  List.filled_by(scale.rules.size, index => {
    followed = evidence[index].count(item => item.is_followed)
    Reading { rule: scale.rules[index], covered: evidence[index].size, followed }
  })
}

fn evidence_by_rule(scale: Scale, grades: [List<Cell>]) -> List<List<Evidence>> {
  var evidence = List.filled(scale.rules.size, List<Evidence>())
  for grade in grades {
    for cell in grade {
      :built(link) = cell.slot.source else continue
      from = cells.starting_wage(scale, link, grade[link.parent].carried()) else continue
      to = cell.slot.proposed else continue
      evidence[link.rule].push(Evidence {
        pair: Pair { from, to },
        is_followed: cell.exception is none,
      })
    }
  }

  evidence
}
