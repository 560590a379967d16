"""The Python side of old_reader.stet."""
import wage_scale
from stet import Grade, Proposal, Step


def expand(text: str) -> Proposal:
    table = wage_scale.expand(text)
    grades = [
        Grade(grade, [Step(step, wages) for step, wages in rows.items()])
        for grade, rows in table.grades.items()
    ]
    return Proposal(table.years, grades)
