import random
import ./helpers { expand, file_for, listed_places, report_for }
import ./money { Wage }
import ./scale { Place }
import ./shortest { Singles }
import ./tables { contract, first_year_table, typed_in_contract, typed_in_wages }

test "a correct spreadsheet whose first year is typed in gets its raises, and no exception" {
  expect report_for(typed_in_wages) == """
    Saved 80 wages as 20 base rates, 3 rules and 0 exceptions.
    Raises start from the first year's printed wages, so those are taken as given.

    METHOD                           OR JUST AS WELL
    wages round to the nearest cent
    raises build on unrounded wages

    RULE        INCREASE  CELLS THAT FIT  GRADES
    raise 2028        3%        20 of 20  all
    raise 2029      2.5%        20 of 20  all
    raise 2030     2.75%        20 of 20  all

    No cell breaks the pattern.

    """
}

test "a mistake in that spreadsheet is its one exception" {
  expect report_for(typed_in_wages.replace("42.03", "41.76")) == """
    Saved 80 wages as 20 base rates, 3 rules and 1 exception.
    Raises start from the first year's printed wages, so those are taken as given.

    METHOD                           OR JUST AS WELL
    wages round to the nearest cent
    raises build on unrounded wages

    RULE        INCREASE  CELLS THAT FIT  GRADES
    raise 2028        3%        20 of 20  all
    raise 2029      2.5%        19 of 20  all
    raise 2030     2.75%        20 of 20  all

    EXCEPTION  STEP  YEAR  PROPOSED  BY RULE  DIFFERENCE
    Mechanic   3     2029     41.76    42.03       -0.27

    """
}

const typed_in_salaries = """
  grade,step,2027,2028,2029,2030
  Custodian,1,44311.00,45419.00,46781.00,48302.00
  Custodian,2,46083.00,47235.00,48652.00,50233.00
  Custodian,3,47926.00,49124.00,50598.00,52242.00
  Custodian,4,49843.00,51089.00,52622.00,54332.00
  Clerk,1,60890.00,62412.00,64285.00,66374.00
  Clerk,2,63326.00,64909.00,66856.00,69029.00
  Clerk,3,65859.00,67505.00,69531.00,71790.00
  Clerk,4,68493.00,70205.00,72311.00,74662.00
  Mechanic,1,70663.00,72430.00,74602.00,77027.00
  Mechanic,2,73490.00,75327.00,77587.00,80109.00
  Mechanic,3,76430.00,78341.00,80691.00,83313.00
  Mechanic,4,79487.00,81474.00,83918.00,86646.00
  Engineer,1,90242.00,92498.00,95273.00,98369.00
  Engineer,2,93852.00,96198.00,99084.00,102304.00
  Engineer,3,97606.00,100046.00,103048.00,106397.00
  Engineer,4,101510.00,104048.00,107169.00,110652.00
  """

test "salaries can be typed in too" {
  expect report_for(typed_in_salaries) == """
    Saved 64 wages as 16 base rates, 3 rules and 0 exceptions.
    Raises start from the first year's printed wages, so those are taken as given.

    METHOD                             OR JUST AS WELL
    wages round to the nearest dollar
    raises build on unrounded wages

    RULE        INCREASE  CELLS THAT FIT  GRADES
    raise 2028      2.5%        16 of 16  all
    raise 2029        3%        16 of 16  all
    raise 2030     3.25%        16 of 16  all

    No cell breaks the pattern.

    """
}

const two_stray_cents = """
  grade,step,2027,2028,2029
  Custodian,1,22.32,22.99,23.56
  Custodian,2,22.99,23.68,24.27
  Custodian,3,23.68,24.39,25.00
  Clerk,1,27.97,28.81,29.53
  Clerk,2,28.81,29.67,30.42
  Clerk,3,29.67,30.56,31.32
  Mechanic,1,37.88,39.02,39.99
  Mechanic,2,39.02,40.19,41.20
  Mechanic,3,40.19,41.40,42.43
  """

test "two stray cents are enough to take the first year as given" {
  expect report_for(two_stray_cents) == """
    Saved 27 wages as 9 base rates, 2 rules and 0 exceptions.
    Raises start from the first year's printed wages, so those are taken as given.

    METHOD                           OR JUST AS WELL
    wages round to the nearest cent
    raises build on unrounded wages

    RULE        INCREASE  CELLS THAT FIT  GRADES
    raise 2028        3%          9 of 9  all
    raise 2029      2.5%          9 of 9  all

    No cell breaks the pattern.

    """
}

const one_stray_cent = """
  grade,step,2027,2028,2029
  Custodian,1,19.32,19.90,20.40
  Custodian,2,19.90,20.50,21.01
  Custodian,3,20.50,21.12,21.64
  Clerk,1,27.48,28.30,29.01
  Clerk,2,28.30,29.15,29.88
  Clerk,3,29.15,30.02,30.78
  Mechanic,1,37.50,38.63,39.59
  Mechanic,2,38.63,39.79,40.78
  Mechanic,3,39.79,40.98,42.01
  """

test "one stray cent isn't" {
  expect report_for(one_stray_cent) == """
    Saved 27 wages as 3 base rates, 3 rules and 1 exception.

    METHOD                           OR JUST AS WELL
    wages round to the nearest cent
    raises go to base rates only
    steps build on rounded wages
    raises build on unrounded wages

    RULE        INCREASE  CELLS THAT FIT  GRADES
    each step         3%        17 of 18  all
    raise 2028        3%          3 of 3  all
    raise 2029      2.5%          3 of 3  all

    EXCEPTION  STEP  YEAR  PROPOSED  BY RULE  DIFFERENCE
    Mechanic   3     2029     42.01    42.00       +0.01

    """
}

test "fewer later exceptions aren't enough, if raises then build on rounded wages" {
  own_raises = "except B 1 2028 24.00 onward\nexcept C 1 2030 33.00 onward\n"
  proposed =
    expand(contract.replace("every-step", "base-rates").replace("3.5%", "0.60") + own_raises)

  var singles = Singles(proposed)
  given = shortest.as_given(proposed, :typed_in, allows_two_parts: false, edit singles).best
  expect given.method.raise_basis == :rounded and cells.exception_count(given, proposed) == 0
  expect listed_places(proposed)
    == [Place { grade: 1, step: 0, year: 1 }, Place { grade: 2, step: 0, year: 3 }]
}

test "a spreadsheet whose first year is typed in is found again, or keeps one stray cent at most" {
  var rng = random.new(each(0..60))
  unit: Wage = each(1, 100)
  percents = List.filled(4 + rng.below(3), 2 + rng.below(3))
  first_year = first_year_table(edit rng, percents, 4 + rng.below(4), unit)
  text = typed_in_contract(edit rng, first_year, unit)
  proposed = expand(text)
  expect file_for(proposed) == text or listed_places(proposed).count(place => place.year > 0) < 2
}

test "a few stray cents are explained in a large spreadsheet too" {
  var rng = random.new(each(0..3))

  // Equal steps hide no fractions, so only the last two grades get stray cents.
  first_year = first_year_table(edit rng, List.filled(100, 0) + [3, 3], 6, unit: 1)
  text = typed_in_contract(edit rng, first_year, unit: 1)
  expect file_for(expand(text)) == text
}
