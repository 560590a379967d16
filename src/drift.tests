import ./helpers { expand, expect_rediscovered, file_for, is_given, report_for }
import ./increases { Increase, Rounding, Unit, Unrounded, unrounded }
import ./money
import ./scale { Base, Method, Place, Rule }
import ./search
import ./tables { drifted_contract, mistype, wage_at }

// Judges one grade whose steps should be 100.00, 200.00 and so on.
// Only `rated_step` has a base rate.
fn has_drifted_at(wages: Str, unit: Unit, rated_step: Size = 0) -> Bool {
  var csv = "grade,step,a\n", rates = List<Unrounded?>()
  for step, wage in wages.words().list() {
    csv.add("G,{step},{wage}\n")
    rates.push(if step == rated_step { unrounded(10_000 * (step + 1)) } else { none })
  }

  stepped = Scale {
    method: Method { rounding: Rounding { unit } },
    bases: [Base { year: 0, rates }],
    rules: [Rule { kind: :step, formula: :single(Increase { form: :flat, amount: 10_000 }) }],
  }

  has_drifted(stepped, proposal.parse(csv))
}

test "the limit is 8.00 either way where wages round to the dollar" {
  expect has_drifted_at("100 208 292 408 492 608", :dollar)
  expect not has_drifted_at("100 208 292 408 492 {each("608.01", "591.99")}", :dollar)
}

test "the limit is 0.08 either way where wages round to the cent" {
  expect has_drifted_at("100 200.08 299.92 400.08 499.92 600.08", :cent)
  expect not has_drifted_at("100 200.08 299.92 400.08 499.92 {each("600.09", "599.91")}", :cent)
}

test "a wage that has none by rule is over the limit" {
  expect not has_drifted_at("100 200 301 399 501 599 701", :dollar, rated_step: 1)
}

// Takes a line for each grade, with its name and its 2027 wages. Each rises by exactly 3% and 2.5%.
fn raised_table(first_year: Str) -> Text {
  var csv = "grade,step,2027,2028,2029\n"
  for line in first_year.lines() {
    words = line.words().list()
    for step in 1..words.size {
      first = money.parse_wage(words[step]) else panic("it's a wage")
      second = (first * 1030 + 500) / 1000
      wages = [first, second, (second * 1025 + 500) / 1000].map(wage => money.dollars(wage))
      csv.add("{words[0]},{step},{wages.join(",")}\n")
    }
  }

  csv
}

const drifted = """
  Custodian 17.58 18.18 18.81 19.50 20.18 20.87
  Clerk 22.24 23.02 23.81 24.65 25.51 26.41
  Driver 27.18 28.12 29.11 30.12 31.18 32.27
  Mechanic 31.97 33.10 34.27 35.45 36.69 38.00
  Engineer 36.45 37.72 39.04 40.40 41.82 43.28
  """

test "a correct table whose first year has drifted gets its raises, and no exception" {
  expect report_for(raised_table(drifted)) == """
    Saved 90 wages as 30 base rates, 2 rules and 0 exceptions.
    The first year's steps follow no rule to the cent, so its wages are taken as given.

    METHOD                           OR JUST AS WELL
    wages round to the nearest cent
    raises build on rounded wages

    RULE        INCREASE  CELLS THAT FIT  GRADES
    raise 2028        3%        30 of 30  all
    raise 2029      2.5%        30 of 30  all

    No cell breaks the pattern.

    """
}

test "a mistake in a later year isn't lost among drifted wages" {
  expect report_for(raised_table(drifted).replace("30.73", "30.37")) == """
    Saved 90 wages as 30 base rates, 2 rules and 1 exception.
    The first year's steps follow no rule to the cent, so its wages are taken as given.

    METHOD                           OR JUST AS WELL
    wages round to the nearest cent
    raises build on rounded wages

    RULE        INCREASE  CELLS THAT FIT  GRADES
    raise 2028        3%        30 of 30  all
    raise 2029      2.5%        29 of 30  all

    EXCEPTION  STEP  YEAR  PROPOSED  BY RULE  DIFFERENCE
    Driver     3     2029     30.37    30.73       -0.36

    """
}

// Five of these wages miss a step of 4%, and the Driver's misses by 0.08.
const five_misses = """
  Custodian 18.43 19.17 19.95 20.75 21.58
  Clerk 22.17 23.06 23.98 24.92 25.92
  Driver 26.91 28.07 29.19 30.36 31.57
  Mechanic 31.58 32.84 34.15 35.52 36.97
  Engineer 37.26 38.75 40.27 41.88 43.56
  """

const driver_steps = "28.07 29.19 30.36 31.57"

test "five misses of up to 0.08 are taken for drift" {
  expect report_for(raised_table(five_misses)) == """
    Saved 75 wages as 25 base rates, 2 rules and 0 exceptions.
    The first year's steps follow no rule to the cent, so its wages are taken as given.

    METHOD                           OR JUST AS WELL
    wages round to the nearest cent
    raises build on rounded wages

    RULE        INCREASE  CELLS THAT FIT  GRADES
    raise 2028        3%        25 of 25  all
    raise 2029      2.5%        25 of 25  all

    No cell breaks the pattern.

    """
}

test "a miss of 0.09 isn't taken for drift" {
  first_year = five_misses.replace(driver_steps, "28.08 29.20 30.37 31.58")
  expect report_for(raised_table(first_year)) == """
    Saved 75 wages as 5 base rates, 3 rules and 5 exceptions.

    METHOD                           OR JUST AS WELL
    wages round to the nearest cent
    raises go to every step
    steps build on rounded wages
    raises build on rounded wages

    RULE        INCREASE  CELLS THAT FIT  GRADES
    each step         4%        15 of 20  all
    raise 2028        3%        25 of 25  all
    raise 2029      2.5%        25 of 25  all

    EXCEPTION  STEP  YEAR  PROPOSED  BY RULE  DIFFERENCE
    Custodian  3     2027     19.95    19.94       +0.01  later wages build on this
    Clerk      4     2027     24.92    24.94       -0.02  later wages build on this
    Driver     2     2027     28.08    27.99       +0.09  later wages build on this
    Mechanic   5     2027     36.97    36.94       +0.03  later wages build on this
    Engineer   3     2027     40.27    40.30       -0.03  later wages build on this

    """
}

test "four misses aren't taken for drift" {
  first_year = five_misses.replace(driver_steps, "27.99 29.11 30.27 31.48")
  expect report_for(raised_table(first_year)) == """
    Saved 75 wages as 5 base rates, 3 rules and 4 exceptions.

    METHOD                           OR JUST AS WELL
    wages round to the nearest cent
    raises go to every step
    steps build on rounded wages
    raises build on rounded wages

    RULE        INCREASE  CELLS THAT FIT  GRADES
    each step         4%        16 of 20  all
    raise 2028        3%        25 of 25  all
    raise 2029      2.5%        25 of 25  all

    EXCEPTION  STEP  YEAR  PROPOSED  BY RULE  DIFFERENCE
    Custodian  3     2027     19.95    19.94       +0.01  later wages build on this
    Clerk      4     2027     24.92    24.94       -0.02  later wages build on this
    Mechanic   5     2027     36.97    36.94       +0.03  later wages build on this
    Engineer   3     2027     40.27    40.30       -0.03  later wages build on this

    """
}

const exact_grades = """
  G6 25.22 26.23 27.28 28.37 29.50
  G7 26.59 27.65 28.76 29.91 31.11
  G8 27.96 29.08 30.24 31.45 32.71
  G9 29.33 30.50 31.72 32.99 34.31
  G10 30.70 31.93 33.21 34.54 35.92
  G11 32.07 33.35 34.68 36.07 37.51
  G12 33.44 34.78 36.17 37.62 39.12
  G13 34.81 36.20 37.65 39.16 40.73
  G14 36.18 37.63 39.14 40.71 42.34
  G15 37.55 39.05 40.61 42.23 43.92
  G16 38.92 40.48 42.10 43.78 45.53
  G17 40.29 41.90 43.58 45.32 47.13
  G18 41.66 43.33 45.06 46.86 48.73
  G19 43.03 44.75 46.54 48.40 50.34
  G20 44.40 46.18 48.03 49.95 51.95
  """

test "one miss in twenty isn't taken for drift" {
  expect report_for(raised_table("{five_misses}\n{exact_grades}")) == """
    Saved 300 wages as 20 base rates, 3 rules and 5 exceptions.

    METHOD                           OR JUST AS WELL
    wages round to the nearest cent
    raises go to every step
    steps build on rounded wages
    raises build on rounded wages

    RULE        INCREASE  CELLS THAT FIT  GRADES
    each step         4%        75 of 80  all
    raise 2028        3%      100 of 100  all
    raise 2029      2.5%      100 of 100  all

    EXCEPTION  STEP  YEAR  PROPOSED  BY RULE  DIFFERENCE
    Custodian  3     2027     19.95    19.94       +0.01  later wages build on this
    Clerk      4     2027     24.92    24.94       -0.02  later wages build on this
    Driver     2     2027     28.07    27.99       +0.08  later wages build on this
    Mechanic   5     2027     36.97    36.94       +0.03  later wages build on this
    Engineer   3     2027     40.27    40.30       -0.03  later wages build on this

    """
}

test "five misses in 99 wages are taken for drift, since a blank isn't a wage" {
  csv = raised_table("{five_misses}\n{exact_grades}").replace("51.95,53.51,54.85", ",53.51,54.85")
  expect is_given(csv)
}

test "a grade that begins later is judged by its own first year" {
  late = "Cook,1,,20.00,20.50\nCook,2,,20.80,21.32\nCook,3,,"
  expect is_given(raised_table(five_misses) + late + "21.71,22.25")
  expect not is_given(raised_table(five_misses) + late + "21.72,22.26")
}

test "small typing mistakes aren't taken for drift, since that would only move their exceptions" {
  csv = raised_table(exact_grades)
    .replace("G6,2,26.23", "G6,2,26.26")
    .replace("G7,3,28.76", "G7,3,28.72")
    .replace("G8,4,31.45", "G8,4,31.47")
    .replace("G9,5,34.31", "G9,5,34.36")
    .replace("G10,3,33.21", "G10,3,33.27")

  expect report_for(csv)
    .starts_with("Saved 225 wages as 15 base rates, 3 rules and 5 exceptions.\n\n")
}

test "a drifted contract is found again" {
  expect_rediscovered(drifted_contract(each(0..60), each(1, 100)))
}

test "a given wage stays the base rate, even if later years point to another" {
  var proposed = expand(drifted_contract(0, 1))
  place = Place { grade: 0, step: 0, year: 0 }
  mistype(edit proposed, place, 2)
  cents = wage_at(proposed, place)

  text = file_for(proposed)
  expect text.contains("grade G0 base 2027 {money.dollars(cents)} ")
  expect text.count("except") == 1 and text.contains("except G0 1 2028 ")
}

test "a given salary with cents hides no fraction, and is an exception to rounding by the dollar" {
  var proposed = expand(drifted_contract(0, 100))
  place = Place { grade: 0, step: 3, year: 0 }
  mistype(edit proposed, place, 25)
  cents = wage_at(proposed, place)

  text = file_for(proposed)
  expect text.ends_with("at 2030\nexcept G0 4 2027 {money.dollars(cents)}\n")
  expect text.count(money.dollars(cents)) == 2 and search.infer(proposed).best.fraction_count() == 0
}
