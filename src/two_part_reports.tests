// Whole reports on tables whose raises have two parts. The real Python reader checks each file.
import ./helpers { report_for }

const flat_then_percent = """
  grade,step,2027,2028,2029
  Custodian,1,18.54,19.42,19.91
  Custodian,2,19.10,19.99,20.49
  Custodian,3,19.67,20.57,21.08
  Custodian,4,20.26,21.18,21.71
  Clerk,1,23.24,24.21,24.82
  Clerk,2,23.94,24.93,25.55
  Clerk,3,24.66,25.66,26.30
  Clerk,4,25.40,26.42,27.08
  Mechanic,1,31.48,32.62,33.44
  Mechanic,2,32.42,33.58,34.42
  Mechanic,3,33.39,34.57,35.43
  Mechanic,4,34.39,35.59,36.48
  Engineer,1,44.56,45.96,47.11
  Engineer,2,45.90,47.33,48.51
  Engineer,3,47.28,48.74,49.96
  Engineer,4,48.70,50.18,51.43
  """

test "a flat amount and then a percentage is shown in both orders" {
  expect report_for(flat_then_percent, allows_two_parts: true, version: 2) == """
    Saved 48 wages as 4 base rates, 3 rules and 0 exceptions.

    METHOD                           OR JUST AS WELL
    wages round to the nearest cent
    raises go to every step
    steps build on rounded wages
    raises build on rounded wages

    RULE            INCREASE  CELLS THAT FIT  GRADES
    each step             3%        12 of 12  all
    raise 2028  0.50 then 2%        16 of 16  all
    raise 2029          2.5%        16 of 16  all

    BOTH FIT    SAVED AS      COULD ALSO BE  GRADES
    raise 2028  0.50 then 2%  2% then 0.51   all

    No cell breaks the pattern.

    """
}

const floor_and_cap = """
  grade,step,2027,2028,2029
  Custodian,1,18.15,19.05,19.53
  Custodian,2,18.88,19.78,20.27
  Custodian,3,19.64,20.54,21.05
  Custodian,4,20.43,21.33,21.86
  Clerk,1,23.37,24.27,24.88
  Clerk,2,24.30,25.20,25.83
  Clerk,3,25.27,26.17,26.82
  Clerk,4,26.28,27.18,27.86
  Mechanic,1,28.34,29.24,29.97
  Mechanic,2,29.47,30.37,31.13
  Mechanic,3,30.65,31.57,32.36
  Mechanic,4,31.88,32.84,33.66
  Nurse,1,37.08,38.19,39.14
  Nurse,2,38.56,39.72,40.71
  Nurse,3,40.10,41.30,42.30
  Nurse,4,41.70,42.95,43.95
  Engineer,1,46.23,47.62,48.62
  Engineer,2,48.08,49.52,50.52
  Engineer,3,50.00,51.50,52.50
  Engineer,4,52.00,53.56,54.56
  """

test "a floor and a cap are found" {
  expect report_for(floor_and_cap, allows_two_parts: true, version: 2) == """
    Saved 60 wages as 5 base rates, 3 rules and 0 exceptions.

    METHOD                           OR JUST AS WELL
    wages round to the nearest cent
    raises go to every step
    steps build on rounded wages
    raises build on rounded wages

    RULE             INCREASE  CELLS THAT FIT  GRADES
    each step              4%        15 of 15  all
    raise 2028    3% min 0.90        20 of 20  all
    raise 2029  2.5% max 1.00        20 of 20  all

    No cell breaks the pattern.

    """
}

test "without the option, a floor and a cap are raises for whole grades, and exceptions" {
  expect report_for(floor_and_cap) == """
    Saved 60 wages as 5 base rates, 5 rules and 4 exceptions.

    METHOD                           OR JUST AS WELL
    wages round to the nearest cent
    raises go to every step
    steps build on rounded wages
    raises build on rounded wages

    RULE         INCREASE  CELLS THAT FIT  GRADES
    each step          4%        15 of 15  all
    raise 2028         3%        10 of 12  all
    raise 2028  0.90 flat          8 of 8  Custodian, Clerk
    raise 2029       2.5%        14 of 16  all
    raise 2029  1.00 flat          4 of 4  Engineer

    EXCEPTION  STEP  YEAR  PROPOSED  BY RULE  DIFFERENCE
    Mechanic   1     2028     29.24    29.19       +0.05  later wages build on this
    Mechanic   2     2028     30.37    30.35       +0.02  later wages build on this
    Nurse      3     2029     42.30    42.33       -0.03
    Nurse      4     2029     43.95    44.02       -0.07

    """
}

const own_raise_and_mistake = """
  grade,step,2027,2028,2029
  Trainee,1,16.54,18.04,18.58
  Trainee,2,17.37,18.87,19.44
  Trainee,3,18.24,19.74,20.33
  Trainee,4,19.15,20.65,21.27
  Custodian,1,19.24,20.37,20.98
  Custodian,2,20.20,21.35,21.99
  Custodian,3,21.21,22.38,23.05
  Custodian,4,22.27,23.47,24.17
  Clerk,1,24.48,25.72,26.49
  Clerk,2,25.70,26.96,27.77
  Clerk,3,26.99,28.55,29.13
  Clerk,4,28.34,29.66,30.55
  Mechanic,1,31.56,32.94,33.93
  Mechanic,2,33.14,34.55,35.59
  Mechanic,3,34.80,36.25,37.34
  Mechanic,4,36.54,38.02,39.16
  Engineer,1,45.26,46.92,48.33
  Engineer,2,47.52,49.22,50.70
  Engineer,3,49.90,51.65,53.20
  Engineer,4,52.40,54.20,55.83
  """

test "a grade's own raise and a mistake stand out from a two-part raise" {
  expect report_for(own_raise_and_mistake, allows_two_parts: true, version: 2) == """
    Saved 60 wages as 5 base rates, 4 rules and 1 exception.

    METHOD                           OR JUST AS WELL
    wages round to the nearest cent
    raises go to every step
    steps build on rounded wages
    raises build on rounded wages

    RULE            INCREASE  CELLS THAT FIT  GRADES
    each step             5%        15 of 15  all
    raise 2028  2% then 0.75        15 of 16  all
    raise 2028     1.50 flat          4 of 4  Trainee
    raise 2029            3%        20 of 20  all

    EXCEPTION  STEP  YEAR  PROPOSED  BY RULE  DIFFERENCE
    Clerk      3     2028     28.55    28.28       +0.27

    """
}

const three_capped = """
  grade,step,2027,2028,2029
  Custodian,1,18.54,19.00,19.57
  Custodian,2,19.28,19.76,20.35
  Custodian,3,20.05,20.55,21.17
  Custodian,4,20.85,21.37,22.01
  Custodian,5,21.68,22.22,22.89
  Custodian,6,22.55,23.11,23.80
  Custodian,7,23.45,24.04,24.76
  Clerk,1,24.24,24.85,25.60
  Clerk,2,25.21,25.84,26.62
  Clerk,3,26.22,26.88,27.69
  Clerk,4,27.27,27.95,28.79
  Clerk,5,28.36,29.07,29.94
  Clerk,6,29.49,30.23,31.14
  Clerk,7,30.67,31.44,32.38
  Mechanic,1,30.48,31.24,32.18
  Mechanic,2,31.70,32.49,33.46
  Mechanic,3,32.97,33.79,34.80
  Mechanic,4,34.29,35.15,36.20
  Mechanic,5,35.66,36.55,37.60
  Mechanic,6,37.09,38.02,39.07
  Mechanic,7,38.57,39.53,40.58
  """

test "a cap that shows in three wages is saved" {
  expect report_for(three_capped, allows_two_parts: true, version: 2) == """
    Saved 63 wages as 3 base rates, 3 rules and 0 exceptions.

    METHOD                           OR JUST AS WELL
    wages round to the nearest cent
    raises go to every step
    steps build on rounded wages
    raises build on rounded wages

    RULE           INCREASE  CELLS THAT FIT  GRADES
    each step            4%        18 of 18  all
    raise 2028         2.5%        21 of 21  all
    raise 2029  3% max 1.05        21 of 21  all

    No cell breaks the pattern.

    """
}

test "a cap that shows in two wages is reported as exceptions" {
  two_capped =
    three_capped.replace("37.60", "37.65").replace("39.07", "39.12").replace("40.58", "40.63")
  expect report_for(two_capped, allows_two_parts: true, version: 1) == """
    Saved 63 wages as 3 base rates, 3 rules and 2 exceptions.

    METHOD                           OR JUST AS WELL
    wages round to the nearest cent
    raises go to every step
    steps build on rounded wages
    raises build on rounded wages

    RULE        INCREASE  CELLS THAT FIT  GRADES
    each step         4%        18 of 18  all
    raise 2028      2.5%        21 of 21  all
    raise 2029        3%        19 of 21  all

    EXCEPTION  STEP  YEAR  PROPOSED  BY RULE  DIFFERENCE
    Mechanic   6     2029     39.12    39.16       -0.04
    Mechanic   7     2029     40.63    40.72       -0.09

    """
}

const drifted = """
  grade,step,2027,2028,2029
  Custodian,1,17.57,18.32,18.82
  Custodian,2,18.17,18.92,19.44
  Custodian,3,18.80,19.55,20.09
  Custodian,4,19.49,20.24,20.80
  Custodian,5,20.17,20.92,21.50
  Clerk,1,22.25,23.00,23.63
  Clerk,2,23.03,23.78,24.43
  Clerk,3,23.83,24.58,25.26
  Clerk,4,24.68,25.43,26.13
  Clerk,5,25.53,26.30,27.02
  Mechanic,1,30.21,31.12,31.98
  Mechanic,2,31.28,32.22,33.11
  Mechanic,3,32.36,33.33,34.25
  Mechanic,4,33.51,34.52,35.47
  Mechanic,5,34.66,35.70,36.68
  Engineer,1,42.28,43.55,44.75
  Engineer,2,43.74,45.05,46.29
  Engineer,3,45.29,46.65,47.93
  Engineer,4,46.87,48.28,49.61
  Engineer,5,48.54,50.00,51.38
  """

test "a floor is found where the first year is given" {
  expect report_for(drifted, allows_two_parts: true, version: 2) == """
    Saved 60 wages as 20 base rates, 2 rules and 0 exceptions.
    The first year's steps follow no rule to the cent, so its wages are taken as given.

    METHOD                           OR JUST AS WELL
    wages round to the nearest cent
    raises build on rounded wages

    RULE           INCREASE  CELLS THAT FIT  GRADES
    raise 2028  3% min 0.75        20 of 20  all
    raise 2029        2.75%        20 of 20  all

    No cell breaks the pattern.

    """
}

const salaries = """
  grade,step,2027,2028,2029
  A,1,38864.00,40030.00,41031.00
  A,2,40419.00,41631.00,42672.00
  A,3,42036.00,43296.00,44379.00
  B,1,44394.00,45726.00,46869.00
  B,2,46170.00,47555.00,48744.00
  B,3,48017.00,49457.00,50694.00
  C,1,51776.00,53329.00,54662.00
  C,2,53847.00,55462.00,56848.00
  C,3,56001.00,57680.00,59122.00
  D,1,59430.00,61213.00,62743.00
  D,2,61807.00,63662.00,65253.00
  D,3,64279.00,66208.00,67863.00
  E,1,70041.00,72041.00,73842.00
  E,2,72843.00,74923.00,76796.00
  E,3,75757.00,77920.00,79868.00
  F,1,78265.00,80265.00,82272.00
  F,2,81396.00,83476.00,85563.00
  F,3,84652.00,86815.00,88986.00
  G,1,87523.00,89523.00,91761.00
  G,2,91024.00,93104.00,95431.00
  G,3,94665.00,96828.00,99248.00
  H,1,96497.00,98497.00,100959.00
  H,2,100357.00,102437.00,104997.00
  H,3,104371.00,106534.00,109197.00
  """

test "a cap is found on salaries' base rates" {
  expect report_for(salaries, allows_two_parts: true, version: 2) == """
    Saved 72 wages as 8 base rates, 3 rules and 0 exceptions.

    METHOD                             OR JUST AS WELL
    wages round to the nearest dollar
    raises go to base rates only
    steps build on rounded wages
    raises build on rounded wages

    RULE              INCREASE  CELLS THAT FIT  GRADES
    each step               4%        48 of 48  all
    raise 2028  3% max 2000.00          8 of 8  all
    raise 2029            2.5%          8 of 8  all

    No cell breaks the pattern.

    """
}

const typed_in = """
  grade,step,2027,2028,2029,2030
  Custodian,1,22.32,22.88,23.78,24.43
  Custodian,2,22.99,23.56,24.46,25.14
  Custodian,3,23.68,24.27,25.17,25.86
  Custodian,4,24.39,25.00,25.90,26.61
  Custodian,5,25.12,25.75,26.65,27.38
  Clerk,1,27.97,28.67,29.57,30.38
  Clerk,2,28.81,29.53,30.43,31.27
  Clerk,3,29.67,30.41,31.32,32.19
  Clerk,4,30.56,31.32,32.26,33.15
  Clerk,5,31.48,32.27,33.24,34.15
  Mechanic,1,37.88,38.83,39.99,41.09
  Mechanic,2,39.02,40.00,41.20,42.33
  Mechanic,3,40.19,41.19,42.43,43.60
  Mechanic,4,41.40,42.44,43.71,44.91
  Mechanic,5,42.64,43.71,45.02,46.26
  Engineer,1,46.55,47.71,49.15,50.50
  Engineer,2,47.95,49.15,50.62,52.02
  Engineer,3,49.39,50.62,52.14,53.58
  Engineer,4,50.87,52.14,53.71,55.18
  Engineer,5,52.40,53.71,55.32,56.84
  """

test "a floor is found where raises start from the first year's printed wages" {
  expect report_for(typed_in, allows_two_parts: true, version: 2) == """
    Saved 80 wages as 20 base rates, 3 rules and 0 exceptions.
    Raises start from the first year's printed wages, so those are taken as given.

    METHOD                           OR JUST AS WELL
    wages round to the nearest cent
    raises build on unrounded wages

    RULE           INCREASE  CELLS THAT FIT  GRADES
    raise 2028         2.5%        20 of 20  all
    raise 2029  3% min 0.90        20 of 20  all
    raise 2030        2.75%        20 of 20  all

    No cell breaks the pattern.

    """
}

const shared_steps = """
  grade,step,2027,2028,2029,2030,2031
  G0,1,50.57,52.27,53.27,55.01,56.01
  G0,2,51.97,53.67,54.67,56.45,57.45
  G0,3,53.39,55.13,56.13,57.96,58.96
  G0,4,54.89,56.68,57.68,59.56,60.56
  G1,1,54.83,56.62,57.62,59.50,60.50
  G1,2,56.34,58.18,59.18,61.11,62.11
  G1,3,57.89,59.78,60.78,62.76,63.76
  G1,4,59.40,61.33,62.33,64.36,65.36
  G2,1,52.02,53.72,54.72,56.50,57.50
  G2,2,53.46,55.20,56.20,58.03,59.03
  G2,3,54.93,56.72,57.72,59.60,60.60
  G2,4,56.43,58.27,59.27,61.20,62.20
  G3,1,53.92,55.68,56.68,58.53,59.53
  G3,2,55.41,57.22,58.22,60.12,61.12
  G3,3,56.93,58.79,59.79,61.74,62.74
  G3,4,58.43,60.33,61.33,63.33,64.33
  G4,1,47.53,49.23,50.23,51.87,52.87
  G4,2,48.84,50.54,51.54,53.22,54.22
  G4,3,50.19,51.89,52.89,54.61,55.61
  G4,4,51.69,53.39,54.39,56.16,57.16
  """

test "a step rule for all grades isn't given again for one of them" {
  expect report_for(shared_steps, allows_two_parts: true, version: 2) == """
    Saved 100 wages as 5 base rates, 6 rules and 1 exception.

    METHOD                          OR JUST AS WELL
    wages round up to the cent
    raises go to every step
    steps build on unrounded wages
    raises build on rounded wages

    RULE              INCREASE  CELLS THAT FIT  GRADES
    each step            2.75%        10 of 10  all
    step 4           1.50 flat          4 of 5  all
    raise 2028  3.25% min 1.70        20 of 20  all
    raise 2029       1.00 flat        20 of 20  all
    raise 2030           3.25%        20 of 20  all
    raise 2031       1.00 flat        20 of 20  all

    EXCEPTION  STEP  YEAR  PROPOSED  BY RULE  DIFFERENCE
    G1         4     2027     59.40    59.39       +0.01

    """
}

const short_top_step = """
  grade,step,2027,2028
  G0,1,39.27,40.97
  G0,2,40.45,42.18
  G0,3,41.67,43.43
  G0,4,42.72,44.51
  G1,1,25.01,26.36
  G1,2,25.77,27.14
  G1,3,26.55,27.94
  G1,4,27.22,28.62
  G2,1,21.61,22.87
  G2,2,22.26,23.54
  G2,3,22.93,24.23
  G2,4,23.51,24.82
  G3,1,15.53,16.64
  G3,2,16.00,17.12
  G3,3,16.48,17.61
  G3,4,16.90,18.04
  G4,1,35.40,37.01
  G4,2,36.47,38.10
  G4,3,37.57,39.23
  G4,4,38.51,40.20
  G5,1,44.39,46.22
  G5,2,45.73,47.60
  G5,3,47.11,49.01
  G5,4,48.29,50.22
  G6,1,38.93,40.63
  G6,2,40.10,41.82
  G6,3,41.31,43.07
  G6,4,42.35,44.13
  G7,1,36.15,37.78
  G7,2,37.24,38.89
  G7,3,38.36,40.04
  G7,4,39.41,41.03
  G8,1,18.52,19.71
  G8,2,19.08,20.28
  G8,3,19.66,20.87
  G8,4,20.15,21.39
  G9,1,41.15,42.90
  G9,2,42.39,44.17
  G9,3,43.67,45.48
  G9,4,44.77,46.61
  G10,1,30.37,31.85
  G10,2,31.29,32.79
  G10,3,32.23,33.76
  G10,4,33.04,34.59
  G11,1,24.10,25.42
  G11,2,24.83,26.17
  G11,3,25.58,26.94
  G11,4,26.22,27.60
  G12,1,24.02,25.34
  G12,2,24.75,26.09
  G12,3,25.50,26.86
  G12,4,26.14,27.52
  G13,1,31.09,32.59
  G13,2,32.03,33.55
  G13,3,33.00,34.55
  G13,4,33.83,35.40
  G14,1,36.61,38.25
  G14,2,37.71,39.38
  G14,3,38.85,40.54
  G14,4,39.83,41.55
  """

test "a step that's a cent short doesn't get its grade a step rule of its own" {
  expect report_for(short_top_step, allows_two_parts: true, version: 2) == """
    Saved 120 wages as 15 base rates, 3 rules and 2 exceptions.

    METHOD                         OR JUST AS WELL
    wages round up to the cent
    raises go to every step
    steps build on rounded wages
    raises build on rounded wages

    RULE              INCREASE  CELLS THAT FIT  GRADES
    each step               3%        30 of 30  all
    step 4                2.5%        13 of 15  all
    raise 2028  0.70 then 2.5%        60 of 60  all

    EXCEPTION  STEP  YEAR  PROPOSED  BY RULE  DIFFERENCE
    G7         4     2027     39.41    39.32       +0.09
    G8         4     2027     20.15    20.16       -0.01

    """
}

test "with the option, a single raise is still shown in both forms" {
  csv = """
    grade,step,2027,2028
    Cook,1,21.00,21.50
    Cook,2,26.00,26.50
    Cook,3,31.00,31.50

    """

  expect report_for(csv, allows_two_parts: true, version: 1) == """
    Saved 6 wages as 1 base rate, 2 rules and 0 exceptions.

    METHOD                           OR JUST AS WELL
    wages round to the nearest cent  wages round down to the cent; wages round up to the cent
    raises go to every step          raises go to base rates only
    steps build on rounded wages     steps build on unrounded wages
    raises build on rounded wages    raises build on unrounded wages

    RULE         INCREASE  CELLS THAT FIT  GRADES
    each step   5.00 flat          2 of 2  all
    raise 2028  0.50 flat          3 of 3  all

    BOTH FIT    SAVED AS   COULD ALSO BE                          GRADES
    raise 2028  0.50 flat  2.4%, if raises go to base rates only  all

    No cell breaks the pattern.

    """
}
