Saved 92 wages as 5 base rates, 7 rules and 2 exceptions.

METHOD                           OR JUST AS WELL
wages round to the nearest cent
raises go to every step
steps build on rounded wages
raises build on unrounded wages

RULE         INCREASE  CELLS THAT FIT  GRADES
each step          3%        12 of 12  all
step 5             5%          4 of 4  all
each step        1.5%          2 of 2  Trainee
raise 2028      2.75%        22 of 23  all
raise 2029  0.85 flat        22 of 23  all
raise 2030      3.25%        20 of 20  all
raise 2030  0.90 flat          3 of 3  Trainee

BOTH FIT   SAVED AS  COULD ALSO BE  GRADES
each step  1.5%      0.25 flat      Trainee

EXCEPTION  STEP  YEAR  PROPOSED  BY RULE  DIFFERENCE
Clerk II   3     2028     24.41    24.14       +0.27
Mechanic   5     2029     36.00    34.72       +1.28  later wages build on this
