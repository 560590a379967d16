# wagescale

Turns a table of proposed wages into a short scale file for the comparison tool. It finds the base
rates, step increases and raises, works out where the table was rounded, and reports the cells that
break the pattern. It replaces the writer in legacy/wage_scale.py, which saves every wage as an
exception, and checks each file with that module's reader before saving it.

Building needs Python 3.11 and a C compiler. Keep the folder tmp/main.foreign beside the program.

    stet build
    tmp/main examples/wages.csv tmp/wages.scale
    python3 legacy/wage_scale.py expand tmp/wages.scale | diff - examples/wages.csv

That saves [this file](examples/wages.scale) ([the format](legacy/FORMAT.md)), and prints
[this report](examples/report.txt), which ends:

    BOTH FIT   SAVED AS  COULD ALSO BE  GRADES
    each step  1.5%      0.25 flat      Trainee

    EXCEPTION  STEP  YEAR  PROPOSED  BY RULE  DIFFERENCE
    Clerk II   3     2028     24.41    24.14       +0.27
    Mechanic   5     2029     36.00    34.72       +1.28  later wages build on this

The table is a UTF-8 CSV file with the columns `grade` and `step`, and then one for each year. Years
and each grade's steps go in order, earliest first, and can have any names. A wage is written as
`20.5` or `"$41,600.00"`, is under ten billion, and may be blank.

The exit code is 1 for a bad table, 2 for a bad argument or a file that can't be read or written, and
3 if the old reader doesn't confirm the file. 60,000 wages take a few seconds, and a million take
about 20 seconds and 500 MB.

## What's proved
- The only file that's saved is one that the old reader has just expanded to the table as it was
  read. That's checked on every run, and the proof is that the check can't be skipped. Nor can the
  check that the output isn't the table itself.
- A cell is marked as an exception exactly when its rule doesn't give its proposed wage, and every
  marked cell is in the list that the file and the report are made from.
- If any flat amount in cents gives all the wages that follow a percentage, or any percentage of up
  to four decimal places gives all that follow a flat amount, then one is found, and it does give them.
- Rounding goes to the nearest cent or dollar, or down or up, as the method says.

## What's only tested
- Reading the CSV, the Python module, and the wording of the file and the report.
- Which rule and which earlier wage each cell is given, and that increases are applied as the old
  reader applies them. Generated tables are compared with that reader.
- Gathering each rule's wages to see whether both forms fit, and the alternatives that need other
  exceptions or another method.
- That the rules are the ones that were bargained. The search doesn't try everything, so a file can
  be longer than it had to be. That's likeliest in a small table whose wages were carried unrounded,
  where it shows as extra exceptions of a cent.
