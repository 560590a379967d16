# wagescale

A bargaining committee gets proposed wages as a large table of grades, steps and years. wagescale finds the
base rates, step increases, raises and rounding behind that table, and saves them as a short
[scale file](legacy/FORMAT.md) for the committee's comparison tool. It also prints a report of those rules
and of the exceptions, which are the wages that break the pattern. It replaces the writer in
legacy/wage_scale.py, which saves every wage as an exception.

## Running it
Building needs Stet, Python 3.11 and a C compiler. If you move the program, keep the folder tmp/main.foreign
beside it.

    stet build
    tmp/main examples/wages.csv tmp/wages.scale

That reads [this table](examples/wages.csv), saves [this file](examples/wages.scale), and prints
[this report](examples/report.txt), which ends:

    BOTH FIT   SAVED AS  COULD ALSO BE  GRADES
    each step  1.5%      0.25 flat      Trainee

    EXCEPTION  STEP  YEAR  PROPOSED  BY RULE  DIFFERENCE
    Clerk II   3     2028     24.41    24.14       +0.27
    Mechanic   5     2029     36.00    34.72       +1.28  later wages build on this

BOTH FIT shows where a flat amount and a percentage explain the same wages. An alternative's row ends with
`would change a later wage` if putting it in its rule's place would change any wage.

Your table has to be a UTF-8 CSV file with the columns `grade` and `step`, and then one for each year. Years
and each grade's steps go in order, earliest first, and can have any names. A wage is written as `20.5` or
`"$41,600.00"`, is under ten billion, and may be blank.

The command is `tmp/main [--two-part] [--exceptions FILE] TABLE OUT`.
- `--exceptions FILE` also saves the exceptions as [a CSV list](examples/exceptions.csv) for a spreadsheet.
- `--two-part` also looks for a raise for all grades that [has two parts](legacy/FORMAT.md#version-2), such as
  `0.50 then 2%`, `2% then 0.50`, `3% min 0.90` or `3% max 1.00`. A file that has one begins `wage-scale 2`, and
  an older copy of the comparison tool refuses it.

The exit code is 1 for a bad table, 2 for a bad argument or a file that can't be read, written or replaced,
and 3 if the comparison tool's own reader doesn't confirm the scale file.

The report may say that the first year is **taken as given**, which means that its wages are all saved as base
rates, with no step rule. That's done if past rounding has made its steps drift a cent or two, or if it was
typed into a spreadsheet that carries the later years unrounded. [NOTES.md](NOTES.md) has the exact rules.

## Limits
**A correct table can get false exceptions.**
- That can happen if its steps were set by hand, if it's rounded to the nickel, if its salaries are hourly wages
  times 2,080, or if it mixes hourly wages with salaries.
- It can also happen if the table has a year that's blank for everyone, a mistyped grade name, a second header in
  other words, or a lone wage followed by blanks.
- A raise's second part that shows in only one or two wages is reported as exceptions, even with `--two-part`.
- A drifted first year can keep its exceptions, if the search settles on a step rule that's far from some wages,
  or on so many rules or base rates that too few wages miss. A table that was typed in can keep one stray cent.

**A mistake can go unlisted, or be blamed on another wage.**
- A step that has no rule gets its own wage as a base rate, so a first-year mistake of any size can go unlisted
  there. Such steps are only checked if the first year would otherwise be taken as given, and most of the
  grade's steps are near another grade's `each step` increase.
- Where the first year is taken as given, a mistake in it of up to 0.08 can go unlisted, or 8.00 if wages round
  to the dollar. Where it isn't, a mistake that every year builds on can be saved as its grade's own step rules.
- Where a table can't tell which of two wages is wrong, either may be listed. That's so of a grade's first wage
  if the table has one year, if the grade has one step, or if later years were worked out from the mistake. It's
  also so of a first-year wage whose step has no rule, and of any wage that a raise rests on alone.

**The rules may not be the ones that were bargained.**
- The search doesn't try everything. It can give extra exceptions of a cent, a percentage that's slightly off,
  or the wrong rounding. That's likeliest if wages were carried unrounded, and the table is small or has only a
  step or two in each grade. Of 1,800 small random contracts, most with two-part raises, 12 got a longer file
  than they had to.
- A short grade's own step rule can be missed. A floor that just one whole grade gets is saved as its own raise.
- A large first-year mistake that's found stops the first year from being taken as given. Until it's corrected,
  the drift or stray cents are listed too, and a raise can be reported slightly off, such as 2.52% for 2.5%.
- Only exceptions are counted, even if taking the first year as given needs more rules. So where raises go to
  base rates only, and some grades have their own, a few exceptions can give way to a raise for each grade.
- The note `later wages build on this` can come a year late. A lone wage followed by blanks gets it though no
  wage follows.
- BOTH FIT judges one alternative at a time. It misses some that need other exceptions or another method, and
  one that needs another method may also need other rules or exceptions.

**Take care with the files.**
- Sending the report to OUT or to the list's file, as with `> OUT`, loses the report.
- A spreadsheet may take a name in the list for a formula, if it begins with `=`, `+`, `-` or `@`. Importing
  those columns as text prevents that.
- The scale file is saved first, so a failure or a crash can leave a new scale file beside an old list.

**Some tables are slow.**
- 60,000 wages usually take a few seconds. A million take 10 to 30 seconds and 500 to 900 MB, or 45 seconds if
  the first year is typed in.
- Grades with hundreds of rows and no step rule are slow. As 100 grades of 120 rows, 60,000 wages took 23
  seconds, and as 20 grades of 600 rows, 100 seconds.
- So is a grade with hundreds of raises or step rules. 60,000 wages take 10 seconds over 600 years, and more than
  a minute over thousands.
- `--two-part` adds a second or two to 60,000 wages. It can add 20 seconds if they span dozens of years and
  thousands of them fit no rule, and more if they span hundreds.

## What's proved
- Every row that has a wage is read once, under its own grade and in order, with each wage in its own year and
  at just the amount that its cell spells. Nothing is added. A table is accepted exactly when it's
  [valid](src/proposal_spec.stet). The proof starts from the cells as Stet's libraries split and trim them.
- A cell is an exception exactly when its rule doesn't give its wage. Each exception gets one row of the report,
  with its names, its proposed wage and its rule's wage, and no other cell does. The list has the same rows.
- If a flat amount in cents fits in place of a saved percentage, the report shows both. So it does if a
  percentage of up to four decimal places fits in place of a flat amount, or a `then` raise fits in the other
  order. The row's note follows from working the table out again with just that rule replaced.
- The first year is only taken as given if that leaves fewer exceptions, and each of its wages is within 0.08
  (or 8.00) of what the scale with step rules gives it, both before and after grades are lent another's increase.
  Unless it's for drift, the same holds of the scale whose raises go to every step.
- If the saved scale has no two-part raise, it's the one that the search for single raises found.
- A run that succeeds prints its whole report, which is about the table that was read and the file that was
  saved. If it was asked for the list, it has saved that too.
- Each increase adds its amount, to a millionth of a cent, and each wage is rounded as the method says.

The proofs judge wages by the rules that the search found, so they don't show that every mistake is listed. Nor
do they show that a run finishes without a crash.

It's also proved that every run makes these checks, and saves no file that fails one:
- The comparison tool's reader expands the scale file to just the wages in the table.
- Neither the scale file nor the list is the table itself, and the list isn't the scale file.
- An ordinary file is only replaced if it's empty, or begins as the new one's kind does. Another program could
  still write to it between that check and the save.

No run succeeds without a check that each two-part raise gives at least three more of its wages than any flat
amount or any percentage of up to four decimal places.

## What's only tested
- The search is only tested. That covers which rules it finds, that they're the roundest and none is idle or a
  repeat, which wage it blames for a mistake, and which scales and lent increases judge the first year.
- The proofs take on trust which version of the earlier wage a rule builds on: rounded or not, and an exception's
  or its rule's.
- They don't cover an exception's difference and note, the comparison of wages behind `would change a later wage`,
  or the alternatives that need other exceptions or another method.
- They don't cover the Python reader, or the wording and layout of the report and both files. On random contracts,
  tests compare the printed report with what the reader gives, and check that any table gets a file.
- Tests alone show that `--exceptions` changes neither the report nor the scale file, that `--two-part` doesn't if
  no such raise is saved, and that a crash or a failing disk leaves each file either old or new.

To check all this, run `stet prove --thorough` and `stet test --thorough --scripts`.
