# wagescale

Turns a table of proposed wages into a short scale file for the comparison tool. It finds the base
rates, step increases and raises, works out where the table was rounded, and reports the cells that
break the pattern. It replaces the writer in legacy/wage_scale.py, which saves every wage as an
exception, and checks each file with that module's reader before saving it.

Building needs Python 3.11 and a C compiler. Keep the folder tmp/main.foreign beside the program.

    stet build
    tmp/main examples/wages.csv tmp/wages.scale
    python3 legacy/wage_scale.py expand tmp/wages.scale | diff - examples/wages.csv

That saves [this file](examples/wages.scale) ([the format](legacy/FORMAT.md)), and prints
[this report](examples/report.txt), which ends:

    BOTH FIT   SAVED AS  COULD ALSO BE  GRADES
    each step  1.5%      0.25 flat      Trainee

    EXCEPTION  STEP  YEAR  PROPOSED  BY RULE  DIFFERENCE
    Clerk II   3     2028     24.41    24.14       +0.27
    Mechanic   5     2029     36.00    34.72       +1.28  later wages build on this

An alternative's row ends with `would change a later wage` if putting it in its rule's place, with the
rest of the file as it is, would change any wage. One with no note and no condition ("with other
exceptions" or "if ...") can replace its rule. That holds for one alternative at a time.

A mistyped wage is told from the correct ones by the steps and years around it. **Where a table can't
tell which of two wages is wrong, either may be listed.** That's so of a grade's first wage if the table
has one year, if the grade has one step, or if later years were worked out from the mistake. It's also so
of a first-year wage whose step has no rule, and of any wage that a raise rests on alone.

The table is a UTF-8 CSV file with the columns `grade` and `step`, and then one for each year. Years
and each grade's steps go in order, earliest first, and can have any names. A wage is written as
`20.5` or `"$41,600.00"`, is under ten billion, and may be blank. Rounding to the dollar is for salaries,
so it's only tried if most wages are whole dollars of 100.00 or more.

The scale file only replaces an ordinary file that's empty or begins with `wage-scale`, and the list below
only one that's empty or begins with its header. If either would replace another, nothing is saved or
reported, the exit code is 2, and the message names that file.

## The exceptions, for a spreadsheet
`--exceptions FILE` also saves the exceptions as a UTF-8 CSV file, replacing any earlier list. The report
and the scale file are the same as without it.

    tmp/main --exceptions tmp/exceptions.csv examples/wages.csv tmp/wages.scale

That saves [this list](examples/exceptions.csv):

    grade,step,year,proposed,by rule,difference,note
    Clerk II,3,2028,24.41,24.14,0.27,
    Mechanic,5,2029,36.00,34.72,1.28,later wages build on this

There's a row for each exception, in the report's order, or just the header if there are none. Amounts
have two decimal places, and no plus sign. Where the report says `none`, that field and the difference
are empty. A field is quoted only if it has a comma, a quote or a line break, and its quotes are doubled.
Each line ends with a line feed. Names are written as the table has them, so **a spreadsheet may take one
that begins with `=`, `+`, `-` or `@` for a formula.** Importing those columns as text prevents that.

A run that saves no scale file leaves FILE as it was. If FILE can't be written, or is the table or the
scale file, the exit code is 2 and no report is printed. The scale file may have been saved by then.

## Raises that have two parts
With `--two-part`, a year's raise for all grades may also take one of these forms. Both parts are above
zero, the percentage has up to two decimal places, and the wage is rounded once, after both.

| Form | The new wage |
|-|-|
| `0.50 then 2%` | Add 0.50, and then 2% of that sum. |
| `2% then 0.50` | Add 2%, and then 0.50. |
| `3% min 0.90` | Add 3% or 0.90, whichever is more. |
| `3% max 1.00` | Add 3% or 1.00, whichever is less. |

A grade can still have a single raise of its own in its place, and steps keep single increases. Where a
`then` raise's wages also come from the other order, with the same percentage, BOTH FIT shows that.

A two-part raise is only saved if it gives at least three more of the wages that it covers than any
single percentage or flat amount would. So **a second part that shows in only one or two wages is
reported as exceptions.** It also counts as two rules, and has to make the scale shorter, so a floor
that just one whole grade gets is saved as that grade's own raise.

A file with such a raise begins `wage-scale 2`, and an older copy of the comparison tool refuses it. A
table that gets none is saved and reported just as it is without the option.

## A first year that has drifted
A table's first year is usually today's pay, and past rounding may have left its steps a cent or two
off any pattern. A grade's first-year wages are those of the first year in which it has any. The
command first finds the shortest scale with step rules, and then takes the first year as given if:
- at least five first-year wages are exceptions to that scale, and that's more than one in twenty,
- each of them has a wage by rule, and is within 0.08 of it, or 8.00 where wages round to the dollar, and
- taking it as given leaves fewer exceptions in the whole table.

Before that, a grade that has steps with no rule is judged by another grade's `each step` increase, if
most of its steps are within 0.08 (or 8.00) of that. A wage that's further off is then an exception, and
the first year isn't taken as given. **Steps that follow no rule even roughly stay unchecked,** and so do
steps with no rule if no grade has an `each step` increase, or if the first year wouldn't otherwise be
taken as given, for this reason or the next.

Where it's taken as given, every first-year wage is saved as a base rate, there's no step rule, and the
report's second line says so. A table can't tell drift from small mistakes, so **small first-year
mistakes can pass for drift, and one larger mistake brings the long list of exceptions back until it's
corrected.** A correct table can also keep its list, if the search settles on a step rule that's far from
some wages, or on so many rules or base rates that too few wages miss.

## A first year that's typed in
A spreadsheet often has today's pay typed in as printed, and each later year as a formula that's only
rounded for show. So where those three conditions aren't met, the first year is also taken as given if:
- raises then build on unrounded wages, and
- that leaves fewer exceptions in the whole table, and at least two fewer after each grade's first year,
  counted over all grades.

It's saved in the same way, and the report's second line says that raises start from the printed wages.

Before that, the first year is judged as for drift, with the same limit and the same lending of increases,
by the shortest scale with step rules, and then by the shortest whose raises go to every step. The first
of them that has a wage over the limit is saved instead, and lists that wage.

So **one stray cent can stay** in the later years of a correct table, **a small first-year mistake can pass
unlisted, and a large one brings the stray cents back until it's corrected.** Where the conditions aren't
met, a mistake that every year builds on can still be saved as its grade's own step rules.

Only exceptions are counted, even if taking the first year as given needs more rules. So where raises go to
base rates only, and some grades have raises of their own, a few exceptions can give way to a raise for each
grade.

## Exit codes and speed
The exit code is 1 for a bad table, 2 for a bad argument or a file that can't be read or written, and
3 if the old reader doesn't confirm the file. 60,000 wages take a few seconds, and a million take
10 to 30 seconds and 500 to 900 MB, or 45 seconds if the first year is typed in. It's slower if one grade
has hundreds of raises or step rules: 60,000 wages over 600 years take 10 seconds, and over thousands of
years, more than a minute.

`--two-part` adds a second or two to 60,000 wages. It can add 20 seconds if they span dozens of years
and thousands of them fit no rule, and more if they span hundreds.

## What's proved
- **Reading.** Every row that has a wage is kept once, under its own grade and in order, with each
  wage in its own year and at just the amount that its cell spells. Nothing is added. A table is
  accepted exactly when it's [valid](src/proposal_spec.stet), so one with an unreadable wage never is.
  The proof starts from the cells as Stet's libraries split and trim them, less any byte-order mark.
- **Exceptions.** A cell is an exception exactly when its rule doesn't give its wage. Its rule is its base
  rate, or else the last rule that covers it, applied to the year or the step before. Each exception gets
  one row of the report, with its grade, step, year, proposed wage and rule's wage, and no other cell does.
- **Both forms.** If a flat amount in cents gives all the wages that follow a saved percentage, the report
  has a row with both. So it does if a percentage of up to four decimal places fits in place of a saved
  flat amount, or a `then` raise fits in the other order. NOTES.md says what it takes to fit.
- **Notes.** That row says `would change a later wage` exactly if the alternative would change one. It's
  proved that the table is worked out again with just that rule replaced, and that the note follows the
  comparison of the old wages with the new. The comparison itself is only tested.
- **A given first year.** For either reason, it's only taken as given if that leaves fewer exceptions, and if
  each of its wages is within 0.08 (or 8.00) of what the scale with step rules gives it, both before and
  after grades are lent another's increase. Unless it's for drift, the same holds of the scale whose raises
  go to every step. Finding those scales, and choosing which grade is lent which increase, is only tested.
- **No two-part raise.** If the saved scale has none, it's the one that the search for single raises found,
  and so are the methods that do just as well.
- **The report** of a run that succeeds is printed whole, has the rows above, and is about the table that
  was read and the file that was saved.
- **The list.** With `--exceptions`, a run that succeeds has saved FILE, and not before the scale file. Its
  rows are the report's exceptions, in the same order, with the same names, wages, differences and notes.
- **Arithmetic.** An increase adds its amount, to a millionth of a cent, and a two-part raise adds what
  the table above says. Rounding goes to the nearest cent or dollar, or down or up, as the method says.

The proofs have three limits:
- They judge wages by the rules that the search found, so **they don't show that every mistake is listed.**
  A step that has no rule, and is lent none, gets its own wage as a base rate, which always fits. So a
  first-year mistake of any size can go unlisted there, and doesn't stop the first year from being taken
  as given.
- They stop at the rows of the report and the list. Putting a rule into words, laying out columns, and
  quoting and joining the list's fields are only tested.
- They don't show that a run finishes without a crash.

## What's checked on every run
- The old reader expands the file to just the wages in the CSV, or else nothing is saved.
- Neither the scale file nor the list is the table itself, and the list isn't the scale file.
- Just before it's replaced, an ordinary file is empty or begins as the new one's kind does. Another program
  could still write to it between that check and the save.
- Each two-part raise gives at least three more of its wages than any single percentage or flat amount.

It's proved that no file is saved without passing the first three checks, and that no run succeeds without
passing the fourth, which misses no flat amount in cents and no percentage of up to four decimal places.

## What's only tested
- The Python module, the wording and version of the scale file, and that any table gets a file that
  passes the checks.
- The report's wording and layout. On random contracts, its printed rules, alternatives, notes and
  exceptions are compared with what the old reader gives when a line of the file is changed or removed.
- The list's header, quoting, line endings and number format.
- That an exception's difference is right, and its note `later wages build on this`. The proofs only show
  that the report and the list agree on them.
- That `--exceptions` changes neither the report nor the scale file, and nor does `--two-part` if no such
  raise is saved.
- Which version of the earlier wage a rule builds on: rounded or not, and an exception's or its rule's.
  The proofs about exceptions, both forms, notes, the first year and two-part raises take that as given.
- The alternatives that need other exceptions or another method. They're tested on just a few
  examples, and some are missed. One that needs another method may also need other rules or exceptions.
- That a mistyped wage is the one that's listed, and that a percentage of three decimal places is found.
- That a drifted or typed-in first year is taken as given, how many misses that takes, and what's saved
  then, or in its place if a wage is over the limit.
- That a crash or a failing disk leaves the old scale file or the new one, and the same for the list.
  It can leave a new scale file beside an old list.
- That the rules are the ones that were bargained. The search doesn't try everything, so a file can
  be longer than it had to be. That's likeliest if wages were carried unrounded, and the table is small
  or has only a step or two in each grade. It shows as extra exceptions of a cent, a percentage that's
  slightly off, or the wrong rounding.
- That a two-part raise is found, that it's the roundest and makes the scale shorter, and that none is
  saved without the option. Of 1,800 small random contracts, most with such raises, 12 got a longer
  file than they had to. All but one of those carried unrounded wages.
- That an alternative's numbers are the roundest, and that a single raise never gets a two-part one.
- That each saved rule sets some wage, and doesn't just repeat the increase that its cells would get without it.
