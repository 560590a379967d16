# Reviews

## 2027-01-09, at 833f69b
Ran the built program on 18,500 random tables: extreme wages and blanks, known contracts with planted
mistakes, and drifted first years, with and without `--two-part`. Also tried odd names, malformed CSV,
added and dropped steps, links, pipes, other names for the table and the scale file, a full standard
output, and 60,000 wages in many shapes. Didn't try a million wages.

No run panicked, lost a file or failed the old reader's check, and each list that was compared had just
the scale file's exceptions. Four bugs were found, and none needs an option.

### Bug 1: a large first-year mistake passes for drift
Steps here are 3% apart, give or take two cents, and 2028 adds 2.5%. B's step 6 should start at 30.92.
It's 1.00 short, and pays less than step 5.

    grade,step,2027,2028
    A,1,22.66,23.23
    A,2,23.35,23.93
    A,3,24.07,24.67
    A,4,24.79,25.41
    A,5,25.51,26.15
    A,6,26.28,26.94
    A,7,27.07,27.75
    A,8,27.88,28.58
    B,1,26.67,27.34
    B,2,27.49,28.18
    B,3,28.29,29.00
    B,4,29.13,29.86
    B,5,30.03,30.78
    B,6,29.92,30.67
    B,7,31.84,32.64
    B,8,32.80,33.62
    C,1,31.77,32.56
    C,2,32.71,33.53
    C,3,33.70,34.54
    C,4,34.71,35.58
    C,5,35.76,36.65
    C,6,36.83,37.75
    C,7,37.93,38.88
    C,8,39.06,40.04

- **Right:** B 6 2027 is an exception. README.md says that only small mistakes pass for drift, and that
  "one larger mistake brings the long list of exceptions back". See also rule 7 in NOTES.md.
- **Got:** `24 base rates, 1 rule and 0 exceptions`, the line that the first year is taken as given, and
  `No cell breaks the pattern.` That's the same as for the corrected table, and for `B,6,20.92,21.44`,
  which is 10.00 short.

Of 2,000 small drifted tables, each with one first-year mistake of 0.27 to 1.00 that later years build
on, 48 were taken as given with no exception.

### Bug 2: a mistyped wage is left off the list, and two correct ones are blamed
Steps are 3% apart, give or take a cent, and 2028 adds 2.75%. A's step 1 in 2028 should be 32.79. As
typed, it's above step 2.

    grade,step,2027,2028
    A,1,31.91,33.79
    A,2,32.87,33.77
    A,3,33.86,34.79
    A,4,34.87,35.83
    B,1,39.58,40.67
    B,2,40.77,41.89
    B,3,41.99,43.14
    B,4,43.26,44.45
    C,1,20.31,20.87
    C,2,20.92,21.50
    C,3,21.55,22.14
    C,4,22.19,22.80

- **Right:** A 1 2028 is an exception of +1.00. It's the only wage that isn't 2.75% above the year before.
  With it corrected, the program finds nothing wrong in grade A.
- **Got:** the 2028 raise fits `12 of 12`, and the mistyped wage isn't listed. The list for the employer
  says that two correct wages of 2027 are each about a dollar short:

      A,1,2027,31.91,32.89,-0.98,
      A,2,2027,32.87,33.88,-1.01,later wages build on this
      B,4,2027,43.26,43.25,0.01,later wages build on this

Of 2,000 small drifted tables, most of two years, with a mistake in a first step's second year, 26 left
it off the list.

### Bug 3: minutes of work where a grade has thousands of rows
Five grades, each with 2,400 rows (one per employee, say), over five years. First-year wages are random,
from 15.00 to 60.00, and each later year adds 3%, to the nearest cent.

- **Right:** a few seconds, as README.md says of 60,000 wages. Its warning is about hundreds of raises or
  step rules, and this scale has four raises and no step rule.
- **Got:** the right scale, after 259 seconds. The same number of wages took 74 seconds as 20 grades of
  600 rows, 16 as 100 of 120, and 2.4 as 1,000 of 12.

### Bug 4: "later wages build on this" where there are no later wages
Put the row `Custodian,Temp,,17.00,,` just under the header of examples/wages.csv.

- **Right:** one more exception, with no note. A file with just `except Custodian Temp 2028 17.00` for that
  row expands to the table.
- **Got:** three more, in the report, the scale file and the list. The note is false, and the blanks are
  shown as wages that the employer left out:

      Custodian,Temp,2028,17.00,,,later wages build on this
      Custodian,Temp,2029,,17.85,,
      Custodian,Temp,2030,,18.43,,

### For the owner to decide
These follow from gaps that README.md or NOTES.md names. Each was seen, and could hurt a user.
- **Formulas in the list.** A grade named `=HYPERLINK("http://x","y")` goes into the list as it is. This
  is the open question in NOTES.md.
- **A first-year mistake in a step that has no rule is never listed.** With steps 37.96, 39.08, 41.26 and
  41.49, beside a grade with 3% steps, the third is 1.00 too high, and the report doesn't say that the
  grade went unchecked. If the later years don't build on such a mistake, the next year's correct wage
  is blamed: `A,3,22.91,22.86,23.55`, among uneven steps that rise 3% a year, lists 22.86 and not 22.91.
- **A correct, drifted table can get large false exceptions,** even where raises build on rounded wages.
  Nine of 2,000 got one of over 0.08, such as +0.63 from an invented `step 5  0.95 flat  1 of 3`.
- **Other rounding isn't recognized, and nothing says so.** A correct table of 80 wages, rounded to the
  nickel, got 16 rules and 29 exceptions. As hourly wages times 2,080, all 60 later wages were exceptions.
- **Both forms aren't always shown,** though SPEC.md has no condition. The steps 22.00, 22.35, 22.70 and
  23.05 show only `0.35 flat`, and 1.57% on unrounded wages gives them too. Where raises go to base rates
  only, one grade's own raise is an exception, in neither form. The owner has accepted both before.
- **A floor that only one or two wages get** is sent to the employer as exceptions, even with `--two-part`.
- **A second header in other words,** such as `Class,Level,2029,2030`, is saved as a grade's wages, and
  the rows under it get the first header's years.
- **`--exceptions x ... > x`** exits with 0, and the report is lost. So does sending the report to OUT.

## 2027-01-09, second review, at 842893f
Looked where the first review didn't. Ran the built program on about 18,000 random tables from known
contracts, correct or with one mistake: whole-dollar wages, raises with three decimal places, steps set by
hand or by grade, one year, one step, and grades that begin late. Also tried a million wages, blank years,
other encodings and line endings, a file cut short, misplaced arguments, eight runs at once, closed
standard streams, and stray Python modules and settings.

No run panicked or failed the old reader's check. Two more bugs were found, and neither needs an option.
Bugs 1 to 4 are still open, since the code hasn't changed.

### Bug 5: where hourly wages are whole dollars, a missed raise goes unlisted
Each step and each year adds 1.00. The aide on step 1 should get 19.00 in 2029, and gets no raise at all.

    grade,step,2027,2028,2029
    Aide,1,17.00,18.00,18.00
    Aide,2,18.00,19.00,20.00
    Aide,3,19.00,20.00,21.00
    Cook,1,21.00,22.00,23.00
    Cook,2,22.00,23.00,24.00
    Cook,3,23.00,24.00,25.00

- **Right:** Aide 1 2029 is an exception of -1.00. It's the only one of twelve raises that isn't 1.00, and
  SPEC.md has the command highlight cells that break the pattern. The program does list it if 0.25 is added
  to every wage, and it finds three rules of `1.00 flat` if the wage is corrected.
- **Got:** `No cell breaks the pattern.` The report says that wages round to the nearest dollar, and that
  2029's raise is `3.5%`, fits `6 of 6`, and could also be `0.60 flat`. Nobody got either.

Of 1,000 such tables, each with one wage that's 1.00 off, 50 got no exception. The largest had 80 wages.

### Bug 6: a raise such as 2.826% isn't found if wages are carried unrounded
Make a correct table from this file, with `python3 legacy/wage_scale.py expand FILE`:

    wage-scale 1
    years 2027 2028
    build steps on unrounded
    build raises on unrounded
    steps 1 2 3 4 5 6 7 8 9 10
    grade A base 2027 18.40
    grade B base 2027 22.15
    grade C base 2027 28.73
    grade D base 2027 37.90
    step 3%
    raise 2.826% at 2028

- **Right:** no exception, as in that file. NOTES.md asks such a percentage to explain one more cell than a
  plain one, and this explains five more. A raise that follows a price index can look like this.
- **Got:** `raise 2028  2.82%  35 of 40`, and five correct wages listed as a cent too high, such as A 10 2028.

README.md warns of extra exceptions mostly in small tables, but this happens to nearly every large one. Of
200 correct tables of 1,000 wages, with four such raises, 198 got exceptions: typically 28, and up to 72.
With raises of two decimal places none did, and with rounded wages one did.

### More for the owner to decide
These follow from rules or gaps that README.md or NOTES.md names. Each was seen, and could hurt a user.
- **Steps that were set by hand often get large false exceptions,** since two that agree by chance make a
  rule. The steps 38.47, 39.71, 40.40, 41.33 and 42.66, with a raise of 3.5%, get `each step  3.22%  2 of 4`,
  and two wages are listed as 0.59 and 0.37 short. Of 300 correct tables with random steps, 84 got exceptions.
- **A mistake in a grade's first wage can be blamed on the next wage,** with no hint that it may be either.
  With steps 21.15, 22.81 and 23.49, beside a grade with 3% steps, 22.81 is listed as 1.03 too high, when
  21.15 is 1.00 short. That happens if the table has one year, if the grade has one step, or if the later
  years were worked out from the mistake.
- **The note `later wages build on this` can be on the wrong year.** If a middle step's first-year wage is
  mistyped, and its raises are worked out from that, then it gets no note, and the second year's wage does.
- **A grade's own step rule can be missed.** The steps 25.16, 25.91 and 26.66 are each 0.75 apart. Beside
  grades with 2% and 3% steps, and with raises of 2.75% and 2.5%, the last was listed as 0.03 short of 3%.
- **A year that's blank for everyone gives false exceptions in other years.** With an empty column after
  2027 in examples/wages.csv, 2030's raise becomes 3.245%, and four correct wages of 2029 and 2030 are listed.
- **Hourly wages and salaries can't share a table,** if the salaries round to the dollar. Of 40 correct
  salaries beside 40 hourly wages, 37 were exceptions, and nothing says why.
- **A grade's name mistyped in one row** makes a new grade, and the real grade's next step is listed as too high.
- **OUT replaces any file but the table.** `tmp/main first.csv second.csv`, as `tmp/main *.csv` may give,
  overwrites the second table, and exits with 0.
- **A million wages can take more than README.md says:** 24 to 39 seconds here, and 1,160 MB as 200,000
  grades. With `--two-part`, they took 54 seconds.
