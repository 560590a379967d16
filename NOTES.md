# Notes

## What must always hold
1. Expanding the scale file gives every proposed wage to the cent, and no wage that wasn't proposed. No file is
   saved until the old reader has confirmed that.
2. A cell that departs from its rule is always an exception, and a cell that follows it never is. The report and
   the list have the same exceptions, with the same wages.
3. When a flat raise and a percentage both fit, the report shows both. An alternative with no note and no
   condition ("with other exceptions" or "if ...") can replace its rule, and every wage stays the same.
4. A wage that can't be read to the cent is refused, and never rounded or skipped.
5. A run never overwrites the table, and never replaces a file unless it's empty, or of the kind that's being
   saved there. A run that saves no scale file leaves the list's file as it was.
6. Taking the first year as given never hides a wage that's more than 0.08 (or 8.00) from the increase that it's
   judged by.
7. One or two wrong wages never become the second part of a raise: each saved two-part raise gives at least three
   more of the wages that it covers than any single percentage or flat amount would.
8. `--exceptions` changes neither the report nor the scale file of a run that succeeds. Nor does `--two-part`,
   unless the table gets a two-part raise.
9. No saved rule just repeats the increase that all of its cells would get without it.

## Other rules
A miss is *large* if it's more than 0.08 from its rule, or 8.00 where the scale rounds to the dollar, or if it has
only one of its two wages. A grade's *first year* is the first in which it has any wage.

### The table
- Cells are trimmed of spaces and of a leading byte-order mark. Names are otherwise compared exactly. A grade's
  rows needn't be together, and a row with no wages is left out.
- A comma in a wage only separates thousands, and such a wage can't begin with 0. So `1,500` is 1500.00, and
  `0,500` and `20,50` are refused.
- A second header row is refused. That's a row that begins `grade,step`, or that repeats the years just as they're
  written. With only one year, its second cell has to be `step` too.
- A blank cell is an exception if the rules would give it a wage. 0.00 is a wage and not a blank, and it's never
  taken to hide a fraction.

### Which scale is saved
- The shortest scale is saved, then the one with the roundest numbers, and then the one with the commonest method.
  It gives way to one that's as short and has as many large misses, if later wages build on fewer of them.
  Between equally round increases, the percentage is saved.
- A scale's length counts its base rates, rules and exceptions. A rule counts once for each grade that it names,
  and a two-part raise counts twice. A small miss isn't counted in the step after a large one that's listed in the
  next year too. A rule that sets no wage is counted and then dropped, and its cells get no base rates in its place.
- A percentage with more than two decimal places (other than eighths), or a base rate with a hidden fraction, has
  to explain one more cell than a plain number would. One that explains just one more isn't believed, and that
  cell is an exception. Only a grade's first base rate can hide a fraction.
- Where wages are carried unrounded, three decimal places are tried for raises and `each step` rules. A fourth is
  only found where pairs of printed wages show it.
- Rounding to the dollar is only tried if most wages are whole dollars of 100.00 or more.
- A new rule has to fit at least half of the cells that it covers. A year's raise for all grades can rest on one
  cell. Any other rule has to explain two more cells, or three for a group of grades that couldn't have it alone.
- For a step rule, a first-year wage may count as what the next year implies, if the steps on both sides then fit.
  It doesn't if they already fit the rules for all grades, and three steps in four do.
- A rule doesn't name a grade that would get the same increases without it. Nor does a step rule, unless it's
  lent, name one that would have no more exceptions without it, with a large miss counted twice.
- A grade's first wage isn't blamed if the next step or the next year follows from it, unless it has cents where
  wages round to the dollar.
- Where raises go to base rates only, one grade's own raise appears as an onward exception, and neither of its
  forms is shown.

### Taking the first year as given
- The shortest scale that takes the first year as given replaces the shortest with step rules if it has fewer
  exceptions in the whole table, and one of two reasons holds. The report's second line says which.
  - **Drift.** At least five first-year wages are exceptions to the step rules, that's more than one in twenty, and
    none is a large miss. A blank counts neither for nor against.
  - **Typed in,** if there's no drift. The given scale's raises build on unrounded wages, and it has at least two
    fewer exceptions after the first year, counted over all grades. If one on rounded wages is as short and as
    round, that's the given scale, and the step rules stay. In a table of 500 rows or more, if no later year has
    more than one exception in twenty wages, this is only tried when the raises already found gain two by it.
- Before that, the first year is checked by the scale with step rules. A typed-in one is then checked by the shortest
  scale whose raises go to every step. The first of those that has a large first-year miss, with or without lending,
  is saved instead. It's saved with the lending, unless that would leave no such miss listed where there was one.
- A grade that has steps with no rule is lent the `each step` increase that the most of its steps are within 0.08
  (or 8.00) of, if that's over half of those after its first. After a wage that isn't, the next step may follow
  either it or the rule's wage. A step's own rule still counts, and the lent rule needn't fit half of its cells.
- A step that's blank in a given first year has no base rate, so its first wage is an exception. So is a given wage
  with cents, if wages round to the dollar.

### Two-part raises
- Both parts are above zero, and the percentage has up to two decimal places. A grade can have a single raise of
  its own in its place, and the two-part raise has to fit at least half of the cells that are left.
- It has to make the scale shorter than single raises do. Its lead over a single raise is judged by the saved
  method, from the earlier wages that the saved file gives.
- Among those that fit equally well by one method, the one with the roundest numbers is saved, and then one whose
  flat amount comes first. Where all else is as round, whole dollars beat cents, and more zeros beat fewer, so
  `3% then 1000.00` beats `971.00 then 3%`.
- With `--two-part`, the scales that judge the first year may have two-part raises too.

### The report
- A form fits when it gives the wages that the rule itself sets, by the saved method, from the earlier wages that
  the saved file gives. If all of a rule's cells are exceptions, it has to give them the same wages as the rule does.
- A `then` raise's only alternative is the other order with the same percentage, and the roundest flat amount that
  fits. A `min` or `max` raise has none, and a single raise never has a two-part one.
- In a rule's list of grades, a name is quoted if it has a comma or a quote, or is `all`.

### The files
- A scale file begins with `wage-scale`, and a list with its header, whatever follows. A byte-order mark before
  either makes it another kind, and so does being unreadable. If either file would replace another kind, nothing is
  saved or reported, and the message names that file.
- `/dev/stdout`, `/dev/stderr`, `/dev/fd/1` and `/dev/fd/2` aren't ordinary files, even if they lead to one.
- A list that's the table or the scale file, under any name, is refused before anything is saved, unless the scale
  file was new or empty. If the list is refused or can't be written, no report is printed.
- The list is UTF-8 with no byte-order mark, and its lines end with a line feed. It has the report's rows in order,
  or just its header. Amounts have two decimal places and no plus sign. Where the report says `none`, that field and
  the difference are empty.
- The list keeps names as the table has them, even with control characters, which the report replaces. A field is
  quoted only if it has a comma, a quote, a line feed or a carriage return, and its quotes are doubled.
