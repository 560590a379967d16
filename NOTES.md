# Notes

## What must always hold
1. Expanding the file gives every proposed wage to the cent, and no wage that wasn't proposed.
2. No scale file is saved until the old reader has expanded it to the proposed table.
3. A cell that departs from its rule is always an exception, and a cell that follows it never is.
4. When a flat raise and a percentage both fit, the report shows both.
5. A wage that can't be read to the cent is refused, and never rounded or skipped.
6. The proposed table is never overwritten.
7. Taking the first year as given, for either reason, never hides a wage that's more than 0.08 (or 8.00)
   from the increase that it's judged by.
8. An alternative with no note and no condition can replace its rule, and every wage stays the same.
9. One or two wrong wages never become the second part of a raise: each saved two-part raise gives at
   least three more of the wages that it covers than any single percentage or flat amount would.
10. A table that gets no two-part raise is saved and reported exactly as without `--two-part`.
11. Every version 1 file expands as it did before there was a version 2.
12. The list that `--exceptions` saves has just the exceptions that the report has, with the same wages.
13. A run that succeeds prints the same report, and saves the same scale file, as it would without
    `--exceptions`.
14. A run that saves no scale file leaves the list's file as it was.
15. A run never replaces a file unless it's empty, or of the kind that's being saved there.
16. No saved rule just repeats the increase that all of its cells would get without it.

## Other rules
- The table's layout is as README.md gives it, and the file's as legacy/FORMAT.md does.
- Of the scales that are found, the shortest is saved, then the one with the roundest numbers, and
  then the one with the commonest method. Between equally round increases, the percentage is saved.
  Scales that take the first year as given are only compared in this way with each other.
- A large exception is one that's more than 0.08 (or 8.00) from its rule, or has only one of its two
  wages. The scale that would be saved gives way to one that's as short and has as many large exceptions,
  if later wages build on fewer of them.
- A grade's first wage isn't blamed if the next step or the next year follows from it, unless it has cents
  where wages round to the dollar.
- When drift is judged, a blank isn't a first-year wage, so it counts neither for nor against. The limit
  is 8.00 if the scale with step rules rounds to the dollar.
- A grade is judged by the `each step` increase that the most of its steps are near, if that's over half
  of those after its first. After a wage that isn't near, the next step may follow either it or the
  rule's wage. A step that has a rule of its own is still judged by that. The lent rule needn't fit half
  of its cells.
- "Raises then build on unrounded wages" is asked of the shortest scale that takes the first year as given.
  If one on rounded wages is as short and as round, that's the one, and the step rules stay.
- In a table of 500 rows or more, if no later year has more than one exception in twenty wages, the
  first year is only tried as typed in when the raises that were already found gain two exceptions by it.
- If a scale lists a first-year wage that's over the limit, and would list none once grades are lent an
  increase, it's saved without the lending.
- Where the first year is given, a step that's blank in it has no base rate, so its first wage is an
  exception. So is a given wage with cents, if wages round to the dollar.
- When scales are compared, a rule counts once for each grade that it names, and a two-part raise counts
  twice. A small exception isn't counted in the step after a large one that's listed in the next year too.
  If a scale with no two-part raise is as short, that one is saved.
- A two-part raise is a year's raise for all grades. It doesn't cover a grade that has a single raise of
  its own. Its lead over single raises is judged by the saved method, from the earlier wages that the
  saved file gives, and against percentages of up to four decimal places.
- Among two-part raises that fit equally well by one method, the one with the roundest numbers is saved,
  and then one whose flat amount comes first. Where all else is as round, whole dollars beat cents, and
  more zeros beat fewer, so `3% then 1000.00` beats `971.00 then 3%`.
- A two-part raise has to fit at least half of the cells that are left once grades have their own raises.
- With `--two-part`, the scales that judge the first year may have two-part raises. If the scale that's
  then chosen has none, the answer is the one without the option.
- A `then` raise's only alternative is the other order with the same percentage, and the roundest flat
  amount that fits. A `min` or `max` raise has none, and a single raise never has a two-part one.
- A new rule has to fit at least half of the cells that it covers. For a step rule, a first-year wage may
  count as what the next year implies, if the steps on both sides then fit. It doesn't if they already fit
  the rules for all grades, and three steps in four do. A year's raise for all grades can rest on one cell.
  Any other rule has to explain two more cells, or three for a group of grades that couldn't have it alone.
- A rule doesn't name a grade that would get the same increases without it. Nor does a step rule, unless
  it's lent, name one that would have no more exceptions without it, with a large one counted twice.
- A percentage with more than two decimal places (other than eighths), or a base rate with a hidden
  fraction, has to explain one more cell than a plain number would, since it may be hiding a mistake.
  So a hidden fraction that explains just one cell isn't believed, and that cell is an exception. The
  same goes for a percentage that gives just one more wage than a plain one would in its place.
- Where wages are carried unrounded, three decimal places are tried for raises and `each step` rules. A
  fourth is only found where pairs of printed wages show it.
- A form fits when it gives the wages that the rule itself sets, by the saved method, from the earlier
  wages that the saved file gives. One that needs another method is shown only if it's found.
- If all of a rule's own cells are exceptions, the other form fits when it gives those cells the same
  wages as the rule does.
- Only a grade's first base rate can have a hidden fraction.
- 0.00 is a wage and not a blank. It's never taken to hide a fraction that a percentage could raise.
- Where raises go to base rates only, one grade's own raise appears as an onward exception, and neither
  of its forms is shown.
- A step that no rule is found for or lent to gets its own base rate.
- A rule that sets no wage is dropped, and its cells don't get base rates in its place. It still
  counts when scales are compared.
- A blank cell is an exception if the rules would give it a wage. A row with no wages is left out.
- A comma in a wage only separates thousands, and such a wage can't begin with 0. So `1,500` is
  1500.00, and `0,500` and `20,50` are refused.
- A table with a second header row is refused, since its years would pass for wages. That's a row that
  begins `grade,step`, or that repeats the years just as they're written. With only one year, its
  second cell has to be `step` too.
- Cells are trimmed of spaces and of a leading byte-order mark. Names are otherwise compared exactly.
  A grade's rows needn't be together.
- In a rule's list of grades, the report quotes a name that has a comma or a quote, or is `all`.
- The list's file can't be the table or the scale file, under any name. That's refused before anything
  is saved, unless the scale file was new or empty.
- A file that can't be read isn't replaced, since its kind is unknown. The list's header may be followed by
  anything, such as a carriage return, but a byte-order mark before it makes the file another kind.
- `/dev/stdout`, `/dev/stderr`, `/dev/fd/1` and `/dev/fd/2` aren't ordinary files, even if they lead to one.
- The list keeps names as the table has them, so that its rows can be matched. That includes control
  characters, which the report replaces. A line break is a line feed or a carriage return.
  The file doesn't begin with a byte-order mark.
