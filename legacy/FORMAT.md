# The wage scale file

    wage-scale 1
    years 2027 2028 2029
    round nearest 0.01
    apply raises to every-step
    build steps on rounded
    build raises on rounded
    steps 1 2 3
    grade Custodian base 2027 18.40
    grade "Clerk II" base 2027 22.15
    step 3%
    raise 2.5% at 2028
    raise 0.75 at 2029
    raise 1.00 at 2029 for Custodian
    except "Clerk II" 3 2028 24.50 onward

The first line gives the version, which is 1 or 2. Words are separated by spaces, and any name may be a
JSON string. The four lines after `years` may be left out, and then they are as shown.

| Line | Meaning |
|-|-|
| `years YEAR...` | The table's years, in order. |
| `round nearest\|down\|up UNIT` | How every wage is rounded. With `nearest`, a half goes up. |
| `apply raises to every-step\|base-rates` | Either every step gets the year's raise, or only the steps that have a base rate do, and the others are built again from them. |
| `build steps\|raises on rounded\|unrounded` | Whether that kind of increase starts from the wage as it's printed, or from before it was rounded. Unrounded wages are cut to a millionth of a cent. |
| `steps STEP...` | The steps of the grades that follow, in order. |
| `grade GRADE [base YEAR RATE...]` | A grade, with its first year's rates, from the first step up. A step whose rate is `-` or left out is built on the step before it. A rate may have up to eight decimal places. |
| `step INCREASE [at STEP] [for GRADE...]` | How much a step pays over the one before it. |
| `raise INCREASE [at YEAR] [for GRADE...]` | How much a year pays over the one before it. |
| `except GRADE STEP YEAR WAGE\|none [onward]` | A cell's wage, whatever the rules give. The cells after it build on what the rules gave, or with `onward`, on this wage. |

An increase is a flat amount, such as `0.75`, or a percentage with up to four decimal places, and may
be negative. Where several lines cover a cell, the last one counts.

Unless it's an exception, a cell has no wage if no line covers it, if it builds on a cell that has
none, or if it would be outside 0.00 to 9,999,999,999.99.

## Version 2
In a file that begins `wage-scale 2`, the increase on any `raise` line may have two parts, as in
`raise 3% min 0.90 at 2028`. All else is as in version 1.

| Form | The new wage |
|-|-|
| `0.50 then 2%` | Add 0.50, and then 2% of that sum. |
| `2% then 0.50` | Add 2%, and then 0.50. |
| `3% min 0.90` | Add 3% or 0.90, whichever is more. |
| `3% max 1.00` | Add 3% or 1.00, whichever is less. |

The percentage has up to four decimal places. The wage is rounded once, after both parts. These forms
are refused on a `step` line, in a version 1 file, and if either part isn't above zero.

A reader from before version 2 refuses the whole file, so a file without such a line is written as
version 1.
