# Notes

## Open questions
- The spec gives no layout for the table or for the comparison tool's file. Both were made up here.
  If real ones exist, they have to be compared with these before anyone relies on the command.

## What must always hold
1. Expanding the file gives every proposed wage to the cent, and no wage that wasn't proposed.
2. No file is saved until the old reader has expanded it to the proposed table.
3. A cell that departs from its rule is always an exception, and a cell that follows it never is.
4. When a flat raise and a percentage both fit, the report shows both.
5. A wage that can't be read to the cent is refused, and never rounded or skipped.
6. The proposed table is never overwritten.
