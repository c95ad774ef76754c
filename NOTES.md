# Notes

## Open questions
None.

## Rules that must always hold
1. A station near the date line is interpolated between its true neighbours: one step east of the
   last column is the first column.
2. My availability is read as exactly the whole basis points that I wrote, or it's refused. Nothing
   outside 0 to 10000 gets through.
3. The rain rate at my station never leaves the range of the four cells around it.
4. Asking for a stricter availability never gives me a smaller margin.
5. A grid value that's negative or not finite is never used.
6. My margin covers the fade of the rain rate printed beside it and of all lighter rain, including
   all that the grid says falls at my station at least as often as my target allows.
7. The same rain rate, on the same link at the same latitude and with the same step, gets the same
   margin, whichever percentages the grid lists.
8. The availability that I'm told is the best that my margin buys: with the same step, `station`
   asks no more than my margin for it, and for every stricter target asks more or gives no margin.
   So more margin never buys me less.
9. Where an audit gives a spare, it's zero or more exactly when the row shows an availability bought
   that reaches my target.
10. My fade margin is the smallest multiple of the step that's no less than the margin for a step of
    0.01, which is the default and rounds nothing further.
11. A row whose elevation is empty gets figures only if I gave `--elevation`.
12. A cell with no weight at my station never changes my answer or refuses it, once the grid has
    loaded. A bad cell with any weight always refuses it.
13. A quoted name reads back from the output exactly as I wrote it.

## Other rules
**My values**
- An availability's % sign is optional, except above 0 and up to 1, where the number could be a
  fraction.
- A target of 100% is valid, but no grid reaches it.
- An availability, a margin or a step may have a sign, and an exponent of up to three digits.
- A margin that I hold is checked before any decimals are dropped, so -0.001 and 100000.001 are
  refused, and -0 is 0. The spare is worked out after they're dropped. That margin isn't rounded to
  the step, either where it's printed or in the spare.
- Any finite longitude is accepted.
- Every command refuses a bad step, or another bad value on its command line, before the grid is
  opened.
- `--grid` is a file's name, with no slash.

**Margins**
- The fade model isn't ITU-R P.618, which uses only the rate at 0.01%.
- The freezing level is 4.8 km within 30° of the equator, and falls to 0.8 km at 70°. It's held
  there up to the poles, where the model would have rain cost nothing.
- The least margin that buys anything is the one that `station` asks for the grid's commonest
  percentage, since nothing is known about commoner rain.

**Grids**
- A grid's rates are kept as 32-bit floats before they're rounded to 0.001 mm/h. So a rate with up
  to three decimals is exact, and a longer one that's very near halfway may go either way. One
  that's too large for such a float counts as not finite, and -0 counts as 0.
- A percentage's base-10 logarithm is rounded to a millionth. Two of a grid's percentages that round
  alike refuse the file.
- Messages count a grid's rows and columns from 1.
- No station is exactly on a row or a column that lies between two millionths of a degree, as most
  do in a grid of seven columns.
- At a pole, the longitude decides which of that row's cells have weight.

**Batches**
- Column names may be in any order and case. Spaces and tabs are ignored around a bare name, and
  around any other value even inside its quotes.
- An unknown column or a malformed row refuses the whole batch.
- Empty lines are skipped, but a line of only spaces is a malformed row. So is a last row that ends
  between a CR and its LF.
- An elevation cell of only spaces and tabs is empty, even in quotes. A row's elevation is checked
  before its other values.
- In an audit, an empty availability is a bad value, as an empty margin is. A row gets one line on
  standard error for its first bad value or grid cell, or else one for each half that's empty.
- The warning that a row may be cut short comes after any other lines on standard error. Like them,
  it gives the line that the row starts on.
- A name that a spreadsheet would run as a formula isn't escaped. In the output, a name has quotes
  only if it needs them, as one that starts or ends with a space or a tab does.

**Lost output**
- If the output can't be written, `batch` exits with 1. `station` and `availability` exit with 101,
  or with 141 if it's a closed pipe.
