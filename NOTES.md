# Notes

## Open questions
None.

## Rules that must always hold
1. A station near the date line is interpolated between its true neighbours: one step east of the
   last column is the first column.
2. My availability is read as exactly the whole basis points that I wrote, or it's refused. Nothing
   outside 0 to 10000 gets through.
3. The rain rate at my station never leaves the range of the four cells around it.
4. Asking for a stricter availability never gives me a smaller margin.
5. A grid value that's negative or not finite is never used.
6. My margin covers the fade of all rain that the grid says falls at my station at least as often
   as my target allows.
7. My margin covers the fade of the rain rate printed beside it, and of all lighter rain.
8. The same rain rate, on the same link at the same latitude and with the same step, gets the same
   margin, whichever percentages the grid lists.
9. The availability that I'm told is the best that my margin buys: with the same step, `station`
   asks no more than my margin for it, and for every stricter target asks more or gives no margin.
10. More margin never buys me less availability.
11. Where an audit gives a spare, it's zero or more exactly when the row shows an availability bought
    that reaches my target.
12. With a step, the fade margin that I'm given is the smallest multiple of that step that's no less
    than the margin without it.
13. Without `--step`, every answer is the one for a step of 0.01, which rounds nothing further.
14. A row whose elevation is empty gets figures only if I gave `--elevation`.
15. A cell with no weight at my station never changes my answer or refuses it, once the grid has
    loaded. A bad cell with any weight always refuses it.
16. A quoted name reads back from the output exactly as I wrote it.

## Other rules
- The fade model is ITU-R P.838-3 for the loss per kilometre, and the Simple Attenuation Model for
  the path. It isn't ITU-R P.618, which uses only the rate at 0.01%.
- A link is at sea level, with circular polarization.
- A target that's stricter than the grid's rarest percentage, as 100% always is, is a valid
  availability but gets no margin. One that's looser than the commonest percentage gets that
  percentage's rate and margin.
- An availability is never rounded, so 99.999% is refused. The % sign is optional, except above 0
  and up to 1, where the number could be a fraction.
- A margin that I hold is checked as it's written, before any decimals are dropped, so -0.001 and
  100000.001 are refused, and -0 is 0. Like an availability, it may have a sign, and an exponent of
  up to three digits. The spare is worked out after the decimals are dropped.
- The least margin that buys anything is the one for the grid's commonest percentage, since nothing
  is known about commoner rain. Like any margin that's asked of me, it's rounded up to the step.
- A step applies to what a margin buys too, or rules 9 and 11 would break. The margin that I hold
  isn't rounded to the step, either where it's printed or in the spare.
- A step may have a sign, and an exponent of up to three digits. A bad one is refused by every
  command, before the grid is opened.
- Any finite longitude is accepted, and wraps. A place is rounded to a millionth of a degree.
- The frequency is from 1 to 1000 GHz, and the elevation from 5° to 90°, which is what the model covers.
- A grid's rates are kept as 32-bit floats, which are rounded to the nearest 0.001 mm/h. So a rate
  with up to three decimals is exact, and a longer one that's very near halfway may go either way.
  After that, rates round up to 0.001 mm/h, and margins up to 0.01 dB and then to the step.
- A percentage's base-10 logarithm is rounded to a millionth. Two of a grid's percentages that round
  alike refuse the file.
- One negative or non-finite rate refuses the whole file. A rate too large for a 32-bit float counts
  as not finite, and -0 counts as 0.
- A cell is bad if its rates, once rounded, fall as the rain gets rarer, or if it has one above
  10,000 mm/h (a code for "no data"). Messages count rows and columns from 1.
- A station is exactly on a row or a column only if its rounded place is. So none is on a line that
  lies between two millionths of a degree, as most do in a grid of seven columns. A pole is a row
  like any other, so the longitude still decides which of its cells have weight.
- `--grid` is a file's name, with no slash.
- The freezing level is 4.8 km within 30° of the equator, and falls to 0.8 km at 70°. It's held
  there up to the poles, where the model would have rain cost nothing.
- A batch's column names may be in any order and case, and spaces and tabs around values are
  ignored, except inside a name's quotes. An unknown column or a malformed row refuses the whole
  batch. Empty lines are skipped, but a line of only spaces is a malformed row.
- An elevation cell of only spaces and tabs is empty, even in quotes. A row's elevation is checked
  before its other values.
- In an audit, an empty availability is a bad value, as an empty margin is. A row gets one line on
  standard error for its first bad value or grid cell, or else one for each half that's empty.
- The warning that a row may be cut short comes after any other lines on standard error. Like them,
  it gives the line that the row starts on. A list that ends between a CR and its LF is malformed.
- A batch's names are copied unchanged, even one that a spreadsheet would run as a formula. In
  the output, a name has quotes only if it needs them, as one that starts or ends with a space or a
  tab does.
- If the output can't be written, `batch` exits with 1. `station` and `availability` exit with 101,
  or with 141 if it's a closed pipe.
