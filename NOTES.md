# Notes

## Open questions
- **Which model turns rain into decibels?** SPEC.md names none. The program uses ITU-R P.838-3 for
  the loss per kilometre, and the Simple Attenuation Model for the path, since that one works from a
  whole exceedance curve. It isn't ITU-R P.618, which uses only the rate at 0.01%.
- **What does the link look like?** SPEC.md gives only a place and a frequency. The program assumes
  a station at sea level, circular polarization, and 30° of elevation unless it's told another.
- **What about a target that the grid doesn't cover?** One that's stricter than the grid's rarest
  percentage, as 100% always is, is a valid availability but gets no margin, since any figure could
  be too small. One that's looser than the commonest percentage gets that percentage's margin.

## Rules that must always hold
1. A station near the date line is interpolated between its true neighbours: one step east of the
   last column is the first column.
2. My availability is read as exactly the whole basis points that I wrote, or it's refused. Nothing
   outside 0 to 10000 gets through.
3. The rain rate at my station never leaves the range of the four cells around it.
4. Asking for a stricter availability never gives me a smaller margin.
5. A grid value that's negative or not finite is never used.
6. I'm never given a margin that's too small for rain which the grid says falls at my station at
   least as often as my target allows.
