# Reviews
The owner has settled all eleven points below. Points 8 to 11 were fixed, and so was the refusal of
a grid with a byte order mark. The rest stay as they are.

## 2027-01-07, at 4502d6d
**No bug was found.**

### For the owner to decide
README.md or NOTES.md allows each of these, but each could mislead a planner. None gives a warning.
The stations are at 20 GHz and 30° of elevation.
1. **Every link has circular polarization, so a horizontal one gets too little.** On the sample grid,
   `station -18.14 178.44 20 99.95%` gives 34.47 dB. By hand, the same model needs about 37.2 dB for
   horizontal polarization. Should it be an option, or be named on the `link:` line?
2. **"No data" codes of up to 10,000 count as rain, and the blend can hide them.** On a grid with
   `percents 0.01` and two cells, 70 and 999.9, `station 85 0 20 99.99%` gives a believable
   95.831 mm/h and 29.99 dB. With 70 in both, it's 20.75 dB. Should the limit be lower?
3. **The fade model's constants are still unchecked,** as this review had no publications either.
   Every margin rests on them, so compare them with ITU-R P.838-3 and the Simple Attenuation Model.
4. **A target that's looser than the grid gets the commonest percentage's margin.** With only 70 mm/h
   at 0.01%, `station 0 0 20 99%` gives 53.65 dB. If the grid also lists 4 mm/h at 1%, it's 3.71 dB.
   That's safe but costly. Should it say "at most", as `availability` says "at least"?
5. **A step can make a fixed margin look short.** The station in item 1, holding 34.49 dB, has a spare
   of 0.02 and buys 99.95%. With `--step 0.5`, it has -0.01 and buys 99.94%. The ticket asks for that
   spare, but doesn't say in so many words that the step changes what's bought.
6. **A name such as `=1+1` is copied unchanged,** so a spreadsheet may run it. That matters if the
   list of stations comes from someone else.

### What was tried, on the built program
- Every case in examples.jsonl and ticket.jsonl.
- All 10,001 targets at 120 stations on 60 random grids, with and without a step, against a separate
  model that shares only the constants. That took in the poles, the date line and one-column grids.
  Then 60,000 held margins at the edges of steps, alone and audited, against trying every target.
- 2,000 links near the elevation where the fade begins to dip. None had a second peak or a panic.
- Odd spellings and limits of each number. A longitude is read as a float before it wraps, so 1e23
  isn't taken for 280, but no planner would write that.
- CSV with a byte order mark, CR LF, UTF-16, stray quotes, names of several lines, repeated columns,
  a repeated header, cells of 10 MB and the program's own output. A full disk, and closed streams.
- A grid cut at every byte, doubled, overwritten during a batch, and reached by links into and out of
  the folder. Extreme rates, percentages and sizes.
- Audits of 100,000 stations on four million cells took 12 s with 5 percentages, and 25 s with 17.
  A million stations on a small grid took 64 s.

## 2027-01-07, again, at 87f7743
**No bug was found.** This review looked where the one above didn't, whose six points still stand.

### For the owner to decide
README.md or NOTES.md allows each of these too. All but the last exit with 0 and give no warning.
"Suva" is `-18.14 178.44 20 99.95%`, which needs 34.47 dB on the sample grid.

7. **A grid that's laid out another way loads, and gives believable margins.** With the sample's
   columns starting at Greenwich, Suva gets 25.01 dB. With its `rows` and `columns` counts swapped,
   it gets 30.55, and with 180° repeated as a last column, 34.41. With the south pole first, Goonhilly
   in examples/stations.csv gets 4.97 dB in place of 6.39. Nor need a pole's cells agree: with 5 and
   50 mm/h in the first row, the north pole needs 0.78 or 13.83 dB, depending on the longitude that's
   typed. Should the header state its first latitude and longitude, and a pole's cells have to agree?
8. **A batch doesn't show when it assumed an elevation.** Suva, holding 40 dB with an empty elevation
   cell, passes an audit with 5.53 dB to spare. If it's really at 10°, it's 16.67 dB short. `station`
   prints the elevation that it used. Should an empty cell be refused unless `--elevation` is given?
9. **A CSV that's cut inside its last number looks whole.** Suva's row, cut from `99.95` to `99.9`,
   gets 22.92 dB, and the output doesn't repeat the target. A grid has `end` to guard against this.
   Should a last row with no line ending get a warning?
10. **A name loses its outer spaces even inside quotes,** so `" a "` comes out as `a`, and may no longer
    match the list that it came from. NOTES.md says both that spaces around cells are ignored and
    that names are copied unchanged. Which is meant here?
11. **A "no data" cell refuses a station that gives it no weight.** With four columns and 99999 at
    90° N, 0°, a station at exactly 90° W is refused, and one at 90° E is answered. That's safe, but
    would refuse round-numbered places next to a masked sea. Should such a cell be ignored?

### What was tried
- The C loader alone, under the address and undefined-behaviour sanitizers, on 200,000 mutated grids.
  It agreed with a separate reader on which to refuse, and on every rate of the 21,949 that loaded.
- A copy of the fade's formula on 3 million combinations of exponent, freezing level and elevation,
  spanning all that's allowed. 23,251 dipped, and none had a second peak, which would be a panic.

The rest was on the built program.
- Options repeated, misspelled and placed among the operands. Negative operands such as `-.5`.
- Folders with odd names or reached by links, and the program run by a link, with an empty
  environment, and without main.foreign. A folder is refused if it's above the home folder, or if
  its name has a line break or isn't UTF-8.
- Grids from a pipe that stalls for 35 s, with 10,000 percentages, and with 26 million cells (10 s).
  One with a byte order mark or bare CRs is refused at line 1, and one that's too big for the C
  module's memory says so.
- Line numbers after blank lines and names of several lines. Elevations such as `NA`, spreadsheet
  leftovers, and 400,000 bad rows with a slow reader of standard error, which lost no line.
- An audit of 20,000 stations on one core, and twelve at once. Each gave the same output.
- Killing the program, or the C module's process, in mid-batch. Neither printed a partial table or
  exited with 0. Killing the program while a grid loads ends the C module's process too.
