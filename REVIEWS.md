# Reviews

## 2027-01-07, at 4502d6d
**No bug was found.**

### For the owner to decide
README.md or NOTES.md allows each of these, but each could mislead a planner. None gives a warning.
The stations are at 20 GHz and 30° of elevation.
1. **Every link has circular polarization, so a horizontal one gets too little.** On the sample grid,
   `station -18.14 178.44 20 99.95%` gives 34.47 dB. By hand, the same model needs about 37.2 dB for
   horizontal polarization. Should it be an option, or be named on the `link:` line?
2. **"No data" codes of up to 10,000 count as rain, and the blend can hide them.** On a grid with
   `percents 0.01` and two cells, 70 and 999.9, `station 85 0 20 99.99%` gives a believable
   95.831 mm/h and 29.99 dB. With 70 in both, it's 20.75 dB. Should the limit be lower?
3. **The fade model's constants are still unchecked,** as this review had no publications either.
   Every margin rests on them, so compare them with ITU-R P.838-3 and the Simple Attenuation Model.
4. **A target that's looser than the grid gets the commonest percentage's margin.** With only 70 mm/h
   at 0.01%, `station 0 0 20 99%` gives 53.65 dB. If the grid also lists 4 mm/h at 1%, it's 3.71 dB.
   That's safe but costly. Should it say "at most", as `availability` says "at least"?
5. **A step can make a fixed margin look short.** The station in item 1, holding 34.49 dB, has a spare
   of 0.02 and buys 99.95%. With `--step 0.5`, it has -0.01 and buys 99.94%. The ticket asks for that
   spare, but doesn't say in so many words that the step changes what's bought.
6. **A name such as `=1+1` is copied unchanged,** so a spreadsheet may run it. That matters if the
   list of stations comes from someone else.

### What was tried, on the built program
- Every case in examples.jsonl and ticket.jsonl.
- All 10,001 targets at 120 stations on 60 random grids, with and without a step, against a separate
  model that shares only the constants. That took in the poles, the date line and one-column grids.
  Then 60,000 held margins at the edges of steps, alone and audited, against trying every target.
- 2,000 links near the elevation where the fade begins to dip. None had a second peak or a panic.
- Odd spellings and limits of each number. A longitude is read as a float before it wraps, so 1e23
  isn't taken for 280, but no planner would write that.
- CSV with a byte order mark, CR LF, UTF-16, stray quotes, names of several lines, repeated columns,
  a repeated header, cells of 10 MB and the program's own output. A full disk, and closed streams.
- A grid cut at every byte, doubled, overwritten during a batch, and reached by links into and out of
  the folder. Extreme rates, percentages and sizes.
- Audits of 100,000 stations on four million cells took 12 s with 5 percentages, and 25 s with 17.
  A million stations on a small grid took 64 s.
