# Rain grid fade margins
Rain weakens the signal between a satellite and a ground station. The weakening is called a *fade*,
and is measured in decibels (dB). A station's **fade margin** is the signal that it has to spare in
clear weather, so the link goes down whenever a fade is deeper than that. Its **availability** is
the share of the year for which the link stays up. An availability of 99.95% allows an *outage* of
about 263 minutes a year.

This program is for engineers who plan such links. You give it a place, a frequency and the
availability that you want, which is your *target*, and it tells you the fade margin that you need.
It can also tell you what availability a margin buys, and answer for a whole list of stations.

It takes the rain from a *grid*, a file that says how hard it rains at evenly spaced places around
the Earth, which are its *cells*. An ANSI C module, in c/, loads the grid and keeps it in memory.
That module runs in a sandbox, where the only folder of yours that it can read is the grid's.

## Finding the margin that a station needs
Run `stet build` in this folder, which needs a C compiler, and writes the program to tmp/main. Then
ask about a station at Suva, in Fiji:

    $ tmp/main --grids grids --grid sample.grid station -18.14 178.44 20 99.95%
    availability: 99.95%
    link: 20 GHz at 30 degrees of elevation
    rain rate: 42.297 mm/h
    fade margin: 34.47 dB

`--grids` names the folder that holds your grids, and `--grid` the file in it. After `station` come
the latitude and the longitude (north and east are positive), the frequency, from 1 to 1000 GHz, and
the target, with at most two decimals. The answer says that the rain there is heavier than
42.297 mm/h for 0.05% of the year, and that a margin of 34.47 dB keeps the link up for the rest.

The *elevation* is the satellite's angle above the horizon. A low path goes through more rain, so
give the real one with `--elevation`, from 5 to 90 degrees. Without that option, it's 30 degrees.

If your equipment sets a margin in steps, give `--step`, in whole hundredths of a dB from 0.01 to
10. Each margin that's needed is then rounded up to a multiple of it. Without that option, the step
is 0.01.

    $ tmp/main --grids grids --grid sample.grid --step 0.5 station -18.14 178.44 20 99.95%
    availability: 99.95%
    link: 20 GHz at 30 degrees of elevation
    rain rate: 42.297 mm/h
    fade margin: 34.50 dB

## Before you trust a margin
**The sample grid's rates are made up.** Plan a real link from a real grid.

**A linearly polarized link can need more than the margin that's given,** which is for circular
polarization. Horizontally polarized, the first example needs about 37.2 dB.

**The fade model's constants haven't been checked against the publications.**

**A grid that's laid out another way loads, and gives believable but wrong margins.** The program
can't tell if a grid has the south first, starts from Greenwich, repeats 180 degrees or has its
counts of rows and columns swapped. With the sample's columns starting at Greenwich, the first
example gives 25.01 dB in place of 34.47. "Grid files", below, has the right layout.

So look up a cell whose rates you know before you trust a new grid. Choose one that's well away from
the equator and well to the east of Greenwich. The sample's cell at 30° S, 135° E should have
60 mm/h for 0.01% of the year, which is the outage that a target of 99.99% allows, and it does:

    $ tmp/main --grids grids --grid sample.grid station -30 135 20 99.99%
    availability: 99.99%
    link: 20 GHz at 30 degrees of elevation
    rain rate: 60.000 mm/h
    fade margin: 46.88 dB

## Finding the availability that a margin buys
If you already hold a fixed margin, use `availability`, and give that margin in place of the target.
It's in dB, from 0 to 100000.

    $ tmp/main --grids grids --grid sample.grid availability -18.14 178.44 20 20
    margin held: 20.00 dB
    link: 20 GHz at 30 degrees of elevation
    availability: 99.85%
    outage: 789 minutes a year

That's the strictest target for which `station` asks no more than your margin, whose decimals after
the second are dropped. The outage is the rest of 365.25 days, rounded up to a minute. If the grid
reaches no stricter target, the truth may be better, so the lines say `at least` and `at most`. If
your margin buys nothing, standard error gives the least that would. With `--step`, `station` asks
for whole steps, so in steps of 0.5, a margin of 21.9 dB buys only what 21.5 does.

## Answering for many stations
`batch` loads the grid once, and reads a list of stations as CSV on standard input. The columns are
name, latitude, longitude, ghz, availability and optionally elevation.

    $ cat examples/stations.csv
    name,latitude,longitude,ghz,availability,elevation
    Suva,-18.14,178.44,20,99.95%,30
    Apia,-13.83,-171.76,20,99.95%,60
    Goonhilly,50.05,-5.18,12,99.99%,28

It prints a row of figures for each station:

    $ tmp/main --grids grids --grid sample.grid batch < examples/stations.csv
    name,rain_mm_per_hour,margin_db
    Suva,42.297,34.47
    Apia,45.207,25.89
    Goonhilly,27.125,6.39

With a margin column in place of availability, it prints what each margin buys, as
availability_bought, at_least and outage_minutes. With both columns, it *audits* the stations. It
then prints both sets of figures and the *spare*, which is the margin that you hold less the one
that's needed. The spare is negative where you're short:

    $ tmp/main --grids grids --grid sample.grid batch < examples/audit.csv
    name,rain_mm_per_hour,margin_db,availability_bought,at_least,outage_minutes,spare_db
    Suva,42.297,34.47,99.85%,no,789,-14.47
    Apia,45.207,25.89,99.96%,no,211,4.11
    Goonhilly,27.125,6.39,99.99%,yes,53,1.61

### A batch's finer points
- With no elevation column, every row has `--elevation`, or else 30 degrees. If there is one, an
  empty cell in it is a bad value unless you give `--elevation`, whose value it then takes.
- One `--step` serves every row.
- Everything between a name's quotes is kept, including spaces and tabs.
- A bad value or grid cell empties all of a row's figures. A target beyond the grid empties only the
  rain rate, margin_db and the spare. A margin that buys nothing empties only the three figures for
  what it buys.
- If the last station's row has no line ending, standard error warns that it may be cut short. That
  changes neither the table nor the exit code. **A cut between rows can't be noticed.**
- On a grid of an eighth of a degree, with four million cells, 100,000 stations take about 6
  seconds, or about 10 for an audit. That grid takes 85 MB of memory.

## Exit codes
The program exits with 0 if it gave every figure, even if an audit finds that you're short. It exits
with 2 for a bad command line or CSV. It exits with 1 if the grid can't be used or doesn't reach the
target, if the margin buys nothing, or if any figure in a batch is empty. Standard error says why,
with a batch's line number.

## Grid files
A grid is a text file, such as this one with four cells:

    # Comments and blank lines are ignored.
    rows 2
    columns 2
    percents 1 0.1 0.01
    0.5 2 6    # 90 N, 180 W
    0.5 2 6    # 90 N, 0
    0 1 3      # 90 S, 180 W
    0 1 3      # 90 S, 0
    end

Rows are evenly spaced from the north pole to the south pole, and include both. Columns are evenly
spaced eastward from 180° W, which isn't repeated as 180° E. Each cell's line has the rate in mm/h
that's exceeded for each of the `percents` of the year, from the commonest to the rarest. One
UTF-8 byte order mark at the very start of the file is ignored.

Only a rate above 10,000 mm/h means "no data". **Codes such as 999.9 and 9999 count as rain, so
replace them first.**

A cell is bad if it has a rate that means "no data", or if its rates fall as the rain gets rarer. It
refuses each station that it has any weight for, and the message names it. A cell has *weight* for a
station that's less than one row and one column from it. So a station exactly on a row or a column
depends only on the cells along it, and one exactly on a cell only on that cell. "Exactly" is after
rounding the place to a millionth of a degree.

## How the margin is worked out
Each of the four cells around the station is read at the target, linearly in the logarithm of the
percentage, and the rain rate is a bilinear blend of those. ITU-R P.838-3 and the Simple Attenuation
Model turn rain into a fade, at sea level with circular polarization. The margin is the deepest fade
of any rain from none up to the printed rate, rounded up to the step. That's the rate's own fade,
except on a low path, where 10 mm/h can fade more than heavier rain. NOTES.md has the finer points.

## What's proved
`stet prove` proves the rules below for every input. They cover the way from a station's values and
a loaded grid to its figures. **They don't show that a margin is enough in real rain,** which
depends on the grid and the fade model. The last section lists what they take on trust. Two answers
are compared for the same station, link and step, unless a rule says otherwise.

**Your values**
- An availability is read exactly, from 0% to 100%, or refused. With its % sign, every whole number
  of hundredths of a percent in that range is accepted.
- Any place on Earth is accepted, with any frequency from 1 to 1000 GHz. The latitude is the one that
  you wrote, to the nearest millionth of a degree.
- A step is accepted just if it's a whole number of hundredths from 0.01 to 10, and is read exactly.
- A held margin in whole hundredths is accepted just if it's from 0 to 100000, and is read exactly.

**The rain rate**
- A station's four cells are the ones around it, and the column east of the last is the first.
  On a row or a column, the cells along it stand on both sides.
- A cell has weight if it's less than one row and one column from your station. No other cell's
  rates are fetched for it, so no other can change your answer or refuse it.
- You get figures only if no cell that has weight has a rate above 10,000 mm/h, or rates that fall
  once they're rounded to 0.001 mm/h.
- The grid's size, percentages and rates are those that the C module gave, with rates to the nearest
  0.001 mm/h.
- A cell's rate at your target is on the straight line between the percentages on either side,
  rounded up by less than 0.001 mm/h. A target that's looser than them all gets the first rate.
- Your rate never leaves the range of those four rates. It's their bilinear blend, rounded up by less
  than 0.002 mm/h.
- A stricter target never gets lighter rain, and if it gets a rate, so does every looser one.
- Your rate is no lighter than any rain that the grid lists for your station as falling at least as
  often as your target allows.

**The margin that you need**
- The rate and the margin are for your own place, target, link and step. The margin depends only on
  that rate, the step and the link's frequency, elevation and latitude.
- Once the grid has loaded, valid values are refused only if it doesn't reach your target, or a cell
  that has weight has a rate that's above 10,000 mm/h or lower than the one before.
- A stricter target never gets a smaller margin, **whatever the fade model.** A faulty model could
  fail a check below and give no margin, but never two out of order.
- A margin is the smallest multiple of the step that's no less than the margin for a step of 0.01,
  which rounds nothing further. The step changes neither the rain rate nor whether there's a margin.
- **Provided that the model's fade has no peak but the one at 10 mm/h,** a margin covers all rain
  that's lighter than its rate, and the checks on margins below never fail.

**The availability that a margin buys**
- It's the best, whatever the fade model: it needs no more than your margin, and every stricter
  target needs more or gets no margin. It's "at least" just when the grid reaches no stricter target.
- Your margin buys nothing only if every target that the grid reaches needs more. You're then told
  the least that any of them needs.
- More margin never buys less availability.
- An audit's spare is your margin less the one that's needed. Where there is a spare, it's zero or
  more exactly when the availability bought reaches your target.
- An outage is the rest of 365.25 days, rounded up by less than a minute.

## What's checked as it runs
The C module refuses a file with a negative or non-finite rate. These are checked on every call, and
a failure would stop the program. No margin can be given without passing them, whatever the model.
- Each rate is finite and not negative as it arrives from C.
- Before it's rounded up to the step, a margin is the fade of the rate that's given with it, or of
  10 mm/h if that's lighter rain and fades more.
- A margin covers the fade of the station's rain at each of the grid's percentages that's at least
  as common as the target's outage. So does a margin that you hold, for the availability it buys.
- The grid reaches a target of 0%, where the search for what a margin buys begins.

## What's only tested
`stet test --scripts` runs the tests, and every example above. These parts have tests but no proof:
- The fade model, and rounding its fade up. That it has only one peak is tried at every rate on 15
  links, and in steps of 0.1% on over 5,000.
- All of the C and its sandbox: that the grid you name is loaded, and that its cells are what the
  file says, each time they're read.
- The logarithm that places a target among the grid's percentages. It decides where on the line a
  rate is read, which rain is commoner than your target, and whether the grid reaches that target.
- The command line, the CSV and the printing. That includes reading an elevation, and giving each
  command and row the right elevation and step, or their defaults. It also includes refusing an
  empty elevation, warning of a cut row, keeping a quoted name, and which bad cell a message names.
- That a longitude is the one that you wrote, less whole turns.
- Reading a held margin that has more than two decimals.

The tests compare the built program with a plain model, on random grids, percentages, frequencies and
elevations, but not with measured fades. They compare what a margin buys with trying every target,
with and without a step.
