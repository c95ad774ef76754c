// These tests run the real main, with the real C module.
import server/scenarios { CommandResult }
import ./end_to_end/tool {
  audit_header, bad_margin, bought, header, lines, margins_header, no_elevation, refused,
  report_header, reported, run_on, too_small, with_tool,
}

test "a station's margin is reported" with scenarios {
  // The cell has 10 mm/h at 1%, which takes 0.98274 dB from each of 9.6 km.
  expected = reported("99.00", 20, 30, "10.000", "9.44")
  with_tool(() => {
    for longitude in ["180", "-180", "540"] {
      expect run_on("small.grid", "station 0 {longitude} 20 99%") == expected
    }

    // Straight up, the path is half as long.
    expect run_on("small.grid", "--elevation 90 station 0 180 20 99%").stdout
      .ends_with(" 4.72 dB\n")
  })
}

test "a bad query exits with 2" with scenarios {
  with_tool(() => {
    expect run_on("small.grid", "station 91 0 20 99%")
      == refused(2, "the latitude must be a number of degrees from -90 to 90")
    expect run_on("small.grid", "station 0 0 12000 99%")
      == refused(2, "the frequency must be a number of GHz from 1 to 1000")
    expect run_on("small.grid", "station 0 0 20 100.01%")
      == refused(2, "the availability must be from 0% to 100%")
    expect run_on("small.grid", "station 0 0 20 -1%")
      == refused(2, "the availability must be from 0% to 100%")
    expect run_on("small.grid", "--elevation 4 station 0 0 20 99%").exit_code == 2
  })
}

test "a grid that can't answer exits with 1" with scenarios {
  with_tool(() => {
    expect run_on("small.grid", "station 0 0 20 100%")
      == refused(1, "no margin can be given, as the grid stops at 0.01% of the year")
    expect run_on("nan.grid", "station 0 0 20 99%")
      == refused(1, "nan.grid: line 5: a rate is negative or not finite")
    expect run_on("bad-poles.grid", "station -80 0 20 99%")
      == refused(1, "the cell in row 5, column 1 has a rate above 10000 mm/h")
  })
}

test "a refused station doesn't stop the others" with scenarios {
  input = "{header},elevation\nA,0,0,20,101%,\nB,0,0,20,100%,\nC,0,0,20,99%,2\nD,0,180,20,99%,\n"
  stderr = """
    rainfade: line 2: the availability must be from 0% to 100%
    rainfade: line 3: no margin can be given, as the grid stops at 0.01% of the year
    rainfade: line 4: the elevation must be a number of degrees from 5 to 90

    """

  stdout = "{report_header}\nA,,\nB,,\nC,,\nD,10.000,9.44\n"
  with_tool(() => {
    expect run_on("small.grid", "--elevation 30 batch", input)
      == CommandResult { exit_code: 1, stdout, stderr }
  })
}

test "a rate gets the same margin whether or not the grid lists its percentage" with scenarios {
  grid = each("even.grid", "even-finer.grid")
  with_tool(() => {
    expect run_on(grid, "--elevation 10 station 0 0 20 99.5%")
      == reported("99.50", 20, 10, "10.021", "27.20")
  })
}

test "a margin covers lighter rain that fades more, though the grid doesn't list it"
    with scenarios {
  with_tool(() => {
    expect run_on("dip.grid", "--elevation 5 station 0 0 30 99.9%")
      == reported("99.90", 30, 5, "14.000", "110.30")
  })
}

test "a margin between two percentages is no more than its rate needs" with scenarios {
  with_tool(() => {
    expect run_on("even.grid", "--elevation 60 station 50 0 12 99.7%")
      == reported("99.70", 12, 60, "14.458", "1.77")
  })
}

test "a batch's margins hold level while heavier rain fades less" with scenarios {
  rows = [
    "{header},elevation",
    "A,0,0,30,99%,5",
    "B,0,0,30,99.3%,5",
    "C,0,0,30,99.5%,5",
    "D,0,0,30,99.7%,5",
    "E,0,0,30,99.8%,5",
    "F,0,0,30,99.9%,5",
    "G,0,0,30,99.95%,5",
  ]
  stdout = """
    {report_header}
    A,4.000,47.00
    B,7.099,80.18
    C,10.021,110.30
    D,14.458,110.30
    E,17.980,110.30
    F,24.000,110.30
    G,37.848,119.38

    """

  with_tool(() => {
    expect run_on("even.grid", "batch", lines(rows)) == CommandResult { stdout }
  })
}

test "margins follow the rates across the date line" with scenarios {
  rows = [
    "{header},elevation",
    "East,-18,135,20,99.5%,15",
    "Line,-18,180,20,99.5%,15",
    "West,-18,-135,20,99.5%,15",
  ]
  stdout = "{report_header}\nEast,11.828,20.48\nLine,16.236,25.47\nWest,9.823,17.90\n"
  with_tool(() => {
    expect run_on("date-line.grid", "batch", lines(rows)) == CommandResult { stdout }
  })
}

test "a target looser than the grid gets a margin, and a stricter one doesn't" with scenarios {
  rows = [
    "{header},elevation",
    "Loose,0,0,20,95%,30",
    "Last,0,0,20,99.99%,30",
    "All,0,0,20,100%,30",
  ]
  stdout = "{report_header}\nLoose,4.000,3.71\nLast,70.000,53.65\nAll,,\n"
  stderr = "rainfade: line 4: no margin can be given, as the grid stops at 0.01% of the year\n"
  with_tool(() => {
    expect run_on("even.grid", "batch", lines(rows))
      == CommandResult { exit_code: 1, stdout, stderr }
  })
}

test "the availability that a margin buys is reported" with scenarios {
  with_tool(() => {
    expect run_on("pacific.grid", "availability -18.14 178.44 20 21.8699")
      == bought("21.86", 20, 30, "99.84%", "842")
  })
}

test "where the grid reaches no stricter target, the figures are bounds" with scenarios {
  with_tool(() => {
    expect run_on("short.grid", "--elevation 45 availability 0 0 12 40")
      == bought("40.00", 12, 45, "at least 99.97%", "at most 158")
  })
}

test "a margin that buys nothing exits with 1, and is told the least that would" with scenarios {
  with_tool(() => {
    expect run_on("pacific.grid", "availability -18.14 178.44 20 4.67") == refused(1, too_small)
  })
}

test "a bad margin exits with 2, before the grid is opened" with scenarios {
  grid = each("even.grid", "nan.grid")
  margin = each("-0.001", "100000.001", "20dB")
  with_tool(() => {
    expect run_on(grid, "availability 0 0 20 {margin}") == refused(2, bad_margin)
  })
}

test "a bad place, link, grid or cell is refused alike by both commands" with scenarios {
  (grid, options, station, exit_code) = each(
    ("small.grid", "", "91 0 20", 2),
    ("small.grid", "", "0 east 20", 2),
    ("small.grid", "", "0 0 12000", 2),
    ("small.grid", "--elevation 4 ", "0 0 20", 2),
    ("nan.grid", "", "0 0 20", 1),
    ("missing.grid", "", "0 0 20", 1),
    ("bad-poles.grid", "", "-80 0 20", 1),
    ("bad-poles.grid", "", "80 0 20", 1),
  )
  with_tool(() => {
    outcome = run_on(grid, "{options}availability {station} 20")
    expect outcome == run_on(grid, "{options}station {station} 99%")
    expect outcome.exit_code == exit_code and outcome.stdout == ""
  })
}

test "a batch of margins gets the strictest availability that each buys" with scenarios {
  rows = [
    "name,latitude,longitude,ghz,margin",
    "under,0,0,30,110.299",
    "level,0,0,30,110.3",
    "ample,0,0,30,100000",
  ]
  stdout = """
    {margins_header}
    under,99.49%,no,2683
    level,99.91%,no,474
    ample,99.99%,yes,53

    """

  with_tool(() => {
    expect run_on("even.grid", "--elevation 5 batch", lines(rows)) == CommandResult { stdout }
  })
}

test "a margin that's bad or too small empties only its own row" with scenarios {
  rows = [
    "name,latitude,longitude,ghz,margin,elevation",
    "Suva,-18.14,178.44,20,21.87,",
    "least,-18.14,178.44,20,4.68,",
    "dry,90,0,20,0,",
    "steep,-18.14,178.44,20,21.87,70",
    "thin,-18.14,178.44,20,4.67,",
    "blank,-18.14,178.44,20,,",
    "huge,-18.14,178.44,20,100001,",
  ]
  stdout = """
    {margins_header}
    Suva,99.85%,no,789
    least,99.00%,no,5260
    dry,99.99%,yes,53
    steep,99.93%,no,369
    thin,,,
    blank,,,
    huge,,,

    """

  stderr = """
    rainfade: line 6: {too_small}
    rainfade: line 7: {bad_margin}
    rainfade: line 8: {bad_margin}

    """

  with_tool(() => {
    expect run_on("pacific.grid", "--elevation 30 batch", lines(rows))
      == CommandResult { exit_code: 1, stdout, stderr }

    // Without the option, a row's empty elevation is its first bad value.
    expect run_on("pacific.grid", "batch", lines(rows)) == CommandResult {
      exit_code: 1,
      stdout: "{margins_header}\nSuva,,,\nleast,,,\ndry,,,\nsteep,99.93%,no,369\nthin,,,\nblank,,,\nhuge,,,\n",
      stderr: [2, 3, 4, 6, 7, 8].map(line => "rainfade: line {line}: {no_elevation}\n").join(""),
    }
  })
}

test "an audit gives the spare, and being short isn't a failure" with scenarios {
  rows = [
    "{header},margin",
    "spare,-18.14,178.44,20,99.5%,21.87",
    "exact,-18.14,178.44,20,99.85%,21.87",
    "close,-18.14,178.44,20,99.85%,21.869",
    "short,-18.14,178.44,20,99.9%,12",
  ]
  stdout = """
    {audit_header}
    spare,12.438,11.52,99.85%,no,789,10.35
    exact,25.324,21.87,99.85%,no,789,0.00
    close,25.324,21.87,99.84%,no,842,-0.01
    short,29.662,25.18,99.52%,no,2525,-13.18

    """

  with_tool(() => {
    expect run_on("pacific.grid", "batch", lines(rows)) == CommandResult { stdout }
  })
}

test "each half of an audit stands alone, unless a value or a cell is bad" with scenarios {
  rows = [
    "{header},margin",
    "perfect,-18.14,178.44,20,100%,70",
    "thin,-18.14,178.44,20,99.5%,3",
    "neither,-18.14,178.44,20,100%,3",
    "nines,-18.14,178.44,20,99.999%,70",
    "word,-18.14,178.44,20,99.5%,lots",
    "no data,-45,-100,20,99.5%,20",
    "no target,-18.14,178.44,20,,20",
    "no margin,-18.14,178.44,20,100%,",
  ]
  stdout = """
    {audit_header}
    perfect,,,99.99%,yes,53,
    thin,12.438,11.52,,,,-8.52
    neither,,,,,,
    nines,,,,,,
    word,,,,,,
    no data,,,,,,
    no target,,,,,,
    no margin,,,,,,

    """

  too_strict = "no margin can be given, as the grid stops at 0.001% of the year"
  bad_target = "the availability must be a percentage with at most two decimals, such as 99.95%"
  stderr = """
    rainfade: line 2: {too_strict}
    rainfade: line 3: {too_small}
    rainfade: line 4: {too_strict}
    rainfade: line 4: {too_small}
    rainfade: line 5: {bad_target}
    rainfade: line 6: {bad_margin}
    rainfade: line 7: the cell in row 3, column 2 has a rate above 10000 mm/h
    rainfade: line 8: {bad_target}
    rainfade: line 9: {bad_margin}

    """

  with_tool(() => {
    expect run_on("pacific.grid", "batch", lines(rows))
      == CommandResult { exit_code: 1, stdout, stderr }
  })
}

test "a station's margin is rounded up to the step" with scenarios {
  with_tool(() => {
    expect run_on("pacific.grid", "--step 0.5 station -18.14 178.44 20 99.85%")
      == reported("99.85", 20, 30, "25.324", "22.00")
    expect run_on("even.grid", "--elevation 5 --step 0.100 station 0 0 30 99.9%")
      == reported("99.90", 30, 5, "24.000", "110.30")
  })
}

test "a bad step exits with 2 from every command, before the grid is opened" with scenarios {
  grid = each("even.grid", "nan.grid")
  step = each("0.125", "0", "10.01", "-0.5", "0.5dB")
  command = each("station 0 0 20 99.9%", "availability 0 0 20 20", "batch")
  rule = "the step must be a number of dB from 0.01 to 10, in whole hundredths and with no unit"
  with_tool(() => {
    expect run_on(grid, "--step {step} {command}") == refused(2, rule)
  })
}

test "a batch's margins are rounded up to the step" with scenarios {
  rows = [
    header,
    "Suva,-18.14,178.44,20,99.85%",
    "loose,-18.14,178.44,20,99.5%",
    "loosest,-18.14,178.44,20,99%",
    "dry,90,0,20,99.99%",
  ]
  stdout = """
    {report_header}
    Suva,25.324,21.90
    loose,12.438,11.70
    loosest,5.021,4.80
    dry,0.000,0.00

    """

  with_tool(() => {
    expect run_on("pacific.grid", "--step 0.3 batch", lines(rows)) == CommandResult { stdout }
  })
}

test "the largest step lifts a small margin, and gives none beyond the grid" with scenarios {
  rows = [
    header,
    "Suva,-18.14,178.44,20,99.85%",
    "C band,-18.14,178.44,4,99%",
    "perfect,-18.14,178.44,20,100%",
  ]
  stdout = "{report_header}\nSuva,25.324,30.00\nC band,5.021,10.00\nperfect,,\n"
  stderr = "rainfade: line 4: no margin can be given, as the grid stops at 0.001% of the year\n"
  with_tool(() => {
    expect run_on("pacific.grid", "--step 10 batch", lines(rows))
      == CommandResult { exit_code: 1, stdout, stderr }
  })
}

test "with a step, an audit's spare and what's bought both go by margin_db" with scenarios {
  rows = [
    "{header},margin",
    "spare,-18.14,178.44,20,99.5%,22",
    "exact,-18.14,178.44,20,99.85%,22",
    "short,-18.14,178.44,20,99.85%,12",
    "between,-18.14,178.44,20,99.85%,21.9",  // Without the step, this would be enough.
  ]
  stdout = """
    {audit_header}
    spare,12.438,12.00,99.85%,no,789,10.00
    exact,25.324,22.00,99.85%,no,789,0.00
    short,25.324,22.00,99.52%,no,2525,-10.00
    between,25.324,22.00,99.84%,no,842,-0.10

    """

  with_tool(() => {
    expect run_on("pacific.grid", "--step 0.5 batch", lines(rows)) == CommandResult { stdout }
  })
}

test "with a step, a margin buys only what `station` asks no more for" with scenarios {
  with_tool(() => {
    expect run_on("pacific.grid", "--step 0.5 availability -18.14 178.44 20 21.9")
      == bought("21.90", 20, 30, "99.84%", "842")
    expect run_on("pacific.grid", "--step 0.5 availability -18.14 178.44 20 4.99")
      == refused(1, "the margin buys no availability here, as that takes at least 5.00 dB")
  })
}

test "a bad cell doesn't refuse a station on the next column or row" with scenarios {
  (place, margin) = each(("0 90", "53.65"), ("0 -90", "53.65"), ("-90 0", "20.75"))
  with_tool(() => {
    expect run_on("one-gap.grid", "station {place} 20 99.99%")
      == reported("99.99", 20, 30, "70.000", margin)
  })
}

test "a batch is refused only where a bad cell has weight, however little" with scenarios {
  rows = [
    header,
    "west,0,-90,20,99.9%",
    "east,0,90,20,99.9%",
    "on a column,45,-90,20,99.9%",
    "wrapped,-45,270,20,99.9%",
    "on a row,0,135,20,99.9%",
    "north pole,90,-45,20,99.9%",
    "just east,0,-89.999999,20,99.9%",
    "just south,-0.000001,135,20,99.9%",
    "on the gap,0,0,20,99.9%",
  ]
  stdout = """
    {report_header}
    west,24.000,20.85
    east,44.000,35.69
    on a column,14.000,9.12
    wrapped,18.000,11.72
    on a row,40.000,32.81
    north pole,4.000,0.62
    just east,,
    just south,,
    on the gap,,

    """

  stderr = """
    rainfade: line 8: the cell in row 2, column 3 has a rate above 10000 mm/h
    rainfade: line 9: the cell in row 3, column 4 has a rate that's lower than the one before
    rainfade: line 10: the cell in row 2, column 3 has a rate above 10000 mm/h

    """

  with_tool(() => {
    expect run_on("coast.grid", "batch", lines(rows))
      == CommandResult { exit_code: 1, stdout, stderr }
  })
}

test "a margin at the south pole buys what the pole's own cells allow" with scenarios {
  with_tool(() => {
    expect run_on("coast.grid", "availability -90 -45 20 3")
      == bought("3.00", 20, 30, "99.92%", "421")
  })
}

test "a grid may start with a byte order mark, but its second line may not" with scenarios {
  with_tool(() => {
    expect run_on("marked.grid", "station 0 0 20 99.9%")
      == reported("99.90", 20, 30, "24.000", "20.85")
    expect run_on("marked-twice.grid", "station 0 0 20 99.9%")
      == refused(1, "marked-twice.grid: line 2: expected `columns` and a count of 1 or more")
  })
}

test "a target needs its % sign only where it could be a fraction" with scenarios {
  rows = [
    header,
    "bare,0,0,20,99.950",
    "fraction,0,0,20,0.99",
    "small,0,0,20,0.99%",
    "zero,0,0,20,0",
    "one,0,0,20,1",
    "over,0,0,20,100.01%",
    "under,0,0,20,-0.01%",
  ]
  stdout = """
    {report_header}
    bare,37.848,31.25
    fraction,,
    small,4.000,3.71
    zero,4.000,3.71
    one,,
    over,,
    under,,

    """

  stderr = """
    rainfade: line 3: an availability of 1 or less needs its % sign, since it could be a fraction
    rainfade: line 6: an availability of 1 or less needs its % sign, since it could be a fraction
    rainfade: line 7: the availability must be from 0% to 100%
    rainfade: line 8: the availability must be from 0% to 100%

    """

  with_tool(() => {
    expect run_on("even.grid", "batch", lines(rows))
      == CommandResult { exit_code: 1, stdout, stderr }
  })
}

test "a link is answered up to the limits of the model, and refused beyond them" with scenarios {
  rows = [
    "{header},elevation",
    "1 GHz,0,0,1,99.9%,30",
    "1000 GHz,0,0,1000,99.9%,30",
    "overhead,0,0,20,99.9%,90",
    "30 N,30,0,20,99.9%,30",
    "50 S,-50,0,20,99.9%,30",
    "70 N,70,0,20,99.9%,30",
    "pole,90,540,20,99.9%,30",
    "0.9 GHz,0,0,0.9,99.9%,30",
    "too low,0,0,20,99.9%,4.9",
  ]
  stdout = """
    {report_header}
    1 GHz,24.000,0.01
    1000 GHz,24.000,97.20
    overhead,24.000,12.44
    30 N,24.000,20.85
    50 S,24.000,13.68
    70 N,24.000,5.44
    pole,24.000,5.44
    0.9 GHz,,
    too low,,

    """

  stderr = """
    rainfade: line 9: the frequency must be a number of GHz from 1 to 1000
    rainfade: line 10: the elevation must be a number of degrees from 5 to 90

    """

  with_tool(() => {
    expect run_on("even.grid", "--elevation 45 batch", lines(rows))
      == CommandResult { exit_code: 1, stdout, stderr }
  })
}

test "with a step, each half of an audit still stands alone" with scenarios {
  rows = [
    "{header},margin",
    "between,-18.14,178.44,20,99.85%,16.9",
    "whole,-18.14,178.44,20,99.85%,17",
    "thin,-18.14,178.44,20,99%,3.9",
    "perfect,-18.14,178.44,20,100%,90",
  ]
  stdout = """
    {audit_header}
    between,25.324,17.00,99.83%,no,895,-0.10
    whole,25.324,17.00,99.85%,no,789,0.00
    thin,5.021,4.00,,,,-0.10
    perfect,,,99.99%,yes,53,

    """

  stderr = """
    rainfade: line 4: the margin buys no availability here, as that takes at least 4.00 dB
    rainfade: line 5: no margin can be given, as the grid stops at 0.001% of the year

    """

  with_tool(() => {
    expect run_on("pacific.grid", "--elevation 45 --step 1 batch", lines(rows))
      == CommandResult { exit_code: 1, stdout, stderr }
  })
}

test "a negative rate refuses the whole grid, but a bad place is told first" with scenarios {
  with_tool(() => {
    // The rate is at the other pole.
    expect run_on("negative.grid", "station 90 0 20 99.9%")
      == refused(1, "negative.grid: line 5: a rate is negative or not finite")
    expect run_on("negative.grid", "station 91 0 20 99.9%")
      == refused(2, "the latitude must be a number of degrees from -90 to 90")
  })
}
