// These tests run the real main, with the real C module.
import server/scenarios { CommandResult }
import ./end_to_end/tool {
  audit_header, bad_margin, bought, header, lines, margins_header, no_elevation, refused,
  report_header, reported, run_on, too_small, with_tool,
}

test "a station's margin is reported" with scenarios {
  // The cell has 10 mm/h at 1%, which takes 0.98274 dB from each of 9.6 km.
  expected = reported("99.00", 20, 30, "10.000", "9.44")
  with_tool(() => {
    for longitude in ["180", "-180", "540"] {
      expect run_on("small.grid", "station 0 {longitude} 20 99%") == expected
    }

    // Straight up, the path is half as long.
    expect run_on("small.grid", "--elevation 90 station 0 180 20 99%").stdout
      .ends_with(" 4.72 dB\n")
  })
}

test "a bad query exits with 2" with scenarios {
  with_tool(() => {
    expect run_on("small.grid", "station 91 0 20 99%")
      == refused(2, "the latitude must be a number of degrees from -90 to 90")
    expect run_on("small.grid", "station 0 0 12000 99%")
      == refused(2, "the frequency must be a number of GHz from 1 to 1000")
    expect run_on("small.grid", "station 0 0 20 100.01%")
      == refused(2, "the availability must be from 0% to 100%")
    expect run_on("small.grid", "station 0 0 20 -1%")
      == refused(2, "the availability must be from 0% to 100%")
    expect run_on("small.grid", "--elevation 4 station 0 0 20 99%").exit_code == 2
  })
}

test "a refused station doesn't stop the others" with scenarios {
  input = "{header},elevation\nA,0,0,20,101%,\nB,0,0,20,100%,\nC,0,0,20,99%,2\nD,0,180,20,99%,\n"
  stderr = """
    rainfade: line 2: the availability must be from 0% to 100%
    rainfade: line 3: no margin can be given, as the grid stops at 0.01% of the year
    rainfade: line 4: the elevation must be a number of degrees from 5 to 90

    """

  stdout = "{report_header}\nA,,\nB,,\nC,,\nD,10.000,9.44\n"
  with_tool(() => {
    expect run_on("small.grid", "--elevation 30 batch", input)
      == CommandResult { exit_code: 1, stdout, stderr }
  })
}

test "a rate gets the same margin whether or not the grid lists its percentage" with scenarios {
  grid = each("even.grid", "even-finer.grid")
  with_tool(() => {
    expect run_on(grid, "--elevation 10 station 0 0 20 99.5%")
      == reported("99.50", 20, 10, "10.021", "27.20")
  })
}

test "a margin covers lighter rain that fades more, though the grid doesn't list it"
    with scenarios {
  with_tool(() => {
    expect run_on("dip.grid", "--elevation 5 station 0 0 30 99.9%")
      == reported("99.90", 30, 5, "14.000", "110.30")
  })
}

test "a margin between two percentages is no more than its rate needs" with scenarios {
  with_tool(() => {
    expect run_on("even.grid", "--elevation 60 station 50 0 12 99.7%")
      == reported("99.70", 12, 60, "14.458", "1.77")
  })
}

test "a batch's margins hold level while heavier rain fades less" with scenarios {
  rows = [
    "{header},elevation",
    "A,0,0,30,99%,5",
    "B,0,0,30,99.3%,5",
    "C,0,0,30,99.5%,5",
    "D,0,0,30,99.7%,5",
    "E,0,0,30,99.8%,5",
    "F,0,0,30,99.9%,5",
    "G,0,0,30,99.95%,5",
  ]
  stdout = """
    {report_header}
    A,4.000,47.00
    B,7.099,80.18
    C,10.021,110.30
    D,14.458,110.30
    E,17.980,110.30
    F,24.000,110.30
    G,37.848,119.38

    """

  with_tool(() => {
    expect run_on("even.grid", "batch", lines(rows)) == CommandResult { stdout }
  })
}

test "a target looser than the grid gets a margin, and a stricter one doesn't" with scenarios {
  rows = [
    "{header},elevation",
    "Loose,0,0,20,95%,30",
    "Last,0,0,20,99.99%,30",
    "All,0,0,20,100%,30",
  ]
  stdout = "{report_header}\nLoose,4.000,3.71\nLast,70.000,53.65\nAll,,\n"
  stderr = "rainfade: line 4: no margin can be given, as the grid stops at 0.01% of the year\n"
  with_tool(() => {
    expect run_on("even.grid", "batch", lines(rows))
      == CommandResult { exit_code: 1, stdout, stderr }
  })
}

test "the availability that a margin buys is reported" with scenarios {
  with_tool(() => {
    expect run_on("pacific.grid", "availability -18.14 178.44 20 21.8699")
      == bought("21.86", 20, 30, "99.84%", "842")
  })
}

test "where the grid reaches no stricter target, the figures are bounds" with scenarios {
  with_tool(() => {
    expect run_on("short.grid", "--elevation 45 availability 0 0 12 40")
      == bought("40.00", 12, 45, "at least 99.97%", "at most 158")
  })
}

test "a margin that buys nothing exits with 1, and is told the least that would" with scenarios {
  with_tool(() => {
    expect run_on("pacific.grid", "availability -18.14 178.44 20 4.67") == refused(1, too_small)
  })
}

test "a bad margin exits with 2, before the grid is opened" with scenarios {
  grid = each("even.grid", "nan.grid")
  margin = each("-0.001", "100000.001", "20dB")
  with_tool(() => {
    expect run_on(grid, "availability 0 0 20 {margin}") == refused(2, bad_margin)
  })
}

test "a bad place, link, grid or cell is refused alike by both commands" with scenarios {
  (grid, options, station, exit_code) = each(
    ("small.grid", "", "91 0 20", 2),
    ("small.grid", "", "0 east 20", 2),
    ("small.grid", "", "0 0 12000", 2),
    ("small.grid", "--elevation 4 ", "0 0 20", 2),
    ("nan.grid", "", "0 0 20", 1),
    ("missing.grid", "", "0 0 20", 1),
    ("bad-poles.grid", "", "-80 0 20", 1),
    ("bad-poles.grid", "", "80 0 20", 1),
  )
  with_tool(() => {
    outcome = run_on(grid, "{options}availability {station} 20")
    expect outcome == run_on(grid, "{options}station {station} 99%")
    expect outcome.exit_code == exit_code and outcome.stdout == ""
  })
}

test "a batch of margins gets the strictest availability that each buys" with scenarios {
  rows = [
    "name,latitude,longitude,ghz,margin",
    "under,0,0,30,110.299",
    "level,0,0,30,110.3",
    "ample,0,0,30,100000",
  ]
  stdout = """
    {margins_header}
    under,99.49%,no,2683
    level,99.91%,no,474
    ample,99.99%,yes,53

    """

  with_tool(() => {
    expect run_on("even.grid", "--elevation 5 batch", lines(rows)) == CommandResult { stdout }
  })
}

test "a margin that's bad or too small empties only its own row" with scenarios {
  rows = [
    "name,latitude,longitude,ghz,margin,elevation",
    "Suva,-18.14,178.44,20,21.87,",
    "least,-18.14,178.44,20,4.68,",
    "dry,90,0,20,0,",
    "steep,-18.14,178.44,20,21.87,70",
    "thin,-18.14,178.44,20,4.67,",
    "blank,-18.14,178.44,20,,",
    "huge,-18.14,178.44,20,100001,",
  ]
  stdout = """
    {margins_header}
    Suva,99.85%,no,789
    least,99.00%,no,5260
    dry,99.99%,yes,53
    steep,99.93%,no,369
    thin,,,
    blank,,,
    huge,,,

    """

  stderr = """
    rainfade: line 6: {too_small}
    rainfade: line 7: {bad_margin}
    rainfade: line 8: {bad_margin}

    """

  with_tool(() => {
    expect run_on("pacific.grid", "--elevation 30 batch", lines(rows))
      == CommandResult { exit_code: 1, stdout, stderr }

    // Without the option, a row's empty elevation is its first bad value.
    expect run_on("pacific.grid", "batch", lines(rows)) == CommandResult {
      exit_code: 1,
      stdout: "{margins_header}\nSuva,,,\nleast,,,\ndry,,,\nsteep,99.93%,no,369\nthin,,,\nblank,,,\nhuge,,,\n",
      stderr: [2, 3, 4, 6, 7, 8].map(line => "rainfade: line {line}: {no_elevation}\n").join(""),
    }
  })
}

test "an audit gives the spare, and being short isn't a failure" with scenarios {
  rows = [
    "{header},margin",
    "spare,-18.14,178.44,20,99.5%,21.87",
    "exact,-18.14,178.44,20,99.85%,21.87",
    "close,-18.14,178.44,20,99.85%,21.869",
    "short,-18.14,178.44,20,99.9%,12",
  ]
  stdout = """
    {audit_header}
    spare,12.438,11.52,99.85%,no,789,10.35
    exact,25.324,21.87,99.85%,no,789,0.00
    close,25.324,21.87,99.84%,no,842,-0.01
    short,29.662,25.18,99.52%,no,2525,-13.18

    """

  with_tool(() => {
    expect run_on("pacific.grid", "batch", lines(rows)) == CommandResult { stdout }
  })
}

test "each half of an audit stands alone, unless a value or a cell is bad" with scenarios {
  rows = [
    "{header},margin",
    "perfect,-18.14,178.44,20,100%,70",
    "thin,-18.14,178.44,20,99.5%,3",
    "neither,-18.14,178.44,20,100%,3",
    "nines,-18.14,178.44,20,99.999%,70",
    "word,-18.14,178.44,20,99.5%,lots",
    "no data,-45,-100,20,99.5%,20",
    "no target,-18.14,178.44,20,,20",
    "no margin,-18.14,178.44,20,100%,",
  ]
  stdout = """
    {audit_header}
    perfect,,,99.99%,yes,53,
    thin,12.438,11.52,,,,-8.52
    neither,,,,,,
    nines,,,,,,
    word,,,,,,
    no data,,,,,,
    no target,,,,,,
    no margin,,,,,,

    """

  too_strict = "no margin can be given, as the grid stops at 0.001% of the year"
  bad_target = "the availability must be a percentage with at most two decimals, such as 99.95%"
  stderr = """
    rainfade: line 2: {too_strict}
    rainfade: line 3: {too_small}
    rainfade: line 4: {too_strict}
    rainfade: line 4: {too_small}
    rainfade: line 5: {bad_target}
    rainfade: line 6: {bad_margin}
    rainfade: line 7: the cell in row 3, column 2 has a rate above 10000 mm/h
    rainfade: line 8: {bad_target}
    rainfade: line 9: {bad_margin}

    """

  with_tool(() => {
    expect run_on("pacific.grid", "batch", lines(rows))
      == CommandResult { exit_code: 1, stdout, stderr }
  })
}

test "a target needs its % sign only where it could be a fraction" with scenarios {
  rows = [
    header,
    "bare,0,0,20,99.950",
    "fraction,0,0,20,0.99",
    "small,0,0,20,0.99%",
    "zero,0,0,20,0",
    "one,0,0,20,1",
    "over,0,0,20,100.01%",
    "under,0,0,20,-0.01%",
  ]
  stdout = """
    {report_header}
    bare,37.848,31.25
    fraction,,
    small,4.000,3.71
    zero,4.000,3.71
    one,,
    over,,
    under,,

    """

  stderr = """
    rainfade: line 3: an availability of 1 or less needs its % sign, since it could be a fraction
    rainfade: line 6: an availability of 1 or less needs its % sign, since it could be a fraction
    rainfade: line 7: the availability must be from 0% to 100%
    rainfade: line 8: the availability must be from 0% to 100%

    """

  with_tool(() => {
    expect run_on("even.grid", "batch", lines(rows))
      == CommandResult { exit_code: 1, stdout, stderr }
  })
}

test "a link is answered up to the limits of the model, and refused beyond them" with scenarios {
  rows = [
    "{header},elevation",
    "1 GHz,0,0,1,99.9%,30",
    "1000 GHz,0,0,1000,99.9%,30",
    "overhead,0,0,20,99.9%,90",
    "30 N,30,0,20,99.9%,30",
    "50 S,-50,0,20,99.9%,30",
    "70 N,70,0,20,99.9%,30",
    "pole,90,540,20,99.9%,30",
    "0.9 GHz,0,0,0.9,99.9%,30",
    "too low,0,0,20,99.9%,4.9",
  ]
  stdout = """
    {report_header}
    1 GHz,24.000,0.01
    1000 GHz,24.000,97.20
    overhead,24.000,12.44
    30 N,24.000,20.85
    50 S,24.000,13.68
    70 N,24.000,5.44
    pole,24.000,5.44
    0.9 GHz,,
    too low,,

    """

  stderr = """
    rainfade: line 9: the frequency must be a number of GHz from 1 to 1000
    rainfade: line 10: the elevation must be a number of degrees from 5 to 90

    """

  with_tool(() => {
    expect run_on("even.grid", "--elevation 45 batch", lines(rows))
      == CommandResult { exit_code: 1, stdout, stderr }
  })
}
