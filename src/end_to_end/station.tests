// The margin that a target needs, from `station` or from a batch of targets.
import server/scenarios { CommandResult }
import ./tool { header, lines, refused, report_header, reported, run_on, with_tool }

test "a station's margin is reported" with scenarios {
  // The cell has 10 mm/h at 1%, which takes 0.98274 dB from each of 9.6 km.
  expected = reported("99.00", 20, 30, "10.000", "9.44")
  with_tool(() => {
    for longitude in ["180", "-180", "540"] {
      expect run_on("small.grid", "station 0 {longitude} 20 99%") == expected
    }

    // Straight up, the path is half as long.
    expect run_on("small.grid", "--elevation 90 station 0 180 20 99%").stdout
      .ends_with(" 4.72 dB\n")
  })
}

test "a bad query exits with 2" with scenarios {
  with_tool(() => {
    expect run_on("small.grid", "station 91 0 20 99%")
      == refused(2, "the latitude must be a number of degrees from -90 to 90")
    expect run_on("small.grid", "station 0 0 12000 99%")
      == refused(2, "the frequency must be a number of GHz from 1 to 1000")
    expect run_on("small.grid", "station 0 0 20 100.01%")
      == refused(2, "the availability must be from 0% to 100%")
    expect run_on("small.grid", "station 0 0 20 -1%")
      == refused(2, "the availability must be from 0% to 100%")
    expect run_on("small.grid", "--elevation 4 station 0 0 20 99%").exit_code == 2
  })
}

test "a rate gets the same margin whether or not the grid lists its percentage" with scenarios {
  grid = each("even.grid", "even-finer.grid")
  with_tool(() => {
    expect run_on(grid, "--elevation 10 station 0 0 20 99.5%")
      == reported("99.50", 20, 10, "10.021", "27.20")
  })
}

test "a margin covers lighter rain that fades more, though the grid doesn't list it"
    with scenarios {
  with_tool(() => {
    expect run_on("dip.grid", "--elevation 5 station 0 0 30 99.9%")
      == reported("99.90", 30, 5, "14.000", "110.30")
  })
}

test "a margin between two percentages is no more than its rate needs" with scenarios {
  with_tool(() => {
    expect run_on("even.grid", "--elevation 60 station 50 0 12 99.7%")
      == reported("99.70", 12, 60, "14.458", "1.77")
  })
}

test "a batch's margins hold level while heavier rain fades less" with scenarios {
  rows = [
    "{header},elevation",
    "A,0,0,30,99%,5",
    "B,0,0,30,99.3%,5",
    "C,0,0,30,99.5%,5",
    "D,0,0,30,99.7%,5",
    "E,0,0,30,99.8%,5",
    "F,0,0,30,99.9%,5",
    "G,0,0,30,99.95%,5",
  ]
  stdout = """
    {report_header}
    A,4.000,47.00
    B,7.099,80.18
    C,10.021,110.30
    D,14.458,110.30
    E,17.980,110.30
    F,24.000,110.30
    G,37.848,119.38

    """

  with_tool(() => {
    expect run_on("even.grid", "batch", lines(rows)) == CommandResult { stdout }
  })
}

test "a target looser than the grid gets a margin, and a stricter one doesn't" with scenarios {
  rows = [
    "{header},elevation",
    "Loose,0,0,20,95%,30",
    "Last,0,0,20,99.99%,30",
    "All,0,0,20,100%,30",
  ]
  stdout = "{report_header}\nLoose,4.000,3.71\nLast,70.000,53.65\nAll,,\n"
  stderr = "rainfade: line 4: no margin can be given, as the grid stops at 0.01% of the year\n"
  with_tool(() => {
    expect run_on("even.grid", "batch", lines(rows))
      == CommandResult { exit_code: 1, stdout, stderr }
  })
}

test "a refused station doesn't stop the others" with scenarios {
  input = "{header},elevation\nA,0,0,20,101%,\nB,0,0,20,100%,\nC,0,0,20,99%,2\nD,0,180,20,99%,\n"
  stderr = """
    rainfade: line 2: the availability must be from 0% to 100%
    rainfade: line 3: no margin can be given, as the grid stops at 0.01% of the year
    rainfade: line 4: the elevation must be a number of degrees from 5 to 90

    """

  stdout = "{report_header}\nA,,\nB,,\nC,,\nD,10.000,9.44\n"
  with_tool(() => {
    expect run_on("small.grid", "--elevation 30 batch", input)
      == CommandResult { exit_code: 1, stdout, stderr }
  })
}

test "a target needs its % sign only where it could be a fraction" with scenarios {
  rows = [
    header,
    "bare,0,0,20,99.950",
    "fraction,0,0,20,0.99",
    "small,0,0,20,0.99%",
    "zero,0,0,20,0",
    "one,0,0,20,1",
    "over,0,0,20,100.01%",
    "under,0,0,20,-0.01%",
  ]
  stdout = """
    {report_header}
    bare,37.848,31.25
    fraction,,
    small,4.000,3.71
    zero,4.000,3.71
    one,,
    over,,
    under,,

    """

  stderr = """
    rainfade: line 3: an availability of 1 or less needs its % sign, since it could be a fraction
    rainfade: line 6: an availability of 1 or less needs its % sign, since it could be a fraction
    rainfade: line 7: the availability must be from 0% to 100%
    rainfade: line 8: the availability must be from 0% to 100%

    """

  with_tool(() => {
    expect run_on("even.grid", "batch", lines(rows))
      == CommandResult { exit_code: 1, stdout, stderr }
  })
}

test "a link is answered up to the limits of the model, and refused beyond them" with scenarios {
  rows = [
    "{header},elevation",
    "1 GHz,0,0,1,99.9%,30",
    "1000 GHz,0,0,1000,99.9%,30",
    "overhead,0,0,20,99.9%,90",
    "30 N,30,0,20,99.9%,30",
    "50 S,-50,0,20,99.9%,30",
    "70 N,70,0,20,99.9%,30",
    "pole,90,540,20,99.9%,30",
    "0.9 GHz,0,0,0.9,99.9%,30",
    "too low,0,0,20,99.9%,4.9",
  ]
  stdout = """
    {report_header}
    1 GHz,24.000,0.01
    1000 GHz,24.000,97.20
    overhead,24.000,12.44
    30 N,24.000,20.85
    50 S,24.000,13.68
    70 N,24.000,5.44
    pole,24.000,5.44
    0.9 GHz,,
    too low,,

    """

  stderr = """
    rainfade: line 9: the frequency must be a number of GHz from 1 to 1000
    rainfade: line 10: the elevation must be a number of degrees from 5 to 90

    """

  with_tool(() => {
    expect run_on("even.grid", "--elevation 45 batch", lines(rows))
      == CommandResult { exit_code: 1, stdout, stderr }
  })
}
