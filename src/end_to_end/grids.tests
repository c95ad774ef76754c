// Grids that are refused or marked, and which of their cells a station depends on.
import server/scenarios { CommandResult }
import ./tool { bought, header, lines, refused, report_header, reported, run_on, with_tool }

test "a grid that can't answer exits with 1" with scenarios {
  with_tool(() => {
    expect run_on("small.grid", "station 0 0 20 100%")
      == refused(1, "no margin can be given, as the grid stops at 0.01% of the year")
    expect run_on("nan.grid", "station 0 0 20 99%")
      == refused(1, "nan.grid: line 5: a rate is negative or not finite")
    expect run_on("bad-poles.grid", "station -80 0 20 99%")
      == refused(1, "the cell in row 5, column 1 has a rate above 10000 mm/h")
  })
}

test "a negative rate refuses the whole grid, but a bad place is told first" with scenarios {
  with_tool(() => {
    // The rate is at the other pole.
    expect run_on("negative.grid", "station 90 0 20 99.9%")
      == refused(1, "negative.grid: line 5: a rate is negative or not finite")
    expect run_on("negative.grid", "station 91 0 20 99.9%")
      == refused(2, "the latitude must be a number of degrees from -90 to 90")
  })
}

test "a grid may start with a byte order mark, but its second line may not" with scenarios {
  with_tool(() => {
    expect run_on("marked.grid", "station 0 0 20 99.9%")
      == reported("99.90", 20, 30, "24.000", "20.85")
    expect run_on("marked-twice.grid", "station 0 0 20 99.9%")
      == refused(1, "marked-twice.grid: line 2: expected `columns` and a count of 1 or more")
  })
}

test "margins follow the rates across the date line" with scenarios {
  rows = [
    "{header},elevation",
    "East,-18,135,20,99.5%,15",
    "Line,-18,180,20,99.5%,15",
    "West,-18,-135,20,99.5%,15",
  ]
  stdout = "{report_header}\nEast,11.828,20.48\nLine,16.236,25.47\nWest,9.823,17.90\n"
  with_tool(() => {
    expect run_on("date-line.grid", "batch", lines(rows)) == CommandResult { stdout }
  })
}

test "a bad cell doesn't refuse a station on the next column or row" with scenarios {
  (place, margin) = each(("0 90", "53.65"), ("0 -90", "53.65"), ("-90 0", "20.75"))
  with_tool(() => {
    expect run_on("one-gap.grid", "station {place} 20 99.99%")
      == reported("99.99", 20, 30, "70.000", margin)
  })
}

test "a batch is refused only where a bad cell has weight, however little" with scenarios {
  rows = [
    header,
    "west,0,-90,20,99.9%",
    "east,0,90,20,99.9%",
    "on a column,45,-90,20,99.9%",
    "wrapped,-45,270,20,99.9%",
    "on a row,0,135,20,99.9%",
    "north pole,90,-45,20,99.9%",
    "just east,0,-89.999999,20,99.9%",
    "just south,-0.000001,135,20,99.9%",
    "on the gap,0,0,20,99.9%",
  ]
  stdout = """
    {report_header}
    west,24.000,20.85
    east,44.000,35.69
    on a column,14.000,9.12
    wrapped,18.000,11.72
    on a row,40.000,32.81
    north pole,4.000,0.62
    just east,,
    just south,,
    on the gap,,

    """

  stderr = """
    rainfade: line 8: the cell in row 2, column 3 has a rate above 10000 mm/h
    rainfade: line 9: the cell in row 3, column 4 has a rate that's lower than the one before
    rainfade: line 10: the cell in row 2, column 3 has a rate above 10000 mm/h

    """

  with_tool(() => {
    expect run_on("coast.grid", "batch", lines(rows))
      == CommandResult { exit_code: 1, stdout, stderr }
  })
}

test "a margin at the south pole buys what the pole's own cells allow" with scenarios {
  with_tool(() => {
    expect run_on("coast.grid", "availability -90 -45 20 3")
      == bought("3.00", 20, 30, "99.92%", "421")
  })
}
