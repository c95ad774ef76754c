// The availability that a margin buys, from `availability` or from a batch of margins.
import server/scenarios { CommandResult }
import ./tool {
  bad_margin, bought, lines, margins_header, no_elevation, refused, run_on, too_small, with_tool,
}

test "the availability that a margin buys is reported" with scenarios {
  with_tool(() => {
    expect run_on("pacific.grid", "availability -18.14 178.44 20 21.8699")
      == bought("21.86", 20, 30, "99.84%", "842")
  })
}

test "where the grid reaches no stricter target, the figures are bounds" with scenarios {
  with_tool(() => {
    expect run_on("short.grid", "--elevation 45 availability 0 0 12 40")
      == bought("40.00", 12, 45, "at least 99.97%", "at most 158")
  })
}

test "a margin that buys nothing exits with 1, and is told the least that would" with scenarios {
  with_tool(() => {
    expect run_on("pacific.grid", "availability -18.14 178.44 20 4.67") == refused(1, too_small)
  })
}

test "a bad margin exits with 2, before the grid is opened" with scenarios {
  grid = each("even.grid", "nan.grid")
  margin = each("-0.001", "100000.001", "20dB")
  with_tool(() => {
    expect run_on(grid, "availability 0 0 20 {margin}") == refused(2, bad_margin)
  })
}

test "a bad place, link, grid or cell is refused alike by both commands" with scenarios {
  (grid, options, station, exit_code) = each(
    ("small.grid", "", "91 0 20", 2),
    ("small.grid", "", "0 east 20", 2),
    ("small.grid", "", "0 0 12000", 2),
    ("small.grid", "--elevation 4 ", "0 0 20", 2),
    ("nan.grid", "", "0 0 20", 1),
    ("missing.grid", "", "0 0 20", 1),
    ("bad-poles.grid", "", "-80 0 20", 1),
    ("bad-poles.grid", "", "80 0 20", 1),
  )
  with_tool(() => {
    outcome = run_on(grid, "{options}availability {station} 20")
    expect outcome == run_on(grid, "{options}station {station} 99%")
    expect outcome.exit_code == exit_code and outcome.stdout == ""
  })
}

test "a batch of margins gets the strictest availability that each buys" with scenarios {
  rows = [
    "name,latitude,longitude,ghz,margin",
    "under,0,0,30,110.299",
    "level,0,0,30,110.3",
    "ample,0,0,30,100000",
  ]
  stdout = """
    {margins_header}
    under,99.49%,no,2683
    level,99.91%,no,474
    ample,99.99%,yes,53

    """

  with_tool(() => {
    expect run_on("even.grid", "--elevation 5 batch", lines(rows)) == CommandResult { stdout }
  })
}

test "a margin that's bad or too small empties only its own row" with scenarios {
  rows = [
    "name,latitude,longitude,ghz,margin,elevation",
    "Suva,-18.14,178.44,20,21.87,",
    "least,-18.14,178.44,20,4.68,",
    "dry,90,0,20,0,",
    "steep,-18.14,178.44,20,21.87,70",
    "thin,-18.14,178.44,20,4.67,",
    "blank,-18.14,178.44,20,,",
    "huge,-18.14,178.44,20,100001,",
  ]
  stdout = """
    {margins_header}
    Suva,99.85%,no,789
    least,99.00%,no,5260
    dry,99.99%,yes,53
    steep,99.93%,no,369
    thin,,,
    blank,,,
    huge,,,

    """

  stderr = """
    rainfade: line 6: {too_small}
    rainfade: line 7: {bad_margin}
    rainfade: line 8: {bad_margin}

    """

  with_tool(() => {
    expect run_on("pacific.grid", "--elevation 30 batch", lines(rows))
      == CommandResult { exit_code: 1, stdout, stderr }

    // Without the option, a row's empty elevation is its first bad value.
    expect run_on("pacific.grid", "batch", lines(rows)) == CommandResult {
      exit_code: 1,
      stdout: "{margins_header}\nSuva,,,\nleast,,,\ndry,,,\nsteep,99.93%,no,369\nthin,,,\nblank,,,\nhuge,,,\n",
      stderr: [2, 3, 4, 6, 7, 8].map(line => "rainfade: line {line}: {no_elevation}\n").join(""),
    }
  })
}
