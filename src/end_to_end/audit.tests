// A batch that has both a target and a margin for each station.
import server/scenarios { CommandResult }
import ./tool { audit_header, bad_margin, header, lines, run_on, too_small, with_tool }

test "an audit gives the spare, and being short isn't a failure" with scenarios {
  rows = [
    "{header},margin",
    "spare,-18.14,178.44,20,99.5%,21.87",
    "exact,-18.14,178.44,20,99.85%,21.87",
    "close,-18.14,178.44,20,99.85%,21.869",
    "short,-18.14,178.44,20,99.9%,12",
  ]
  stdout = """
    {audit_header}
    spare,12.438,11.52,99.85%,no,789,10.35
    exact,25.324,21.87,99.85%,no,789,0.00
    close,25.324,21.87,99.84%,no,842,-0.01
    short,29.662,25.18,99.52%,no,2525,-13.18

    """

  with_tool(() => {
    expect run_on("pacific.grid", "batch", lines(rows)) == CommandResult { stdout }
  })
}

test "each half of an audit stands alone, unless a value or a cell is bad" with scenarios {
  rows = [
    "{header},margin",
    "perfect,-18.14,178.44,20,100%,70",
    "thin,-18.14,178.44,20,99.5%,3",
    "neither,-18.14,178.44,20,100%,3",
    "nines,-18.14,178.44,20,99.999%,70",
    "word,-18.14,178.44,20,99.5%,lots",
    "no data,-45,-100,20,99.5%,20",
    "no target,-18.14,178.44,20,,20",
    "no margin,-18.14,178.44,20,100%,",
  ]
  stdout = """
    {audit_header}
    perfect,,,99.99%,yes,53,
    thin,12.438,11.52,,,,-8.52
    neither,,,,,,
    nines,,,,,,
    word,,,,,,
    no data,,,,,,
    no target,,,,,,
    no margin,,,,,,

    """

  too_strict = "no margin can be given, as the grid stops at 0.001% of the year"
  bad_target = "the availability must be a percentage with at most two decimals, such as 99.95%"
  stderr = """
    rainfade: line 2: {too_strict}
    rainfade: line 3: {too_small}
    rainfade: line 4: {too_strict}
    rainfade: line 4: {too_small}
    rainfade: line 5: {bad_target}
    rainfade: line 6: {bad_margin}
    rainfade: line 7: the cell in row 3, column 2 has a rate above 10000 mm/h
    rainfade: line 8: {bad_target}
    rainfade: line 9: {bad_margin}

    """

  with_tool(() => {
    expect run_on("pacific.grid", "batch", lines(rows))
      == CommandResult { exit_code: 1, stdout, stderr }
  })
}
