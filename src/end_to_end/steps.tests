// Rounding margins up with `--step`.
import server/scenarios { CommandResult }
import ./tool {
  audit_header, bought, header, lines, refused, report_header, reported, run_on, with_tool,
}

test "a station's margin is rounded up to the step" with scenarios {
  with_tool(() => {
    expect run_on("pacific.grid", "--step 0.5 station -18.14 178.44 20 99.85%")
      == reported("99.85", 20, 30, "25.324", "22.00")
    expect run_on("even.grid", "--elevation 5 --step 0.100 station 0 0 30 99.9%")
      == reported("99.90", 30, 5, "24.000", "110.30")
  })
}

test "a bad step exits with 2 from every command, before the grid is opened" with scenarios {
  grid = each("even.grid", "nan.grid")
  step = each("0.125", "0", "10.01", "-0.5", "0.5dB")
  command = each("station 0 0 20 99.9%", "availability 0 0 20 20", "batch")
  rule = "the step must be a number of dB from 0.01 to 10, in whole hundredths and with no unit"
  with_tool(() => {
    expect run_on(grid, "--step {step} {command}") == refused(2, rule)
  })
}

test "with a step, a margin buys only what `station` asks no more for" with scenarios {
  with_tool(() => {
    expect run_on("pacific.grid", "--step 0.5 availability -18.14 178.44 20 21.9")
      == bought("21.90", 20, 30, "99.84%", "842")
    expect run_on("pacific.grid", "--step 0.5 availability -18.14 178.44 20 4.99")
      == refused(1, "the margin buys no availability here, as that takes at least 5.00 dB")
  })
}

test "a batch's margins are rounded up to the step" with scenarios {
  rows = [
    header,
    "Suva,-18.14,178.44,20,99.85%",
    "loose,-18.14,178.44,20,99.5%",
    "loosest,-18.14,178.44,20,99%",
    "dry,90,0,20,99.99%",
  ]
  stdout = """
    {report_header}
    Suva,25.324,21.90
    loose,12.438,11.70
    loosest,5.021,4.80
    dry,0.000,0.00

    """

  with_tool(() => {
    expect run_on("pacific.grid", "--step 0.3 batch", lines(rows)) == CommandResult { stdout }
  })
}

test "the largest step lifts a small margin, and gives none beyond the grid" with scenarios {
  rows = [
    header,
    "Suva,-18.14,178.44,20,99.85%",
    "C band,-18.14,178.44,4,99%",
    "perfect,-18.14,178.44,20,100%",
  ]
  stdout = "{report_header}\nSuva,25.324,30.00\nC band,5.021,10.00\nperfect,,\n"
  stderr = "rainfade: line 4: no margin can be given, as the grid stops at 0.001% of the year\n"
  with_tool(() => {
    expect run_on("pacific.grid", "--step 10 batch", lines(rows))
      == CommandResult { exit_code: 1, stdout, stderr }
  })
}

test "with a step, an audit's spare and what's bought both go by margin_db" with scenarios {
  rows = [
    "{header},margin",
    "spare,-18.14,178.44,20,99.5%,22",
    "exact,-18.14,178.44,20,99.85%,22",
    "short,-18.14,178.44,20,99.85%,12",
    "between,-18.14,178.44,20,99.85%,21.9",  // Without the step, this would be enough.
  ]
  stdout = """
    {audit_header}
    spare,12.438,12.00,99.85%,no,789,10.00
    exact,25.324,22.00,99.85%,no,789,0.00
    short,25.324,22.00,99.52%,no,2525,-10.00
    between,25.324,22.00,99.84%,no,842,-0.10

    """

  with_tool(() => {
    expect run_on("pacific.grid", "--step 0.5 batch", lines(rows)) == CommandResult { stdout }
  })
}

test "with a step, each half of an audit still stands alone" with scenarios {
  rows = [
    "{header},margin",
    "between,-18.14,178.44,20,99.85%,16.9",
    "whole,-18.14,178.44,20,99.85%,17",
    "thin,-18.14,178.44,20,99%,3.9",
    "perfect,-18.14,178.44,20,100%,90",
  ]
  stdout = """
    {audit_header}
    between,25.324,17.00,99.83%,no,895,-0.10
    whole,25.324,17.00,99.85%,no,789,0.00
    thin,5.021,4.00,,,,-0.10
    perfect,,,99.99%,yes,53,

    """

  stderr = """
    rainfade: line 4: the margin buys no availability here, as that takes at least 4.00 dB
    rainfade: line 5: no margin can be given, as the grid stops at 0.001% of the year

    """

  with_tool(() => {
    expect run_on("pacific.grid", "--elevation 45 --step 1 batch", lines(rows))
      == CommandResult { exit_code: 1, stdout, stderr }
  })
}
