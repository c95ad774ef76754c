// Which elevation each row of a batch gets.
import server/scenarios { CommandResult }
import ./tool {
  audit_header, batch_kinds, header, lines, no_elevation, report_header, run_on, with_tool,
}

test "a batch has a row for each station, which may have its own elevation" with scenarios {
  with_tool(() => {
    expect run_on(
      "small.grid",
      "batch",
      "{header}\n\"Dish, east\",0,180,20,99%\nPole, 90, 0, 20, 99%\n",
    ) == CommandResult { stdout: "{report_header}\n\"Dish, east\",10.000,9.44\nPole,0.000,0.00\n" }
    expect run_on(
      "small.grid",
      "--elevation 90 batch",
      "{header}, Elevation\nA,0,180,20,99%,30\nB,0,180,20,99%,\n",
    ) == CommandResult { stdout: "{report_header}\nA,10.000,9.44\nB,10.000,4.72\n" }
    expect run_on("small.grid", "batch", "{header}\n")
      == CommandResult { stdout: "{report_header}\n" }
  })
}

test "with no elevation column, every row has --elevation, or else 30 degrees" with scenarios {
  (columns, values, _) = batch_kinds[each(0..3)]
  (option, degrees) = each(("", 30), ("--elevation 10", 10))
  names = "name,latitude,longitude,ghz,{columns}"
  row = "Suva,-18.14,178.44,20,{values}"
  with_tool(() => {
    outcome = run_on("pacific.grid", "{option} batch", lines([names, row]))
    expect outcome
      == run_on("pacific.grid", "batch", lines(["{names},elevation", "{row},{degrees}"]))
    expect outcome.exit_code == 0
  })
}

test "an audit refuses a station whose elevation is empty" with scenarios {
  rows = [
    "{header},margin,elevation",
    "Suva,-18.14,178.44,20,99.95%,45,",
    "low,-18.14,178.44,20,99.95%,45,10",
    "spaces,-18.14,178.44,20,99.95%,45,  ",
    "usual,-18.14,178.44,20,99.95%,45,30",
  ]
  stdout = """
    {audit_header}
    Suva,,,,,,
    low,47.943,60.83,99.87%,no,684,-15.83
    spaces,,,,,,
    usual,47.943,38.50,99.96%,no,211,6.50

    """

  stderr = "rainfade: line 2: {no_elevation}\nrainfade: line 4: {no_elevation}\n"
  with_tool(() => {
    expect run_on("pacific.grid", "batch", lines(rows))
      == CommandResult { exit_code: 1, stdout, stderr }
  })
}

test "a row gets figures only for values that were given, in its cells or by --elevation"
    with scenarios {
  (columns, values, figure_count) = batch_kinds[each(0..3)]
  given: Int? = each(none, 30, 10)
  blank = each("", " \t", "\"\"", " \" \" ")
  names = "name,elevation,latitude,longitude,ghz,{columns}"
  cells: List<Text> = "Suva,60,-18.14,178.44,20,{values}".split(',').map(cell => Text(cell))
  option = if given is some(degrees) { "--elevation {degrees}" } else { "" }
  with_tool(() => {
    // Whichever value is left out, the row is either refused or read as if it had the option's.
    for column in 1..cells.size {
      var row = copy cells
      row[column] = blank
      outcome = run_on("pacific.grid", "{option} batch", lines([names, row.join(",")]))
      if column == 1 and given is some(degrees) {
        row[column] = "{degrees}"
        expect outcome == run_on("pacific.grid", "batch", lines([names, row.join(",")]))
        expect outcome.exit_code == 0
      } else {
        expect outcome.stdout.lines()[1] == "Suva{",".repeat(figure_count)}"
        expect outcome.exit_code == 1 and outcome.stderr.starts_with("rainfade: line 2: ")
        if column == 1 {
          expect outcome.stderr == "rainfade: line 2: {no_elevation}\n"
        }
      }
    }
  })
}
