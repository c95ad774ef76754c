// Spaces and quotes around a batch's cells, and the names that keep them.
import csv
import server/scenarios { CommandResult }
import ./tool { audit_header, cut_short_warning, header, lines, report_header, run_on, with_tool }

test "spaces around a cell are ignored, whether or not it's quoted" with scenarios {
  before = each("", " ", " \t")
  after = each("", " ", "\t ")
  quote = each("", "\"")
  byte_order_mark = each("", "\u{feff}")
  rows = ["{header},elevation", "Dish,0,180,20,99%,90", "Usual,0,180,20,99%,"].map(row => {
    row.split(',').map(cell => "{before}{quote}{cell}{quote}{after}").join(",")
  })

  input = "{byte_order_mark}{rows.join("\r\n")}"
  stdout = "{report_header}\nDish,10.000,4.72\nUsual,10.000,9.44\n"
  with_tool(() => {
    expect run_on("small.grid", "--elevation 30 batch", "{input}\r\n") == CommandResult { stdout }

    // Spaces are ignored at the very end of the input too, where the row then has no line ending.
    expect run_on("small.grid", "--elevation 30 batch", input)
      == CommandResult { stdout, stderr: cut_short_warning(3) }
  })
}

test "a name with a comma in it may follow a comma and a space" with scenarios {
  input = "latitude, longitude, name, ghz, availability\n0, 180, \"Dish, east\", 20, 99%\n"
  with_tool(() => {
    expect run_on("small.grid", "batch", input)
      == CommandResult { stdout: "{report_header}\n\"Dish, east\",10.000,9.44\n" }
  })
}

test "a name keeps the spaces inside its quotes, and no others" with scenarios {
  rows = [
    header,
    `" Dish, east ",0,0,20,99.9%`,
    `  "Dish, west  "  ,0,0," 20 ",99.9%`,
    `  Suva  ,0,0,20,99.9%`,
    `" Apia",0,0,20,99.9%`,
  ]
  stdout = """
    {report_header}
    " Dish, east ",24.000,20.85
    "Dish, west  ",24.000,20.85
    Suva,24.000,20.85
    " Apia",24.000,20.85

    """

  with_tool(() => {
    expect run_on("even.grid", "batch", lines(rows)) == CommandResult { stdout }
  })
}

test "a name has quotes in the output only if it needs them, even in a refused row" with scenarios {
  rows = [
    "\u{feff}GHz, Availability ,\"Latitude\",LONGITUDE,Name",
    `20,99.9%,0,0,"The ""big"" dish"`,
    "",
    "20,99.9%,\"0\",0,\"North\nroof\"",
    "20,99.9%,0,0,\"\tApia\"",
    `20,99.9%,0,0,"plain"`,
    `20,99.9%,91,0," off Earth "`,
    "20,99.9%,0,0, =A1 ",
  ]
  stdout = """
    {report_header}
    "The ""big"" dish",24.000,20.85
    "North
    roof",24.000,20.85
    "\tApia",24.000,20.85
    plain,24.000,20.85
    " off Earth ",,
    =A1,24.000,20.85

    """

  stderr = "rainfade: line 8: the latitude must be a number of degrees from -90 to 90\n"
  input = "{rows.join("\r\n")}\r\n"
  with_tool(() => {
    expect run_on("even.grid", "batch", input) == CommandResult { exit_code: 1, stdout, stderr }
  })
}

table NamePiece   | text: Str {
  letter          | "é"
  space           | " "
  tab             | "\t"
  comma           | ","
  quote           | "\""
  lf              | "\n"
  cr              | "\r"
  byte_order_mark | "\u{feff}"
}

// How a row is written. A name that can't do without its quotes has them anyway.
data NamedRow {
  name: List<NamePiece>,
  is_quoted: Bool,
  is_padded: Bool,
  follows_blank_line: Bool,
  latitude_has_quotes: Bool,
}

test "a quoted name reads back exactly, and a bare one without its outer spaces" (
  rows: List<NamedRow>,
  is_name_first: Bool,
  has_cr: Bool,
) with scenarios {
  ending = if has_cr { "\r\n" } else { "\n" }
  columns = if is_name_first { "name,latitude" } else { "latitude,name" }
  var input = "{columns},longitude,ghz,availability,margin{ending}", names: List<Text> = ["name"]
  for row in rows {
    name = row.name.map(piece => piece.text).join("")
    is_quoted = row.is_quoted or row.name.any(piece => piece is :comma | :quote | :lf | :cr)
    names.push(if is_quoted { name } else { name.trim() })

    padding = if row.is_padded { " \t" } else { "" }
    written = if is_quoted { "\"{name.replace("\"", "\"\"")}\"" } else { name }
    cell = "{padding}{written}{padding}"

    // This one is a bad value, but the name has to be found beyond it.
    latitude = if row.latitude_has_quotes { "\"0,\n\"\"\"" } else { "0" }
    if row.follows_blank_line { input += ending }
    input += if is_name_first { "{cell},{latitude}" } else { "{latitude},{cell}" }
    input += ",180,20,99%,20{ending}"
  }

  with_tool(() => {
    output = run_on("small.grid", "batch", input).stdout
    expect csv.rows(output, ',').map(cells => cells[0]) == names

    // This program reads them back too, though it ignores the spaces around a bare name.
    // An audit's output has seven columns, as its input may.
    again = output.replace(audit_header, "{header},margin,elevation")
    expect csv.rows(run_on("small.grid", "batch", again).stdout, ',').map(cells => cells[0])
      == names
  })
}
