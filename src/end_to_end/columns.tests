// The columns that a batch may have, and input that isn't a table of them.
import server/scenarios { CommandResult }
import ./tool { header, lines, margins_header, refused, run_on, with_tool }

test "a margin's column may be anywhere and in any case, and a name is copied unchanged"
    with scenarios {
  rows = ["Margin , GHz, name, latitude, longitude", " 21.87 , 20, =A1, -18.14, 178.44"]
  with_tool(() => {
    expect run_on("pacific.grid", "batch", lines(rows))
      == CommandResult { stdout: "{margins_header}\n=A1,99.85%,no,789\n" }
    expect run_on("pacific.grid", "batch", lines(rows[..1]))
      == CommandResult { stdout: "{margins_header}\n" }
  })
}

test "a misspelled column is refused, with the names that are allowed" with scenarios {
  rule = "the columns must be name, latitude, longitude, ghz, availability or margin or both, and optionally elevation"
  with_tool(() => {
    expect run_on("even.grid", "batch", lines(["{header},elevaton", "A,0,0,20,99.9%,10"]))
      == refused(2, rule)
  })
}

test "input that isn't a table of stations exits with 2, and reports on none" with scenarios {
  input = each(
    "{header}\nA,0,180,20,99%\nB,0,180,20\n",
    "name,latitude,longitude,ghz\nA,0,180,20\n",
    "{header},elevaton\nA,0,180,20,99%,10\n",
    "{header},step\nA,0,180,20,99%,0.5\n",
    "name,latitude,longitude,ghz,margin,margin\nA,0,180,20,9,10\n",
    "name,latitude,longitude,margin\nA,0,180,9\n",
    "A,0,180,20,99%\n",
    "",
  )
  with_tool(() => {
    outcome = run_on("small.grid", "batch", input)
    expect outcome.exit_code == 2 and outcome.stdout == ""
  })
}

test "a row of the wrong length is reported by its line" with scenarios {
  with_tool(() => {
    expect run_on("small.grid", "batch", "{header}\nA,0,180,20\n")
      == refused(2, "a row has a different number of cells than the header, on line 2")
  })
}

test "input that isn't UTF-8 exits with 2" with scenarios {
  latin_1 = concat(["{header}\nNoum", [0xe9], "a,0,180,20,99%\n"])
  with_tool(() => {
    expect run_on("small.grid", "batch", latin_1) == refused(2, "the stations aren't UTF-8 text")
  })
}
