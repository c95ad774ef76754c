// A list of stations that may have been cut short.
import server/scenarios { CommandResult }
import ./tool { batch_kinds, cut_short_warning, header, report_header, run_on, with_tool }

test "a last row with no line ending is answered, with a warning" with scenarios {
  input = "{header}\nwhole,0,0,20,99.95\ncut,0,0,20,99.9"
  stdout = "{report_header}\nwhole,37.848,31.25\ncut,24.000,20.85\n"
  with_tool(() => {
    expect run_on("even.grid", "batch", input)
      == CommandResult { stdout, stderr: cut_short_warning(3) }
  })
}

test "a list that's cut anywhere inside a station's row is refused or warned of" with scenarios {
  (columns, values, _) = batch_kinds[each(0..3)]
  ending = each("\n", "\r\n")

  // Each piece is a row or a blank line, and has the line that a station's row starts on.
  pieces: List<(Text, Int?)> = [
    ("name,latitude,longitude,ghz,{columns}", none),
    ("A,0,0,20,{values}", 2),
    ("", none),
    ("\"B\nb\",0,0,20,{values} ", 4),
  ]
  with_tool(() => {
    var before = ""
    for (piece, station_line) in pieces {
      for size in 1..=piece.size {
        // But for the warning, it's treated just as it would be with its line ending.
        cut = before + piece[..size]
        var expected = run_on("small.grid", "batch", cut + ending)
        if expected.stdout != "" and station_line is some(line) {
          expected.stderr += cut_short_warning(line)
        }

        expect run_on("small.grid", "batch", cut) == expected
      }

      before += piece + ending
      expect run_on("small.grid", "batch", before).stderr == ""
    }
  })
}
