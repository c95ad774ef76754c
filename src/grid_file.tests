// These tests call the real C module, in its sandbox.
import sim
import tasks

fn open_grid(name: Str) -> GridFile { GridFile.open(grants.readable("testdata/grids"), name) }

fn refusal(name: Str) -> Text {
  _ = open_grid(name) catch e { return e.message }
  "it was loaded"
}

test "one loaded grid answers many queries" {
  file = open_grid("small.grid")
  expect file.shape() == Shape { rows: 3, columns: 4 }
  expect file.percents() == [1.0, 0.01]
  expect file.rates(0, 0) == [0.0, 1.0]
  expect file.rates(1, 3) == [6.0, 60.0]
  expect file.rates(2, 2) == [1.5, 7.0]
}

test "a file with a negative or non-finite rate is refused" {
  name = each("negative.grid", "nan.grid", "infinite.grid")
  expect refusal(name) == "line 5: a rate is negative or not finite"
}

test "a file that's cut off inside its last number is refused" {
  expect refusal("cut-off.grid") == "line 6: expected `end` after the last cell"
}

test "a missing file is refused" { expect refusal("none.grid") == "No such file or directory" }

test "a name can't be a path, or hide a zero byte" {
  name = each("../grids/small.grid", "small.grid\0.bak")
  expect refusal(name) == "expected the name of a file in the grids folder"
}

// Stands in for a C module that has a bug, and hands out a rate which it should have refused.
type FaultyModule { rate: F64 }

FaultyModule is GridFiles {
  forward open, shape, percents
  fn rates(self, _file: GridFile, _row: Int, _column: Int) -> List<F64> { [1.0, @rate] }
}

fn rates_from_faulty_module(rate: F64) -> List<F64> {
  file = open_grid("small.grid")
  with GridFiles = FaultyModule { rate } { file.rates(0, 0) }
}

test "a bad rate that gets past the loader is stopped as it arrives" {
  expect rates_from_faulty_module(2.0) == [1.0, 2.0]

  sim.allow_panics(1)
  rate = each(-0.001, F64.nan(), F64.infinity())
  expect tasks.isolated(() => rates_from_faulty_module(rate)) fails tasks.StopReport { .. }
}
