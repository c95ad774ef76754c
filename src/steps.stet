// The steps in which a planner's equipment can set a margin.
import ./units { Decibels, Step }

pub data BadStep {}

pub BadStep is Shown {
  fn text(self) -> LogLine {
    "the step must be a number of dB from 0.01 to 10, in whole hundredths and with no unit"
  }
}

// It never rounds, as the equipment couldn't set the multiples of a step that's only near its own.
pub fn parse(text: Str) -> Step {
  claim succeeds == (Decibels.read(text) is some(written) and 0 < written <= 10)
  claim if succeeds {
    Decibels.read(text) is some(written) and result == written.units
  }

  written = Decibels.read(text) else fail BadStep {}
  Step.of(written.units) else fail BadStep {}
}
