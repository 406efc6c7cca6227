// A record and logs for the tests of curves, warnings and tips.

import roast_model { Batch }

pub type Process = washed | natural | honey

pub data Roast { development: Duration, end: F64 = 208.0, process: Process = :washed }
  where 0s <= development <= 6m, 150.0 <= end <= 250.0

// Ten batches of one roast, of which this many passed.
pub fn ten_of<R: Owned + Copy>(roast: R, passes: Int) -> List<Batch<R>> {
  List.filled_by(10, at => Batch { roast, passed: at < passes })
}

// Ten batches at each of 70s, 90s, 110s and so on, of which this many passed.
pub fn log_of(passes: [Int], end: F64 = 208.0) -> List<Batch<Roast>> {
  var batches = List<Batch<Roast>>()
  for at, count in passes {
    batches.append(ten_of(Roast { development: 70s + at * 20s, end }, count))
  }

  batches
}
