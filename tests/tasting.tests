// Small records, and logs of them, for the tests of curves, warnings, strays and tips.

import roast_model { Batch }
import ./helpers { ten_of }

pub type Process = washed | natural | honey

pub data Tasting { development: Duration, end: F64 = 208.0, process: Process = :washed }
  where 0s <= development <= 6m, 150.0 <= end <= 250.0

pub data Timed { development: Duration } where 0s <= development <= 6m

// Ten batches at each development of 1:10, 1:30, 1:50 and so on, of which this many passed.
fn log_by_time<R: Owned + Copy>(passes: [Int], roast_at: fn(Duration) -> R) -> List<Batch<R>> {
  var batches = List<Batch<R>>()
  for at, count in passes { batches.append(ten_of(roast_at(70s + at * 20s), count)) }
  batches
}

pub fn log_of(passes: [Int], end: F64 = 208.0) -> List<Batch<Tasting>> {
  log_by_time(passes, development => Tasting { development, end })
}

// The log of fifty batches that README.md shows, which has a sweet spot at 1:50.
pub fn fifty_of<R: Owned + Copy>(roast_at: fn(Duration) -> R) -> List<Batch<R>> {
  log_by_time([1, 7, 9, 8, 2], roast_at)
}

pub fn fifty_batches() -> List<Batch<Tasting>> { fifty_of(development => Tasting { development }) }
