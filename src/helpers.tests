import ./devices { Positive }
import ./logs { Tally }

// Each row is a length, a number of lines and their total.
pub fn tallies(rows: [(Int, Int, Int)]) -> Map<Positive, Tally> {
  var by_length = Map<Positive, Tally>()
  for (length, count, total) in rows { by_length[length] = Tally { count, total } }
  by_length
}

pub fn is_close(a: F64, b: F64, tolerance: F64 = 1e-6) -> Bool {
  (a - b).abs() <= tolerance * max(a.abs(), b.abs())
}
