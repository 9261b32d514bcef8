import ./descent { Fit }
import ./devices { Device, Positive }
import ./fleet { Unit }
import ./logs { Samples, Tally }
import ./model { Line, Model, Update }
import ./tuning { Tuning }

// Each row is a length, a number of lines and their total, which they share evenly.
pub fn tallies(rows: [(Int, Int, Int)]) -> Map<Positive, Tally> {
  var by_length = Map<Positive, Tally>()
  for (length, count, total) in rows {
    by_length[length] = Tally { count, total, longest: total.ceil_div(count) }
  }

  by_length
}

// These link lines, beside erases and writes that give no cause for a warning.
pub fn samples_with(transfers: [(Int, Int, Int)]) -> Samples {
  times = tallies([(1, 1, 1), (2, 1, 2)])
  Samples { erases: times, writes: times, transfers: tallies(transfers) }
}

pub const sample_fit = Fit {
  model: Model {
    erase: Line { fixed: 500.0, slope: 2000.0 },
    write: Line { fixed: 100.0, slope: 4.0 },
    hazard: Line { fixed: 0.0, slope: 0.005 },
  },
  steps: 4,
  first_loss: 2.5,
  last_loss: 2.25,
  is_settled: true,
}

// A tuning whose only candidate, and so whose winner, is `bytes`.
pub fn tuned_to(bytes: Positive, pooled: Fit = sample_fit, take units: List<Unit> = []) -> Tuning {
  device = Device { page_bytes: bytes, buffer_bytes: bytes, bits_per_second: 8000, ack_micros: 0 }
  Tuning(pooled, units, Update { device, patch_bytes: bytes }, :mean)
}

pub fn is_close(a: F64, b: F64, tolerance: F64 = 1e-6) -> Bool {
  (a - b).abs() <= tolerance * max(a.abs(), b.abs())
}

// The README's formula for an update's time, a chunk at a time. `values` are its parameters a to f.
pub fn plain_seconds(values: [F64], device: Device, patch_bytes: Int, chunk_bytes: Int) -> F64 {
  [a, b, c, d, e, f] = values else panic("a model has six parameters")
  var micros = 0.0, left = patch_bytes
  while left > 0 {
    bytes = min(left, chunk_bytes)
    pages = (bytes + device.page_bytes - 1) / device.page_bytes
    attempt = F64(8 * bytes) / F64(device.bits_per_second) * 1e6 + F64(device.ack_micros)
    micros += attempt / (-(e + f * F64(bytes))).exp() + a + b * F64(pages) + c + d * F64(bytes)
    left -= bytes
  }

  micros / 1e6
}
