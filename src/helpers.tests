import ./devices { Device, Positive }
import ./logs { Tally }

// Each row is a length, a number of lines and their total, which they share evenly.
pub fn tallies(rows: [(Int, Int, Int)]) -> Map<Positive, Tally> {
  var by_length = Map<Positive, Tally>()
  for (length, count, total) in rows {
    by_length[length] = Tally { count, total, longest: total.ceil_div(count) }
  }

  by_length
}

pub fn is_close(a: F64, b: F64, tolerance: F64 = 1e-6) -> Bool {
  (a - b).abs() <= tolerance * max(a.abs(), b.abs())
}

// The README's formula for an update's time, a chunk at a time. `values` are its parameters a to f.
pub fn plain_seconds(values: [F64], device: Device, patch_bytes: Int, chunk_bytes: Int) -> F64 {
  [a, b, c, d, e, f] = values else panic("a model has six parameters")
  var micros = 0.0, left = patch_bytes
  while left > 0 {
    bytes = min(left, chunk_bytes)
    pages = (bytes + device.page_bytes - 1) / device.page_bytes
    attempt = F64(8 * bytes) / F64(device.bits_per_second) * 1e6 + F64(device.ack_micros)
    micros += attempt / (-(e + f * F64(bytes))).exp() + a + b * F64(pages) + c + d * F64(bytes)
    left -= bytes
  }

  micros / 1e6
}
