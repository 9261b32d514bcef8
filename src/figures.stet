// How numbers are printed.

import printf
import ./model { ExpectedMicros, Probability }

pub fn number(value: F64) -> Text { printf.format_double(value, 'g', 6) }

// Rounding must not make a chunk look certain to arrive, or certain to be lost.
pub fn percent(probability: Probability) -> Text {
  if probability < 0.0001 { return "<0.01%" }
  if probability > 0.9999 { return ">99.99%" }
  "{(probability * 100.0).to_fixed(2)}%"
}

pub fn seconds(micros: ExpectedMicros) -> Text {
  if micros < 1e15 { return "{(micros / 1e6).to_fixed(3)} s" }
  if micros.is_finite() { "{number(micros / 1e6)} s" } else { "over 1e+302 s" }
}
