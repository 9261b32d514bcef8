// The erase, write and link models, and the update time that they predict.

import ./devices { Device, Positive }

pub type Probability = F64 where 0.0 < it < 1.0

// A time in microseconds. It's infinite if it's too long for a float, and is never NaN.
pub type ExpectedMicros = F64 where it >= 0.0

// A fixed amount for each chunk, and an amount for each page or byte in it.
pub data Line { fixed: F64, per_unit: F64 }

pub fn Line.at(self, length: Positive) -> F64 { @fixed + @per_unit * F64(length) }

pub data Model {
  erase: Line,   // Microseconds, by pages.
  write: Line,   // Microseconds, by bytes.
  hazard: Line,  // By bytes. A chunk arrives with the probability exp(-hazard).
}

pub Line is vector
pub Model is vector

fn Line.is_sound(self) -> Bool {
  0.0 <= @fixed <= F64.max_value() and 0.0 <= @per_unit <= F64.max_value()
}

// Whether a device could behave like this: every parameter is finite and not negative, and the link
// can fail. A gradient or a step is a Model too, so this can't be a rule of the type.
pub fn Model.is_sound(self) -> Bool {
  @erase.is_sound()
    and @write.is_sound()
    and @hazard.is_sound()
    and (@hazard.fixed > 0.0 or @hazard.per_unit > 0.0)
}

// Both the failure probability and the expected time come from this.
fn Model.hazard_at(self, bytes: Positive) -> F64 {
  proved require @is_sound()

  // A chunk of any length may be lost, even one whose length isn't in the logs.
  claim result > 0.0

  prove @hazard.per_unit * F64(bytes) >= 0.0
  prove if @hazard.per_unit > 0.0 { @hazard.per_unit * F64(bytes) > 0.0 }
  @hazard.at(bytes)
}

// The true value is strictly between 0 and 1, but the nearest float may be either of them. In that
// case, this returns the nearest normal float that's between them.
fn probability_of(hazard: F64) -> Probability {
  proved require hazard > 0.0  // So the clamp only mends rounding, and can't hide a bad fit.

  nearest = -(-hazard).expm1()
  nearest.clamp(F64.smallest_normal(), 1.0 - F64.epsilon() / 2.0)
}

// The chance that one attempt to send a chunk is lost.
pub fn Model.failure_probability(self, bytes: Positive) -> Probability {
  proved require @is_sound()

  probability_of(@hazard_at(bytes))
}

// A chunk is sent until it arrives, and is then erased and written once.
fn Model.chunk_micros(self, device: Device, bytes: Positive) -> F64 {
  proved require @is_sound()

  air_micros = F64(bytes) * 8e6 / F64(device.bits_per_second)

  // This equals 1 / (1 - failure_probability), and stays accurate when that is close to 1.
  attempts = @hazard_at(bytes).exp()
  flash_micros = @erase.at(device.pages_for(bytes)) + @write.at(bytes)
  attempts * (air_micros + F64(device.ack_micros)) + flash_micros
}

// The expected time to send a whole patch. Its last chunk holds only what's left.
pub fn Model.update_micros(
  self,
  device: Device,
  patch_bytes: Positive,
  chunk_bytes: Positive,
) -> ExpectedMicros {
  proved require @is_sound()

  if patch_bytes <= chunk_bytes { return @chunk_micros(device, patch_bytes) }

  full_chunks = F64(patch_bytes / chunk_bytes) * @chunk_micros(device, chunk_bytes)
  rest = patch_bytes % chunk_bytes
  if rest == 0 { full_chunks } else { full_chunks + @chunk_micros(device, rest) }
}
