// The erase, write and link models, and the update time that they predict.

import ./devices { Device, Positive }

pub type Probability = F64 where 0.0 < it < 1.0

// A time in microseconds. It's infinite if it's too long for a float, and is never NaN.
pub type ExpectedMicros = F64 where it >= 0.0

// A patch, and the kind of device that it's sent to.
pub data Update { device: Device, patch_bytes: Positive }

// No chunk holds more than the whole patch.
pub fn Update.longest_chunk(self, chunk_bytes: Positive) -> Positive {
  min(chunk_bytes, @patch_bytes)
}

// Rounding can part times that should be equal, so those within this share of each other are a tie.
const tie_share = 1e-9

// Whether a time is longer than another by more than a tie. Two infinite times are a tie.
pub fn is_clearly_longer(micros: ExpectedMicros, other: ExpectedMicros) -> Bool {
  micros > other and micros - other > tie_share * other
}

// A fixed amount for each chunk, and a slope, which is the amount for each page or byte in it.
pub data Line { fixed: F64, slope: F64 }

pub fn Line.at(self, length: Positive) -> F64 { @fixed + @slope * F64(length) }

pub data Model {
  erase: Line,   // Microseconds, by pages.
  write: Line,   // Microseconds, by bytes.
  hazard: Line,  // By bytes. A chunk arrives with the probability exp(-hazard).
}

pub Line is vector
pub Model is vector

fn Line.is_sound(self) -> Bool {
  0.0 <= @fixed <= F64.max_value() and 0.0 <= @slope <= F64.max_value()
}

// Whether a device could behave like this: every parameter is finite and not negative, and the link
// can fail. A gradient or a step is a Model too, so this can't be a rule of the type.
pub fn Model.is_sound(self) -> Bool {
  @erase.is_sound()
    and @write.is_sound()
    and @hazard.is_sound()
    and (@hazard.fixed > 0.0 or @hazard.slope > 0.0)
}

fn Model.hazard_at(self, bytes: Positive) -> F64 {
  proved require @is_sound()

  // A chunk of any length may be lost, even one whose length isn't in the logs.
  claim result > 0.0

  prove @hazard.slope * F64(bytes) >= 0.0
  prove if @hazard.slope > 0.0 { @hazard.slope * F64(bytes) > 0.0 }
  @hazard.at(bytes)
}

// The true value is strictly between 0 and 1, but the nearest float may be either of them. In that
// case, this returns the nearest normal float that's between them.
fn probability_of(hazard: F64) -> Probability {
  proved require hazard > 0.0  // So the clamp only mends rounding, and can't hide a bad fit.

  nearest = -(-hazard).expm1()
  nearest.clamp(F64.smallest_normal(), 1.0 - F64.epsilon() / 2.0)
}

// The chance that one attempt to send a chunk is lost.
pub fn Model.failure_probability(self, bytes: Positive) -> Probability {
  proved require @is_sound()

  probability_of(@hazard_at(bytes))
}

// The time to send this many bytes once, in this many chunks.
fn radio_micros(device: Device, bytes: Int, chunks: Int) -> F64 {
  F64(bytes) * 8e6 / F64(device.bits_per_second) + F64(chunks) * F64(device.ack_micros)
}

// The time spent resending a chunk because of its length, if the hazard had no fixed part.
fn Model.length_penalty(self, device: Device, bytes: Int) -> F64 {
  (@hazard.slope * F64(bytes)).expm1() * radio_micros(device, bytes, 1)
}

// The expected time to send a whole patch. Its last chunk holds only what's left. A chunk is sent
// until it arrives, which takes exp(hazard) attempts, and is then erased and written once.
//
// All but the length penalty is worked out from the patch's totals. Adding it up by chunks would
// round differently for each size, and that would decide between sizes that are equally fast.
pub fn Model.update_micros(self, update: Update, chunk_bytes: Positive) -> ExpectedMicros {
  proved require @is_sound()

  Update { device, patch_bytes } = update
  longest = update.longest_chunk(chunk_bytes)
  full_chunks = patch_bytes / longest
  rest = patch_bytes % longest
  chunks = patch_bytes.ceil_div(longest)
  pages = full_chunks * device.pages_for(longest) + rest.ceil_div(device.page_bytes)

  penalty = F64(full_chunks) * @length_penalty(device, longest) + @length_penalty(device, rest)
  sending = @hazard.fixed.exp() * (radio_micros(device, patch_bytes, chunks) + penalty)
  erasing = F64(chunks) * @erase.fixed + F64(pages) * @erase.slope
  writing = F64(chunks) * @write.fixed + F64(patch_bytes) * @write.slope
  sending + erasing + writing
}

// Every size that holds the whole patch takes the same time.
pub proof fn one_chunk(fitted: Model, update: Update, a: Positive, b: Positive) {
  require fitted.is_sound(), a >= update.patch_bytes, b >= update.patch_bytes
  claim identical(fitted.update_micros(update, a), fitted.update_micros(update, b))
}
