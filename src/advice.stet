// Decides whether the winner is worth changing to, from the size that's in use today.

import ./devices { Device, Positive }
import ./model { ExpectedMicros }

// A change has to take less than this share of the current time, to pay for its round of testing.
const worthwhile_share = 0.95

// A chunk size, with the time that it's judged by.
pub data Choice { bytes: Positive, micros: ExpectedMicros }

pub fn size_to_use(device: Device, winner: Choice, current: Choice) -> Positive {
  is_allowed = current.bytes % device.page_bytes == 0 and current.bytes <= device.buffer_bytes
  is_worthwhile = winner.micros < worthwhile_share * current.micros
  if is_allowed and not is_worthwhile { current.bytes } else { winner.bytes }
}
