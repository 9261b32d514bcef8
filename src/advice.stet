// Decides whether the winner is worth changing to, from the size that's in use today.

import ./devices { Device, Positive }
import ./model { ExpectedMicros }

// A change has to take less than this share of the current time, to pay for its round of testing.
const worthwhile_share = 0.95

// A chunk size, with the time that it's judged by.
pub data Choice { bytes: Positive, micros: ExpectedMicros }

pub spec fn can_use(device: Device, bytes: Int) -> Bool {
  bytes % device.page_bytes == 0 and device.page_bytes <= bytes <= device.buffer_bytes
}

// Why a device can't use a chunk size.
pub type Misfit = above_buffer | part_page

// If both apply, it's the buffer.
pub fn misfit(device: Device, bytes: Positive) -> Misfit? {
  claim (result is none) == can_use(device, bytes)

  if bytes > device.buffer_bytes { return :above_buffer }
  if bytes % device.page_bytes != 0 { :part_page } else { none }
}

pub fn size_to_use(device: Device, winner: Choice, current: Choice) -> Positive {
  proved require can_use(device, winner.bytes)

  // Whatever is in use today, the advised size is whole pages and fits the receive buffer.
  claim result % device.page_bytes == 0
  claim device.page_bytes <= result <= device.buffer_bytes

  // A size that the device can use is changed exactly if the winner takes under 95% of its time.
  claim result
    == if can_use(device, current.bytes) and not (winner.micros < 0.95 * current.micros) {
      current.bytes
    } else {
      winner.bytes
    }

  // So no round of testing is spent on leaving such a size for one that's no faster.
  claim if can_use(device, current.bytes) and result != current.bytes {
    winner.micros < current.micros
  }

  // Nobody is told to keep a size when even the best time is too long to know.
  claim if result == current.bytes { winner.micros.is_finite() }

  prove worthwhile_share * current.micros <= current.micros
  is_allowed = misfit(device, current.bytes) is none
  is_worthwhile = winner.micros < worthwhile_share * current.micros
  if is_allowed and not is_worthwhile { current.bytes } else { winner.bytes }
}
