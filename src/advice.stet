// Decides whether the winner is worth changing to, from the size that's in use today.

import ./devices { Device, Positive }
import ./model { ExpectedMicros }

// A change has to take less than this share of the current time, to pay for its round of testing.
const worthwhile_share = 0.95

// A chunk size, with the time that it's judged by.
pub data Choice { bytes: Positive, micros: ExpectedMicros }

pub spec fn can_use(device: Device, bytes: Int) -> Bool {
  bytes % device.page_bytes == 0 and device.page_bytes <= bytes <= device.buffer_bytes
}

// Why a device can't use a chunk size.
pub type Misfit = above_buffer | part_page

// If both apply, it's the buffer.
pub fn misfit(device: Device, bytes: Positive) -> Misfit? {
  claim (result is none) == can_use(device, bytes)

  if bytes > device.buffer_bytes { return :above_buffer }
  if bytes % device.page_bytes != 0 { :part_page } else { none }
}

// Returns none if there's no advice to give.
pub fn size_to_use(device: Device, winner: Choice, current: Choice) -> Positive? {
  proved require can_use(device, winner.bytes)

  // Whatever is in use today, the advised size is whole pages and fits the receive buffer.
  claim if result is some(bytes) {
    bytes % device.page_bytes == 0 and device.page_bytes <= bytes <= device.buffer_bytes
  }

  // A size that the device can't use is always changed. If the times can be compared, any other is
  // changed exactly if the winner takes under 95% of its time, by more than one part in a billion.
  claim if not can_use(device, current.bytes) {
    result == winner.bytes
  } else if not winner.micros.is_finite() {
    result is none
  } else {
    margin = 0.95 * current.micros - winner.micros
    result == if margin > 1e-9 * winner.micros { winner.bytes } else { current.bytes }
  }

  if misfit(device, current.bytes) is not none { return winner.bytes }
  if not winner.micros.is_finite() { return none }
  is_worthwhile = model.is_clearly_longer(worthwhile_share * current.micros, winner.micros)
  if is_worthwhile { winner.bytes } else { current.bytes }
}

// These follow from the rule above. They don't use its numbers, so they'd catch a slip in those.
pub proof fn advice_does_no_harm(device: Device, winner: Choice, current: Choice) {
  require can_use(device, winner.bytes)

  spec advised = size_to_use(device, winner, current)

  // No round of testing is spent on leaving a size that can be used for one that's no faster.
  claim if can_use(device, current.bytes) and advised is some(bytes) and bytes != current.bytes {
    winner.micros < current.micros
  }

  // Nobody is told to keep a size when even the best time is too long to know.
  claim if advised == current.bytes { winner.micros.is_finite() }

  prove worthwhile_share * current.micros <= current.micros
}
