// Finds the chunk size with the least expected update time.

import ./devices { Device, Positive }
import ./fleet { Goal, Unit }
import ./model { ExpectedMicros, Model }

// The candidates are the chunks of 1 to this many pages. They end at the receive buffer, or at the
// first size that holds the whole patch, since any larger size would send the same single chunk.
pub fn max_pages(device: Device, patch_bytes: Positive) -> Positive {
  claim result * device.page_bytes <= device.buffer_bytes
  claim (result - 1) * device.page_bytes < patch_bytes
  claim (result + 1) * device.page_bytes > device.buffer_bytes
    or result * device.page_bytes >= patch_bytes

  min(device.buffer_bytes / device.page_bytes, device.pages_for(patch_bytes))
}

// Whether a time is longer than another by more than one part in a billion of it.
spec fn is_beaten(micros: F64, other: F64) -> Bool {
  micros > other and micros - other > 1e-9 * other
}

// Returns the size in bytes. If several are equally fast, it's the smallest of them.
inline fn fastest_candidate(
  device: Device,
  patch_bytes: Positive,
  micros_for: fn(Positive) -> ExpectedMicros,
) -> Positive {
  var best = device.page_bytes
  var best_micros = micros_for(best)
  for done in 1..max_pages(device, patch_bytes) {
    invariant identical(best_micros, micros_for(best))
    invariant every pages in 1..=done { best_micros <= micros_for(pages * device.page_bytes) }

    // Only a faster size replaces the best, so every smaller one is slower.
    invariant best / device.page_bytes <= done
    invariant every pages in 1..best / device.page_bytes {
      best_micros < micros_for(pages * device.page_bytes)
    }

    bytes = (done + 1) * device.page_bytes
    micros = micros_for(bytes)
    if micros < best_micros {
      best = bytes
      best_micros = micros
    }
  }

  best
}

// The winner for one device, or for one unit by itself.
pub fn fastest_chunk(fitted: Model, device: Device, patch_bytes: Positive) -> Positive {
  proved require fitted.is_sound()

  // The chunk is a whole number of pages, at least one, and fits the receive buffer.
  claim result % device.page_bytes == 0
  claim device.page_bytes <= result <= device.buffer_bytes

  // No size that fits the buffer is faster, including those that aren't tried.
  claim every pages in 1..=device.buffer_bytes / device.page_bytes {
    fitted.update_micros(device, patch_bytes, result)
      <= fitted.update_micros(device, patch_bytes, pages * device.page_bytes)
  }

  // It's one of the candidates, and every smaller one is slower.
  claim result / device.page_bytes <= max_pages(device, patch_bytes)
  claim every pages in 1..result / device.page_bytes {
    fitted.update_micros(device, patch_bytes, result)
      < fitted.update_micros(device, patch_bytes, pages * device.page_bytes)
  }

  // No smaller one is within one part in a billion of the least time.
  claim every pages in 1..result / device.page_bytes {
    any other in 1..=max_pages(device, patch_bytes) {
      is_beaten(
        fitted.update_micros(device, patch_bytes, pages * device.page_bytes),
        fitted.update_micros(device, patch_bytes, other * device.page_bytes),
      )
    }
  }

  best = fastest_candidate(device, patch_bytes, bytes => {
    fitted.update_micros(device, patch_bytes, bytes)
  })

  // The sizes that weren't tried send the same single chunk as the last one that was.
  spec last = max_pages(device, patch_bytes)
  prove every pages in last + 1..=device.buffer_bytes / device.page_bytes {
    identical(
      fitted.update_micros(device, patch_bytes, pages * device.page_bytes),
      fitted.update_micros(device, patch_bytes, last * device.page_bytes),
    )
  } by {
    model.one_chunk(
      fitted,
      device,
      patch_bytes,
      pages * device.page_bytes,
      last * device.page_bytes,
    )
  }

  best
}

// The winner for a whole fleet.
pub fn best_for_fleet(
  units: [Unit],
  goal: Goal,
  device: Device,
  patch_bytes: Positive,
) -> Positive {
  // The chunk is a whole number of pages, at least one, and fits the receive buffer.
  claim result % device.page_bytes == 0
  claim device.page_bytes <= result <= device.buffer_bytes

  // No size that fits the buffer does better on the goal, including those that aren't tried.
  claim every pages in 1..=device.buffer_bytes / device.page_bytes {
    if fleet.times(units, device, patch_bytes, pages * device.page_bytes) returns other {
      fleet.times(units, device, patch_bytes, result).of_goal(goal) <= other.of_goal(goal)
    }
  }

  // It's one of the candidates, and every smaller one does worse.
  claim result / device.page_bytes <= max_pages(device, patch_bytes)
  claim every pages in 1..result / device.page_bytes {
    fleet.times(units, device, patch_bytes, result).of_goal(goal)
      < fleet.times(units, device, patch_bytes, pages * device.page_bytes).of_goal(goal)
  }

  // No smaller one is within one part in a billion of the least time.
  claim every pages in 1..result / device.page_bytes {
    any other in 1..=max_pages(device, patch_bytes) {
      is_beaten(
        fleet.times(units, device, patch_bytes, pages * device.page_bytes).of_goal(goal),
        fleet.times(units, device, patch_bytes, other * device.page_bytes).of_goal(goal),
      )
    }
  }

  best = fastest_candidate(device, patch_bytes, bytes => {
    fleet.times(units, device, patch_bytes, bytes).of_goal(goal)
  })

  // The sizes that weren't tried send the same single chunk as the last one that was.
  spec last = max_pages(device, patch_bytes)
  prove every pages in last + 1..=device.buffer_bytes / device.page_bytes {
    if fleet.times(units, device, patch_bytes, pages * device.page_bytes) returns other {
      identical(other, fleet.times(units, device, patch_bytes, last * device.page_bytes))
    }
  } by {
    fleet.one_chunk(units, device, patch_bytes, pages * device.page_bytes, last * device.page_bytes)
  }

  best
}
