// Finds the chunk size with the least expected update time.

import ./devices { Device, Positive }
import ./fleet { Goal, Unit }
import ./model { ExpectedMicros, Model }

// The candidates are the chunks of 1 to this many pages. They end at the receive buffer, or at the
// first size that holds the whole patch, since any larger size would send the same single chunk.
pub fn max_pages(device: Device, patch_bytes: Positive) -> Positive {
  claim result * device.page_bytes <= device.buffer_bytes
  claim (result - 1) * device.page_bytes < patch_bytes
  claim (result + 1) * device.page_bytes > device.buffer_bytes
    or result * device.page_bytes >= patch_bytes

  min(device.buffer_bytes / device.page_bytes, device.pages_for(patch_bytes))
}

// Whether a time is longer than another by more than one part in a billion of it.
spec fn is_beaten(micros: F64, other: F64) -> Bool {
  micros > other and micros - other > 1e-9 * other
}

// A time that ties with the least isn't beaten by any, and is shorter than any that the least
// beats.
proof fn ties_with_least(micros: ExpectedMicros, least: ExpectedMicros, other: ExpectedMicros) {
  require not is_beaten(micros, least), least <= other
  claim not is_beaten(micros, other)
  claim if is_beaten(other, least) { micros < other }
}

// Returns the smallest size, in bytes, that ties with the fastest. Going down from the largest
// needs just one pass, since a size that lowers the least time is also the smallest so far.
inline fn fastest_candidate(
  device: Device,
  patch_bytes: Positive,
  micros_for: fn(Positive) -> ExpectedMicros,
) -> Positive {
  last = max_pages(device, patch_bytes)
  var best = last
  var least = micros_for(last * device.page_bytes)
  spec var fastest = last
  for pages in reverse 1..last {
    invariant pages <= best <= fastest <= last
    invariant identical(least, micros_for(fastest * device.page_bytes))
    invariant every tried in pages..=last { least <= micros_for(tried * device.page_bytes) }
    invariant not is_beaten(micros_for(best * device.page_bytes), least)
    invariant every tried in pages..best { is_beaten(micros_for(tried * device.page_bytes), least) }

    micros = micros_for(pages * device.page_bytes)
    if micros < least {
      least = micros
      spec fastest = pages
    }

    if not model.is_clearly_longer(micros, least) { best = pages }
  }

  prove every pages in 1..=last {
    not is_beaten(micros_for(best * device.page_bytes), micros_for(pages * device.page_bytes))
      and (pages >= best
        or micros_for(best * device.page_bytes) < micros_for(pages * device.page_bytes))
  } by {
    ties_with_least(
      micros_for(best * device.page_bytes),
      least,
      micros_for(pages * device.page_bytes),
    )
  }

  best * device.page_bytes
}

// The winner for one device, or for one unit by itself.
pub fn winner_for_model(fitted: Model, device: Device, patch_bytes: Positive) -> Positive {
  proved require fitted.is_sound()

  // The chunk is a whole number of pages, at least one, and fits the receive buffer.
  claim result % device.page_bytes == 0
  claim device.page_bytes <= result <= device.buffer_bytes

  // No size that fits the buffer is faster by more than one part in a billion, including those
  // that aren't tried.
  claim every pages in 1..=device.buffer_bytes / device.page_bytes {
    not is_beaten(
      fitted.update_micros(device, patch_bytes, result),
      fitted.update_micros(device, patch_bytes, pages * device.page_bytes),
    )
  }

  // It's one of the candidates, and every smaller one is slower.
  claim result / device.page_bytes <= max_pages(device, patch_bytes)
  claim every pages in 1..result / device.page_bytes {
    fitted.update_micros(device, patch_bytes, result)
      < fitted.update_micros(device, patch_bytes, pages * device.page_bytes)
  }

  // No smaller one is within one part in a billion of the least time.
  claim every pages in 1..result / device.page_bytes {
    any other in 1..=max_pages(device, patch_bytes) {
      is_beaten(
        fitted.update_micros(device, patch_bytes, pages * device.page_bytes),
        fitted.update_micros(device, patch_bytes, other * device.page_bytes),
      )
    }
  }

  best = fastest_candidate(device, patch_bytes, bytes => {
    fitted.update_micros(device, patch_bytes, bytes)
  })

  // The sizes that weren't tried send the same single chunk as the last one that was.
  spec last = max_pages(device, patch_bytes)
  prove every pages in last + 1..=device.buffer_bytes / device.page_bytes {
    identical(
      fitted.update_micros(device, patch_bytes, pages * device.page_bytes),
      fitted.update_micros(device, patch_bytes, last * device.page_bytes),
    )
  } by {
    model.one_chunk(
      fitted,
      device,
      patch_bytes,
      pages * device.page_bytes,
      last * device.page_bytes,
    )
  }

  best
}

// The winner for a whole fleet.
pub fn winner_for_fleet(
  units: [Unit],
  goal: Goal,
  device: Device,
  patch_bytes: Positive,
) -> Positive {
  // The chunk is a whole number of pages, at least one, and fits the receive buffer.
  claim result % device.page_bytes == 0
  claim device.page_bytes <= result <= device.buffer_bytes

  // No size that fits the buffer does better on the goal by more than one part in a billion,
  // including those that aren't tried.
  claim every pages in 1..=device.buffer_bytes / device.page_bytes {
    if fleet.times(units, device, patch_bytes, pages * device.page_bytes) returns other {
      not is_beaten(
        fleet.times(units, device, patch_bytes, result).of_goal(goal),
        other.of_goal(goal),
      )
    }
  }

  // It's one of the candidates, and every smaller one does worse.
  claim result / device.page_bytes <= max_pages(device, patch_bytes)
  claim every pages in 1..result / device.page_bytes {
    fleet.times(units, device, patch_bytes, result).of_goal(goal)
      < fleet.times(units, device, patch_bytes, pages * device.page_bytes).of_goal(goal)
  }

  // No smaller one is within one part in a billion of the least time.
  claim every pages in 1..result / device.page_bytes {
    any other in 1..=max_pages(device, patch_bytes) {
      is_beaten(
        fleet.times(units, device, patch_bytes, pages * device.page_bytes).of_goal(goal),
        fleet.times(units, device, patch_bytes, other * device.page_bytes).of_goal(goal),
      )
    }
  }

  best = fastest_candidate(device, patch_bytes, bytes => {
    fleet.times(units, device, patch_bytes, bytes).of_goal(goal)
  })

  // The sizes that weren't tried send the same single chunk as the last one that was.
  spec last = max_pages(device, patch_bytes)
  prove every pages in last + 1..=device.buffer_bytes / device.page_bytes {
    if fleet.times(units, device, patch_bytes, pages * device.page_bytes) returns other {
      identical(other, fleet.times(units, device, patch_bytes, last * device.page_bytes))
    }
  } by {
    fleet.one_chunk(units, device, patch_bytes, pages * device.page_bytes, last * device.page_bytes)
  }

  best
}
