// Finds the chunk size with the least expected update time.

import ./devices { Positive }
import ./fleet { Goal, Unit }
import ./model { ExpectedMicros, Model, Update }

// The candidates are the chunks of 1 to this many pages. They end at the receive buffer, or at the
// first size that holds the whole patch, since any larger size would send the same single chunk.
pub fn max_pages(update: Update) -> Positive {
  spec page = update.device.page_bytes
  claim result * page <= update.device.buffer_bytes
  claim (result - 1) * page < update.patch_bytes
  claim (result + 1) * page > update.device.buffer_bytes or result * page >= update.patch_bytes

  Update { device, patch_bytes } = update
  min(device.buffer_bytes / device.page_bytes, device.pages_for(patch_bytes))
}

// Whether a time is longer than another by more than one part in a billion of it.
spec fn is_beaten(micros: F64, other: F64) -> Bool {
  micros > other and micros - other > 1e-9 * other
}

// A time that ties with the least isn't beaten by any.
proof fn ties_with_least(micros: ExpectedMicros, least: ExpectedMicros, other: ExpectedMicros) {
  require not is_beaten(micros, least), least <= other
  claim not is_beaten(micros, other)
}

// Returns the smallest size, in bytes, that ties with the fastest. Going down from the largest
// needs just one pass, since a size that lowers the least time is also the smallest so far.
inline fn fastest_candidate(
  update: Update,
  micros_for: fn(Positive) -> ExpectedMicros,
) -> Positive {
  page = update.device.page_bytes
  last = max_pages(update)
  var best = last
  var least = micros_for(last * page)
  spec var fastest = last
  for pages in reverse 1..last {
    invariant pages <= best <= fastest <= last
    invariant identical(least, micros_for(fastest * page))
    invariant every tried in pages..=last { least <= micros_for(tried * page) }
    invariant not is_beaten(micros_for(best * page), least)
    invariant every tried in pages..best { is_beaten(micros_for(tried * page), least) }

    micros = micros_for(pages * page)
    if micros < least {
      least = micros
      spec fastest = pages
    }

    if not model.is_clearly_longer(micros, least) { best = pages }
  }

  prove every pages in 1..=last {
    not is_beaten(micros_for(best * page), micros_for(pages * page))
  } by {
    ties_with_least(micros_for(best * page), least, micros_for(pages * page))
  }

  best * page
}

// The winner for one device, or for one unit by itself.
pub fn winner_for_model(fitted: Model, update: Update) -> Positive {
  proved require fitted.is_sound()

  // The chunk is a whole number of pages, at least one, and fits the receive buffer.
  spec page = update.device.page_bytes
  claim result % page == 0
  claim page <= result <= update.device.buffer_bytes

  // No size that fits the buffer is faster by more than one part in a billion, including those
  // that aren't tried.
  claim every pages in 1..=update.device.buffer_bytes / page {
    not is_beaten(fitted.update_micros(update, result), fitted.update_micros(update, pages * page))
  }

  // It's one of the candidates, and no smaller one is within one part in a billion of the least
  // time.
  claim result / page <= max_pages(update)
  claim every pages in 1..result / page {
    any other in 1..=max_pages(update) {
      is_beaten(
        fitted.update_micros(update, pages * page),
        fitted.update_micros(update, other * page),
      )
    }
  }

  best = fastest_candidate(update, bytes => fitted.update_micros(update, bytes))

  // The sizes that weren't tried send the same single chunk as the last one that was.
  spec last = max_pages(update)
  prove every pages in last + 1..=update.device.buffer_bytes / page {
    identical(fitted.update_micros(update, pages * page), fitted.update_micros(update, last * page))
  } by {
    model.one_chunk(fitted, update, pages * page, last * page)
  }

  best
}

// The winner for a whole fleet.
pub fn winner_for_fleet(units: [Unit], goal: Goal, update: Update) -> Positive {
  // The chunk is a whole number of pages, at least one, and fits the receive buffer.
  spec page = update.device.page_bytes
  claim result % page == 0
  claim page <= result <= update.device.buffer_bytes

  // No size that fits the buffer does better on the goal by more than one part in a billion,
  // including those that aren't tried.
  claim every pages in 1..=update.device.buffer_bytes / page {
    if fleet.times(units, update, pages * page) returns other {
      not is_beaten(fleet.times(units, update, result).of_goal(goal), other.of_goal(goal))
    }
  }

  // It's one of the candidates, and no smaller one is within one part in a billion of the least
  // time.
  claim result / page <= max_pages(update)
  claim every pages in 1..result / page {
    any other in 1..=max_pages(update) {
      is_beaten(
        fleet.times(units, update, pages * page).of_goal(goal),
        fleet.times(units, update, other * page).of_goal(goal),
      )
    }
  }

  best = fastest_candidate(update, bytes => fleet.times(units, update, bytes).of_goal(goal))

  // The sizes that weren't tried send the same single chunk as the last one that was.
  spec last = max_pages(update)
  prove every pages in last + 1..=update.device.buffer_bytes / page {
    if fleet.times(units, update, pages * page) returns other {
      identical(other, fleet.times(units, update, last * page))
    }
  } by {
    fleet.one_chunk(units, update, pages * page, last * page)
  }

  best
}
