// Finds the few lines that may have decided a device's winner by themselves.

import ./devices { Positive }
import ./log_rules
import ./logs { Tally }

// Whether a line took over 10 times the average of the others at its length. If any did, so did the
// longest. A line that's alone has no others, and makes both sides 0.
fn has_stall(tally: Tally) -> Bool {
  i128(tally.longest) * (tally.count - 1) > 10 * (tally.total - tally.longest)
}

// The rule for one of a tally's lines, with `micros` as its duration.
spec fn is_stall(micros: Int, lines: [List<u8>]) -> Bool {
  others = lines.size - 1
  others >= 1 and micros * others > 10 * (lines.sum(line => log_rules.amount(line)) - micros)
}

// Adding lines up into a tally hides no stall, and invents none.
pub proof fn tally_shows_stalls(tally: Tally, lines: [List<u8>]) {
  require logs.is_tally_of(tally, lines)
  claim has_stall(tally) == lines.any(line => is_stall(log_rules.amount(line), lines))
  claim has_stall(tally) == is_stall(tally.longest, lines)
}

// The longest stall's duration, if there is one.
pub fn longest_stall(tallies: Map<Positive, Tally>) -> Int? {
  claim every _, tally in tallies {
    if has_stall(tally) { result is some(micros) and micros >= tally.longest }
  }

  claim if result is some(micros) {
    any _, tally in tallies { has_stall(tally) and tally.longest == micros }
  }

  tallies.filter_map((_, tally) => if has_stall(tally) { tally.longest } else { none }).max()
}

// How many lines there are, leaving out those at the commonest length. If lengths tie for that,
// only one of them is left out.
pub fn lines_at_other_lengths(tallies: Map<Positive, Tally>) -> Int {
  spec lines = tallies.values().sum(tally => tally.count)
  claim every _, tally in tallies { result <= lines - tally.count }
  claim if tallies.is_empty() {
    result == 0
  } else {
    any _, tally in tallies { result == lines - tally.count }
  }

  counts = tallies.map((_, tally) => tally.count)
  counts.sum() - (counts.max() else 0)
}

pub proof fn same_stall(a: Map<Positive, Tally>, b: Map<Positive, Tally>) {
  require a == b
  claim longest_stall(a) == longest_stall(b)
}

pub proof fn same_other_lines(a: Map<Positive, Tally>, b: Map<Positive, Tally>) {
  require a == b
  claim lines_at_other_lengths(a) == lines_at_other_lengths(b)

  permutation_of_equal_maps(a, b)
}
