// What a device's link lines hold, or one unit's, as far as the warnings ask.

import ./devices { Positive }
import ./logs { Tally }

pub data LinkCoverage {
  shortest: Positive,
  longest: Positive,
  is_none_lost: Bool,
  is_all_lost: Bool,
}

pub fn LinkCoverage.new(transfers: Map<Positive, Tally>) -> LinkCoverage {
  claim transfers.has(result.shortest) and transfers.has(result.longest)
  claim every bytes, _ in transfers { result.shortest <= bytes <= result.longest }
  claim result.is_none_lost == every _, tally in transfers { tally.lost_chunks() == 0 }
  claim result.is_all_lost == every _, tally in transfers { tally.lost_chunks() == tally.count }

  lengths = transfers.keys()
  LinkCoverage {
    shortest: lengths.min() else panic("there's a link line"),
    longest: lengths.max() else panic("there's a link line"),
    is_none_lost: transfers.all((_, tally) => tally.lost_chunks() == 0),
    is_all_lost: transfers.all((_, tally) => tally.lost_chunks() == tally.count),
  }
}

// Equal tallies cover the same, whatever order they were made in.
pub proof fn same_coverage(a: Map<Positive, Tally>, b: Map<Positive, Tally>) {
  require a == b
  claim if LinkCoverage(a) returns x and LinkCoverage(b) returns y { identical(x, y) }
}
