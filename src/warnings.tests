// runs/warnings.tests has the tests that start from a log's lines.
import ./descent { Fit }
import ./helpers { sample_fit, samples_with, tallies, tuned_to }
import ./logs { Tally }

fn warnings_at(samples: Samples, winner: Positive) -> List<Text> {
  about(samples, tuned_to(winner))
}

test "each reason to doubt a winner" {
  varied = samples_with([(100, 30, 1), (300, 30, 5)])
  expect warnings_at(varied, each(100, 300)).is_empty()
  expect warnings_at(varied, 301) == ["the winner is longer than any chunk in the link lines"]
  expect warnings_at(varied, 99) == ["the winner is shorter than any chunk in the link lines"]
  expect about(varied, tuned_to(100, Fit { ..sample_fit, is_settled: false }))
    == ["the fit was still improving when its steps ran out"]
  expect warnings_at(samples_with([(100, 9, 1)]), 100)
    == ["the link lines have one length, so no fixed part was fitted"]
  expect warnings_at(samples_with([(1, 30, 0), (3, 30, 0)]), 2) == ["no logged chunk was lost"]
  expect warnings_at(samples_with([(1, 30, 30), (3, 30, 30)]), 2) == ["every logged chunk was lost"]
}

type Small = Int where 1 <= it <= 300
type LinkLines = Int where 1 <= it <= 32
type LinkLengths = List<LinkLines> where 1 <= it.size <= 4

test "there's a warning whenever fewer than 30 link lines decide the slope" (
  counts: LinkLengths,
  sent_bytes: Small,
) {
  rows = List.filled_by(counts.size, i => (100 * (i + 1), Int(counts[i]), counts[i] / 2))
  found = warnings_at(samples_with(rows), sent_bytes)
  others = counts.sorted()[..counts.size - 1].sum()
  expect others >= 30 or not found.is_empty()
  expect (found.last() == "apart from the commonest length, there are fewer than 30 link lines")
    == (1 <= others <= 29)
}

test "the warnings of odd lines follow the others" {
  stalled = Map<Positive, Tally>.of_pairs([(1, Tally { count: 2, total: 12, longest: 11 })])
  samples = Samples { ..samples_with([(1, 1, 0), (2, 1, 0)]), writes: stalled }
  expect warnings_at(samples, 3) == [
    "the write lines have one length, so no fixed part was fitted",
    "no logged chunk was lost",
    "the winner is longer than any chunk in the link lines",
    "one write took 11 us, over 10 times the others of its length",
    "apart from the commonest length, there are fewer than 30 link lines",
  ]
}

test "a unit's fit that didn't settle gets the warning, once" {
  rows = [(100, 30, 1), (300, 30, 5)]
  samples = samples_with(rows)
  settled = Unit("soil/1", tallies(rows), sample_fit.model)
  cut_short = Unit("soil/2", tallies(rows), sample_fit.model, max_steps: 1)
  expect about(samples, tuned_to(100, sample_fit, [settled])).is_empty()
  expect about(samples, tuned_to(100, Fit { ..sample_fit, is_settled: false }, [settled]))
    == [unsettled]
  pooled = Fit { ..sample_fit, is_settled: each(true, false) }
  expect about(samples, tuned_to(100, pooled, [settled, cut_short])) == [unsettled]
}
