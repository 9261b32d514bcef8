import random
import ./devices { Device }
import ./helpers { tallies }
import ./model { Line }

fn update_with(
  page_bytes: Positive,
  buffer_bytes: Positive,
  patch_bytes: Positive = 1_000_000,
) -> Update {
  device = Device { page_bytes, buffer_bytes, bits_per_second: 8_000_000, ack_micros: 1000 }
  Update { device, patch_bytes }
}

fn model_with(hazard_per_byte: F64) -> Model {
  Model {
    erase: Line { fixed: 0.0, slope: 20.0 },
    write: Line { fixed: 0.0, slope: 1.0 },
    hazard: Line { fixed: 0.0, slope: hazard_per_byte },
  }
}

test "a clean link gets the most pages that fit, and a hopeless one gets one page" {
  update = update_with(100, 4099)
  expect winner_for_model(model_with(1e-12), update) == 4000
  expect winner_for_model(model_with(each(0.1, 1.0, 1000.0)), update) == 100
}

// (1 + 1000 / n) * exp(n / 2000) is least where n * (n + 1000) = 1000 * 2000.
test "a flaky link gets the size that calculus gives" {
  expect winner_for_model(model_with(0.0005), update_with(100, 4099)) == 1000
}

test "a small patch goes in the smallest chunk that holds it, however large the buffer is" {
  expect winner_for_model(model_with(1e-12), update_with(100, Int.max_value(), patch_bytes: 1))
    == 100
  expect winner_for_model(model_with(1e-12), update_with(100, Int.max_value(), patch_bytes: 250))
    == 300
}

test "the largest sizes don't overflow" {
  most = Int.max_value()
  expect winner_for_model(model_with(1e-30), update_with(most, most, patch_bytes: most)) == most
}

// The winner's pages, if each size from one page up takes these times.
fn winner_of(times: [F64]) -> Int {
  fastest_candidate(update_with(1, times.size, patch_bytes: 1000), bytes => times[bytes - 1])
}

test "a tie is one part in a billion of the least time, and no more" {
  expect winner_of([1e9 + 1.0, 1e9]) == 1
  expect winner_of([1e9 + 1.001, 1e9]) == 2

  // Ties with a neighbor don't add up.
  expect winner_of([1e9 + 2.4, 1e9 + 1.6, 1e9 + 0.8, 1e9]) == 3
  expect winner_of([1e9 + 1.6, 1e9 + 0.8, 2e9, 1e9, 1e9 + 0.8]) == 2
}

test "a time that's too long for a float only ties with another" {
  expect winner_of([F64.infinity(), F64.max_value(), F64.infinity()]) == 2
  expect winner_of([F64.infinity(), F64.infinity()]) == 1
}

type Small = Int where 1 <= it <= 300

test "the winner is the first that ties with the fastest, among all the sizes that fit" (
  page_bytes: Small,
  spare_bytes: u8,
  patch_bytes: Small,
  flakiness: u8,
) {
  buffer_bytes = page_bytes + spare_bytes
  update = update_with(page_bytes, buffer_bytes, patch_bytes)
  fitted = model_with(F64(flakiness) / 1000.0)
  allowed = List.filled_by(buffer_bytes, i => i + 1).filter(n => n % page_bytes == 0)
  least = allowed.map(n => fitted.update_micros(update, n)).min() else panic("a page fits")
  expect allowed.first_where(n => fitted.update_micros(update, n) <= least * (1.0 + 1e-9))
    == winner_for_model(fitted, update)
}

// The claims and the test above compare rounded times, as the search does, so they can't see
// rounding pick a winner. The tests below know the answer from the numbers of chunks.

fn any_cost(edit rng: random.Rng, most: F64) -> F64 {
  if rng.chance(0.5) { 0.0 } else { most * (0.001 + rng.float()) }
}

// A model and an update, over a link that loses every length as often. Any other cost may be zero.
fn any_update(edit rng: random.Rng) -> (Model, Update) {
  page_bytes = rng.between(1, 1024)
  fitted = Model {
    erase: Line { fixed: any_cost(edit rng, 5000.0), slope: any_cost(edit rng, 50_000.0) },
    write: Line { fixed: any_cost(edit rng, 500.0), slope: any_cost(edit rng, 10.0) },
    hazard: Line { fixed: 0.001 + any_cost(edit rng, 2.0), slope: 0.0 },
  }

  device = Device {
    page_bytes,
    buffer_bytes: rng.between(page_bytes, 64 * page_bytes),
    bits_per_second: rng.between(300, 2_000_000),
    ack_micros: if rng.chance(0.5) { 0 } else { rng.between(1, 200_000) },
  }

  (fitted, Update { device, patch_bytes: rng.between(1, 256 * page_bytes) })
}

// The smallest size that sends the patch in as few chunks as `chunk_bytes` does.
fn smallest_like(chunk_bytes: Positive, update: Update) -> Int {
  chunks = update.patch_bytes.ceil_div(chunk_bytes)
  update.patch_bytes.ceil_div(chunks).round_up(update.device.page_bytes)
}

test "if length doesn't affect losses, only the number of chunks decides" (seed: u32) {
  var rng = random.new(seed)
  (fitted, update) = any_update(edit rng)
  Update { device, patch_bytes } = update
  waiting = fitted.hazard.fixed.exp() * F64(device.ack_micros)
  per_chunk = waiting + fitted.erase.fixed + fitted.write.fixed
  sizes = List.filled_by(device.buffer_bytes / device.page_bytes, i => (i + 1) * device.page_bytes)
  largest = sizes[sizes.size - 1]
  tie = 1e-9 * fitted.update_micros(update, largest)
  expect winner_for_model(fitted, update) == sizes.first_where(bytes => {
    F64(patch_bytes.ceil_div(bytes) - patch_bytes.ceil_div(largest)) * per_chunk <= tie
  })
}

// A fit can leave a hazard of 1e-23 per byte where the logs show none, so this goes down that far.
test "on any link, a larger size only wins if it saves a chunk" (seed: u32) {
  var rng = random.new(seed)
  (even, update) = any_update(edit rng)
  fitted = Model { ..even, hazard: Line { ..even.hazard, slope: (10.0).pow(-25.0 * rng.float()) } }
  winner = winner_for_model(fitted, update)
  expect winner == smallest_like(winner, update)
}

// A unit with too few lines for a fit of its own, so that it keeps the model that it's given.
fn unit_with(fitted: Model, lines: Int = 1) -> Unit {
  Unit("soil/1", tallies([(1, lines, 0)]), fitted)
}

test "one poor link decides the slowest time, and has one share in the mean" {
  update = update_with(100, 4099)
  poor = unit_with(model_with(0.0005), each(1, 9))
  units = List.filled(999, unit_with(model_with(1e-12))) + [poor]
  expect winner_for_fleet(units, :slowest, update) == 1000
  expect winner_for_fleet(units, :mean, update) == 4000
  expect winner_for_fleet([poor], each(Goal.all), update) == 1000
}

test "a unit that can't be updated at any size gets the fleet one page" {
  units = [unit_with(model_with(1e-12)), unit_with(model_with(1000.0))]
  expect winner_for_fleet(units, each(Goal.all), update_with(100, 4099)) == 100
}

test "for a fleet too, a larger size only wins if it saves a chunk" (seed: u32, goal: Goal) {
  var rng = random.new(seed), units = List<Unit>()
  (fitted, update) = any_update(edit rng)
  for _ in 0..rng.between(1, 9) {
    slope = any_cost(edit rng, (10.0).pow(-25.0 * rng.float()))
    units.push(unit_with(Model { ..fitted, hazard: Line { fixed: 0.001 + rng.float(), slope } }))
  }

  winner = winner_for_fleet(units, goal, update)
  expect winner == smallest_like(winner, update)
}
