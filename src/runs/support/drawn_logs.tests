// Draws logs at random.
import random
import ./sample_logs { flash_lines, link_line }

// The names are alike and the hardware isn't, so that a mix-up shows.
pub const alike_devices: [Str] = [
  "soil 256 1900 50000 30000",
  "Soil 100 1800 9600 5000",
  "soil2 512 4096 250000 90000",
]

// Noisy lines of each kind. There are few lengths, so that they repeat within a device and across
// them.
pub fn noisy_lines(edit rng: random.Rng, name: Str) -> List<Text> {
  var lines = List<Text>()
  for _ in 0..rng.between(1, 30) {
    bytes = 150 * rng.between(1, 12)
    lines.push("{name} erase {bytes} {80 * bytes + rng.below(9000)}")
    lines.push("{name} write {bytes} {4 * bytes + rng.below(900)}")
    lines.push("{name} link {bytes} {if rng.below(3000) < bytes { "lost" } else { "ok" }}")
  }

  lines
}

pub const bad_lines: [Str] = [
  "soil erase 150 -1",
  "Soil write 300 -70000",
  "SOIL link 150 lost",
  "soil3 write 150 9",
  "soil2 link 150",
  "Soil link 1801 lost",
  "soil2 erase 150 4294967295",
]

pub data Attempt { unit: Text, bytes: Int, is_lost: Bool }

// Link lines of up to five units, whose links range from clean to dead.
pub fn any_attempts(edit rng: random.Rng) -> List<Attempt> {
  var found = List<Attempt>()
  for unit in ["soil/1", "soil", "soil/10", "soil/2", "soil/é"][..rng.between(1, 5)] {
    flakiness = [0.0, 0.1, 0.3, 0.9, 4.0][rng.below(5)]
    shortest = rng.between(1, 4)
    longest = rng.between(shortest, 4)
    for _ in 0..[1, 9, 10, 11, 40][rng.below(5)] {
      bytes = 512 * rng.between(shortest, longest)
      found.push(Attempt { unit, bytes, is_lost: rng.float() < flakiness * F64(bytes) / 2048.0 })
    }
  }

  rng.shuffle(edit found)
  found
}

pub fn log_of(tried: [Attempt]) -> Text {
  flash_lines("soil/bench") + tried.map(one => link_line(one.unit, one.bytes, one.is_lost)).join("")
}
