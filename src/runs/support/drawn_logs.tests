// Draws logs at random.
import random

// The names are alike and the hardware isn't, so that a mix-up shows.
pub const alike_devices: [Str] = [
  "soil 256 1900 50000 30000",
  "Soil 100 1800 9600 5000",
  "soil2 512 4096 250000 90000",
]

// Noisy lines of each kind. There are few lengths, so that they repeat within a device and across
// them.
pub fn noisy_lines(edit rng: random.Rng, name: Str) -> List<Text> {
  var lines = List<Text>()
  for _ in 0..rng.between(1, 30) {
    bytes = 150 * rng.between(1, 12)
    lines.push("{name} erase {bytes} {80 * bytes + rng.below(9000)}")
    lines.push("{name} write {bytes} {4 * bytes + rng.below(900)}")
    lines.push("{name} link {bytes} {if rng.below(3000) < bytes { "lost" } else { "ok" }}")
  }

  lines
}

pub const bad_lines: [Str] = [
  "soil erase 150 -1",
  "Soil write 300 -70000",
  "SOIL link 150 lost",
  "soil3 write 150 9",
  "soil2 link 150",
  "Soil link 1801 lost",
  "soil2 erase 150 4294967295",
]
