// Writes the lines of a log.

pub const example_log: Str = embed "../../../examples/field.log"
pub const example_fleet: Str = embed "../../../examples/fleet.log"

// A length, and the microseconds that it took to erase and to write.
pub type FlashRow = (Int, Int, Int)

// A length, and how many chunks of it were delivered and lost.
pub type LinkRow = (Int, Size, Size)

const usual_flash: [FlashRow] = [(512, 22700, 3060), (2048, 85500, 11000)]

// This has two lines of each kind at one length, so that a third can be a stall.
pub const repeated_flash: [FlashRow] = [
  (512, 22000, 3000),
  (512, 24000, 3200),
  (2048, 86000, 11000),
]

// A flash whose times are on a straight line, for tests that need other lengths.
pub fn noiseless(lengths: [Int]) -> List<FlashRow> {
  lengths.map(bytes => (bytes, 1800 + 41 * bytes, 400 + 5 * bytes))
}

pub fn flash_lines(name: Str, rows: [FlashRow] = usual_flash) -> Text {
  rows
    .map(((bytes, erase, write)) => "{name} erase {bytes} {erase}\n{name} write {bytes} {write}\n")
    .join("")
}

pub fn link_line(name: Str, bytes: Int, is_lost: Bool) -> Text {
  "{name} link {bytes} {if is_lost { "lost" } else { "ok" }}\n"
}

pub fn link_lines(name: Str, rows: [LinkRow]) -> Text {
  var lines = ""
  for (bytes, delivered, lost) in rows {
    lines.add(link_line(name, bytes, is_lost: false).repeat(delivered))
    lines.add(link_line(name, bytes, is_lost: true).repeat(lost))
  }

  lines
}

// Two logs for a device with 256-byte pages. Its short chunks are lost a fifth of the time, and its
// long ones half of the time.
pub const flash_log = flash_lines("soil", [(256, 21000, 1324), (1024, 81000, 4396)])
pub const link_log = link_lines("soil", [(256, 400, 100), (1024, 250, 250)])

pub fn short_log() -> Text {
  flash_lines("soil", repeated_flash) + link_lines("soil", [(512, 24, 6), (4096, 12, 18)])
}

// What follows the counts for that log, with the large buffer and a 200000-byte patch.
pub const short_report = """

  device soil: 512-byte pages, 4096-byte buffer
  fit:   7 steps, loss 2.11605 -> 1.47
  erase: 2000 us + 21000 us per page
  write: 466.667 us + 5.14323 us per byte
  link:  P(lost) = 1 - exp(-(0.131754 + 0.000190539 per byte))

  pages  bytes  P(lost)  expected time
      1    512   20.49%      109.457 s
      2   1024   27.88%       86.678 s
      3   1536   34.59%       82.459 s  *
      4   2048   40.67%       83.162 s
      5   2560   46.18%       86.396 s
      6   3072   51.18%       91.034 s
      7   3584   55.72%       96.657 s
      8   4096   59.84%      103.467 s

  winner: 1536 bytes (3 pages), expected time 82.459 s

  """
