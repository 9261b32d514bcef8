// Writes the lines of a log.

pub const example_log: Str = embed "../../../examples/field.log"
pub const example_fleet: Str = embed "../../../examples/fleet.log"

// A length, and the microseconds that it took to erase and to write.
pub type FlashRow = (Int, Int, Int)

// A length, and how many chunks of it were delivered and lost.
pub type LinkRow = (Int, Size, Size)

const usual_flash: [FlashRow] = [(512, 22700, 3060), (2048, 85500, 11000)]

// This has two lines of each kind at one length, so that a third can be a stall.
pub const repeated_flash: [FlashRow] = [
  (512, 22000, 3000),
  (512, 24000, 3200),
  (2048, 86000, 11000),
]

// A flash whose times are on a straight line, for tests that need other lengths.
pub fn noiseless(lengths: [Int]) -> List<FlashRow> {
  lengths.map(bytes => (bytes, 1800 + 41 * bytes, 400 + 5 * bytes))
}

pub fn flash_lines(name: Str, rows: [FlashRow] = usual_flash) -> Text {
  rows
    .map(((bytes, erase, write)) => "{name} erase {bytes} {erase}\n{name} write {bytes} {write}\n")
    .join("")
}

pub fn link_line(name: Str, bytes: Int, is_lost: Bool) -> Text {
  "{name} link {bytes} {if is_lost { "lost" } else { "ok" }}\n"
}

pub fn link_lines(name: Str, rows: [LinkRow]) -> Text {
  var lines = ""
  for (bytes, delivered, lost) in rows {
    lines.add(link_line(name, bytes, is_lost: false).repeat(delivered))
    lines.add(link_line(name, bytes, is_lost: true).repeat(lost))
  }

  lines
}
