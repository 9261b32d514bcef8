// The device list: the facts about each kind of device that its logs don't hold.

import ./line_endings

pub type Positive = Int where it >= 1, "must be at least 1"
pub type Micros = Int where it >= 0

pub data Device {
  page_bytes: Positive,
  buffer_bytes: Positive,
  bits_per_second: Positive,
  ack_micros: Micros,  // The radio's cost for each attempt, whatever the chunk's length.
} where page_bytes <= buffer_bytes

// Flash is erased in whole pages, so part of a page counts as one.
pub fn Device.pages_for(self, bytes: Positive) -> Positive { bytes.ceil_div(@page_bytes) }

pub table Problem | message: LogLine {
  malformed       | "expected NAME PAGE_BYTES BUFFER_BYTES BITS_PER_SECOND ACK_MICROSECONDS"
  not_positive    | "the page size, the buffer size and the bit rate must be at least 1"
  negative_ack    | "the acknowledgement time can't be negative"
  small_buffer    | "the receive buffer can't hold one flash page"
  repeated_name   | "this device is already listed"
}

pub data InvalidLine { line_number: Int, problem: Problem }

// Whether a line of a device list or a log is blank or a comment.
pub fn is_ignored(line: [u8]) -> Bool {
  text = line.trim()
  text.is_empty() or text.starts_with("#")
}

fn parse_int(word: Str) -> Int { word.to_int() else fail Problem.malformed }

fn parse_positive(word: Str) -> Positive {
  Positive.of(parse_int(word)) else fail Problem.not_positive
}

fn add_line(edit devices: Map<Text, Device>, line: Str) {
  [name, page, buffer, rate, ack] = line.words().list() else fail Problem.malformed
  page_bytes = parse_positive(page)
  buffer_bytes = parse_positive(buffer)
  bits_per_second = parse_positive(rate)
  ack_micros = Micros.of(parse_int(ack)) else fail Problem.negative_ack
  if buffer_bytes < page_bytes { fail Problem.small_buffer }
  if devices.has(name) { fail Problem.repeated_name }
  devices[name] = Device { page_bytes, buffer_bytes, bits_per_second, ack_micros }
}

// Returns the devices by name, in the order that they're listed.
pub fn parse(text: Str) -> Map<Text, Device> {
  var devices = Map<Text, Device>()
  for index, line in line_endings.to_lf(text).trim_prefix("\u{feff}").lines() {
    if is_ignored(line) { continue }
    add_line(edit devices, line) catch problem {
      fail InvalidLine { line_number: index + 1, problem }
    }
  }

  devices
}
