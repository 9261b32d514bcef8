// Reads log lines, and adds them up by device and chunk length. The totals are all that a fit
// needs, so memory doesn't grow with the number of lines.

import ./devices { Device, Micros, Positive }

pub table Rejection | label: LogLine {
  negative_duration | "negative duration"
  unknown_device    | "unknown device"
  malformed         | "malformed"
}

// The lines of one kind at one length. `total` adds up their microseconds, or for the link, counts
// the chunks that were lost.
pub data Tally { count: Int = 0, total: i128 = 0 }

// One device's tallies. Erases are keyed by pages, and the others by bytes.
pub data Samples {
  erases: Map<Positive, Tally> = Map(),
  writes: Map<Positive, Tally> = Map(),
  transfers: Map<Positive, Tally> = Map(),
}

type Event = erase(Micros) | write(Micros) | delivered | lost
type Entry { name: Str, device: Device, bytes: Positive, event: Event }

pub type Logs {
  pub readonly devices: Map<Text, Device>,
  pub readonly samples: Map<Text, Samples> = Map(),
  pub readonly used: Int = 0,
  rejections: Map<Rejection, Int> = Map(),
}

pub fn Logs.new(take devices: Map<Text, Device>) -> Logs { Logs { devices } }

pub fn Logs.rejected(self, reason: Rejection) -> Int { @rejections.get(reason) else 0 }

fn parse_duration(word: Str) -> Micros {
  micros = word.to_int() else fail Rejection.malformed
  Micros.of(micros) else fail Rejection.negative_duration
}

fn parse_event(kind: Str, value: Str) -> Event {
  match (kind, value) {
    ("erase", _) => :erase(parse_duration(value))
    ("write", _) => :write(parse_duration(value))
    ("link", "ok") => :delivered
    ("link", "lost") => :lost
    else => fail Rejection.malformed
  }
}

fn parse_entry(words: [Str], known: Map<Text, Device>) -> Entry {
  [name, kind, length, value] = words else fail Rejection.malformed
  device = known.get(name) else fail Rejection.unknown_device
  event = parse_event(kind, value)
  number = length.to_int() else fail Rejection.malformed
  bytes = Positive.of(number) else fail Rejection.malformed
  Entry { name, device, bytes, event }
}

fn record(edit tallies: Map<Positive, Tally>, length: Positive, amount: Int) {
  edit tally = tallies.get_or_insert(length, Tally {})
  tally.count += 1
  tally.total += amount
}

fn Samples.add(edit self, entry: Entry) {
  match entry.event {
    :erase(micros) => record(edit @erases, entry.device.pages_for(entry.bytes), micros)
    :write(micros) => record(edit @writes, entry.bytes, micros)
    :delivered => record(edit @transfers, entry.bytes, 0)
    :lost => record(edit @transfers, entry.bytes, 1)
  }
}

fn Logs.reject(edit self, reason: Rejection) -> Rejection {
  @rejections.get_or_insert(reason, 0) += 1
  reason
}

fn Logs.add_words(edit self, words: [Str]) -> Rejection? {
  // A line with an unknown device or a negative duration is rejected.
  claim if words.size > 0 and not @devices.has(words[0]) { result is not none }
  claim if words.size > 3 and words[3].to_int() is some(micros) and micros < 0 {
    result is not none
  }

  // A rejected line is counted, and never used.
  claim if result is some(reason) {
    @rejected(reason) == (old self).rejected(reason) + 1
      and identical(@samples, old @samples)
      and @used == old @used
  }

  entry = parse_entry(words, @devices) catch reason { return @reject(reason) }
  @samples.get_or_insert(entry.name, Samples {}).add(entry)
  @used += 1
  none
}

// Uses the line, or counts it as rejected and returns why.
pub fn Logs.add_line(edit self, line: [u8]) -> Rejection? {
  if devices.is_ignored(line) { return none }
  text = line.utf8() else return @reject(:malformed)
  @add_words(text.words().list())
}
