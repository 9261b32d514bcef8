// Reads log lines, and adds them up by device, unit and chunk length. The totals are all that a fit
// needs, so memory doesn't grow with the number of lines.

import ./devices { Device, Micros, Positive }
import ./log_rules { Kind }

pub table Rejection | label: LogLine {
  negative_duration | "negative duration"
  unknown_device    | "unknown device"
  malformed         | "malformed"
  out_of_range      | "out of range"
}

// The lines of one kind at one length. Each has an amount: its microseconds, or for the link, 1 if
// its chunk was lost and 0 if it wasn't. `total` adds those up, and `longest` is the greatest.
pub data Tally { count: Int = 0, total: i128 = 0, longest: Int = 0 }

// For a tally of link lines.
pub fn Tally.lost_chunks(self) -> i128 { @total }

// One device's tallies. Erases are keyed by pages, and the others by bytes.
pub data Samples {
  erases: Map<Positive, Tally> = Map(),
  writes: Map<Positive, Tally> = Map(),
  transfers: Map<Positive, Tally> = Map(),
  // The transfers again, by the name in their lines. This stays empty while they all have the
  // device's bare name, so that a log with no units isn't held twice.
  units: Map<Text, Map<Positive, Tally>> = Map(),
}

type Event = erase(Micros) | write(Micros) | delivered | lost

type Entry {
  name: Str,  // As it's listed.
  unit: Str,  // As it's logged, with the device's name.
  device: Device,
  bytes: Positive,
  event: Event,
}

pub type Logs {
  pub readonly devices: Map<Text, Device>,
  pub readonly samples: Map<Text, Samples> = Map(),
  pub readonly used: Int = 0,
  rejections: Map<Rejection, Int> = Map(),
  pub readonly lines: ProofOnly<List<List<u8>>> = proof_only([]),  // All that add_line was given.
}
  // Every count and tally is exactly what those lines add up to.
  claim @used == @lines.count(line => log_rules.is_used(line, @devices))
  claim every reason: Rejection {
    (@rejections.get(reason) else 0)
      == @lines.count(line => log_rules.rejection(line, @devices) == reason)
  }
  claim every name: Text, kind: Kind, length: Positive {
    is_tally_of(
      tally_in(@samples, name, kind, length),
      @lines.filter(line => log_rules.belongs_to(line, @devices, name, kind, length)),
    )
  }
  claim every name: Text, unit: Text, length: Positive {
    is_tally_of(
      unit_tally_in(@samples, name, unit, length),
      @lines.filter(line => log_rules.belongs_to_unit(line, @devices, name, unit, length)),
    )
  }
  claim every name, own in @samples { own.has_real_units(name) }

pub spec fn is_tally_of(tally: Tally?, lines: [List<u8>]) -> Bool {
  match tally {
    none => lines.size == 0
    some(Tally { count, total, longest }) => count == lines.size > 0
      and total == lines.sum(line => log_rules.amount(line))
      and lines.all(line => log_rules.amount(line) <= longest)
      and lines.any(line => log_rules.amount(line) == longest)
  }
}

// Each of a tally's link lines adds 1 to its lost chunks if it says "lost", and otherwise nothing.
pub proof fn tally_shows_lost_chunks(tally: Tally, lines: [List<u8>]) {
  require is_tally_of(tally, lines)
  claim tally.lost_chunks() == lines.sum(line => log_rules.amount(line))
}

pub fn Logs.new(take devices: Map<Text, Device>) -> Logs {
  claim result.lines.size == 0 and identical(result.devices, old devices)

  Logs { devices }
}

pub fn Logs.rejected(self, reason: Rejection) -> Int { @rejections.get(reason) else 0 }

pub spec fn Samples.tally(self, kind: Kind, length: Positive) -> Tally? {
  match kind {
    :erase => @erases.get(length)
    :write => @writes.get(length)
    :link => @transfers.get(length)
  }
}

pub spec fn tally_in(
  samples: Map<Text, Samples>,
  name: Str,
  kind: Kind,
  length: Positive,
) -> Tally? {
  if samples.get(name) is some(own) { own.tally(kind, length) } else { none }
}

// One unit's link lines at one length, where `name` is the device's.
pub spec fn Samples.unit_tally(self, name: Str, unit: Str, length: Positive) -> Tally? {
  if @units.is_empty() and unit == name { return @transfers.get(length) }
  if @units.get(unit) is some(own) { own.get(length) } else { none }
}

pub spec fn unit_tally_in(
  samples: Map<Text, Samples>,
  name: Str,
  unit: Str,
  length: Positive,
) -> Tally? {
  if samples.get(name) is some(own) { own.unit_tally(name, unit, length) } else { none }
}

// Whether every unit has a line, and the device's bare name isn't the only one.
pub spec fn Samples.has_real_units(self, name: Str) -> Bool {
  (every _, own in @units { own.size > 0 })
    and (@units.is_empty() or any unit, _ in @units { unit != name })
}

fn parse_duration(word: Str) -> Micros {
  micros = word.to_int() else fail Rejection.malformed
  Micros.of(micros) else fail Rejection.negative_duration
}

fn parse_event(kind: Str, value: Str) -> Event {
  match (kind, value) {
    ("erase", _) => :erase(parse_duration(value))
    ("write", _) => :write(parse_duration(value))
    ("link", "ok") => :delivered
    ("link", "lost") => :lost
    else => fail Rejection.malformed
  }
}

// A longer duration is most likely a negative one, printed as an unsigned 32-bit number.
const max_micros = 2_147_483_647

fn Entry.is_in_range(self) -> Bool {
  @bytes <= @device.buffer_bytes and match @event {
    :erase(micros) | :write(micros) => micros <= max_micros
    :delivered | :lost => true
  }
}

// Returns the listed name and the device that a line's name, DEVICE or DEVICE/UNIT, stands for.
inline fn find_device(name: Str, known: Map<Text, Device>) -> (Str, Device)? {
  from name

  if known.get(name) is some(device) { return (name, device) }
  (listed, some(unit)) = name.cut_last('/') else return none
  if unit.is_empty() { none } else { (listed, try known.get(listed)) }
}

fn parse_entry(line: Str, known: Map<Text, Device>) -> Entry {
  from line
  proved require not log_rules.is_skipped(line)
  claim if fails reason { log_rules.rejection(line, known) == reason }
  claim if succeeds {
    log_rules.is_used(line, known) and result.amount() == log_rules.amount(line)
  }

  claim if succeeds {
    every name: Text, kind: Kind, length: Positive {
      log_rules.belongs_to(line, known, name, kind, length)
        == (name == result.name and result.belongs_to(kind, length))
    }
  }

  claim if succeeds { result.unit == line.bytes.word_list()[0] }

  [unit, kind, length, value] = line.words().list() else fail Rejection.malformed
  (name, device) = find_device(unit, known) else fail Rejection.unknown_device
  event = parse_event(kind, value)
  number = length.to_int() else fail Rejection.malformed
  bytes = Positive.of(number) else fail Rejection.malformed
  entry = Entry { name, unit, device, bytes, event }
  if not entry.is_in_range() { fail Rejection.out_of_range }
  entry
}

fn record(edit tallies: Map<Positive, Tally>, length: Positive, amount: Int) {
  edit tally = tallies.get_or_insert(length, Tally {})
  tally.count += 1
  tally.total += amount
  tally.longest = max(tally.longest, amount)
}

// Whether `after` is `before` with one more line, which added `amount` to its total.
spec fn has_one_more(after: Tally?, before: Tally?, amount: Int) -> Bool {
  after is some(tally)
    and tally.count == (before?.count else 0) + 1
    and tally.total == (before?.total else 0) + amount
    and tally.longest == max(before?.longest else amount, amount)
}

spec fn Entry.belongs_to(self, kind: Kind, length: Int) -> Bool {
  match @event {
    :erase(_) => kind == :erase and length == @device.pages_for(@bytes)
    :write(_) => kind == :write and length == @bytes
    :delivered | :lost => kind == :link and length == @bytes
  }
}

spec fn Entry.amount(self) -> Int {
  match @event {
    :erase(micros) | :write(micros) => micros
    :delivered => 0
    :lost => 1
  }
}

fn Samples.add_to_unit(edit self, entry: Entry, lost: Int) {
  // Before the first unit, all the lines had the bare name.
  if @units.is_empty() and not @transfers.is_empty() { @units[entry.name] = @transfers }
  record(edit @units.get_or_insert_by(entry.unit, () => Map()), entry.bytes, lost)
}

inline fn Samples.add_transfer(edit self, entry: Entry, lost: Int) {
  if entry.unit != entry.name or not @units.is_empty() { @add_to_unit(entry, lost) }
  record(edit @transfers, entry.bytes, lost)
}

fn Samples.add(edit self, entry: Entry) {
  claim every kind: Kind, length: Positive {
    if entry.belongs_to(kind, length) {
      has_one_more(@tally(kind, length), (old self).tally(kind, length), entry.amount())
    } else {
      @tally(kind, length) == (old self).tally(kind, length)
    }
  }

  claim every unit: Text, length: Positive {
    before = (old self).unit_tally(entry.name, unit, length)
    if unit == entry.unit and entry.belongs_to(:link, length) {
      has_one_more(@unit_tally(entry.name, unit, length), before, entry.amount())
    } else {
      @unit_tally(entry.name, unit, length) == before
    }
  }

  claim if (old self).has_real_units(entry.name) { @has_real_units(entry.name) }

  match entry.event {
    :erase(micros) => record(edit @erases, entry.device.pages_for(entry.bytes), micros)
    :write(micros) => record(edit @writes, entry.bytes, micros)
    :delivered => @add_transfer(entry, 0)
    :lost => @add_transfer(entry, 1)
  }
}

fn reject(edit rejections: Map<Rejection, Int>, reason: Rejection) -> Rejection {
  rejections.get_or_insert(reason, 0) += 1
  reason
}

fn accept(edit samples: Map<Text, Samples>, entry: Entry) {
  claim every name: Text, kind: Kind, length: Positive {
    before = tally_in(old samples, name, kind, length)
    if name == entry.name and entry.belongs_to(kind, length) {
      has_one_more(tally_in(samples, name, kind, length), before, entry.amount())
    } else {
      tally_in(samples, name, kind, length) == before
    }
  }

  claim every name: Text, unit: Text, length: Positive {
    before = unit_tally_in(old samples, name, unit, length)
    if name == entry.name and unit == entry.unit and entry.belongs_to(:link, length) {
      has_one_more(unit_tally_in(samples, name, unit, length), before, entry.amount())
    } else {
      unit_tally_in(samples, name, unit, length) == before
    }
  }

  claim if every name, own in old samples { own.has_real_units(name) } {
    every name, own in samples { own.has_real_units(name) }
  }

  samples.get_or_insert_by(entry.name, () => Samples {}).add(entry)
}

// Uses the line, or counts it as rejected and returns why.
pub fn Logs.add_line(edit self, line: [u8]) -> Rejection? {
  claim @lines == old @lines + [line]

  // Exactly the bad lines are rejected, and each is counted once, under its own reason.
  claim result == log_rules.rejection(line, @devices)
  claim every reason: Rejection {
    @rejected(reason) == (old self).rejected(reason) + Int(result == reason)
  }

  // Whatever else a line holds, it isn't used if it has an unknown device or a negative duration.
  claim if result is none and not log_rules.is_skipped(line) {
    words = line.word_list()
    words.size == 4
      and any listed, _ in @devices {
        words[0] == listed or words[0].starts_with(listed.bytes + "/")
      }
      and (parsed_int(words[3]) else 0) >= 0
  }

  // Nor is it used if its device couldn't have logged it.
  claim if result is none and not log_rules.is_skipped(line) {
    line.word_list() is [name_word, _, length, value]
      and log_rules.device_of(name_word, @devices) is some(device)
      and (parsed_int(length) else 0) <= device.buffer_bytes
      and (parsed_int(value) else 0) < 1 << 31
  }

  // Every good line is used, and no other line touches the fit's data.
  claim @used == old @used + Int(log_rules.is_used(line, @devices))
  claim log_rules.is_used(line, @devices) or identical(@samples, old @samples)
  claim identical(@devices, old @devices)

  // A good line is added to one tally, which is its own device's.
  claim every name: Text, kind: Kind, length: Positive {
    before = tally_in(old @samples, name, kind, length)
    if log_rules.belongs_to(line, @devices, name, kind, length) {
      has_one_more(tally_in(@samples, name, kind, length), before, log_rules.amount(line))
    } else {
      tally_in(@samples, name, kind, length) == before
    }
  }

  // A good link line is also added to its own unit's, and to no other unit's.
  claim every name: Text, unit: Text, length: Positive {
    before = unit_tally_in(old @samples, name, unit, length)
    if log_rules.belongs_to_unit(line, @devices, name, unit, length) {
      has_one_more(unit_tally_in(@samples, name, unit, length), before, log_rules.amount(line))
    } else {
      unit_tally_in(@samples, name, unit, length) == before
    }
  }

  @lines = proof_only(@lines + [line])
  if devices.is_ignored(line) { return none }
  text = line.utf8() else return reject(edit @rejections, :malformed)
  entry = parse_entry(text, @devices) catch reason { return reject(edit @rejections, reason) }
  accept(edit @samples, entry)
  @used += 1
  none
}
