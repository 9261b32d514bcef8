// What a log line means, as README.md and NOTES.md give it. Only claims use these. They share no
// code with the parser, so that one slip can't change both.

import ./devices { Device }
import ./logs { Rejection }

pub type Kind = erase | write | link

pub spec fn is_skipped(line: [u8]) -> Bool { line.trim().size == 0 or line.trim()[0] == '#' }

// The word's value, if it's a 64-bit whole number.
spec fn whole_number(word: [u8]) -> Int? {
  if parsed_int(word) is some(n) and -(1 << 63) <= n < 1 << 63 { n } else { none }
}

spec fn device_named(word: [u8], known: Map<Text, Device>) -> Device? {
  if word.utf8() is some(name) { known.get(name) } else { none }
}

// The part of a line's name that has to be in the device list.
spec fn device_part(word: [u8], known: Map<Text, Device>) -> [u8] {
  if device_named(word, known) is not none { return word }
  if word.find_last('/') is some(slash) and slash + 1 < word.size { word[..slash] } else { word }
}

pub spec fn device_of(word: [u8], known: Map<Text, Device>) -> Device? {
  device_named(device_part(word, known), known)
}

// Why the line is rejected, or none if it's skipped or used. The first reason that applies wins.
pub spec fn rejection(line: [u8], known: Map<Text, Device>) -> Rejection? {
  if is_skipped(line) { return none }
  if not is_utf8(line) { return :malformed }
  [name, kind, length, value] = line.word_list() else return :malformed
  device = device_of(name, known) else return :unknown_device
  if kind == "erase" or kind == "write" {
    micros = whole_number(value) else return :malformed
    if micros < 0 { return :negative_duration }
  } else if not (kind == "link" and (value == "ok" or value == "lost")) {
    return :malformed
  }

  bytes = whole_number(length) else return :malformed
  if bytes < 1 { return :malformed }
  if bytes > device.buffer_bytes { return :out_of_range }
  if whole_number(value) is some(micros) and micros >= 1 << 31 { :out_of_range } else { none }
}

pub spec fn is_used(line: [u8], known: Map<Text, Device>) -> Bool {
  not is_skipped(line) and rejection(line, known) is none
}

// Whether the line is one of this device's, of this kind and at this length. An erase's length is
// in pages, of which the last may be partly filled.
pub spec fn belongs_to(
  line: [u8],
  known: Map<Text, Device>,
  name: Str,
  kind: Kind,
  length: Int,
) -> Bool {
  [name_word, kind_word, length_word, _] = line.word_list() else return false
  device = known.get(name) else return false
  bytes = whole_number(length_word) else return false
  is_used(line, known) and device_part(name_word, known) == name and match kind {
    :erase => kind_word == "erase"
      and (length - 1) * device.page_bytes < bytes <= length * device.page_bytes
    :write => kind_word == "write" and bytes == length
    :link => kind_word == "link" and bytes == length
  }
}

// Whether the line is a link line of this device's, at this length and under this unit's name.
pub spec fn belongs_to_unit(
  line: [u8],
  known: Map<Text, Device>,
  name: Str,
  unit: Str,
  length: Int,
) -> Bool {
  belongs_to(line, known, name, :link, length) and line.word_list()[0] == unit
}

// What a line that's used adds to its tally's total: its duration, or 1 for a chunk that was lost.
pub spec fn amount(line: [u8]) -> Int {
  [_, kind, _, value] = line.word_list() else return 0
  if kind == "link" { Int(value == "lost") } else { whole_number(value) else 0 }
}
