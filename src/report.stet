// The text that the tool prints.

part unit_table, proofs/current_size, proofs/line_order

import printf
import unicode
import ./advice { Choice }
import ./descent { Fit }
import ./devices { Device, Positive }
import ./figures { number, percent, seconds }
import ./fleet { Unit }
import ./log_rules { Kind }
import ./logs { Logs, Rejection, Samples, Tally }
import ./model { Line, Model, Update }
import ./request { Request }
import ./search
import ./tuning { Forecast, Tuning }
import ./warnings

pub fn line_counts(read: Logs) -> Text {
  rejected = Rejection.all.sum(reason => read.rejected(reason))
  reasons = Rejection.all.map(reason => "{read.rejected(reason)} {reason.label}").join(", ")
  "log lines: {read.used} used, {rejected} rejected ({reasons})\n"
}

fn cost(line: Line, measure: Str) -> Text {
  "{number(line.fixed)} us + {number(line.slope)} us per {measure}"
}

fn parameters(fit: Fit) -> Text {
  Model { erase, write, hazard } = fit.model
  """
    fit:   {fit.steps.with_noun("step", "steps")}, loss {number(fit.first_loss)} -> {number(fit.last_loss)}
    erase: {cost(erase, "page")}
    write: {cost(write, "byte")}
    link:  P(lost) = 1 - exp(-({number(hazard.fixed)} + {number(hazard.slope)} per byte))

    """
}

// A device's report and a fleet's differ only in the next three functions, and the table of units.

fn candidate_headings(tuned: Tuning) -> List<Text> {
  if tuned.is_fleet() { return ["pages", "bytes", "mean time", "slowest time"] }
  ["pages", "bytes", "P(lost)", "expected time"]
}

// The two cells that follow a size in its row.
fn forecast_cells(forecast: Forecast) -> (Text, Text) {
  claim match forecast {
    :device(lost, micros) => result.0 == percent(lost) and result.1 == seconds(micros)
    :fleet(times) => result.0 == seconds(times.mean) and result.1 == seconds(times.slowest)
  }

  match forecast {
    :device(lost, micros) => (percent(lost), seconds(micros))
    :fleet(times) => (seconds(times.mean), seconds(times.slowest))
  }
}

// The words that follow a size in the winner's line, or the current size's.
fn forecast_words(forecast: Forecast) -> Text {
  claim match forecast {
    :device(_, micros) => result == "expected time ".bytes + seconds(micros)
    :fleet(times) => result
      == "mean time ".bytes + seconds(times.mean) + ", slowest time " + seconds(times.slowest)
  }

  match forecast {
    :device(_, micros) => "expected time {seconds(micros)}"
    :fleet(times) => "mean time {seconds(times.mean)}, slowest time {seconds(times.slowest)}"
  }
}

fn candidate_row(tuned: Tuning, pages: Positive) -> List<Text> {
  // A row has its own size's figures, and a star only if that size is the winner.
  spec size = pages * tuned.update.device.page_bytes
  spec cells = forecast_cells(tuned.forecast(size))
  claim result.size == if size == tuned.winner { 5 } else { 4 }
  claim result[0] == signed_decimal(pages) and result[1] == signed_decimal(size)
  claim result[2] == cells.0 and result[3] == cells.1
  claim if size == tuned.winner { result[4] == "*" }

  bytes = pages * tuned.update.device.page_bytes
  (left, right) = forecast_cells(tuned.forecast(bytes))
  var row: List<Text> = ["{pages}", "{bytes}", left, right]
  if bytes == tuned.winner { row.push("*") }
  row
}

fn candidate_rows(tuned: Tuning) -> List<List<Text>> {
  // Below the headings, there's a row for each candidate, in order.
  claim result.size == 1 + search.max_pages(tuned.update)
  claim every pages in 1..result.size { result[pages] == candidate_row(tuned, pages) }

  var rows: List<List<Text>> = [candidate_headings(tuned)]
  for done in 0..search.max_pages(tuned.update) { rows.push(candidate_row(tuned, done + 1)) }
  rows
}

// Aligns each column that has a heading to the right. A star has none, and needs no aligning.
fn aligned(rows: [List<Text>]) -> Text {
  unicode.format_table(rows, List.filled(rows[0].size, unicode.Align.right))
}

fn winner_line(tuned: Tuning) -> Text {
  claim result
    == "winner: ".bytes
      + signed_decimal(tuned.winner)
      + " bytes ("
      + (tuned.winner / tuned.update.device.page_bytes).with_noun("page", "pages")
      + "), "
      + forecast_words(tuned.forecast(tuned.winner))
      + "\n"

  pages = tuned.update.device.pages_for(tuned.winner).with_noun("page", "pages")
  times = forecast_words(tuned.forecast(tuned.winner))
  "winner: {tuned.winner} bytes ({pages}), {times}\n"
}

fn advice_line(device: Device, winner: Choice, current: Choice) -> Text {
  proved require advice.can_use(device, winner.bytes)

  // It names the size that was decided on, and only says "keep" of the current one. It gives a
  // reason to change exactly if the device can't use that one, whatever the times are.
  claim if advice.size_to_use(device, winner, current) is some(size) {
    change = "advice: change to ".bytes + signed_decimal(size) + " bytes"
    since = change + ", since " + signed_decimal(current.bytes)
    if current.bytes > device.buffer_bytes {
      result == since + " is above the receive buffer\n"
    } else if current.bytes % device.page_bytes != 0 {
      result == since + " is not a whole number of pages\n"
    } else if size == current.bytes {
      result == "advice: keep ".bytes + signed_decimal(size) + " bytes\n"
    } else {
      result == change + "\n"
    }
  } else {
    result == "advice: none, since the times are too long to compare\n"
  }

  bytes = advice.size_to_use(device, winner, current)
    else return "advice: none, since the times are too long to compare\n"
  if bytes == current.bytes { return "advice: keep {bytes} bytes\n" }
  reason = match advice.misfit(device, current.bytes) {
    some(:above_buffer) => ", since {current.bytes} is above the receive buffer"
    some(:part_page) => ", since {current.bytes} is not a whole number of pages"
    none => ""
  }

  "advice: change to {bytes} bytes{reason}\n"
}

// The two lines on the size that's in use today, if it was given.
fn current_lines(tuned: Tuning, current: Positive?) -> Text {
  // The times are those that a row for that size has, and the advice goes by them before rounding.
  claim if current is some(size) {
    now = tuned.forecast(size)
    least = tuned.forecast(tuned.winner).of_goal(tuned.goal)
    result
      == "current: ".bytes
        + signed_decimal(size)
        + " bytes, "
        + forecast_words(now)
        + "\n"
        + advice_line(
          tuned.update.device,
          Choice { bytes: tuned.winner, micros: least },
          Choice { bytes: size, micros: now.of_goal(tuned.goal) },
        )
  } else {
    result.is_empty()
  }

  bytes = current else return ""
  forecast = tuned.forecast(bytes)
  today = Choice { bytes, micros: forecast.of_goal(tuned.goal) }
  best = Choice { bytes: tuned.winner, micros: tuned.forecast(tuned.winner).of_goal(tuned.goal) }
  verdict = advice_line(tuned.update.device, best, today)
  "current: {bytes} bytes, {forecast_words(forecast)}\n{verdict}"
}

fn warning_lines(found: [Text]) -> Text {
  claim result == found.flat_map(warning => "warning: {warning}\n".bytes)

  var text = ""
  for warning in found { text.add("warning: {warning}\n") }
  text
}

pub fn heading(name: Str, device: Device) -> Text {
  sizes = "{device.page_bytes}-byte pages, {device.buffer_bytes}-byte buffer"
  "\ndevice {printf.replace_control_chars(name)}: {sizes}\n"
}

// Returns a device's parameters, its tables, the winner, and any advice and warnings.
fn tuning_text(samples: Samples, tuned: Tuning, current: Positive?) -> Text {
  // Every part is for the same winner, and only its own two lines depend on the current size.
  claim result == concat([
    parameters(tuned.fit),
    "\n",
    aligned(candidate_rows(tuned)),
    "\n",
    unit_table(tuned),
    winner_line(tuned),
    current_lines(tuned, current),
    warning_lines(warnings.about(samples, tuned)),
  ])

  candidates = aligned(candidate_rows(tuned))
  verdict = winner_line(tuned)
  comparison = current_lines(tuned, current)
  doubts = warning_lines(warnings.about(samples, tuned))
  "{parameters(tuned.fit)}\n{candidates}\n{unit_table(tuned)}{verdict}{comparison}{doubts}"
}

// What's printed below a device's heading.
pub data Outcome { text: Text, is_tuned: Bool }

pub fn outcome(
  by_name: Map<Text, Samples>,
  name: Str,
  device: Device,
  request: Request,
) -> Outcome {
  // A device is tuned if it has lines of each kind, and from its own lines alone.
  claim result.is_tuned
    == (by_name.get(name) is some(own)
      and own.erases.size > 0
      and own.writes.size > 0
      and own.transfers.size > 0)
  claim if result.is_tuned {
    asked = Update { device, patch_bytes: request.patch_bytes }
    by_name.get(name) is some(own)
      and result.text
        == tuning_text(own, tuning.tune(own, asked, request.goal), request.current_bytes)
  }

  samples = by_name.get(name) else Samples {}
  update = Update { device, patch_bytes: request.patch_bytes }
  tuned = tuning.tune(samples, update, request.goal) catch kind {
    text = "not tuned: the logs have no usable {kind.name} line for it\n"
    return Outcome { text, is_tuned: false }
  }

  Outcome { text: tuning_text(samples, tuned, request.current_bytes), is_tuned: true }
}

pub spec fn sections(
  by_name: Map<Text, Samples>,
  listed: [MapEntry<Text, Device>],
  request: Request,
) -> [u8] {
  listed.flat_map(device => {
    heading(device.key, device.value).bytes
      + outcome(by_name, device.key, device.value, request).text
  })
}

// All that the tool prints to standard output.
pub spec fn whole_text(read: Logs, request: Request) -> [u8] {
  line_counts(read).bytes + sections(read.samples, read.devices.entry_list(), request)
}
