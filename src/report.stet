// The text that the tool prints.

import printf
import unicode
import ./descent { Fit }
import ./devices { Device, Positive }
import ./logs { Logs, Rejection, Samples }
import ./model { ExpectedMicros, Line, Model, Probability }
import ./search

pub fn line_counts(read: Logs) -> Text {
  rejected = Rejection.all.sum(reason => read.rejected(reason))
  reasons = Rejection.all.map(reason => "{read.rejected(reason)} {reason.label}").join(", ")
  "log lines: {read.used} used, {rejected} rejected ({reasons})\n"
}

fn number(value: F64) -> Text { printf.format_double(value, 'g', 6) }

// Rounding must not make a chunk look certain to arrive, or certain to be lost.
fn percent(probability: Probability) -> Text {
  if probability < 0.0001 { return "<0.01%" }
  if probability > 0.9999 { return ">99.99%" }
  "{(probability * 100.0).to_fixed(2)}%"
}

fn seconds(micros: ExpectedMicros) -> Text {
  if micros < 1e15 { return "{(micros / 1e6).to_fixed(3)} s" }
  if micros.is_finite() { "{number(micros / 1e6)} s" } else { "over 1e+302 s" }
}

fn cost(line: Line, unit: Str) -> Text {
  "{number(line.fixed)} us + {number(line.per_unit)} us per {unit}"
}

fn parameters(fit: Fit) -> Text {
  Model { erase, write, hazard } = fit.model
  """
    fit:   {fit.steps.with_noun("step", "steps")}, loss {number(fit.first_loss)} -> {number(fit.last_loss)}
    erase: {cost(erase, "page")}
    write: {cost(write, "byte")}
    link:  P(lost) = 1 - exp(-({number(hazard.fixed)} + {number(hazard.per_unit)} per byte))

    """
}

fn candidates(fitted: Model, device: Device, patch_bytes: Positive, winner: Positive) -> Text {
  proved require fitted.is_sound()

  var rows: List<List<Text>> = [["pages", "bytes", "P(lost)", "expected time"]]
  for pages in 1..=search.max_pages(device, patch_bytes) {
    bytes = pages * device.page_bytes
    var row: List<Text> = [
      "{pages}",
      "{bytes}",
      percent(fitted.failure_probability(min(bytes, patch_bytes))),
      seconds(fitted.update_micros(device, patch_bytes, bytes)),
    ]

    if bytes == winner { row.push("*") }
    rows.push(row)
  }

  unicode.format_table(rows, [:right, :right, :right, :right])
}

// The reasons to doubt a winner, whose longest chunk holds `sent_bytes`.
fn warnings(samples: Samples, fit: Fit, sent_bytes: Positive) -> List<Text> {
  Samples { erases, writes, transfers } = samples
  var found = List<Text>()
  if not fit.is_settled {
    found.push("the fit was still improving when its steps ran out")
  }

  for (kind, lengths) in [
    ("erase", erases.size),
    ("write", writes.size),
    ("link", transfers.size),
  ] {
    if lengths == 1 {
      found.push("the {kind} lines have one length, so no fixed part was fitted")
    }
  }

  if transfers.all((_, tally) => tally.total == 0) { found.push("no logged chunk was lost") }
  if transfers.all((_, tally) => tally.total == tally.count) {
    found.push("every logged chunk was lost")
  }

  if transfers.all((bytes, _) => bytes < sent_bytes) {
    found.push("the winner is longer than any chunk in the link lines")
  } else if transfers.all((bytes, _) => bytes > sent_bytes) {
    found.push("the winner is shorter than any chunk in the link lines")
  }

  found
}

pub fn heading(name: Str, device: Device) -> Text {
  sizes = "{device.page_bytes}-byte pages, {device.buffer_bytes}-byte buffer"
  "\ndevice {printf.replace_control_chars(name)}: {sizes}\n"
}

// Returns a device's parameters, its candidates, the winner and any warnings.
pub fn tuning(samples: Samples, fit: Fit, device: Device, patch_bytes: Positive) -> Text {
  proved require fit.model.is_sound()

  winner = search.fastest_chunk(fit.model, device, patch_bytes)
  pages = device.pages_for(winner).with_noun("page", "pages")
  time = seconds(fit.model.update_micros(device, patch_bytes, winner))
  var text = "{parameters(fit)}\n{candidates(fit.model, device, patch_bytes, winner)}\n"
  text.add("winner: {winner} bytes ({pages}), expected time {time}\n")
  for warning in warnings(samples, fit, min(winner, patch_bytes)) {
    text.add("warning: {warning}\n")
  }

  text
}
