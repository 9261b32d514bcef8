// chunk-tuner --devices FILE --patch-bytes N [--goal mean|slowest] [--current-bytes N] [LOG...]

import cli
import io
import ./devices { Device, Positive }
import ./fleet { Goal }
import ./line_endings
import ./logs { Logs }
import ./report
import ./request { Request }

// Fits erase, write and link models to device logs, and picks each device's fastest chunk size.
//
// A line of the device list is NAME PAGE_BYTES BUFFER_BYTES BITS_PER_SECOND ACK_MICROSECONDS.
// A line of a log is NAME erase|write BYTES MICROSECONDS, or NAME link BYTES ok|lost.
// There NAME is a listed device, or DEVICE/UNIT for one unit of a fleet.
data Options {
  devices: cli.File,           // the device list
  patch_bytes: Positive,       // the size of the update
  goal: Goal = :mean,          // which of a fleet's times to make least
  current_bytes: Positive?,    // the chunk size in use today, for advice on whether to change it
  logs: List<cli.FileOrDash>,  // the logs, or standard input if there are none
}

Options is cli.Cli {
  devices as "--devices FILE",
  patch_bytes as "--patch-bytes N",
  goal as "--goal",
  current_bytes as "--current-bytes N",
  logs as "LOG"
}

type BadInput { message: LogLine }

fn read_devices(file: cli.File) -> Map<Text, Device> {
  text = io.read_text(file.path()) catch e { fail BadInput { message: "{file}: {e.reason}" } }
  known = devices.parse(text) catch e {
    fail BadInput { message: "{file}: line {e.line_number}: {e.problem.message}" }
  }

  if known.is_empty() { fail BadInput { message: "{file}: no device is listed" } }
  known
}

// Names only the first line that's rejected for each reason, since there may be millions.
fn read_log(edit read: Logs, path: Path?, source: LogLine) {
  var line_number = 0
  line_endings.each_line(io.reader_or_stdin(path), line => {
    claim read.lines == old read.lines + [line]  // Each line is added once, as it was read.

    line_number += 1
    if read.add_line(line) is some(reason) and read.rejected(reason) == 1 {
      Log.line("chunk-tuner: {source}: line {line_number}: first line rejected as: {reason.label}")
    }
  }) catch e {
    fail BadInput { message: "{source}: {e.reason}" }
  }
}

fn read_inputs(options: Options) -> Logs {
  var read = Logs(read_devices(options.devices))
  if options.logs.is_empty() { read_log(edit read, none, "standard input") }
  for log in options.logs { read_log(edit read, log.path(), "{log}") }
  read
}

// Returns whether every device was tuned.
fn print_report(read: Logs, request: Request) -> Bool {
  // Each device is printed once, in the list's order, with its own outcome under its own heading.
  claim if succeeds { io.printed() == report.whole_text(read, request) }

  claim if succeeds {
    result == every name, device in read.devices {
      report.outcome(read.samples, name, device, request).is_tuned
    }
  }

  var is_complete = true
  io.write_stdout(report.line_counts(read))
  listed = read.devices.entry_list()
  for done, device in listed {
    invariant io.printed()
      == report.line_counts(read).bytes + report.sections(read.samples, listed[..done], request)
    invariant is_complete == every earlier in listed[..done] {
      report.outcome(read.samples, earlier.key, earlier.value, request).is_tuned
    }

    outcome = report.outcome(read.samples, device.key, device.value, request)
    io.write_stdout(report.heading(device.key, device.value))
    io.write_stdout(outcome.text)
    if not outcome.is_tuned { is_complete = false }
  }

  is_complete
}

fn main() -> u8 {
  // The one report is for the logs that were read, and for the options that were given.
  claim print_report.calls.size <= 1
  claim before print_report(printed, request) {
    any read_inputs(asked) returned found {
      identical(printed, found)
        and request.patch_bytes == asked.patch_bytes
        and request.goal == asked.goal
        and request.current_bytes == asked.current_bytes
    }
  }

  claim if result == 0 { print_report returned true or cli.report called }

  options = cli.read<Options>("chunk-tuner") catch e { return cli.report(e) }
  read = read_inputs(options) catch e { return io.report(2, "chunk-tuner: {e.message}") }
  request = Request {
    patch_bytes: options.patch_bytes,
    goal: options.goal,
    current_bytes: options.current_bytes,
  }

  is_complete = print_report(read, request) catch e {
    return io.report(3, "chunk-tuner: the output is incomplete: {e}")
  }

  if is_complete { 0 } else { io.report(1, "chunk-tuner: not every device could be tuned") }
}
