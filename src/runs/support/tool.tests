// Runs the real main on a simulated machine.
import server/scenarios { CommandResult, run_command, write_file }
import ./sample_logs { flash_log, link_log }
import /src/main

pub const small_buffer = "soil 512 2048 50000 120000\n"
pub const large_buffer = "soil 512 4096 50000 120000\n"  // As in examples/devices.txt.

// Runs a scene on a new machine, whose disk starts with `files`.
pub fn with_tool(files: [(Str, [u8])] = [], scene: fn()) {
  scenarios.run(main.main, autostart: false, files: files, scene)
}

// Runs the tool on one log, which its messages call field.log, with `listed` as the device list.
pub fn tune(options: Str, log: Str, listed: Str) -> CommandResult {
  write_file("devices", listed)
  write_file("field.log", log)
  run_command("--devices devices field.log {options}")
}

// For tests that name their own inputs: a disk to start with, and the options that go with it.
pub const two_logs: [(Str, [u8])] = [
  ("devices", "soil 256 1100 50000 30000\n"),
  ("flash", flash_log),
  ("link", link_log),
]

pub const usual_options = "--devices devices --patch-bytes 30720"
