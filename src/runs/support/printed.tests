// Reads a printed report back.
import server/scenarios { CommandResult }

// The whole report but its first line.
pub fn after_counts(output: CommandResult) -> Text { output.stdout.cut('\n').1 else "" }

// What follows the label, in each line that has it.
fn labeled(printed: Str, label: Str) -> List<Text> {
  printed.lines().filter_map(line => "{try line.strip_prefix("{label}: ")}")
}

pub fn warnings_in(printed: Str) -> List<Text> { labeled(printed, "warning") }
pub fn advice_in(printed: Str) -> List<Text> { labeled(printed, "advice") }

pub fn numbers_in(line: Str) -> List<F64> {
  line.replace("(", " ").words().filter_map(word => word.to_float())
}

pub fn seconds_in(time: Str) -> F64 {
  time.strip_suffix(" s")?.to_float() else panic("it's a time")
}

// A row of a table, with its cells by their headings.
pub data Row { cells: Map<Text, Text>, is_starred: Bool }

pub fn Row.text(self, heading: Str) -> Text { @cells[heading] }
pub fn Row.int(self, heading: Str) -> Int { @text(heading).to_int() else panic("it's a number") }
pub fn Row.seconds(self, heading: Str) -> F64 { seconds_in(@text(heading)) }

// Columns are at least two spaces apart, and no cell has two spaces in a row.
fn cells_in(line: Str) -> List<Text> {
  line.split_text("  ").filter(cell => not cell.is_blank()).map(cell => "{cell.trim()}")
}

fn rows_in(block: Str) -> List<Row> {
  lines = block.lines()
  headings = cells_in(lines[0])
  lines[1..].map(line => {
    cells = cells_in(line.trim_suffix("  *"))
    if cells.size != headings.size { panic("a row has a cell for each heading") }
    pairs = List.filled_by(cells.size, at => (headings[at], cells[at]))
    Row { cells: Map.of_pairs(pairs), is_starred: line.ends_with("  *") }
  })
}

// What's printed for a tuned device.
pub data Section {
  fit: Text,  // All that's above the tables.
  candidates: List<Row>,
  units: List<Row> = [],
  verdict: Text,  // From the winner's line on, without the last line ending.
}

pub fn Section.new(printed: Str) -> Section {
  match printed.trim().split_text("\n\n").list() {
    [fit, candidates, verdict] => Section { fit, candidates: rows_in(candidates), verdict }
    [fit, candidates, units, verdict] => {
      Section { fit, candidates: rows_in(candidates), units: rows_in(units), verdict }
    }
    else => panic("a tuned device has one table or two")
  }
}

// For a run in which every device was tuned.
pub fn sections(output: CommandResult) -> List<Section> {
  output.stdout.split_text("\n\ndevice ").list()[1..].map(rest => Section("device {rest}"))
}

pub fn only_section(output: CommandResult) -> Section {
  [section] = sections(output) else panic("one device is listed")
  section
}

// The parameters that README.md calls a to f.
pub fn Section.parameters(self) -> List<F64> {
  [_, _, erase, write, link] = @fit.lines() else panic("a heading, and four lines for the fit")
  numbers_in(erase) + numbers_in(write) + numbers_in(link)[1..]
}

pub fn Section.starred(self) -> Row {
  [row] = @candidates.filter(one => one.is_starred) else panic("one row has a star")
  row
}

pub fn Section.winner_line(self) -> Text { @verdict.cut('\n').0 }

pub fn Section.winner_bytes(self) -> Int {
  @verdict.strip_prefix("winner: ")?.cut(' ').0.to_int() else panic("the winner comes first")
}

pub const few_lines = "apart from the commonest length, there are fewer than 30 link lines"

pub fn luck_warning(lines: Int) -> Text {
  "the slowest unit has only {lines} link lines, so the winner may follow its luck"
}
