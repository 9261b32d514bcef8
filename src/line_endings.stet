// LF, CR LF and a lone CR each end one line. The library's own readers don't stop at a lone CR.

import io

const ending_bytes = ascii_set("\r\n")
const byte_order_mark = "\u{feff}"

// For a text that's held whole.
pub fn to_lf(text: Str) -> Text { text.replace("\r\n", "\n").replace("\r", "\n") }

// Cuts an input into lines as it arrives. A line, or its CR LF, may be split between two pieces.
type Cutter { unfinished: List<u8> = [], last_ending: u8 = '\n' }

fn Cutter.add(edit self, piece: [u8], handle: fn([u8])) {
  var rest = piece
  while rest.find_in(ending_bytes) is some(end) {
    if @unfinished.is_empty() {
      completes_cr_lf = @last_ending == '\r' and rest[0] == '\n'
      if not completes_cr_lf { handle(rest[..end]) }
    } else {
      @unfinished.extend(rest[..end])
      handle(@unfinished)
      @unfinished.clear()
    }

    @last_ending = rest[end]
    rest = rest[end + 1..]
  }

  @unfinished.extend(rest)
}

fn Cutter.finish(take self, handle: fn([u8])) {
  if not @unfinished.is_empty() { handle(@unfinished) }
}

// Calls `handle` with each line, without its ending, and the first without a byte-order mark. Only
// one line and one piece of the input are held at a time.
pub fn each_line(take input: io.Reader, handle: fn([u8])) {
  _ = input.fill(byte_order_mark.size)
  if input.buffered().starts_with(byte_order_mark) { input.skip(byte_order_mark.size) }

  var cutter = Cutter {}
  while input.next() is some(piece) { cutter.add(piece, handle) }
  cutter.finish(handle)
}
