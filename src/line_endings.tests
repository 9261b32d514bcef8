fn lines_in(pieces: [Str]) -> List<Text> {
  var cutter = Cutter {}, lines = List<Text>()
  for piece in pieces { cutter.add(piece, line => lines.push(line.utf8_lossy())) }
  cutter.finish(line => lines.push(line.utf8_lossy()))
  lines
}

test "each ending ends one line" {
  text = "a\nb\r\nc\rd\n\re\r\r\nf\r\n\ng"
  expect lines_in([text]) == ["a", "b", "c", "d", "", "e", "", "f", "", "g"]
  expect to_lf(text) == "a\nb\nc\nd\n\ne\n\nf\n\ng"
}

test "every short input has the same lines, however it's split into three pieces" {
  var texts: List<Text> = [""]
  for size in 1..=6 {
    texts = texts.flat_map(text => [text + "{size}", text + "\r", text + "\n"].list())
    for text in texts {
      expected: List<Text> = to_lf(text).lines().map(line => "{line}")
      for first in 0..=size {
        for second in first..=size {
          expect lines_in([text[..first], text[first..second], text[second..]]) == expected
        }
      }
    }
  }
}
