// How a text that's made of whole lines splits into them.
part of protocol

// `text` is one whole line, or is empty.
spec fn is_one_line(text: [u8]) -> Bool {
  text.size == 0 or text[text.size - 1] == '\n' and not text[..text.size - 1].has('\n')
}

// What `lines_with` finds in a text of one line.
spec fn line_with(word: [u8], text: [u8]) -> [[u8]] {
  if text.size == 0 { return [] }
  line = text[..text.size - 1]
  if line.starts_with(word) { [line] } else { [] }
}

proof fn first_line(word: [u8], line: [u8], rest: [u8]) {
  require is_one_line(line)
  claim lines_with(word, line + rest) == line_with(word, line) + lines_with(word, rest)

  if line.size > 0 { prove line + rest == line[..line.size - 1] + ['\n'] + rest }
}

proof fn three_lines(word: [u8], a: [u8], b: [u8], c: [u8]) {
  require word.size > 0, is_one_line(a), is_one_line(b), is_one_line(c)
  claim lines_with(word, a + b + c) == line_with(word, a) + line_with(word, b) + line_with(word, c)

  // The lines come off the front, one at a time.
  first_line(word, a, b + c)
  first_line(word, b, c)  // The prover can do without this one, but a reader would miss it.
  first_line(word, c, [])
}

proof fn four_lines(word: [u8], a: [u8], b: [u8], c: [u8], d: [u8]) {
  require word.size > 0, is_one_line(a), is_one_line(b), is_one_line(c), is_one_line(d)
  claim lines_with(word, a + b + c + d)
    == line_with(word, a) + line_with(word, b) + line_with(word, c) + line_with(word, d)

  first_line(word, a, b + c + d)
  three_lines(word, b, c, d)
}

proof fn one_reply(line: [u8]) {
  require is_one_line(line)
  require not line.starts_with("clear"),
    not line.starts_with("vouched"),
    not line.starts_with("tick"),
    not line.starts_with("park"),
    not line.starts_with("reopened")
  claim is_reply(line)
}
