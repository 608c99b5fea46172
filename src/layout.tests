fn words_of(text: Str) -> List<Text> { Layout.new(text).words.map(word => word.text) }

fn replaced(text: Str, from: Size, to: Size, replacement: Str) -> Text {
  layout = Layout.new(text)
  var wording = layout.wording()
  wording.replace(Span { from, to }, replacement)
  layout.text(wording)
}

expect words_of("\u{feff}A  B\tC\r\nD\rE=") == ["A", "B", "C", "D", "E", "="]
expect words_of("24010KT 1 1/2SM BR") == ["24010KT", "1 1/2SM", "BR"]
expect words_of("1 1/2SMRMK") == ["1 1/2SMRMK"]
expect Layout.new("A\r\n\nB\rC").words.map(word => word.line_number) == [1, 3, 4]

test "a remark runs to the end of its line" {
  text = "# top\nA RMK TEMPO 0100/0102=\nB #naïve \n"
  expect words_of(text) == ["A", "B"]
  expect Layout.new(text).remark_texts() == ["# top", "RMK TEMPO 0100/0102=", "#naïve "]
}

test "a remark has its line, and the number of words before it" {
  expect Layout.new("# top\nA B\r\n\nC RMK end").remarks().list() == [
    Remark { text: "# top", line_number: 1, words_before: 0 },
    Remark { text: "RMK end", line_number: 4, words_before: 3 },
  ]
}

table Piece | text: Str {
  word      | "A"
  miles     | "1 1/2SM"
  accent    | "é"
  space     | " "
  tab       | "\t"
  line_feed | "\n"
  carriage  | "\r"
  sign      | "="
  hash      | "#"
  remark    | "RMK"
  mark      | "\u{feff}"
}

test "a text whose words aren't changed comes back as it was" (pieces: List<Piece>) {
  text = pieces.map(piece => piece.text).join("")
  expect replaced(text, 0, 0, "") == text
}

test "a replacement keeps the spacing around it" {
  expect replaced("  A   B C\tD # note\r\n", 1, 3, "X") == "  A   X\tD # note\r\n"
  expect replaced("  A B\n    C D\n", 1, 3, "X") == "  A X\n    D\n"
}

test "a line that loses its words goes, but its remark stays" {
  expect replaced("A\n  B C \n\nD\n", 1, 3, "") == "A\n\nD\n"
  expect replaced("A\n  B C   RMK note\nD\n", 1, 3, "") == "A\n  RMK note\nD\n"
}

test "the end sign stays on the last word" {
  expect replaced("A\n  B C=\n", 1, 3, "") == "A=\n"
  expect replaced("A # one\n  B= # two\n", 1, 2, "") == "A= # one\n  # two\n"
  expect replaced("A B =\n", 1, 2, "X") == "A X =\n"
}
