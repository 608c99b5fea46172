// Splits a draft into coded words and remarks, and puts it together again with some words changed.
// Whatever isn't changed comes back byte for byte.
import ./codes

const blank = ascii_set(" \t")
const line_break = ascii_set("\r\n")
const word_break = ascii_set(" \t=")
const byte_order_mark = "\u{feff}"

// The sign that may end a forecast. It's a word of its own, though it touches the one before.
pub const end_sign = "="

// `gap` is the space between this word and the one before it on its line.
pub data Word { text: Text, gap: Text, line_number: Int }

// A range of positions in a layout's words.
pub data Span { from: Size, to: Size } where from <= to

// `tail` is all that follows the words, which may be spaces and then a remark.
data Line { indent: Text, words: Span, tail: Text, ending: Text }

pub type Layout { mark: Text, lines: List<Line>, pub readonly words: List<Word> }
  claim every line in @lines { is_whole_line(line) }

// `text` runs from the RMK or # to the end of the line. `words_before` counts the layout's words
// that come before it, and so is also the position of the next word, if there is one.
pub data Remark { text: Str, line_number: Int, words_before: Size }

// A walk through a layout's remarks.
pub type Remarks { lines: [Line], lines_seen: Size }

// The new text of each of a layout's words. An empty one is removed.
pub type Wording { texts: List<Text> }

fn starts_remark(word: Str) -> Bool { word == "RMK" or word.starts_with("#") }

// Returns the word that `text` begins with. A visibility such as 1 1/2SM is one word.
fn first_word(text: Str) -> Str {
  if text.starts_with(end_sign) { return end_sign }
  from = if codes.fits(text.first_bytes(7), "# #/#SM") { 2 } else { 0 }
  size = text[from..].find_in(word_break) else return text
  text[..from + size]
}

// A line's words as they're written, each after its gap.
spec fn code_of(words: [Word]) -> [u8] { words.flat_map(word => word.gap.bytes + word.text.bytes) }

spec fn source_of(lines: [Line], words: [Word]) -> [u8] {
  line = lines.last() else return []
  code = if line.words.to <= words.size {
    code_of(words[line.words.from..line.words.to])
  } else {
    []
  }

  source_of(lines[..lines.size - 1], words)
    + line.indent.bytes
    + code
    + line.tail.bytes
    + line.ending.bytes
}

spec fn is_space(bytes: [u8]) -> Bool {
  every byte in bytes { byte == ' ' or byte == '\t' }
}

spec fn is_code(word: Word) -> Bool {
  is_space(word.gap) and word.text != "" and word.text != "RMK" and word.text[0] != '#'
}

spec fn is_remark(text: [u8]) -> Bool {
  text.starts_with("#")
    or text == "RMK"
    or (text.starts_with("RMK") and text[3] is ' ' | '\t' | '=')
}

spec fn is_whole_line(line: Line) -> Bool {
  is_space(line.indent)
    and (every byte in line.tail.bytes { byte != '\r' and byte != '\n' })
    and (every byte in line.ending.bytes { byte == '\r' or byte == '\n' })
    and (line.remark() == "" or is_remark(line.remark()))
}

spec fn are_in_place(lines: [Line], word_count: Int) -> Bool {
  last = lines.last() else return word_count == 0
  lines[0].words.from == 0
    and last.words.to == word_count
    and every at in 1..lines.size { lines[at].words.from == lines[at - 1].words.to }
}

// Whether there's an RMK remark between the word at this position and the one before it.
pub spec fn Layout.has_rmk_before(self, at: Int) -> Bool {
  any line in @lines {
    line.words.to == at and line.remark() != "" and not line.remark().starts_with("#")
  }
}

pub fn Layout.new(text: Str) -> Layout {
  // Every byte is in a word, a remark or the space between. A remark is never taken for words, nor
  // words for a remark.
  claim result.mark.bytes + source_of(result.lines, result.words) == text.bytes
  claim every word in result.words { is_code(word) }

  // So a remark can't stop short of its line's end, and no text can hide in the mark.
  claim every at in 0..result.lines.size - 1 { result.lines[at].ending != "" }
  claim result.mark == "" or result.mark == "\u{feff}"

  // Each line's words begin where the last one's ended, so even a remark on its own has its place.
  claim are_in_place(result.lines, result.words.size)

  mark = if text.starts_with(byte_order_mark) { byte_order_mark } else { "" }
  var layout = Layout { mark, lines: [], words: [] }, rest = text.trim_prefix(mark)
  while not rest.is_empty() {
    invariant layout.mark == mark
      and mark.bytes + source_of(layout.lines, layout.words) + rest.bytes == text.bytes

    invariant every at, line in layout.lines {
      line.ending != "" or (rest.is_empty() and at == layout.lines.size - 1)
    }

    // A word is done with once it's added, so each line only has to answer for its own.
    invariant every word in layout.words { is_code(word) }

    size = rest.find_in(line_break) else rest.size
    ending = if rest[size..].starts_with("\r\n") { "\r\n" } else { rest[size..].first_bytes(1) }
    layout.add_line(rest[..size], ending)
    rest = rest[size + ending.size..]
  }

  layout
}

fn Layout.add_line(edit self, text: Str, ending: Str) {
  proved require every line in @lines { line.words.to <= @words.size }
  proved require every byte in text.bytes { byte != '\r' and byte != '\n' }
  proved require every byte in ending.bytes { byte == '\r' or byte == '\n' }

  claim @mark == old @mark
  claim source_of(@lines, @words) == old source_of(@lines, @words) + text.bytes + ending.bytes
  claim (old @words).is_prefix_of(@words)
    and every word in @words[old @words.size..] { is_code(word) }
  claim @lines.last() is some(line)
    and @lines == old @lines + [line]
    and is_whole_line(line)
    and line.ending == ending
    and line.words.from == old @words.size
    and line.words.to == @words.size

  indent = text[..text.skip(0, blank)]
  from = @words.size
  var rest = text.trim_prefix(indent)
  loop {
    invariant indent.bytes + code_of(@words[from..]) + rest.bytes == text.bytes
    invariant every byte in rest.bytes { byte != '\r' and byte != '\n' }

    gap = rest[..rest.skip(0, blank)]
    word = first_word(rest[gap.size..])
    if word.is_empty() or starts_remark(word) { break }
    @words.push(Word { text: word, gap, line_number: @lines.size + 1 })
    rest = rest[gap.size + word.size..]
  }

  @lines.push(Line { indent, words: Span { from, to: @words.size }, tail: rest, ending })
}

fn Line.remark(self) -> Str {
  claim @tail.ends_with(result) and is_space(@tail.bytes[..@tail.size - result.size])

  @tail[@tail.skip(0, blank)..]
}

// Gives the remarks in order. In a large draft, that's quicker than making a list of them.
pub fn Layout.remarks(self) -> Remarks { Remarks { lines: @lines, lines_seen: 0 } }

// There's one for each line that's still to come and has a remark.
pub spec fn Remarks.remaining(self) -> [Remark] {
  range_list(@lines_seen, @lines.size).filter(at => @lines[at].remark() != "").map(at => {
    Remark { text: @lines[at].remark(), line_number: at + 1, words_before: @lines[at].words.to }
  })
}

pub Remarks is Iterator {
  fn next(edit self) -> Remark? {
    claim match result {
      some(remark) => (old self).remaining() == [remark] + @remaining()
      none => (old self).remaining() == []
    }

    while @lines_seen < @lines.size {
      invariant @lines == old @lines and @remaining() == (old self).remaining()

      prove range_list(@lines_seen, @lines.size)
        == [@lines_seen] + range_list(@lines_seen + 1, @lines.size)
      line = @lines[@lines_seen]
      @lines_seen += 1
      text = line.remark()
      if not text.is_empty() {
        return Remark { text, line_number: @lines_seen, words_before: line.words.to }
      }
    }

    none
  }
}

// A roll may move the remarks, but has to leave these as they were.
pub fn Layout.remark_texts(self) -> List<Str> {
  claim result == @remarks().remaining().map(remark => remark.text)
  claim every line in @lines { line.remark() == "" or result.has(line.remark()) }
  claim result.size == @lines.count(line => line.remark() != "")

  @remarks().map(remark => remark.text)
}

pub fn Layout.wording(self) -> Wording { Wording { texts: @words.map(word => word.text) } }

// Puts `text` in the place of the span's first word, and removes the others.
pub fn Wording.replace(edit self, span: Span, text: Str) {
  for at in span.from..span.to {
    @texts[at] = if at == span.from { text } else { "" }
  }
}

pub fn Wording.remove(edit self, span: Span) { @replace(span, "") }

// If the word before the end sign was removed, this moves the sign to the last word that's left.
fn Wording.close_up(edit self) {
  [.., before, sign] = @texts else return
  if sign != end_sign or not before.is_empty() { return }
  sign_at = @texts.size - 1
  last = @texts[..sign_at].find_last_where(text => not text.is_empty()) else return
  @texts[last].add(end_sign)
  @texts[sign_at].clear()
}

// A line that loses all of its words goes too, unless it has a remark.
pub fn Layout.text(self, take wording: Wording) -> Text {
  wording.close_up()
  var text = copy @mark
  for line in @lines {
    var code = ""
    for at in line.words.from..line.words.to {
      if wording.texts[at].is_empty() { continue }
      if not code.is_empty() { code.add(@words[at].gap) }
      code.add(wording.texts[at])
    }

    if not code.is_empty() or line.words.from == line.words.to {
      text.add("{line.indent}{code}{line.tail}{line.ending}")
    } else if not line.remark().is_empty() {
      text.add("{line.indent}{line.remark()}{line.ending}")
    }
  }

  text
}
