// Why reading a line leaves the lines above it as they were.
part of layout

proof fn later_words_are_ignored(lines: [Line], words: [Word], more: [Word]) {
  require words.is_prefix_of(more), every line in lines { line.words.to <= words.size }

  claim source_of(lines, more) == source_of(lines, words)
}
