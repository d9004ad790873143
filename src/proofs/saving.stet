// The reasons for the claims in saving.stet.
part of saving

proof fn one_more_word(start: [u8], word: [u8]) {
  require is_word(word)
  decreases start.size
  claim (start + " " + word).word_list() == start.word_list() + [word]

  first = start.word_start(0)
  if first < start.size {
    end = start.word_end(first + 1)
    one_more_word(start[end..], word)
  }
}

proof fn line_reads_back(words: [List<u8>]) {
  require words.size > 0, every word in words { is_word(word) }
  decreases words.size
  claim words.join(" ").word_list() == words
  claim every c in words.join(" ") { c is not '#' | '\n' | '\r' }
  claim words.join(" ").starts_with(words[0])

  if words.size > 1 {
    line_reads_back(words[..words.size - 1])
    one_more_word(words[..words.size - 1].join(" "), words[words.size - 1])
  }
}

proof fn lines_read_back(lines: [List<u8>]) {
  require every line in lines {
    every c in line { c is not '\n' | '\r' }
  }

  decreases lines.size
  claim ended(lines).line_list() == lines

  if lines.size > 0 {
    lines_read_back(lines[1..])
    prove ended(lines) == lines[0] + "\n" + ended(lines[1..])
  }
}

proof fn saved_line_reads_back(original: Layout, partition: Partition, leader: BrokerId) {
  require every name in original.brokers { is_plain(name) }
  require is_plain(partition.name), every id in partition.replicas { id < original.brokers.size }
  require partition.replicas.has(leader)

  spec words = saved_words(original, partition, leader)
  spec whole = words.join(" ")
  claim whole.word_list() == words and every c in whole { c is not '#' | '\n' | '\r' }
  claim not whole.starts_with("\u{feff}")
  claim not utf8_chars(whole).all(code => is_blank_char(code))

  line_reads_back(words)
  rest = whole[partition.name.size..]
  prove whole == partition.name.bytes + rest and rest[0] == ':'
  utf8_chars_join(partition.name.bytes, rest)
  prove utf8_chars(rest)[0] == ':'
}

proof fn entries_are_saved_lines(original: Layout, leaders: [BrokerId], text: Str) {
  require has_plain_names(original), is_text_of(text.bytes, original, leaders)

  spec lines = saved_lines(original, leaders)
  claim entries(text.lines()) == lines

  prove every i, whole in lines {
    (every c in whole { c is not '#' | '\n' | '\r' })
      and not whole.starts_with("\u{feff}")
      and not utf8_chars(whole).all(code => is_blank_char(code))
  } by {
    saved_line_reads_back(original, original.partitions[i], leaders[i])
  }

  lines_read_back(lines)
  prove text.lines().map(whole => whole.bytes.cut('#').0) == lines
}

proof fn text_reads_back(original: Layout, leaders: [BrokerId], text: Str) {
  require has_plain_names(original), is_text_of(text.bytes, original, leaders)
  claim every again: Layout {
    if are_written_as(again.partitions, entries(text.lines()), again.brokers) {
      is_copy(again, original, leaders)
    }
  }

  entries_are_saved_lines(original, leaders, text)
  prove every i, whole in entries(text.lines()) {
    whole.word_list() == saved_words(original, original.partitions[i], leaders[i])
  } by {
    saved_line_reads_back(original, original.partitions[i], leaders[i])
  }
}
