// The reasons for the claims in layout.stet.
part of layout

proof fn lines_show_lone_crs(text: [u8]) {
  require every line in text.line_list() { not line.has('\r') }
  decreases text.size
  claim has_no_lone_cr(text)

  end = text.find_or_end('\n')
  if end < text.size { lines_show_lone_crs(text[end + 1..]) }
}

proof fn cut_keeps_words(line: [u8], at: Int) {
  require 0 <= at <= line.size, at == 0 or line[at - 1].is_space()
  decreases at
  claim line[..at].word_list().is_prefix_of(line.word_list())

  start = line[..at].word_start(0)
  if start < at {
    end = line[..at].word_end(start + 1)
    cut_keeps_words(line[end..], at - end)
  }
}
