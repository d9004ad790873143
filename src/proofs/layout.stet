// The reasons for the claims in layout.stet.
part of layout

proof fn lines_show_lone_crs(text: [u8]) {
  require every line in text.line_list() { not line.has('\r') }
  decreases text.size
  claim has_no_lone_cr(text)

  end = text.find_or_end('\n')
  if end < text.size { lines_show_lone_crs(text[end + 1..]) }
}
