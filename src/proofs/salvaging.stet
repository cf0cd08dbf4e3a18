// Where an input has headers, and why a search of one buffer at a time finds them all.
part of salvaging

spec fn has_header_at(bytes: [u8], at: Int) -> Bool {
  0 <= at <= bytes.size and any header: Header { spells(bytes[at..], header) }
}

spec fn has_no_header(bytes: [u8], start: Int, end: Int) -> Bool {
  every at in start..end { not has_header_at(bytes, at) }
}

proof fn header_has_prefix(bytes: [u8], start: Int, at: Int) {
  claim if 0 <= start <= at and has_header_at(bytes, at) {
    appears_at(bytes[start..], magic_prefix, at - start)
  }
}

proof fn window_shows_headers(
  contents: [u8],
  window: [u8],
  at: Int,
  skipped: Size,
  found: Header?,
) {
  require 0 <= at <= contents.size and window.is_prefix_of(contents[at..])
  require skipped <= window.size - header_size + 1 and has_no_header(window, 0, skipped)
  claim has_no_header(contents, at, at + skipped)
  claim if found is some(header) and spells(window[skipped..], header) {
    spells(contents[at + skipped..], header)
  }
}
