part of clean_copy

proof fn adding_to_both(a: [Int], b: [Int], more: [Int]) {
  require spaced(a) == spaced(b), ends_apart(a) == ends_apart(b) or begins_apart(more)
  decreases more.size
  claim spaced(a + more) == spaced(b + more)

  if more.size > 0 { adding_to_both(a + [more[0]], b + [more[0]], more[1..]) }
}

proof fn gap_adds_nothing(text: [u8], gap: [u8]) {
  require is_utf8(text), is_gap(gap)
  claim is_utf8(text + gap) and wording(text + gap) == wording(text)
  claim ends_apart(utf8_chars(text + gap)) == (gap.size > 0 or ends_apart(utf8_chars(text)))

  if gap.last() is some(last) {
    gap_adds_nothing(text, gap[..gap.size - 1])
    utf8_push(text + gap[..gap.size - 1], Int(last))
  }
}

// One gap may stand in for another, so long as the words on either side stay apart or joined.
proof fn respace(before: [u8], gap: [u8], other: [u8], after: [u8]) {
  require is_utf8(before), is_gap(gap), is_gap(other)
  require (gap.size > 0) == (other.size > 0)
    or ends_apart(utf8_chars(before))
    or begins_apart(utf8_chars(after))
  claim wording(before + gap + after) == wording(before + other + after)

  gap_adds_nothing(before, gap)
  gap_adds_nothing(before, other)
  adding_to_both(utf8_chars(before + gap), utf8_chars(before + other), utf8_chars(after))
}

proof fn blank_ends_apart(text: Str) {
  claim if text.bytes.last() is some(last) and last.is_space() { ends_apart(utf8_chars(text)) }

  if text.bytes.last() is some(last) and last.is_space() { utf8_chars_cut(text, text.size - 1) }
}

pub proof fn has_it_all(clean: CleanCopy) {
  require clean.rest.is_empty()
  claim wording(clean.text) == wording(clean.given)

  gap_adds_nothing(clean.text, clean.held)
}
