// The signs that open or close a word, such as brackets, stops and the stars of emphasis.
part of clean_copy

// Any of them opens a quotation in one language or another, and closes it in some other.
fn is_quotation_mark(c: Char) -> Bool {
  c is '"' | '\'' | '«' | '»' | '‹' | '›' | '‘'..='\u{201f}' | '「'..='』'
}

fn is_opening(c: Char) -> Bool { c is '(' | '[' | '*' | '_' or is_quotation_mark(c) }

fn is_closing(c: Char) -> Bool {
  c is ')' | ']' | '?' | '!' | ':' | '.' | ',' | ';' | '*' | '_' or is_quotation_mark(c)
}

// Whether `text` begins with signs that belong to the word before it, unlike those of ".5".
fn begins_with_closing(text: Str) -> Bool {
  claim if result { begins_apart(utf8_chars(text)) }

  var rest = text, has_signs = false
  loop {
    invariant begins_apart(utf8_chars(text)) == begins_apart(utf8_chars(rest))

    c = rest.next_char() else return has_signs
    if not is_closing(c) { return has_signs and c.is_space() }
    has_signs = true
  }
}

// Whether `before + text` has only opening signs after its last white space, or after the > of a
// quotation. `was_opening` saves reading all of `before` again.
fn ends_with_opening(before: Str, text: Str, was_opening: Bool) -> Bool {
  proved require not was_opening or ends_apart(utf8_chars(before))
  claim if result { ends_apart(utf8_chars(before + text)) }

  proof utf8_chars_join(before, text)
  proof blank_ends_apart(before)
  var rest = text
  loop {
    invariant ends_apart(utf8_chars(before) + utf8_chars(text))
      == ends_apart(utf8_chars(before) + utf8_chars(rest))

    spec from = rest
    c = rest.next_back() else break
    proof utf8_chars_cut(from, rest.size)
    if not is_opening(c) and c != '>' { return c.is_space() }
  }

  was_opening or before.bytes.last() is not some(last) or last.is_space()
}
