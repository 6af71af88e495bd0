// Finds the signs that belong to a figure, such as those of -£900 and 15%. It reads text that has
// `tags.unseen` over its markup, so no escape, tag or bold type parts a figure from its signs.
import unicode
import ./tags
import ./words

const currencies: [Char] = ['£', '$', '€']
const minuses: [Char] = ['-', '−']

fn is_unseen(c: Char) -> Bool { c == tags.unseen }

fn last_seen(text: Str) -> Char? {
  var (rest, _) = unicode.split_suffix_where(text, is_unseen)
  rest.next_back()
}

// What comes before the sign, if `text` ends with one of these.
fn before_sign(text: Str, signs: [Char]) -> Str? {
  var (rest, _) = unicode.split_suffix_where(text, is_unseen)
  if signs.has(try rest.next_back()) { rest } else { none }
}

// In "2019-24" or "5%-10%" it's a hyphen.
fn before_minus(text: Str) -> Str? {
  before = try before_sign(text, minuses)
  is_hyphen = last_seen(before) is some(c)
    and (words.is_letter_or_digit(c) or words.is_accent(c) or c is '%' | '-' | '‐' | '‑')
  if is_hyphen { none } else { before }
}

// Where a word begins with its currency and its minus, in either order, if it's a figure.
pub fn start_with_signs(shown: Str, start: Size) -> Size {
  if not (shown[start..].chars.first() is some(first) and unicode.is_digit(first)) { return start }
  before = before_sign(shown[..start], ['.']) else shown[..start]
  if before_sign(before, currencies) is some(rest) { return (before_minus(rest) else rest).size }
  if before_minus(before) is some(rest) { return (before_sign(rest, currencies) else rest).size }
  start
}

// Where a word ends with its %, if it's a figure.
pub fn end_with_sign(shown: Str, end: Size) -> Size {
  if not (last_seen(shown[..end]) is some(last) and unicode.is_digit(last)) { return end }
  (_, after) = unicode.split_prefix_where(shown[end..], is_unseen)
  if after.starts_with("%") { shown.size - after.size + 1 } else { end }
}
