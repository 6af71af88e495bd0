// What the claims mean when they say that the clean copy has the draft's words. These share none of
// the code that they check.
part of clean_copy

// ASCII's white space, which is all that the clean copy may add or take away.
spec fn is_blank(c: Int) -> Bool { c is ' ' | '\t' | '\n' | '\r' | 0x0c }

// A run of blanks. It's tested by the byte, as the code handles it, and not by the character.
spec fn is_gap(text: [u8]) -> Bool {
  every byte in text { byte.is_space() }
}

// Unicode's white space. Any of it parts two words, but what isn't a blank, such as a no-break
// space, was typed on purpose and has to stay.
spec fn is_white(c: Int) -> Bool {
  c is 0x09..=0x0d | ' ' | 0x85 | 0xa0 | 0x1680 | 0x2000..=0x200a | 0x2028 | 0x2029 | 0x202f
    | 0x205f | 0x3000
}

// The signs that may be closed up to a word. A quotation's > never is, but it's like the line's
// start, so in ">(" the bracket still opens a word, and the > mustn't count as one.
spec fn is_sign(c: Int) -> Bool {
  c is '(' | ')' | '[' | ']' | '?' | '!' | ':' | '.' | ',' | ';' | '*' | '_' | '>'
    or c is '"' | '\'' | '«' | '»' | '‹' | '›' | '‘'..='\u{201f}' | '「'..='』'
}

// Whether only signs come after its last white space.
spec fn ends_apart(chars: [Int]) -> Bool {
  last = chars.last() else return true
  is_white(last) or (is_sign(last) and ends_apart(chars[..chars.size - 1]))
}

// Whether only signs come before its first white space.
spec fn begins_apart(chars: [Int]) -> Bool {
  first = chars.first() else return true
  is_white(first) or (is_sign(first) and begins_apart(chars[1..]))
}

spec fn spaced(chars: [Int]) -> [Int] {
  last = chars.last() else return []
  before = chars[..chars.size - 1]
  if is_blank(last) { return spaced(before) }
  begins_word = ends_apart(before) and not is_sign(last) and not is_white(last)
  spaced(before) + if begins_word { [' ', last] } else { [last] }
}

// A text's characters, with one space just where each word begins. So it says which words are
// apart, but not which of two words the signs between them are beside.
pub spec fn wording(text: [u8]) -> [Int] { spaced(utf8_chars(text)) }
