// Makes the clean copy fit for a portal's box, which shows Markdown raw.
import unicode
import ./layout { Line }
import ./tags

const left_out = u8(Int(tags.unseen))
const needing_care = ascii_set("\\*\r")
const punctuation = ascii_set("!\"#$%&'()*+,-./:;<=>?@[\\]^_`\{|}~")

// Whether the ** at this byte is between two digits, as in 2**10.
fn is_power(clean: Str, at: Size) -> Bool {
  var before = clean[..at], after = clean[at + 2..]
  [before.next_back(), after.next_char()].all(side => side is some(c) and unicode.is_digit(c))
}

// The clean copy with LF for each line's ending, and `left_out` over the markup that a response
// doesn't have. Every other byte keeps its position, so that passages can be cut from it.
pub fn blanked_out(clean: Str, lines: [Line]) -> Text {
  var plain = copy clean.bytes, next = 0
  while plain[next..].find_in(needing_care) is some(skipped) {
    at = next + skipped
    next = at + 1
    match clean.bytes[at..] {
      ['\\', escaped, ..] if punctuation.has(escaped) => {
        plain[at] = left_out
        next += 1
      }
      ['*', '*', ..] if not is_power(clean, at) => plain[at..at + 2].fill(left_out)
      ['\r', '\n', ..] => plain[at] = left_out
      ['\r', ..] => plain[at] = '\n'
      else => {}
    }
  }

  for line in lines {
    if line.is_ruled() {
      (start, end) = whole_line(clean, line)
      plain[start..end].fill(left_out)
    } else if line.place == :heading {
      (before, after) = line.hashes
      plain[line.start - before..line.start].fill(left_out)
      plain[line.end()..line.end() + after].fill(left_out)
    }
  }

  plain.into_text() else panic("only ASCII is overwritten")
}

// Where it begins and ends, with its margin and its line break.
fn whole_line(clean: Str, line: Line) -> (Size, Size) {
  (above, _) = unicode.split_suffix_where(clean[..line.start], c => c is not '\r' | '\n')
  (above.size, line.start + layout.first_line(clean[line.start..]).size)
}

// Moves an offset in what `blanked_out` returned to its line's start, if it's only tabbed in.
pub fn before_tabs(plain: Str, offset: Size) -> Size {
  (above, indent) =
    unicode.split_suffix_where(plain[..offset], c => { c is ' ' | '\t' or c == tags.unseen })

  is_first = above.is_empty() or above.ends_with("\n")
  if is_first and indent.has('\t') { above.size } else { offset }
}

// Closes up a piece of what `blanked_out` returned, and takes out its spare white space.
pub fn tidied(piece: Str) -> Text {
  var text = ""
  for whole in piece.replace("{tags.unseen}", "").split('\n') {
    (line, _) = unicode.split_suffix_where(whole, c => c.is_space())
    if line.is_empty() and text.ends_with("\n\n") { continue }
    text.add(line)
    text.push('\n')
  }

  // The tabs that begin a table's first row keep it above the right columns.
  trimmed = unicode.trim(text)
  if not trimmed.cut('\n').0.has('\t') { return trimmed }
  (indent, _) = unicode.split_prefix_where(text, c => c.is_space())
  "\t".repeat(indent.count("\t")) + trimmed
}
