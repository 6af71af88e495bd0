// Makes the clean copy fit for a portal's box, which shows Markdown raw.
import unicode
import ./layout { Line }
import ./tags

const left_out = u8(Int(tags.unseen))
const needing_care = ascii_set("\\*\r")
const punctuation = ascii_set("!\"#$%&'()*+,-./:;<=>?@[\\]^_`\{|}~")

// Whether the ** at this byte is between two digits, as in 2**10.
fn is_power(clean: Str, at: Size) -> Bool {
  var before = clean[..at], after = clean[at + 2..]
  [before.next_back(), after.next_char()].all(side => side is some(c) and unicode.is_digit(c))
}

// Returns the masked copy. That's the clean copy with LF for each line's ending, and `left_out`
// over the markup that a response doesn't have. Every other byte keeps its position, so that
// passages can be cut from it.
pub fn mask_markup(clean: Str, lines: [Line]) -> Text {
  var masked = copy clean.bytes, next = 0
  while masked[next..].find_in(needing_care) is some(skipped) {
    at = next + skipped
    next = at + 1
    match clean.bytes[at..] {
      ['\\', escaped, ..] if punctuation.has(escaped) => {
        masked[at] = left_out
        next += 1
      }
      ['*', '*', ..] if not is_power(clean, at) => masked[at..at + 2].fill(left_out)
      ['\r', '\n', ..] => masked[at] = left_out
      ['\r', ..] => masked[at] = '\n'
      else => {}
    }
  }

  for line in lines {
    if line.is_ruled() {
      (start, end) = whole_line(clean, line)
      masked[start..end].fill(left_out)
    } else if line.place == :heading {
      (before, after) = line.hashes
      masked[line.start - before..line.start].fill(left_out)
      masked[line.end()..line.end() + after].fill(left_out)
    }
  }

  masked.into_text() else panic("only ASCII is overwritten")
}

// Where it begins and ends, with its margin and its line break.
fn whole_line(clean: Str, line: Line) -> (Size, Size) {
  (above, _) = unicode.split_suffix_where(clean[..line.start], c => c is not '\r' | '\n')
  (above.size, line.start + layout.first_line(clean[line.start..]).size)
}

// Moves an offset in the masked copy to its line's start, if it's only tabbed in.
pub fn before_tabs(masked: Str, offset: Size) -> Size {
  (above, indent) =
    unicode.split_suffix_where(masked[..offset], c => { c is ' ' | '\t' or c == tags.unseen })

  is_first = above.is_empty() or above.ends_with("\n")
  if is_first and indent.has('\t') { above.size } else { offset }
}

// Closes up a piece of the masked copy, and takes out its spare white space.
pub fn tidied(piece: Str) -> Text {
  var text = ""
  for whole in piece.replace("{tags.unseen}", "").split('\n') {
    (line, _) = unicode.split_suffix_where(whole, c => c.is_space())
    if line.is_empty() and text.ends_with("\n\n") { continue }
    text.add(line)
    text.push('\n')
  }

  // The tabs that begin a table's first row keep it above the right columns.
  trimmed = unicode.trim(text)
  if not trimmed.cut('\n').0.has('\t') { return trimmed }
  (indent, _) = unicode.split_prefix_where(text, c => c.is_space())
  "\t".repeat(indent.count("\t")) + trimmed
}
