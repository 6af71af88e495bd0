// Finds the placeholders and asides that were left in the clean copy, such as TBC and [ask Ann].
import unicode
import ./draft { Draft }
import ./layout { Line }
import ./links
import ./words { is_letter_or_digit }

// `start` and `end` are in bytes. Leftovers may overlap, as the two in "[Names TBC]" do.
pub data Leftover { start: Size, end: Size }

// The first leftover that begins on a line of the draft.
pub data Quote { line: Int, text: Text }

pub spec fn are_in_order(found: [Leftover]) -> Bool {
  every at, leftover in found {
    every earlier in 0..at { found[earlier].start <= leftover.start }
  }
}

const placeholder_initials = ascii_set("TX")

fn is_placeholder(run: Str) -> Bool {
  run is "TBC" | "TBD" | "TODO" or (run.size >= 2 and run.bytes.all(b => b == 'X'))
}

fn placeholders_in(text: Str) -> List<Leftover> {
  var found = List<Leftover>(), rest = text
  while rest.find_in(placeholder_initials) is some(at) {
    (_, joined_to) = unicode.split_suffix_where(rest[..at], is_letter_or_digit)
    (run, after) = unicode.split_prefix_where(rest[at..], is_letter_or_digit)
    if joined_to.is_empty() and is_placeholder(run) {
      end = text.size - after.size
      found.push(Leftover { start: end - run.size, end })
    }

    rest = after
  }

  found
}

// It reads backward, so that each [ is met with its ] and its letters already known.
fn asides_in(paragraph: Str, start: Size) -> List<Leftover> {
  (before, some(_)) = paragraph.cut_last(']') else return []
  var found = List<Leftover>(), rest = before, end = start + before.size + 1, letters = 0
  while rest.next_back() is some(c) {
    if c == ']' {
      end = start + rest.size + 1
      letters = 0
    } else if c == '[' and letters >= 2 {
      found.push(Leftover { start: start + rest.size, end })
    } else if unicode.is_letter(c) {
      letters += 1
    }
  }

  found
}

pub fn find(clean: Str, lines: [Line]) -> List<Leftover> {
  claim are_in_order(result)

  text = links.blank_links(clean, lines)
  var found = placeholders_in(text)
  for paragraph in layout.paragraphs_of(lines) {
    (start, end) = (paragraph[0].start, paragraph[paragraph.size - 1].end())
    found.append(asides_in(text[start..end], start))
  }

  found.sort_by_int(leftover => leftover.start)
  found
}

// One for each line of the draft on which any of them begins.
pub fn quote(found: [Leftover], marked: Draft) -> List<Quote> {
  claim result.is_empty() == found.is_empty()

  var quotes = List<Quote>()
  for leftover in found {
    line = marked.line_at(leftover.start)
    if quotes.last()?.line == line { continue }
    text = unicode.words(marked.clean[leftover.start..leftover.end]).join(" ")
    quotes.push(Quote { line, text })
  }

  quotes
}
