// Finds the headings and tables in the clean copy, which is Markdown or plain text.

// A divider is a line that's drawn and not read, such as a table's |---|---| or a code fence.
pub type Place = body | heading | table_row | divider

// `text` leaves out the # of a heading and the > of a quotation, and begins at byte `start`.
pub data Line { place: Place, start: Size, text: Str }

pub spec fn are_in_order(lines: [Line]) -> Bool {
  every at, line in lines {
    every earlier in 0..at {
      lines[earlier].start + lines[earlier].text.size <= line.start
    }
  }
}

const line_ends = ascii_set("\r\n")
const margin = ascii_set("> \t")
const drawing = ascii_set("-=*_|:+ \t")

fn is_fence(text: Str) -> Bool {
  (text.starts_with("~~~") and not text.trim_start_chars("~").has('~'))
    or (text.starts_with("```") and not text.trim_start_chars("`").has('`'))
}

fn is_drawn(text: Str) -> Bool { text.size >= 3 and text.bytes.all(b => drawing.has(b)) }

fn is_underline(text: Str) -> Bool {
  text.size >= 3 and (text.bytes.all(b => b == '=') or text.bytes.all(b => b == '-'))
}

// Returns what follows the # signs.
fn heading_title(text: Str) -> Str? {
  title = text.trim_start_chars("#")
  is_heading = 1 <= text.size - title.size <= 6 and (title.is_empty() or title[0].is_space())
  if is_heading { title.trim_start() } else { none }
}

fn ends_with_heading(lines: [Line]) -> Bool {
  lines.last_items(2).last_where(line => line.place != :divider)?.place == :heading
}

// Whether the last line is a paragraph by itself, which an underline would make a heading.
fn ends_with_lone_line(lines: [Line]) -> Bool {
  last = lines.last() else return false
  above = lines[..lines.size - 1]
  is_alone = above.last() is not some(line) or line.text.is_empty() or ends_with_heading(above)
  is_alone and last.place == :body and not last.text.is_empty()
}

// Includes its ending, which may be a CR alone.
fn first_line(text: Str) -> Str {
  end = text.find_in(line_ends) else return text
  text[..end + if text[end..].starts_with("\r\n") { 2 } else { 1 }]
}

pub fn lines_of(clean: Str) -> List<Line> {
  claim are_in_order(result)

  var lines = List<Line>(), line_start = 0, is_in_code = false
  while line_start < clean.size {
    invariant every line in lines { line.start + line.text.size <= line_start }

    whole = first_line(clean[line_start..])
    trimmed = whole.trim_end()
    var text = trimmed.trim_start_chars(margin), place = Place.body
    if is_fence(text) {
      is_in_code = not is_in_code
      place = :divider
    } else if is_in_code {
      place = :body
    } else if is_drawn(text) {
      if is_underline(text) and ends_with_lone_line(lines) {
        lines[lines.size - 1].place = :heading
      }

      place = :divider
    } else if heading_title(text) is some(title) {
      text = title
      place = :heading
    } else if text.starts_with("|") {
      place = :table_row
    }

    lines.push(Line { place, start: line_start + trimmed.size - text.size, text })
    line_start += whole.size
  }

  lines
}

fn places(clean: Str) -> List<Place> { lines_of(clean).map(line => line.place) }

expect lines_of("a\r\n> ## b \n")
  == [Line { place: :body, start: 0, text: "a" }, Line { place: :heading, start: 8, text: "b" }]

expect places("#1 firm\n| a |\n|---|") == [:body, :table_row, :divider]
expect places("Title\n===\n\na\nb\n---") == [:heading, :divider, :body, :body, :body, :divider]
expect places("```sh\n# a\n```\n# b") == [:divider, :body, :divider, :heading]
expect places("# a\nb\n===\nc\n---") == [:heading, :heading, :divider, :heading, :divider]
expect places("###### a\n####### b") == [:heading, :body]
expect places("~~~\n# a\n~~~\n```b``` c") == [:divider, :body, :divider, :body]
expect places("a\n***\n___\n+--+") == [:body, :divider, :divider, :divider]
expect places("| a |\n---") == [:table_row, :divider]
