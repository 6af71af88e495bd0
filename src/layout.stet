// Finds the headings and tables in the clean copy, which is Markdown or plain text.
import unicode
import ./tags

// A divider is a line that's drawn and not read, such as a table's |---|---| or a code fence. A
// label is never a whole line's place, but only that of the "1." or the bullet that begins it.
pub type Place = body | heading | table_row | divider | list_label

// `text` leaves out the # of a heading and the > of a quotation, and begins at byte `start`. A
// heading in a list makes two lines, one for its number and one for its title.
pub data Line {
  place: Place,
  start: Size,
  text: Str,
  // A bold line or a table's head answers nothing, but is counted like any other line in its place.
  is_template: Bool = false,
  // The bytes that a heading's # signs and their spaces take, just before `text` and just after it.
  hashes: (Size, Size) = (0, 0),
}

pub fn Line.end(self) -> Size { @start + @text.size }

// Any divider but a code fence.
pub fn Line.is_ruled(self) -> Bool { @place == :divider and drawing.has(@text[0]) }

pub spec fn are_in_order(lines: [Line]) -> Bool {
  every at, line in lines {
    every earlier in 0..at {
      lines[earlier].start + lines[earlier].text.size <= line.start
    }
  }
}

const line_ends = ascii_set("\r\n")
const spaces = ascii_set(" \t")
const margin = ascii_set("> \t")
const drawing = ascii_set("-=*_|:+ \t")

// Returns the backticks or tildes, if this line can open a block of code.
fn opening_fence(text: Str) -> Str? {
  if not (text.starts_with("```") or text.starts_with("~~~")) { return none }
  after = text.trim_start_chars(if text[0] == '`' { ascii_set("`") } else { ascii_set("~") })
  if after.has(text[0]) { none } else { text[..text.size - after.size] }
}

fn closes(text: Str, fence: Str) -> Bool {
  text.starts_with(fence) and text.bytes.all(b => b == fence[0])
}

fn is_drawn(text: Str) -> Bool { text.size >= 3 and text.bytes.all(b => drawing.has(b)) }

fn is_underline(text: Str) -> Bool {
  text.size >= 2 and (text.bytes.all(b => b == '=') or text.bytes.all(b => b == '-'))
}

fn is_one_bold_span(text: Str) -> Bool {
  bold = if text.starts_with("_") { "__" } else { "**" }
  inside = text.strip_prefix(bold)?.strip_suffix(bold) else return false
  inside == inside.trim() and not inside.contains(bold)
}

fn is_bullet(run: Str) -> Bool { run is "-" | "*" | "+" | "•" }

// Such as "1.", "(a)" or "iv)". But "250." and "B." are likelier to be answers.
fn is_item_number(run: Str) -> Bool {
  number = ((run.strip_suffix(".") else run.strip_suffix(")")) else return false).trim_prefix("(")
  (1 <= number.size <= 2 and number.bytes.all(b => b.is_digit()))
    or (number.size == 1 and number[0] is 'a'..='z')
    or (2 <= number.size <= 4 and number.bytes.all(b => b is 'i' | 'v' | 'x'))
}

pub fn is_list_label(run: Str) -> Bool { is_bullet(run) or is_item_number(run) }

// The "1." that this line of a list begins with, or else nothing.
fn item_number(text: Str) -> Str {
  (first, _) = text.cut_in(spaces)
  if is_item_number(first) { first } else { "" }
}

// Returns what follows the # signs.
fn after_hashes(text: Str) -> Str? {
  title = text.trim_start_chars("#")
  is_heading = 1 <= text.size - title.size <= 6 and (title.is_empty() or title[0].is_space())
  if is_heading { title.trim_start() } else { none }
}

// A heading may end with # signs too, but those of "C#" belong to its title.
fn before_hashes(title: Str) -> Str {
  before = title.trim_end_chars("#")
  if before.bytes.last() is none | some(' ' | '\t') { before.trim_end() } else { title }
}

// A table goes on after its |---|, but nothing goes on after any other divider.
fn Line.ends_paragraph(self) -> Bool {
  @text.is_empty() or @place == :heading or (@place == :divider and not @text.has('|'))
}

// Whether the last line is a paragraph by itself, which an underline would make a heading. It may
// have a number, as headings in plain text often do.
fn ends_with_lone_line(lines: [Line]) -> Bool {
  last = lines.last() else return false
  is_alone = lines.get(lines.size - 2) is not some(above) or above.ends_paragraph()
  is_alone
    and last.place == :body
    and not last.text.is_empty()
    and not is_bullet(last.text.cut_in(spaces).0)
}

fn Line.is_table_rule(self) -> Bool { @place == :divider and @text.has('|') and @text.has('-') }

// A head is a table's first row, so a later row isn't one even if it has a rule below it.
fn mark_table_heads(edit lines: [Line]) {
  proved require are_in_order(lines)
  claim are_in_order(lines)

  var is_in_table = false
  for at in 1..lines.size {
    is_above_rule = lines[at].is_table_rule()
    edit line = lines[at - 1]
    if line.place == :heading or not line.text.has('|') {
      is_in_table = false
    } else if not is_in_table and not line.is_table_rule() {
      if is_above_rule { line.is_template = true }
      is_in_table = is_above_rule or line.text.starts_with("|")
    }
  }
}

// Includes its ending, which may be a CR alone.
pub fn first_line(text: Str) -> Str {
  end = text.find_in(line_ends) else return text
  text[..end + if text[end..].starts_with("\r\n") { 2 } else { 1 }]
}

pub fn lines_of(clean: Str) -> List<Line> {
  claim are_in_order(result)

  var lines = List<Line>(), line_start = 0, last_quotes = 0
  var open_fence: Str? = none
  while line_start < clean.size {
    invariant every line in lines { line.start + line.text.size <= line_start }

    whole = first_line(clean[line_start..])
    trimmed = whole.trim_end()
    end = line_start + trimmed.size
    text = trimmed.trim_start_chars(margin)
    quotes = trimmed[..trimmed.size - text.size].count(">")
    number = item_number(text)
    var line = Line { place: :body, start: end - text.size, text }
    if open_fence is some(fence) {
      if closes(text, fence) {
        open_fence = none
        line.place = :divider
      }
    } else if opening_fence(text) is some(fence) {
      open_fence = fence
      line.place = :divider
    } else if is_underline(text) and quotes == last_quotes and ends_with_lone_line(lines) {
      lines[lines.size - 1].place = :heading
      line.place = :divider
    } else if is_drawn(text) {
      line.place = :divider
    } else if after_hashes(text[number.size..].trim_start()) is some(title) {
      if not number.is_empty() { lines.push(Line { ..line, place: :heading, text: number }) }
      bare = before_hashes(title)
      hashes = (text[number.size..].trim_start().size - title.size, title.size - bare.size)
      line = Line { place: :heading, start: end - title.size, text: bare, hashes }
    } else if tags.find_title(text) is some((from, to)) {
      line = Line { place: :heading, start: line.start + from, text: text[from..to] }
    } else if text.starts_with("|") {
      line.place = :table_row
    } else {
      line.is_template = is_one_bold_span(unicode.trim(text))
    }

    lines.push(line)
    line_start += whole.size
    last_quotes = quotes
  }

  mark_table_heads(edit lines)
  lines
}

// Each line is in just one of them. A heading is a paragraph by itself, as is a blank or ruled
// line.
pub fn paragraphs_of(lines: [Line]) -> List<[Line]> {
  var paragraphs = List<[Line]>(), start = 0
  for end in 1..=lines.size {
    if end == lines.size or lines[end - 1].ends_paragraph() or lines[end].ends_paragraph() {
      paragraphs.push(lines[start..end])
      start = end
    }
  }

  paragraphs
}

fn places(clean: Str) -> List<Place> { lines_of(clean).map(line => line.place) }

expect lines_of("a\r\n> ## b \n") == [
  Line { place: :body, start: 0, text: "a" },
  Line { place: :heading, start: 8, text: "b", hashes: (3, 0) },
]

expect places("#1 firm\n| a |\n|---|") == [:body, :table_row, :divider]
expect places("Title\n===\n\na\nb\n---") == [:heading, :divider, :body, :body, :body, :divider]
expect places("```sh\n# a\n```\n# b") == [:divider, :body, :divider, :heading]
expect places("# a\nb\n===\nc\n---") == [:heading, :heading, :divider, :heading, :divider]
expect places("###### a\n####### b") == [:heading, :body]
expect places("~~~\n# a\n~~~\n```b``` c") == [:divider, :body, :divider, :body]
expect places("a\n***\n___\n+--+") == [:body, :divider, :divider, :divider]
expect places("| a |\n---") == [:table_row, :divider]
