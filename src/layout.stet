// Finds the headings and tables in the clean copy, which is Markdown or plain text.
import unicode
import ./code_blocks { Code, opening_fence }
import ./margins { Margin, margin_of }
import ./tags

// A divider is a line that's drawn and not read, such as a table's |---|---| or a code fence. A
// label is the "1." or the bullet that begins an item.
pub type Place = body | heading | table_row | divider | list_label

// `text` leaves out the # of a heading and any > that begins the line, and begins at byte `start`.
// A heading or a code fence is a line by itself, so the labels or the HTML beside it make others.
pub data Line {
  place: Place,
  start: Size,
  text: Str,
  // A bold line or a table's head answers nothing, but is counted like any other line in its place.
  is_template: Bool = false,
  // The bytes that a heading's # signs and their spaces take, just before `text` and just after it.
  hashes: (Size, Size) = (0, 0),
  // The bytes that labels take at the start of `text`. A > among them begins a quotation.
  labels: Size = 0,
}

pub fn Line.end(self) -> Size { @start + @text.size }

// Any divider but a code fence or HTML.
pub fn Line.is_ruled(self) -> Bool { @place == :divider and drawing.has(@text[0]) }

pub spec fn are_in_order(lines: [Line]) -> Bool {
  every at, line in lines {
    every earlier in 0..at {
      lines[earlier].start + lines[earlier].text.size <= line.start
    }
  }
}

spec fn end_by(lines: [Line], offset: Int) -> Bool {
  are_in_order(lines) and every line in lines { line.start + line.text.size <= offset }
}

const line_ends = ascii_set("\r\n")
const drawing = ascii_set("-=*_|:+ \t")

fn is_drawn(text: Str) -> Bool { text.size >= 3 and text.bytes.all(b => drawing.has(b)) }

fn is_underline(text: Str) -> Bool {
  text.size >= 2 and (text.bytes.all(b => b == '=') or text.bytes.all(b => b == '-'))
}

// A tab may be just inside it, since a note there leaves its tab behind.
fn is_one_bold_span(text: Str) -> Bool {
  bold = if text.starts_with("_") { "__" } else { "**" }
  inside = text.strip_prefix(bold)?.strip_suffix(bold) else return false
  inside == inside.trim_chars(" ") and not inside.contains(bold)
}

// Returns what follows the # signs.
fn after_hashes(text: Str) -> Str? {
  title = text.trim_start_chars("#")
  is_heading = 1 <= text.size - title.size <= 6 and (title.is_empty() or title[0].is_space())
  if is_heading { title.trim_start() } else { none }
}

// How much of `text` is the markers that begin it, which are a list's labels or a heading's #
// signs, with their spaces.
pub fn markers_size(text: Str) -> Size {
  line = first_line(text).trim_end()
  margin = margin_of(line)
  title = after_hashes(line[margin.text.size..]) else return margin.end_of_labels()
  line.size - title.size
}

// A heading may end with # signs too, but those of "C#" belong to its title.
fn before_hashes(title: Str) -> Str {
  before = title.trim_end_chars("#")
  if before.bytes.last() is none | some(' ' | '\t') { before.trim_end() } else { title }
}

// A table goes on after its |---|, but nothing goes on after any other divider.
fn Line.ends_paragraph(self) -> Bool {
  @text.is_empty() or @place == :heading or (@place == :divider and not @text.has('|'))
}

// Whether an underline makes a heading of the last line, which has to be a paragraph by itself. It
// may have a number even if the underline isn't in its item, as headings in plain text often do.
fn is_below_title(lines: [Line], title: Margin, underline: Margin) -> Bool {
  last = lines.last() else return false
  if last.place != :body or last.text.is_empty() or title.quotes != underline.quotes {
    return false
  }

  is_alone = lines.get(lines.size - 2) is not some(above) or above.ends_paragraph()
  title.has_in_item(underline.text) or (is_alone and not margins.begins_with_bullet(last.text))
}

fn Line.is_table_rule(self) -> Bool { @place == :divider and @text.has('|') and @text.has('-') }

// A head is a table's first row, so a later row isn't one even if it has a rule below it.
fn mark_table_heads(edit lines: [Line]) {
  proved require are_in_order(lines)
  claim are_in_order(lines)

  var is_in_table = false
  for at in 1..lines.size {
    is_above_rule = lines[at].is_table_rule()
    edit line = lines[at - 1]
    if line.place == :heading or not line.text.has('|') {
      is_in_table = false
    } else if not is_in_table and not line.is_table_rule() {
      if is_above_rule { line.is_template = true }
      is_in_table = is_above_rule or line.text.starts_with("|")
    }
  }
}

// Includes its ending, which may be a CR alone.
pub fn first_line(text: Str) -> Str {
  end = text.find_in(line_ends) else return text
  text[..end + if text[end..].starts_with("\r\n") { 2 } else { 1 }]
}

// Tags that are alone beside a heading only lay it out, whatever their names.
fn add_beside_title(edit lines: List<Line>, html: Str, start: Size) {
  from html

  proved require end_by(lines, start)
  claim end_by(lines, start + html.size)

  text = html.trim_start()
  if text.is_empty() { return }
  place = if tags.has_only_tags(text) { Place.divider } else { Place.body }
  lines.push(Line { place, start: start + html.size - text.size, text })
}

// Adds a line for each heading in this HTML, which begins at byte `start`, and for what's between.
fn add_html(edit lines: List<Line>, html: Str, start: Size) {
  from html

  proved require end_by(lines, start)
  claim end_by(lines, start + html.size)

  var done = 0
  while tags.find_title(html[done..]) is some(title) {
    (rest, at) = (html[done..], start + done)
    add_beside_title(edit lines, rest[..title.before], at)
    lines.push(Line {
      place: :heading,
      start: at + title.start,
      text: rest[title.start..title.end],
    })

    done += title.after
  }

  add_beside_title(edit lines, html[done..], start + done)
}

pub fn lines_of(clean: Str) -> List<Line> {
  claim are_in_order(result)

  var lines = List<Line>(), line_start = 0, margin = Margin {}
  var open_code: Code? = none
  while line_start < clean.size {
    invariant end_by(lines, line_start)

    is_after_blank = lines.last()?.text == ""
    if open_code is some(code) {
      open_code = code.continued_into(clean[line_start..], is_after_blank)

      // It ends a paragraph.
      if open_code is none {
        lines.push(Line { place: :body, start: line_start, text: "" })
      }
    }

    whole = first_line(clean[line_start..])
    trimmed = whole.trim_end()
    end = line_start + trimmed.size
    line_start += whole.size
    above = replace(edit margin, margin_of(trimmed))
    text = trimmed.trim_start_chars(margins.indent)
    inner = trimmed[margin.text.size..]
    labels = text[..text.size - inner.size]
    var line = Line { place: :body, start: end - text.size, text, labels: labels.size }
    if open_code is some(code) {
      line.labels = 0
      if code.is_closed_by(trimmed) {
        open_code = none
        line.place = :divider
      }
    } else if opening_fence(inner) is some(fence) {
      open_code = Code { fence, margin }
      if labels != "" {
        lines.push(Line { ..line, place: :list_label, text: labels })
      }

      line = Line { place: :divider, start: end - inner.size, text: inner }
    } else if is_underline(text) and is_below_title(lines, above, margin) {
      lines[lines.size - 1].place = :heading
      line.place = :divider
    } else if is_drawn(text) {
      line.place = :divider
    } else if after_hashes(inner) is some(title) {
      if labels != "" { lines.push(Line { ..line, place: :heading, text: labels }) }
      bare = before_hashes(title)
      hashes = (inner.size - title.size, title.size - bare.size)
      line = Line { place: :heading, start: end - title.size, text: bare, hashes }
    } else if inner.starts_with("<") and tags.find_title(inner) is not none {
      if labels != "" { lines.push(Line { ..line, place: :heading, text: labels }) }
      add_html(edit lines, inner, end - inner.size)
      continue
    } else if text.starts_with("|") {
      line.place = :table_row
    } else {
      line.is_template = is_one_bold_span(unicode.trim(text))
    }

    lines.push(line)
  }

  mark_table_heads(edit lines)
  lines
}

// Each line is in just one of them. A heading is a paragraph by itself, as is a blank or ruled
// line.
pub fn paragraphs_of(lines: [Line]) -> List<[Line]> {
  var paragraphs = List<[Line]>(), start = 0
  for end in 1..=lines.size {
    if end == lines.size or lines[end - 1].ends_paragraph() or lines[end].ends_paragraph() {
      paragraphs.push(lines[start..end])
      start = end
    }
  }

  paragraphs
}

fn places(clean: Str) -> List<Place> { lines_of(clean).map(line => line.place) }

expect lines_of("a\r\n> ## b \n") == [
  Line { place: :body, start: 0, text: "a" },
  Line { place: :heading, start: 8, text: "b", hashes: (3, 0) },
]

expect places("#1 firm\n| a |\n|---|") == [:body, :table_row, :divider]
expect places("Title\n===\n\na\nb\n---") == [:heading, :divider, :body, :body, :body, :divider]
expect places("```sh\n# a\n```\n# b") == [:divider, :body, :divider, :heading]
expect places("# a\nb\n===\nc\n---") == [:heading, :heading, :divider, :heading, :divider]
expect places("###### a\n####### b") == [:heading, :body]
expect places("~~~\n# a\n~~~\n```b``` c") == [:divider, :body, :divider, :body]
expect places("a\n***\n___\n+--+") == [:body, :divider, :divider, :divider]
expect places("| a |\n---") == [:table_row, :divider]
