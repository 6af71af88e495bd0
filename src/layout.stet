// Finds the headings and tables in the clean copy, which is Markdown or plain text.
import unicode
import ./code_blocks { Code, opening_fence }
import ./margins { Margin, margin_of }
import ./tags

// A divider is a line that's drawn and not read, such as a table's |---|---| or a code fence. A
// label is the "1." or the bullet that begins an item.
pub type Place = body | heading | table_row | divider | list_label

// `text` leaves out the # of a heading and any > that begins the line, and begins at byte `start`.
// A heading or a code fence is a line by itself, so the labels or the HTML beside it make others.
pub data Line {
  place: Place,
  start: Size,
  text: Str,
  // A bold line or a table's head answers nothing, but is counted like any other line in its place.
  is_template: Bool = false,
  // The bytes that a heading's # signs and their spaces take, just before `text` and just after it.
  hashes: (Size, Size) = (0, 0),
  // The bytes of its margin that `text` begins with. A > among them begins a quotation.
  margin_size: Size = 0,
  // It's the last line of some code that has no closing fence, and ends with its item or quotation.
  ends_code: Bool = false,
}

pub fn Line.end(self) -> Size { @start + @text.size }

// Any divider but a code fence or HTML.
pub fn Line.is_ruled(self) -> Bool { @place == :divider and drawing.has(@text[0]) }

pub spec fn are_in_order(lines: [Line]) -> Bool {
  every at, line in lines {
    every earlier in 0..at {
      lines[earlier].start + lines[earlier].text.size <= line.start
    }
  }
}

spec fn end_by(lines: [Line], offset: Int) -> Bool {
  are_in_order(lines) and every line in lines { line.start + line.text.size <= offset }
}

const line_ends = ascii_set("\r\n")
const drawing = ascii_set("-=*_|:+ \t")

fn is_drawn(text: Str) -> Bool { text.size >= 3 and text.bytes.all(b => drawing.has(b)) }

fn is_underline(text: Str) -> Bool {
  text.size >= 2 and (text.bytes.all(b => b == '=') or text.bytes.all(b => b == '-'))
}

// A tab may be just inside it, since a note there leaves its tab behind.
fn is_one_bold_span(text: Str) -> Bool {
  bold = if text.starts_with("_") { "__" } else { "**" }
  inside = text.strip_prefix(bold)?.strip_suffix(bold) else return false
  inside == inside.trim_chars(" ") and not inside.contains(bold)
}

// Returns what follows the # signs.
fn after_hashes(text: Str) -> Str? {
  title = text.trim_start_chars("#")
  is_heading = 1 <= text.size - title.size <= 6 and (title.is_empty() or title[0].is_space())
  if is_heading { title.trim_start() } else { none }
}

// How much of `text` is the markers that begin it, which are a list's labels or a heading's #
// signs, with their spaces.
pub fn markers_size(text: Str) -> Size {
  line = first_line(text).trim_end()
  margin = margin_of(line)
  title = after_hashes(line[margin.text.size..]) else return margin.end_of_labels()
  line.size - title.size
}

// A heading may end with # signs too, but those of "C#" belong to its title.
fn before_hashes(title: Str) -> Str {
  before = title.trim_end_chars("#")
  if before.bytes.last() is none | some(' ' | '\t') { before.trim_end() } else { title }
}

// A table goes on after its |---|, but nothing goes on after any other divider.
fn Line.stands_alone(self) -> Bool {
  @text.is_empty() or @place == :heading or (@place == :divider and not @text.has('|'))
}

fn Line.ends_paragraph(self) -> Bool { @stands_alone() or @ends_code }

// Whether an underline makes a heading of the last line, which has to be a paragraph by itself. It
// may have a number even if the underline isn't in its item, as headings in plain text often do.
fn is_below_title(lines: [Line], title: Margin, underline: Margin) -> Bool {
  last = lines.last() else return false
  if last.place != :body or last.ends_paragraph() or title.quotes != underline.quotes {
    return false
  }

  is_alone = lines.get(lines.size - 2) is not some(above) or above.ends_paragraph()
  title.has_in_item(underline.text) or (is_alone and not margins.begins_with_bullet(last.text))
}

fn Line.is_table_rule(self) -> Bool { @place == :divider and @text.has('|') and @text.has('-') }

// A head is a table's first row, so a later row isn't one even if it has a rule below it.
fn mark_table_heads(edit lines: [Line]) {
  proved require are_in_order(lines)
  claim are_in_order(lines)

  var is_in_table = false
  for at in 1..lines.size {
    is_above_rule = lines[at].is_table_rule()
    edit line = lines[at - 1]
    if line.place == :heading or line.ends_code or not line.text.has('|') {
      is_in_table = false
    } else if not is_in_table and not line.is_table_rule() {
      if is_above_rule { line.is_template = true }
      is_in_table = is_above_rule or line.text.starts_with("|")
    }
  }
}

// Includes its ending, which may be a CR alone.
pub fn first_line(text: Str) -> Str {
  end = text.find_in(line_ends) else return text
  text[..end + if text[end..].starts_with("\r\n") { 2 } else { 1 }]
}

// Tags that are alone beside a heading only lay it out, whatever their names.
fn add_beside_title(edit lines: List<Line>, html: Str, start: Size) {
  from html

  proved require end_by(lines, start)
  claim end_by(lines, start + html.size)

  text = html.trim_start()
  if text.is_empty() { return }
  place = if tags.has_only_tags(text) { Place.divider } else { Place.body }
  lines.push(Line { place, start: start + html.size - text.size, text })
}

// Adds a line for each heading in this HTML, which begins at byte `start`, and for what's between.
fn add_html(edit lines: List<Line>, html: Str, start: Size) {
  from html

  proved require end_by(lines, start)
  claim end_by(lines, start + html.size)

  var done = 0
  while tags.find_title(html[done..]) is some(title) {
    (rest, at) = (html[done..], start + done)
    add_beside_title(edit lines, rest[..title.before], at)
    lines.push(Line {
      place: :heading,
      start: at + title.start,
      text: rest[title.start..title.end],
    })

    done += title.after
  }

  add_beside_title(edit lines, html[done..], start + done)
}

// A line as it's written, before it's known what kind it is. `text` follows its indent, and `inner`
// follows its whole margin, so they differ only if it has labels. All three end at byte `end`.
type Written { whole: Str, text: Str, inner: Str, end: Size, margin: Margin }

fn Written.new(line: Str, start: Size) -> Written {
  whole = line.trim_end()
  margin = margin_of(whole)
  text = whole.trim_start_chars(margins.indent)
  Written { whole, text, inner: whole[margin.text.size..], end: start + whole.size, margin }
}

type Kind =
  | code
  | closing_fence
  | opening_fence(Str)
  | underline
  | drawn
  | hashed_heading(title: Str)
  | html_heading
  | table_row
  | prose

// The first kind that fits. `above` is the margin of the last of `lines`.
fn Written.kind(self, open_code: Code?, lines: [Line], above: Margin) -> Kind {
  from self

  if open_code is some(code) {
    return if code.is_closed_by(@whole) { :closing_fence } else { :code }
  }

  if opening_fence(@inner) is some(fence) { return :opening_fence(fence) }
  if is_underline(@text) and is_below_title(lines, above, @margin) { return :underline }
  if is_drawn(@text) { return :drawn }
  if after_hashes(@inner) is some(title) { return :hashed_heading(title) }
  if @inner.starts_with("<") and tags.find_title(@inner) is not none { return :html_heading }
  if @text.starts_with("|") { :table_row } else { :prose }
}

// The place of its labels, if what follows them has to be a line by itself.
fn Kind.place_of_labels(self) -> Place? {
  match self {
    :opening_fence(_) => :list_label
    :hashed_heading(_) | :html_heading => :heading
    else => none
  }
}

fn add_written(edit lines: List<Line>, written: Written, kind: Kind) {
  from written, kind

  proved require end_by(lines, written.end - written.text.size)
  claim end_by(lines, written.end)

  Written { text, inner, end, .. } = written
  margin_size = text.size - inner.size
  line = Line { place: :body, start: end - text.size, text, margin_size }
  if margin_size > 0 and kind.place_of_labels() is some(place) {
    lines.push(Line { ..line, place, text: text[..margin_size] })
  }

  match kind {
    :code => lines.push(Line { ..line, margin_size: 0 })
    :closing_fence | :underline | :drawn => lines.push(Line { ..line, place: :divider })
    :opening_fence(_) => lines.push(Line { place: :divider, start: end - inner.size, text: inner })
    :hashed_heading(title) => {
      bare = before_hashes(title)
      hashes = (inner.size - title.size, title.size - bare.size)
      lines.push(Line { place: :heading, start: end - title.size, text: bare, hashes })
    }
    :html_heading => add_html(edit lines, inner, end - inner.size)
    :table_row => lines.push(Line { ..line, place: :table_row })
    :prose => lines.push(Line { ..line, is_template: is_one_bold_span(unicode.trim(text)) })
  }
}

pub fn lines_of(clean: Str) -> List<Line> {
  claim are_in_order(result)

  var lines = List<Line>(), start = 0, above = Margin {}
  var open_code: Code? = none
  while start < clean.size {
    // Each line is added after the end of those before it.
    invariant end_by(lines, start)

    if open_code is some(code) {
      edit last = lines[lines.size - 1]
      open_code = code.continued_into(clean[start..], is_after_blank: last.text.is_empty())
      last.ends_code = open_code is none
    }

    line = first_line(clean[start..])
    written = Written(line, start)
    kind = written.kind(open_code, lines, above)
    match kind {
      :opening_fence(fence) => open_code = Code { fence, margin: written.margin }
      :closing_fence => open_code = none
      :underline => lines[lines.size - 1].place = :heading
      else => {}
    }

    add_written(edit lines, written, kind)
    above = written.margin
    start += line.size
  }

  mark_table_heads(edit lines)
  lines
}

// Each line is in just one of them. A heading is a paragraph by itself, as is a blank or ruled
// line.
pub fn paragraphs_of(lines: [Line]) -> List<[Line]> {
  var paragraphs = List<[Line]>(), start = 0
  for end in 1..=lines.size {
    if end == lines.size or lines[end - 1].ends_paragraph() or lines[end].stands_alone() {
      paragraphs.push(lines[start..end])
      start = end
    }
  }

  paragraphs
}
