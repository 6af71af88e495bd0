// Builds the text for the client, and closes up the holes that marks and notes leave in it. It only
// ever changes white space.
part clean_copy/signs, clean_copy/wording, proofs/clean_copy

import ./layout
import ./margins

const spaces = ascii_set(" \t")
const blanks = ascii_set(" \t\r\n")

// From byte `start` until the next origin, the clean copy's text is from this line of the draft.
pub data Origin { start: Size, line: Int }

// What the line that's being built ends with, apart from any spaces that are held.
type LineEnd =
  | nothing
  | opening  // only opening signs since its last white space, with no space after them yet
  | text

// What became of the draft's last line. Below a dropped one, it also matters what was kept last.
type Above = text | blank | dropped_below_text | dropped_below_blank

// A line that holds only marks and notes is dropped, and doesn't leave two blank lines together.
table fate_of_line(above: Above, has_text: Bool, has_hole: Bool) -> Above {
  _                            | true | _    => :text
  :text or :dropped_below_text | _    | true => :dropped_below_text
  _                            | _    | true => :dropped_below_blank
  :dropped_below_blank         | _    | _    => :dropped_below_blank
  _                            | _    | _    => :blank
}

pub type CleanCopy {
  // All of the draft that's outside its marks and notes.
  pub readonly given: Str,
  // The end of that, which is still to be added. A word in it may go on past a hole.
  pub readonly rest: Str,
  pub readonly text: Text = "",
  pub readonly origins: List<Origin> = [],  // one for each of the draft's lines that has text
  // Spaces wait here until it's known what follows them.
  held: Text = "",
  // Whether something was left out since this line's last visible character.
  is_after_hole: Bool = false,
  line_end: LineEnd = :nothing,
  above: Above = :blank,
  // Where this line's bullets, numbers and # signs end in `given`, with their spaces.
  markers_end: Int,
}
  claim wording(@text + @held + @rest) == wording(@given)
  claim is_gap(@held)
  claim @line_end == :text or ends_apart(utf8_chars(@text))

pub fn CleanCopy.new(given: Str) -> CleanCopy {
  CleanCopy { given, rest: given, markers_end: layout.markers_size(given) }
}

// Where `rest` begins in `given`.
fn CleanCopy.position(self) -> Int { @given.size - @rest.size }

fn CleanCopy.line_has_text(self) -> Bool { @line_end != :nothing }

pub fn CleanCopy.leave_out(edit self) { @is_after_hole = true }

// One space only sets a mark apart from its text.
fn is_indented_item(indent: Str, item: Str) -> Bool {
  indent is not "" | " " and margins.is_list_label(item.cut_in(blanks).0)
}

// Whether the held spaces part some signs from their word. They come just before `rest`, with a
// hole among them.
fn CleanCopy.closes_up(self, is_hole_last: Bool) -> Bool {
  if @held.is_empty() or not @line_has_text() or @position() <= @markers_end { return false }
  var before = @text[..]
  (is_hole_last and begins_with_closing(@rest))
    or (@line_end == :opening and before.next_back() is some(c) and is_opening(c))
}

// Markdown takes hyphens just below some text for the underline of a heading.
fn CleanCopy.keep_rule_apart(edit self, part: Str) {
  visible = part.trim_chars(spaces)
  is_moved_up = @above == :dropped_below_text and not @line_has_text()
  if is_moved_up and visible.starts_with("--") and visible.bytes.all(b => b == '-') {
    ending = if @text.ends_with("\r\n") { "\r\n" } else { "\n" }
    proof respace(@text, "", ending, @held + @rest)
    proof gap_adds_nothing(@text, ending)
    @text.add(ending)
  }
}

fn tabs_of(gap: Str) -> Text {
  claim is_gap(result) and result.size <= gap.size

  "\t".repeat(gap.count("\t"))
}

// Tabs part a table's columns, so beside a hole they stay and the spaces go. They're added at once,
// so that a passage begins after those that come before its mark.
fn CleanCopy.keep_tabs(edit self) {
  if not @line_has_text() or not (@held.has('\t') or @text.ends_with("\t")) { return }
  tabs = tabs_of(@held)
  proof blank_ends_apart(@text)
  proof respace(@text, @held, tabs, @rest)
  @text.add(tabs)
  @held.clear()
}

// Holds the spaces that begin `rest`, but not those that are spare.
fn CleanCopy.hold(edit self, size: Size, is_before_text: Bool) {
  proved require size <= @rest.size, is_gap(@rest.bytes[..size])

  (gap, after) = (@rest[..size], @rest[size..])
  is_spare = @is_after_hole
    and (not @held.is_empty()
      or not (@line_has_text() or (is_before_text and is_indented_item(gap, after))))
  if not is_spare {
    @held.add(gap)
  } else {
    proof respace(@text, @held + gap, @held + tabs_of(gap), after)
    @held.add(tabs_of(gap))
  }

  @rest = after
}

// Adds the held spaces, and the text of this size that begins `rest`.
fn CleanCopy.add_visible(edit self, size: Size) {
  visible = @rest[..size]
  @text.add(@held)
  proof gap_adds_nothing(old @text, @held)
  opens_word = ends_with_opening(@text, visible, @line_end == :opening)
  @text.add(visible)
  @held.clear()
  @rest = @rest[size..]
  @line_end = if opens_word { :opening } else { :text }
  @is_after_hole = false
}

// `part` begins `rest`, and has no line's ending.
fn CleanCopy.add_to_line(edit self, part: Str) {
  proved require @rest.starts_with(part)
  claim @rest == (old @rest).bytes[part.size..] and @given == old @given

  from_visible = part.trim_start_chars(spaces)
  visible = from_visible.trim_end_chars(spaces)
  @hold(part.size - from_visible.size, not visible.is_empty())
  if @is_after_hole { @keep_tabs() }
  if visible.is_empty() { return }

  if @is_after_hole and @closes_up(part.size == from_visible.size) {
    proof respace(@text, @held, "", @rest)
    @held.clear()
  }

  @add_visible(visible.size)
  if visible.size < from_visible.size {
    @hold(from_visible.size - visible.size, false)
    @line_end = :text
  }
}

// Two or more spaces at the end of a line are Markdown's line break.
fn CleanCopy.keep_line_break(edit self, part: Str) {
  proved require @rest.get(0) is none | some('\r' | '\n')

  if not part.ends_with("  ") { return }
  if @is_after_hole { @held = part[part.trim_end_chars(" ").size..] }
  proof respace(@text, old @held, @held, @rest)
  proof gap_adds_nothing(@text, @held)
  @text.add(@held)
  @held.clear()
}

fn CleanCopy.end_line(edit self, ending: Str) {
  proved require ending.size > 0, is_gap(ending), @rest.starts_with(ending)
  claim @rest == (old @rest).bytes[ending.size..] and @given == old @given

  spec after = @rest.bytes[ending.size..]
  proof respace(@text, @held + ending, if @line_has_text() { ending } else { "" }, after)
  proof gap_adds_nothing(@text, ending)
  proof gap_adds_nothing(@text, @held + ending)
  @above = fate_of_line(@above, @line_has_text(), @is_after_hole)
  if @above is :text | :blank {
    if not @is_after_hole { @text.add(@held) }
    @text.add(ending)
  }

  @held.clear()
  @rest = @rest[ending.size..]
  @line_end = :nothing
  @is_after_hole = false
}

fn CleanCopy.has_text_from(self, line: Int) -> Bool { @origins.last()?.line == line }

// `line` begins `rest`. It ends with its line break, or else at a hole or the end of the draft.
fn CleanCopy.add_line(edit self, line: Str, number: Int, is_last: Bool) {
  proved require @rest.starts_with(line), not is_last or line.size == @rest.size
  claim @rest == (old @rest).bytes[line.size..] and @given == old @given

  part = line.strip_suffix("\r\n") else line.trim_suffix("\n")
  if not part.is_blank() and not @has_text_from(number) {
    @origins.push(Origin { start: @text.size, line: number })
  }

  @keep_rule_apart(part)
  @add_to_line(part)
  is_ended = part.size < line.size
  if (is_ended or is_last) and @has_text_from(number) { @keep_line_break(part) }
  if is_ended { @end_line(line[part.size..]) } else { @keep_tabs() }
}

// Adds the next `size` bytes, which end at a mark or a note unless they're the draft's last.
pub fn CleanCopy.add(edit self, size: Size, first_line: Int, is_last: Bool) {
  proved require not is_last or size == @rest.size
  claim @rest.size == (old @rest).size - size and @given == old @given

  (ahead, start) = (@rest, @position())
  lines = ahead[..size].split_inclusive('\n')
  prove lines.flat_map(line => line.bytes) == ahead.bytes[..size]
  for at, line in lines {
    invariant @rest == lines[at..].flat_map(later => later.bytes) + ahead.bytes[size..]

    @add_line(line, first_line + at, is_last and at == lines.size - 1)
  }

  // Of these lines, only the last can have a hole after its markers.
  if ahead.bytes[..size].find_last_where(byte => byte is '\r' | '\n') is some(ending) {
    @markers_end = start + ending + 1 + layout.markers_size(ahead[ending + 1..])
  }
}
