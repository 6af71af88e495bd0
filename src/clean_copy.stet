// Builds the text for the client, and closes up the holes that marks and notes leave in it. It only
// ever changes white space. The rules for the spaces at a hole are in clean_copy/spacing.stet, and
// those for whole lines in clean_copy/lines.stet. Every `size` is of the text that begins `rest`.
part clean_copy/lines, clean_copy/signs, clean_copy/spacing, clean_copy/wording, proofs/clean_copy

import ./layout
import ./margins

const spaces = ascii_set(" \t")
const blanks = ascii_set(" \t\r\n")

// From byte `start` until the next origin, the clean copy's text is from this line of the draft.
pub data Origin { start: Size, line: Int }

// What the line that's being built ends with, apart from any spaces that are held.
type LineEnd =
  | nothing
  | opening  // only opening signs since its last white space, with no space after them yet
  | text

pub type CleanCopy {
  // All of the draft that's outside its marks and notes.
  pub readonly given: Str,
  // The end of that, which is still to be added. A word in it may go on past a hole.
  pub readonly rest: Str,
  pub readonly text: Text = "",
  pub readonly origins: List<Origin> = [],  // one for each of the draft's lines that has text
  // Spaces wait here until it's known what follows them.
  held: Text = "",
  // Whether something was left out since this line's last visible character.
  is_after_hole: Bool = false,
  line_end: LineEnd = :nothing,
  above: Above = :blank,
  // Where this line's bullets, numbers and # signs end in `given`, with their spaces.
  markers_end: Int,
}
  claim wording(@text + @held + @rest) == wording(@given)
  claim is_gap(@held)
  claim @line_end == :text or ends_apart(utf8_chars(@text))

pub fn CleanCopy.new(given: Str) -> CleanCopy {
  CleanCopy { given, rest: given, markers_end: layout.markers_size(given) }
}

// Where `rest` begins in `given`.
fn CleanCopy.position(self) -> Int { @given.size - @rest.size }

fn CleanCopy.line_has_text(self) -> Bool { @line_end != :nothing }

pub fn CleanCopy.leave_out(edit self) { @is_after_hole = true }

// Adds the held spaces, and then this text, which neither begins nor ends with a space.
inline fn CleanCopy.add_visible(edit self, size: Size) {
  visible = @rest[..size]
  @text.add(@held)
  proof gap_adds_nothing(old @text, @held)
  opens_word = ends_with_opening(@text, visible, @line_end == :opening)
  @text.add(visible)
  @held.clear()
  @rest = @rest[size..]
  @line_end = if opens_word { :opening } else { :text }
  @is_after_hole = false
}

// This text has no hole in it, and no line's ending.
fn CleanCopy.add_to_line(edit self, size: Size) {
  claim @rest == (old @rest).bytes[size..] and @given == old @given

  from_visible = @rest[..size].trim_start_chars(spaces)
  visible = from_visible.trim_end_chars(spaces)
  (leading, trailing) = (size - from_visible.size, from_visible.size - visible.size)
  if @is_after_hole { @close_hole(leading, not visible.is_empty()) } else { @hold(leading) }
  if visible.is_empty() { return }

  @add_visible(visible.size)
  if trailing > 0 {
    @hold(trailing)
    @line_end = :text
  }
}

fn CleanCopy.has_text_from(self, line: Int) -> Bool { @origins.last()?.line == line }

// This text ends with its line break, or else at a hole or the end of the draft.
fn CleanCopy.add_line(edit self, size: Size, number: Int, is_last: Bool) {
  proved require not is_last or size == @rest.size
  claim @rest == (old @rest).bytes[size..] and @given == old @given

  line = @rest[..size]
  part = line.strip_suffix("\r\n") else line.trim_suffix("\n")
  if not part.is_blank() and not @has_text_from(number) {
    @origins.push(Origin { start: @text.size, line: number })
  }

  @keep_rule_apart(part.size)
  @add_to_line(part.size)
  is_ended = part.size < size
  if (is_ended or is_last) and @has_text_from(number) {
    @keep_line_break(spaces_at_end: part.size - part.trim_end_chars(" ").size)
  }

  if is_ended { @end_line(size - part.size) } else if @is_at_tab(0) { @keep_only_tabs() }
}

// Adds the next `size` bytes, which end at a hole unless they're the draft's last.
pub fn CleanCopy.add(edit self, size: Size, first_line: Int, is_last: Bool) {
  proved require size <= @rest.size, not is_last or size == @rest.size
  claim @rest.size == (old @rest).size - size and @given == old @given

  (ahead, start) = (@rest, @position())
  var done = 0, number = first_line
  while done < size {
    invariant done <= size and @rest.size == ahead.size - done and @given == old @given

    line_size = if @rest[..size - done].find('\n') is some(at) { at + 1 } else { size - done }
    done += line_size
    @add_line(line_size, number, is_last and done == size)
    number += 1
  }

  // Of these lines, only the last can have a hole after its markers.
  if ahead.bytes[..size].find_last_where(byte => byte is '\r' | '\n') is some(ending) {
    @markers_end = start + ending + 1 + layout.markers_size(ahead[ending + 1..])
  }
}
