// The rules for whole lines, which say which are dropped and how the others end.
part of clean_copy

// What became of the draft's last line. Below a dropped one, it also matters what was kept last.
type Above = text | blank | dropped_below_text | dropped_below_blank

// A line that holds only marks and notes is dropped, and doesn't leave two blank lines together.
table fate_of_line(above: Above, has_text: Bool, has_hole: Bool) -> Above {
  _                            | true | _    => :text
  :text or :dropped_below_text | _    | true => :dropped_below_text
  _                            | _    | true => :dropped_below_blank
  :dropped_below_blank         | _    | _    => :dropped_below_blank
  _                            | _    | _    => :blank
}

// Markdown takes hyphens just below some text for the underline of a heading. So if this text is
// such a line, the dropped line above it comes back as a blank one.
fn CleanCopy.keep_rule_apart(edit self, size: Size) {
  if @above != :dropped_below_text or @line_has_text() { return }
  visible = @rest[..size].trim_chars(spaces)
  if visible.starts_with("--") and visible.bytes.all(b => b == '-') {
    ending = if @text.ends_with("\r\n") { "\r\n" } else { "\n" }
    proof respace(@text, "", ending, @held + @rest)
    proof gap_adds_nothing(@text, ending)
    @text.add(ending)
  }
}

// Two or more spaces at the end of a line are Markdown's line break, even just after a hole.
fn CleanCopy.keep_line_break(edit self, spaces_at_end: Size) {
  proved require @rest.get(0) is none | some('\r' | '\n')

  if spaces_at_end < 2 { return }
  if @is_after_hole { @held = " ".repeat(spaces_at_end) }
  proof respace(@text, old @held, @held, @rest)
  proof gap_adds_nothing(@text, @held)
  @text.add(@held)
  @held.clear()
}

// This text is the line's ending. Spaces that are still held beside a hole are spare.
fn CleanCopy.end_line(edit self, size: Size) {
  proved require 0 < size <= @rest.size, is_gap(@rest.bytes[..size])
  claim @rest == (old @rest).bytes[size..] and @given == old @given

  (ending, after) = (@rest[..size], @rest[size..])
  proof respace(@text, @held + ending, if @line_has_text() { ending } else { "" }, after)
  proof gap_adds_nothing(@text, ending)
  proof gap_adds_nothing(@text, @held + ending)
  fate = fate_of_line(@above, @line_has_text(), @is_after_hole)
  if fate is :text | :blank {
    if not @is_after_hole { @text.add(@held) }
    @text.add(ending)
  }

  @held.clear()
  @rest = after
  @above = fate
  @line_end = :nothing
  @is_after_hole = false
}
