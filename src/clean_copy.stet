// Builds the text for the client, and closes up the holes that marks and notes leave in it. It only
// ever drops white space.

const spaces = ascii_set(" \t")

pub type CleanCopy {
  pub readonly text: Text = "",
  // Spaces wait here until it's known what follows them.
  held: Text = "",
  line_has_text: Bool = false,
  // Whether something was left out since this line's last visible character.
  is_after_hole: Bool = false,
  is_after_blank_line: Bool = true,
  is_after_dropped_line: Bool = false,
}

pub fn CleanCopy.new() -> CleanCopy { CleanCopy {} }

pub fn CleanCopy.leave_out(edit self) { @is_after_hole = true }

// Whether `part` begins with punctuation that belongs to the word before it, unlike ".5".
fn begins_with_stop(part: Str, runs_on: Bool) -> Bool {
  part.get(0) is some('.' | ',' | ';')
    and if part.size == 1 { not runs_on } else { spaces.has(part[1]) }
}

fn CleanCopy.add_to_line(edit self, part: Str, runs_on: Bool) {
  from_visible = part.trim_start_chars(spaces)
  visible = from_visible.trim_end_chars(spaces)
  is_spare = @is_after_hole and (not @held.is_empty() or not @line_has_text)
  if not is_spare { @held.add(part[..part.size - from_visible.size]) }
  if visible.is_empty() { return }

  closes_up = @is_after_hole and @line_has_text and begins_with_stop(part, runs_on)
  if not closes_up { @text.add(@held) }
  @text.add(visible)
  @held = from_visible[visible.size..]
  @line_has_text = true
  @is_after_hole = false
}

fn CleanCopy.end_line(edit self, ending: Str) {
  is_spare_blank = @is_after_dropped_line and @is_after_blank_line
  if not @line_has_text and (@is_after_hole or is_spare_blank) {
    @is_after_dropped_line = true
  } else {
    if not @is_after_hole { @text.add(@held) }
    @text.add(ending)
    @is_after_blank_line = not @line_has_text
    @is_after_dropped_line = false
  }

  @held.clear()
  @line_has_text = false
  @is_after_hole = false
}

// `runs_on` says that the next text begins with no space, and so continues the last word of this.
pub fn CleanCopy.add(edit self, text: Str, runs_on: Bool) {
  for line in text.split_inclusive('\n') {
    part = line.strip_suffix("\r\n") else line.trim_suffix("\n")
    @add_to_line(part, runs_on and part.size == line.size)
    if part.size < line.size { @end_line(line[part.size..]) }
  }
}
