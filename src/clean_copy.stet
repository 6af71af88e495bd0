// Builds the text for the client, and closes up the holes that marks and notes leave in it. It only
// ever changes white space.
import ./layout
import ./marks { Piece }

const spaces = ascii_set(" \t")
const blanks = ascii_set(" \t\r\n")

spec fn is_stop(byte: u8) -> Bool { byte is '.' | ',' | ';' }
spec fn ends_between_words(text: [u8]) -> Bool { text.size == 0 or text[text.size - 1].is_space() }

// The words of a text, with one space before each, unless it begins with a stop.
pub spec fn wording(text: [u8]) -> [u8] {
  last = text.last() else return []
  before = text[..text.size - 1]
  if last.is_space() { return wording(before) }
  wording(before)
    + if ends_between_words(before) and not is_stop(last) { [' ', last] } else { [last] }
}

proof fn spaces_add_nothing(text: [u8], more: [u8]) {
  require every byte in more { byte.is_space() }
  claim wording(text + more) == wording(text)

  if more.size > 0 { spaces_add_nothing(text, more[..more.size - 1]) }
}

proof fn adding_to_both(a: [u8], b: [u8], more: [u8]) {
  require wording(a) == wording(b)
  require more.size == 0 or is_stop(more[0]) or ends_between_words(a) == ends_between_words(b)
  claim wording(a + more) == wording(b + more)

  if more.size > 0 { adding_to_both(a, b, more[..more.size - 1]) }
}

// From byte `start` until the next origin, the clean copy's text is from this line of the draft.
pub data Origin { start: Size, line: Int }

pub type CleanCopy {
  pub readonly text: Text = "",
  pub readonly origins: List<Origin> = [],  // one for each of the draft's lines that has text
  // Spaces wait here until it's known what follows them.
  held: Text = "",
  line_has_text: Bool = false,
  // Whether something was left out since this line's last visible character.
  is_after_hole: Bool = false,
  is_after_blank_line: Bool = true,
  is_after_dropped_line: Bool = false,
  pub readonly given: ProofOnly<List<u8>> = proof_only([]),
}
  claim wording(@text) == wording(@given)
  claim every byte in @held.bytes { byte.is_space() }
  claim ends_between_words(@given) == (@held.size > 0 or ends_between_words(@text))
  claim @line_has_text or ends_between_words(@text)

pub fn CleanCopy.new() -> CleanCopy { CleanCopy {} }

pub fn CleanCopy.leave_out(edit self) { @is_after_hole = true }

fn begins_without_space(pieces: [Piece]) -> Bool {
  for piece in pieces {
    if piece is :text(text, _) and text.get(0) is some(first) { return not first.is_space() }
  }

  false
}

// A word can go on past a mark or a note, into the `later` pieces.
fn first_word(text: Str, later: [Piece]) -> Text {
  if text.cut_in(blanks) is (whole, some(_)) { return whole }
  var word = "{text}"
  for piece in later {
    :text(next, _) = piece else continue
    (more, after) = next.cut_in(blanks)
    word.add(more)
    if after is not none { break }
  }

  word
}

// One space only sets a mark apart from its text.
fn is_indented_item(part: Str, later: [Piece]) -> Bool {
  item = part.trim_start_chars(spaces)
  indent = part[..part.size - item.size]
  indent is not "" | " " and not item.is_empty() and layout.is_list_label(first_word(item, later))
}

// Whether `part` begins with punctuation that belongs to the word before it, unlike ".5".
fn begins_with_stop(part: Str, later: [Piece]) -> Bool {
  part.get(0) is some('.' | ',' | ';')
    and if part.size == 1 { not begins_without_space(later) } else { spaces.has(part[1]) }
}

// Markdown takes hyphens just below some text for the underline of a heading.
fn CleanCopy.keep_rule_apart(edit self, part: Str) {
  visible = part.trim_chars(spaces)
  is_moved_up = @is_after_dropped_line and not @is_after_blank_line and not @line_has_text
  if is_moved_up and visible.starts_with("--") and visible.bytes.all(b => b == '-') {
    @text.add(if @text.ends_with("\r\n") { "\r\n" } else { "\n" })
  }
}

fn tabs_of(gap: Str) -> Text {
  claim every byte in result.bytes { byte == '\t' }

  "\t".repeat(gap.bytes.count(byte => byte == '\t'))
}

// Tabs part a table's columns, so beside a hole they stay and the spaces go. They're added at once,
// so that a passage begins after those that come before its mark.
fn CleanCopy.keep_tabs(edit self) {
  if not @line_has_text { return }
  tabs = tabs_of(@held)
  if tabs.is_empty() and not @text.ends_with("\t") { return }
  proof spaces_add_nothing(@text, tabs)
  @text.add(tabs)
  @held.clear()
}

fn CleanCopy.add_to_line(edit self, part: Str, later: [Piece]) {
  claim @given == old @given + part

  spec given = @given
  @given = proof_only(given + part)
  from_visible = part.trim_start_chars(spaces)
  visible = from_visible.trim_end_chars(spaces)
  is_spare = @is_after_hole
    and (not @held.is_empty() or not (@line_has_text or is_indented_item(part, later)))
  leading = part[..part.size - from_visible.size]
  if is_spare { @held.add(tabs_of(leading)) } else { @held.add(leading) }
  if @is_after_hole { @keep_tabs() }
  spec trailing = from_visible.bytes[visible.size..]
  if visible.is_empty() { return }

  closes_up = @is_after_hole and @line_has_text and begins_with_stop(part, later)
  proof spaces_add_nothing(@text, @held)
  if not closes_up { @text.add(@held) }
  proof adding_to_both(@text, given + leading, visible)
  proof spaces_add_nothing(given + leading + visible, trailing)
  @text.add(visible)
  @held = from_visible[visible.size..]
  @line_has_text = true
  @is_after_hole = false
}

// Two or more spaces at the end of a line are Markdown's line break.
fn CleanCopy.keep_line_break(edit self, part: Str) {
  proved require not part.ends_with("  ") or ends_between_words(@given)

  if not part.ends_with("  ") { return }
  if @is_after_hole { @held = part[part.trim_end_chars(" ").size..] }
  proof spaces_add_nothing(@text, @held)
  @text.add(@held)
  @held.clear()
}

fn CleanCopy.end_line(edit self, ending: Str) {
  proved require ending.size > 0, every byte in ending.bytes { byte.is_space() }
  claim @given == old @given + ending

  proof spaces_add_nothing(@given, ending)
  @given = proof_only(@given + ending)
  is_spare_blank = @is_after_dropped_line and @is_after_blank_line
  if not @line_has_text and (@is_after_hole or is_spare_blank) {
    @is_after_dropped_line = true
  } else {
    if not @is_after_hole { @text.add(@held) }
    @text.add(ending)
    @is_after_blank_line = not @line_has_text
    @is_after_dropped_line = false
  }

  @held.clear()
  @line_has_text = false
  @is_after_hole = false
}

fn CleanCopy.has_text_from(self, line: Int) -> Bool { @origins.last()?.line == line }

// `later` is the rest of the draft, which may continue the last word of this text.
pub fn CleanCopy.add(edit self, text: Str, first_line: Int, later: [Piece]) {
  claim @given == old @given + text

  lines = text.split_inclusive('\n')
  prove lines.flat_map(line => line.bytes) == text
  for at, line in lines {
    invariant @given == old @given + lines[..at].flat_map(done => done.bytes)

    part = line.strip_suffix("\r\n") else line.trim_suffix("\n")
    number = first_line + at
    if not part.is_blank() and not @has_text_from(number) {
      @origins.push(Origin { start: @text.size, line: number })
    }

    @keep_rule_apart(part)
    following = if part.size == line.size { later } else { [] }
    @add_to_line(part, following)
    if following.is_empty() and @has_text_from(number) { @keep_line_break(part) }
    if part.size < line.size { @end_line(line[part.size..]) } else { @keep_tabs() }
  }
}
