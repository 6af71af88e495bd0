// The rules for the spaces and tabs around a hole. Those before it are held, and each `size` is of
// those that come just after it.
part of clean_copy

type Spacing =
  | kept       // Those after the hole stay.
  | spare      // Those after the hole go, apart from their tabs.
  | only_tabs  // The spaces on both sides go, and the tabs stay.
  | closed_up  // They all go.

// The first rule that applies. `is_before_text` if text follows them, and not a hole or an ending.
fn CleanCopy.spacing(self, size: Size, is_before_text: Bool) -> Spacing {
  if not @line_has_text() {
    return if is_before_text and @is_list_indent(size) { :kept } else { :spare }
  }

  if @is_at_tab(size) { return :only_tabs }
  if is_before_text and not @is_in_markers(size) and @parts_signs(size) { return :closed_up }
  if @held.is_empty() { :kept } else { :spare }
}

// An item keeps its indent after the holes that begin its line. One space only sets a mark apart.
fn CleanCopy.is_list_indent(self, size: Size) -> Bool {
  @held.is_empty()
    and @rest[..size] is not "" | " "
    and margins.is_list_label(@rest[size..].cut_in(blanks).0)
}

// After some text, tabs part a table's columns.
inline fn CleanCopy.is_at_tab(self, size: Size) -> Bool {
  @line_has_text() and (@text.ends_with("\t") or @held.has('\t') or @rest[..size].has('\t'))
}

// A bullet, a list's number or a heading's # would be text without its spaces.
fn CleanCopy.is_in_markers(self, size: Size) -> Bool { @position() + size <= @markers_end }

// Spaces go if they're before a hole that closing signs follow, or after opening signs.
fn CleanCopy.parts_signs(self, size: Size) -> Bool {
  var before = @text[..]
  (size == 0 and not @held.is_empty() and begins_with_closing(@rest))
    or (@line_end == :opening and before.next_back() is some(c) and is_opening(c))
}

fn tabs_of(gap: Str) -> Text {
  claim is_gap(result) and result.size <= gap.size

  "\t".repeat(gap.count("\t"))
}

fn CleanCopy.hold(edit self, size: Size) {
  proved require size <= @rest.size, is_gap(@rest.bytes[..size])

  @held.add(@rest[..size])
  @rest = @rest[size..]
}

// The tabs are added at once, so that a passage begins after those that come before its mark.
fn CleanCopy.keep_only_tabs(edit self) {
  proved require @held.has('\t') or @text.ends_with("\t")

  tabs = tabs_of(@held)
  proof blank_ends_apart(@text)
  proof respace(@text, @held, tabs, @rest)
  @text.add(tabs)
  @held.clear()
}

fn CleanCopy.close_hole(edit self, size: Size, is_before_text: Bool) {
  proved require size <= @rest.size, is_gap(@rest.bytes[..size])
  claim @rest == (old @rest).bytes[size..] and @given == old @given

  (gap, after) = (@rest[..size], @rest[size..])
  match @spacing(size, is_before_text) {
    :kept => @hold(size)
    :spare => {
      proof respace(@text, @held + gap, @held + tabs_of(gap), after)
      @held.add(tabs_of(gap))
      @rest = after
    }
    :only_tabs => {
      @hold(size)
      @keep_only_tabs()
    }
    :closed_up => {
      proof respace(@text, @held + gap, "", after)
      @held.clear()
      @rest = after
    }
  }
}
