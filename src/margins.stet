// Reads the margin of a line, which is the indent, the > signs and the labels that begin it, in any
// order. A label is a bullet or a list's number.
import unicode

pub const indent = ascii_set("> \t")
const spaces = ascii_set(" \t")

pub data Margin {
  text: Str = "",
  quotes: Size = 0,
  item: Int? = none,  // the column of its last label
}

fn is_bullet(run: Str) -> Bool { run is "-" | "*" | "+" | "•" }

// Such as "1.", "(a)" or "iv)". But "250." and "B." are likelier to be answers.
fn is_item_number(run: Str) -> Bool {
  number = ((run.strip_suffix(".") else run.strip_suffix(")")) else return false).trim_prefix("(")
  (1 <= number.size <= 2 and number.bytes.all(b => b.is_digit()))
    or (number.size == 1 and number[0] is 'a'..='z')
    or (2 <= number.size <= 4 and number.bytes.all(b => b is 'i' | 'v' | 'x'))
}

pub fn is_list_label(run: Str) -> Bool { is_bullet(run) or is_item_number(run) }

// Markdown allows nine digits, and "250." is no answer if a heading follows it.
fn is_long_item_number(run: Str) -> Bool {
  digits = (run.strip_suffix(".") else run.strip_suffix(")")) else return false
  1 <= digits.size <= 9 and digits.bytes.all(b => b.is_digit())
}

pub fn begins_with_bullet(text: Str) -> Bool { is_bullet(text.cut_in(spaces).0) }

// Markdown has a tab stop at every fourth column.
fn width_of(text: Str) -> Int {
  var width = 0
  for c in text.chars {
    width += if c == '\t' { 4 - width % 4 } else { 1 }
  }

  width
}

pub fn margin_of(line: Str) -> Margin {
  var rest = line.trim_start_chars(indent)
  var before_label: Str? = none
  loop {
    (run, _) = rest.cut_in(spaces)
    if not is_list_label(run) and not is_long_item_number(run) { break }
    before_label = line[..line.size - rest.size]
    rest = rest[run.size..].trim_start_chars(indent)
  }

  text = line[..line.size - rest.size]
  Margin { text, quotes: text.count(">"), item: before_label.map(before => width_of(before)) }
}

// Whether a later line that begins with `lead` is indented into the item.
pub fn Margin.has_in_item(self, lead: Str) -> Bool {
  @item is some(label) and label < width_of(lead)
}

// Where the spaces after its last label end. A long number such as "2024)" is likelier to be text,
// so if that comes last, this is where the number begins.
pub fn Margin.end_of_labels(self) -> Size {
  labels = @text.trim_end_chars(indent)
  (before, last) = unicode.split_suffix_where(labels, c => c is not '>' | ' ' | '\t')
  if not is_list_label(last) { return before.size }
  @text.size - @text[labels.size..].trim_start_chars(spaces).size
}

// How much of a line is labels to a reader, who sees `shown` once its markup is hidden. That may be
// more than its margin, as in "<p>1.</p>" or in code, or less, since "250." can be an answer.
pub fn shown_labels_size(shown: Str) -> Size {
  claim result <= shown.size

  var rest = shown
  loop {
    (_, from_run) = unicode.split_prefix_where(rest, c => c.is_space())
    (run, after) = unicode.split_prefix_where(from_run, c => not c.is_space())
    if not is_list_label(run) { return shown.size - from_run.size }
    rest = after
  }
}
