// Finds where a fenced block of code begins and ends.
import ./layout { first_line }
import ./margins { Margin, margin_of }

const spaces = ascii_set(" \t")

// A block of code that's still open, and the margin before its fence.
pub data Code { fence: Str, margin: Margin }

// Returns the backticks or tildes, if this text can open a block of code.
pub fn opening_fence(text: Str) -> Str? {
  if not (text.starts_with("```") or text.starts_with("~~~")) { return none }
  after = text.trim_start_chars(if text[0] == '`' { ascii_set("`") } else { ascii_set("~") })
  if after.has(text[0]) { none } else { text[..text.size - after.size] }
}

// Returns what follows the line's indent, or none if it's outside the code's quotation.
fn Code.text_of(self, line: Str) -> Str? {
  var rest = line.trim_start_chars(spaces)
  for _ in 0..@margin.quotes { rest = (try rest.strip_prefix(">")).trim_start_chars(spaces) }
  rest
}

pub fn Code.is_closed_by(self, line: Str) -> Bool {
  @text_of(line) is some(text) and text.starts_with(@fence) and text.bytes.all(b => b == @fence[0])
}

// Whether its closing fence comes in `below` before any blank line or other fence.
fn Code.is_closed_soon(self, below: Str) -> Bool {
  var rest = below
  loop {
    whole = first_line(rest)
    line = whole.trim_end()
    if @is_closed_by(line) { return true }
    text = line[margin_of(line).text.size..]
    if text.is_empty() or opening_fence(text) is not none { return false }
    rest = rest[whole.size..]
  }
}

// The block as it goes on into the first line of `below`, or none if it ends above that line.
//
// Code ends with the quotation or the item that it began in. But a mark can take away a line's
// indent, so code that's plainly closed further down goes on, and is no longer held to its item.
pub fn Code.continued_into(self, below: Str, is_after_blank: Bool) -> Code? {
  line = first_line(below).trim_end()
  text = try @text_of(line)
  if @margin.item is none or text.is_empty() { return self }
  if @margin.has_in_item(line[..line.size - text.size]) { return self }
  if is_after_blank or not @is_closed_soon(below) { return none }
  Code { ..self, margin: Margin { ..@margin, item: none } }
}
