// Reads the HTML that's common in Markdown. Anything else in angle brackets is text, since plain
// text has such things as "<insert name>".
import html

// It stands in for each byte that the reader doesn't see. A draft that has one is refused.
pub const unseen: Char = '\u{0}'

const heading_names: [Str] = ["h1", "h2", "h3", "h4", "h5", "h6"]

// These part the words on either side, as headings do.
const block_names: [Str] = [
  "blockquote", "br", "caption", "center", "dd", "div", "dl", "dt", "figcaption", "figure", "hr",
  "li", "ol", "p", "pre", "section", "table", "tbody", "td", "tfoot", "th", "thead", "tr", "ul",
]

const inline_names: [Str] = [
  "a", "b", "code", "em", "font", "i", "mark", "s", "small", "span", "strong", "sub", "sup", "u",
]

type Tag { name: Text, size: Size }

// The tag that `text` begins with, whatever its name.
fn first_tag(text: Str) -> Tag? {
  claim if result is some(tag) { tag.size <= text.size }

  opened = try text.strip_prefix("<")
  end = try opened.find_in(ascii_set("<>"))
  (name, attributes) = opened[..end].trim_chars("/").cut(' ')
  has_words = attributes is some(rest) and not rest.is_blank() and not rest.has('=')
  if opened[end] == '<' or has_words {
    none
  } else {
    Tag { name: name.lower_ascii(), size: end + 2 }
  }
}

// A heading's title is from `start` to `end`, and with its tags it's from `before` to `after`.
pub data Title { before: Size, start: Size, end: Size, after: Size }

// The first heading in this line, such as <h2>Team</h2>.
pub fn find_title(line: Str) -> Title? {
  claim if result is some(title) {
    title.before <= title.start <= title.end <= title.after <= line.size
  }

  var next = 0
  var opening: (Size, Size)? = none
  while line[next..].find('<') is some(skipped) {
    invariant opening is not some((before, start)) or before <= start <= next

    at = next + skipped
    next = at + 1
    tag = first_tag(line[at..]) else continue
    if not heading_names.has(tag.name) { continue }
    next = at + tag.size
    if not line[at..].starts_with("</") {
      opening = (at, next)
    } else if opening is some((before, start)) {
      return Title { before, start, end: at, after: next }
    }
  }

  none
}

// An address such as <https://a.example> is no tag.
pub fn has_only_tags(text: Str) -> Bool {
  var rest = text
  while first_tag(rest) is some(tag) and tag.name.bytes.all(b => b.is_letter() or b.is_digit()) {
    rest = rest[tag.size..].trim_start()
  }

  rest.is_empty()
}

// Where the address begins and ends, if `text` begins with the tag of a link or an image.
pub fn find_address(text: Str) -> (Size, Size)? {
  tag = try first_tag(text)
  attribute = match tag.name {
    "a" => " href="
    "img" => " src="
    else => return none
  }

  start = attribute.size + try text[..tag.size].lower_ascii().find_bytes(attribute)
  value = text[start..tag.size - 1]
  if value.get(0) is some('"' | '\'') {
    (start + 1, start + 1 + try value[1..].find(value[0]))
  } else {
    (start, start + value.find_or_end(' '))
  }
}

// What the reader sees of the tag or the named character that `text` begins with, in as many bytes.
fn first_shown(text: Str) -> Text? {
  claim if result is some(shown) { 0 < shown.size <= text.size }

  if first_tag(text) is some(tag) {
    if inline_names.has(tag.name) { return "{unseen}".repeat(tag.size) }
    is_block = block_names.has(tag.name) or heading_names.has(tag.name)
    return if is_block { " ".repeat(tag.size) } else { none }
  }

  (character, size) = try html.parse_reference(try text.strip_prefix("&"), in_attribute: false)
  name = try text.slice(0, size + 1)
  if not name.ends_with(";") or character.size > name.size { return none }
  character + "{unseen}".repeat(name.size - character.size)
}

// A named character stands for at most two others, of at most this many bytes in all.
const max_shown_size = 6

// `as_shown` puts a character in the first bytes of its name, so a word can begin or end inside the
// name. This moves such an offset to the name's end.
pub fn past_name(text: Str, offset: Size) -> Size {
  before = text.bytes[..offset].last_items(max_shown_size)
  start = offset - before.size + (before.find_last('&') else return offset)
  max(offset, start + (first_shown(text[start..])?.size else return offset))
}

// Overwrites the HTML with what the reader sees of it, and keeps every other byte in its position.
pub fn as_shown(text: Str) -> Text {
  claim result.size == text.size

  var shown = "", rest = text
  while rest.find_in(ascii_set("<&")) is some(at) {
    seen = first_shown(rest[at..]) else "{rest[at..at + 1]}"
    shown.add("{rest[..at]}{seen}")
    rest = rest[at + seen.size..]
  }

  shown + rest
}
