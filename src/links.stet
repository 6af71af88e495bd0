// Reads Markdown's links.
import unicode
import ./layout { Line }
import ./tags

const markup = ascii_set(`\[]<`)

// An address has no spaces, unless it's in angle brackets.
fn after_address(text: Str) -> Str {
  is_bracketed = text.trim().starts_with("<") and text.has('>')
  (_, rest) = text.trim().cut(if is_bracketed { '>' } else { ' ' })
  (rest else "").trim()
}

// It may have a title in quotes after it.
fn is_address(text: Str) -> Bool {
  title = after_address(text)
  title.is_empty() or (title[0] is '"' | '\'' and title[1..].ends_with(title[..1]))
}

// How much of `text`, which follows "](", is a link's address. It's none for words in parentheses.
pub fn address_size(text: Str) -> Size? {
  claim if result is some(size) { size <= text.size }

  var depth = 0
  for at, byte in text.bytes {
    if byte == ')' and depth == 0 {
      return if is_address(text[..at]) { at } else { none }
    }

    if text.bytes[at..].starts_with("](") { break }
    depth += Int(byte == '(') - Int(byte == ')')
  }

  none
}

// A line such as "[site]: https://a.example" isn't shown. One such as "[1]: Smith" is meant to be.
pub fn label_defined_by(line: Str) -> Str? {
  (label, some(address)) = (try line.strip_prefix("[")).cut_text("]:") else return none
  is_label = not label.starts_with("^") and not label.has(']')
  if is_label and address.contains("://") and is_address(address) { label } else { none }
}

// The reader may see a link's title, though not its address.
fn without_title(text: Str) -> Str { text.trim_end().trim_suffix(after_address(text)) }

// Where the address begins and ends, if `text` begins with one such as <https://a.example>.
fn find_autolink(text: Str) -> (Size, Size)? {
  opened = try text.strip_prefix("<")
  size = try opened.find_in(ascii_set("<> \t"))
  has_scheme = opened[..size].contains("://") or opened.starts_with("mailto:")
  if has_scheme and opened[size] == '>' { (1, 1 + size) } else { none }
}

// Labels match whatever their case and spacing.
fn label_key(label: Str) -> Text { unicode.fold_full(unicode.words(label).join(" ")) }

// What's in the square brackets that `text` begins with, unless they hold more brackets.
fn first_label(text: Str) -> Str? {
  opened = try text.strip_prefix("[")
  size = try opened.find_in(ascii_set("[]"))
  if opened[size] == ']' { opened[..size] } else { none }
}

fn begins_with_footnote(text: Str) -> Bool {
  first_label(text) is some(label)
    and label.starts_with("^")
    and not label.chars.any(c => c.is_space())
}

type Blanking {
  clean: Str,
  defined: Set<Text>,  // the labels whose address some line gives
  blanked: List<u8>,
}

fn Blanking.blank(edit self, start: Size, size: Size) {
  for edit byte in @blanked[start..start + size] { byte = ' ' }
}

fn Blanking.has_reference_at(self, at: Size) -> Bool {
  first_label(@clean[at..]) is some(label) and @defined.has(label_key(label))
}

// Blanks the link, if there is one, whose [ is at byte `start` and whose ] is just before `end`.
fn Blanking.close_bracket(edit self, start: Size, end: Size, line: Line) {
  after = line.text[end - line.start..]
  if after.strip_prefix("(") is some(link) and address_size(link) is some(size) {
    @blank(start, 1)
    @blank(end + 1, without_title(link[..size]).size)
  } else if @has_reference_at(start)
      or @has_reference_at(end)
      or begins_with_footnote(@clean[start..]) {
    @blank(start, 1)
  }
}

// `unclosed` has the position of each [ in the paragraph that's still open.
fn Blanking.read_line(edit self, line: Line, edit unclosed: List<Size>) {
  if label_defined_by(line.text) is some(label) {
    address = line.text.trim_prefix("[{label}]:")
    @blank(line.end() - address.size, without_title(address).size)
  }

  var next = line.start
  while @blanked[next..line.end()].find_in(markup) is some(skipped) {
    at = next + skipped
    next = at + 1
    rest = line.text[at - line.start..]
    match rest.bytes {
      ['\\', escaped, ..] if markup.has(escaped) => if escaped == '[' {
        @blank(next, 1)
      } else {
        next += 1
      }
      ['[', ..] => unclosed.push(at)
      [']', ..] => if unclosed.pop() is some(start) { @close_bracket(start, next, line) }
      else => if (find_autolink(rest) else tags.find_address(rest)) is some((from, to)) {
        @blank(at + from, to - from)
      }
    }
  }
}

// The clean copy with spaces over each address, and over each [ that's escaped or that begins a
// link, an image or a footnote. Every other byte keeps its position.
pub fn blank_links(clean: Str, lines: [Line]) -> Text {
  defined = Set.of(lines.filter_map(line => label_key(try label_defined_by(line.text))))
  var blanking = Blanking { clean, defined, blanked: copy clean.bytes }
  for paragraph in layout.paragraphs_of(lines) {
    var unclosed = List<Size>()
    for line in paragraph { blanking.read_line(line, edit unclosed) }
  }

  blanking.blanked.into_text() else panic("only whole characters are blanked")
}
