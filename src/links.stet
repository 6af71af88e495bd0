// Reads Markdown's links.

// An address has no spaces, unless it's in angle brackets.
fn after_address(text: Str) -> Str {
  is_bracketed = text.trim().starts_with("<") and text.has('>')
  (_, rest) = text.trim().cut(if is_bracketed { '>' } else { ' ' })
  (rest else "").trim()
}

// It may have a title in quotes after it.
fn is_address(text: Str) -> Bool {
  title = after_address(text)
  title.is_empty() or (title[0] is '"' | '\'' and title[1..].ends_with(title[..1]))
}

// How much of `text`, which follows "](", is a link's address. It's none for words in parentheses.
pub fn address_size(text: Str) -> Size? {
  claim if result is some(size) { size <= text.size }

  var depth = 0
  for at, byte in text.bytes {
    if byte == ')' and depth == 0 {
      return if is_address(text[..at]) { at } else { none }
    }

    if text.bytes[at..].starts_with("](") { break }
    depth += Int(byte == '(') - Int(byte == ')')
  }

  none
}

// A line such as "[site]: https://a.example" isn't shown. One such as "[1]: Smith" is meant to be.
pub fn label_defined_by(line: Str) -> Str? {
  (label, some(address)) = (try line.strip_prefix("[")).cut_text("]:") else return none
  is_label = not label.starts_with("^") and not label.has(']')
  if is_label and address.contains("://") and is_address(address) { label } else { none }
}
