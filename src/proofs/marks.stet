part of marks

proof fn no_brace_in(text: [u8], size: Int, depth: Int) {
  require 0 <= size <= text.size, depth > 0
  require every at in 0..size { text[at] != '{' and text[at] != '}' }
  claim after_braces(text, depth) == after_braces(text[size..], depth)

  if size > 0 { no_brace_in(text, size - 1, depth) }
}

proof fn no_arrow_in(text: [u8], size: Int) {
  require 0 <= size <= text.size, every at in 0..size { not text[at..].starts_with("-->") }
  claim after_comment(text) == after_comment(text[size..])

  if size > 0 { no_arrow_in(text, size - 1) }
}

proof fn no_opening_in(text: [u8], size: Int) {
  require 0 <= size <= text.size
  require every at in 0..size {
    not text[at..].starts_with("\{\{") and not text[at..].starts_with("<!--")
  }

  claim for_client(text) == text[..size] + for_client(text[size..])

  if size > 0 { no_opening_in(text, size - 1) }
}
