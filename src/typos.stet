// Catches what's left of a mistyped mark or note, which would otherwise reach the client as text.
import html
import unicode
import ./marks

pub table Typo     | message: Str {
  stray_braces     | `this }} has no {{`
  missing_braces   | "a mark or a note needs two braces on each side"
  one_dash         | "a comment begins with <!-- and its two hyphens"
  readable_comment | `the client could read this comment, so write it as {{note like this}}`
  stray_arrow      | `this --> has no <!-- of its own. For an arrow, write --\> or →`
}

// `rest` is the draft from a bracket or an & onward, and `before` is the text since the last one.
pub data Bracket { before: Str, rest: Str }

pub fn Bracket.is_escaped(self) -> Bool { @before.ends_with("\\") }

const spaces = ascii_set(" \t")

// Whether this text begins like a mark that lacks a brace, or was typed without the Shift key.
fn is_mark_without_braces(text: Str) -> Bool {
  inside = (text.strip_prefix("\{") else text.strip_prefix("[[")) else return false
  is_brace = text[0] == '{'
  (_, from_word) = unicode.split_prefix_where(inside, c => c.is_space() or (is_brace and c == '['))
  marks.begins_with_keyword(from_word)
}

// The sign that `text` begins with, whether it's escaped, named or plain, and what follows it.
fn unescape_first(text: Str) -> (Char, Str)? {
  var rest = text.trim_start_chars("\\")
  sign = try rest.next_char()
  if sign != '&' { return (sign, rest) }
  while rest.strip_prefix("amp;") is some(name) { rest = name }
  (named, size) = try html.parse_reference(rest, in_attribute: false)
  (try named.chars.first(), rest[size..])
}

// Whether `text` begins with <, ! and any kind of dash, however each of them is written.
fn reads_as_comment(text: Str) -> Bool {
  claim result or not text.starts_with("<!-")

  unescape_first(text) is some(('<', from_bang))
    and unescape_first(from_bang) is some(('!', from_dash))
    and unescape_first(from_dash) is some((dash, _))
    and (dash is '-' | '−' or unicode.category(dash) == :dash_punctuation)
}

// Whether this text begins at the ] of "[//]: # (a comment)". That defines a link to nowhere, which
// a preview hides.
fn is_link_to_nowhere(text: Str) -> Bool {
  address = (text.strip_prefix("]:") else return false).trim_start_chars(spaces)
  after = (address.strip_prefix("#") else address.strip_prefix("<>")) else return false
  after.trim_start_chars(spaces).get(0) is none | some('(' | '"' | '\'' | '\r' | '\n')
}

// Whether these bytes begin with "<!--", or with what one wrong key leaves of it.
fn may_open_comment(bytes: [u8]) -> Bool {
  match bytes {
    ['<', '-', '-', '>', ..] => false
    ['<', '!', ..] | ['!', '-', ..] | ['<', '-', '-', ..] => true
    ['<', ..] => bytes.decode_char(1) is some((_, size)) and bytes[1 + size..].starts_with("--")
    else => false
  }
}

// Up to here a "-->" is only an arrow. Beyond it, one may be where a comment was meant to end.
pub fn find_first_comment(draft: [u8]) -> Size {
  for at in 0..draft.size {
    if may_open_comment(draft[at..]) { return at }
  }

  draft.size
}

// Each opening that reads as a comment's is one of two typos. Neither a backslash nor a name makes
// it text, since a converter adds those to real comments, and a response or a preview takes them
// off.
fn Bracket.comment_typo(self) -> Typo {
  // Either a hyphen was missed, or a word processor made a dash of the two.
  has_one_dash = ["<!-", "<!–", "<!—"].any(opening => @rest.starts_with(opening))
  if has_one_dash and not @is_escaped() { :one_dash } else { :readable_comment }
}

// Returns none if the bracket is text. It mustn't begin a real mark or comment. No two of these
// tests hold for the same bracket, so their order doesn't matter.
pub fn Bracket.typo(self, is_after_comment: Bool) -> Typo? {
  if @rest.starts_with("}}") { return :stray_braces }

  // Here a backslash does make it text, since there has to be a way to print "[[note".
  if is_mark_without_braces(@rest) and not @is_escaped() { return :missing_braces }
  if reads_as_comment(@rest) { return @comment_typo() }
  if is_link_to_nowhere(@rest) or @rest.starts_with(`{>>`) { return :readable_comment }
  if @rest[0] == '>' and @before.ends_with("--") and is_after_comment { return :stray_arrow }
  none
}
