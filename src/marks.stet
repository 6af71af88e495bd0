// Splits a draft into the text for the client, the partners' marks and their internal notes.
// It refuses whatever typos.stet takes for a mistyped note, so that it can't pass for text.
part proofs/marks

import scan
import ./mistake { Mistake }
import ./numbering { levels_of }
import ./typos

// A note holds nothing, so no later step can count it or print it.
pub type Piece = text(Str, line: Int) | note | mark(Mark, line: Int)

pub type Mark =
  | open(Opening)
  | end(numbers: List<Str>)  // With no numbers, it ends the mark that was opened last.

// {{answer 2.1, 3}}, {{partial 2.1}} or {{answer 4 see 2.1}}
pub data Opening { is_full: Bool, numbers: List<Str>, target: Str? = none }

// What follows the brace that closes `depth` open ones.
spec fn after_braces(text: [u8], depth: Int) -> [u8] {
  decreases text.size
  claim result.size <= text.size

  if depth <= 0 or text.size == 0 { return text }
  after_braces(text[1..], depth + Int(text[0] == '{') - Int(text[0] == '}'))
}

spec fn after_comment(text: [u8]) -> [u8] {
  claim result.size <= text.size

  if text.size == 0 { return text }
  if text.starts_with("-->") { text[3..] } else { after_comment(text[1..]) }
}

// What a draft says to the client: all that's outside {{ }} and <!-- -->.
pub spec fn for_client(draft: [u8]) -> [u8] {
  decreases draft.size

  if draft.size == 0 { return [] }
  if draft.starts_with("\{\{") { return for_client(after_braces(draft[2..], 2)) }
  if draft.starts_with("<!--") { return for_client(after_comment(draft[4..])) }
  [draft[0]] + for_client(draft[1..])
}

pub spec fn text_of(pieces: [Piece]) -> [u8] {
  last = pieces.last() else return []
  text_of(pieces[..pieces.size - 1]) + if last is :text(text, _) { text.bytes } else { [] }
}

pub fn joined_text(pieces: [Piece]) -> Text {
  claim result == text_of(pieces)

  var joined = ""
  for piece in pieces {
    if piece is :text(text, _) { joined.add(text) }
  }

  joined
}

spec fn has_brackets_at(text: [u8], at: Int) -> Bool {
  appears_at(text, "\{\{", at) or appears_at(text, "}}", at) or appears_at(text, "<!-", at)
}

spec fn has_brackets(text: [u8]) -> Bool {
  any at in 0..text.size { has_brackets_at(text, at) }
}

type Keyword = answer | partial | end | note

const letters = ascii_set_where(c => c.is_letter())
const blanks = ascii_set(" \t\r\n")
const between_numbers = ascii_set(", \t\r\n")
const brackets = ascii_set("\{}<>[]&")

fn read_keyword(edit scanner: scan.Scanner) -> Keyword? {
  claim after_braces(scanner.rest, 2) == after_braces(old scanner.rest, 2)

  spec from = scanner.rest
  scanner.skip_while(blanks)
  word = scanner.eat_while(letters)
  proof no_brace_in(from, from.size - scanner.rest.size, 2)
  Keyword.from_name(word.lower_ascii())
}

pub fn begins_with_keyword(text: Str) -> Bool {
  var scanner = scan.new(text)
  read_keyword(edit scanner) is not none
}

// Skips from just after "{{note". Braces nest, so a note can hold a passage with its marks.
fn skip_note(edit scanner: scan.Scanner, line: Int) {
  claim if succeeds { scanner.rest == after_braces(old scanner.rest, 2) }

  start = scanner.offset()
  var depth = 0
  loop {
    invariant depth >= 0
      and after_braces(scanner.rest, depth + 2) == after_braces(old scanner.rest, 2)

    spec from = scanner.rest
    _ = scanner.eat_until_one_of(ascii_set("\{}"))
    proof no_brace_in(from, from.size - scanner.rest.size, depth + 2)
    if scanner.eat("\{") {
      depth += 1
    } else if depth > 0 and scanner.eat("}") {
      depth -= 1
    } else {
      break
    }
  }

  // Someone who writes {{note}} takes the text that follows to be inside it.
  is_empty = scanner.text_since(start).trim_chars(ascii_set(": \t\r\n")).is_empty()
  if not scanner.eat("}}") {
    fail Mistake { line, message: `this note has no }}, or the braces in it aren't in pairs` }
  }

  if is_empty {
    fail Mistake { line, message: `a note goes inside its braces: {{note like this}}` }
  }
}

// Skips from just after "<!--". A comment is hidden in a preview, but the client could read it.
fn skip_comment(edit scanner: scan.Scanner, line: Int) {
  claim if succeeds { scanner.rest == after_comment(old scanner.rest) }

  inside = scanner.eat_until_text("-->")
  proof no_arrow_in(old scanner.rest, inside.size)
  if inside.contains("<!--") or not scanner.eat("-->") {
    fail Mistake { line, message: "this <!-- has no --> of its own" }
  }
}

// Reads up to the end of a mark, and returns the words after its keyword.
fn read_words(edit scanner: scan.Scanner, line: Int) -> List<Str> {
  claim if succeeds { scanner.rest == after_braces(old scanner.rest, 2) }

  inside = scanner.eat_until_one_of(ascii_set("\{}"))
  proof no_brace_in(old scanner.rest, inside.size, 2)
  if not scanner.eat("}}") { fail Mistake { line, message: `this {{ has no }}` } }
  words = inside.split_in(between_numbers).filter(word => not word.is_empty())
  if words.any(word => levels_of(word) is none) {
    fail Mistake { line, message: "this mark holds something that isn't a question's number" }
  }

  words
}

fn parse_opening(words: [Str], is_full: Bool, line: Int) -> Opening {
  see = words.find_where(word => word.equals_no_case_ascii("see")) else words.size
  if see == 0 {
    fail Mistake { line, message: "this mark doesn't say which question it answers" }
  }

  if see < words.size and words.size != see + 2 {
    fail Mistake { line, message: `a pointer leads to one question, as in {{answer 4 see 2.1}}` }
  }

  Opening { is_full, numbers: copy words[..see], target: words.get(see + 1) }
}

// Reads from just after "{{".
fn read_mark(edit scanner: scan.Scanner, line: Int) -> Piece {
  claim if succeeds {
    result is not :text(_, _) and scanner.rest == after_braces(old scanner.rest, 2)
  }

  keyword = read_keyword(edit scanner)
    else fail Mistake { line, message: "a mark has to begin with answer, partial, end or note" }
  match keyword {
    :note => {
      skip_note(edit scanner, line)
      :note
    }
    :end => :mark(:end(read_words(edit scanner, line)), line)
    :answer | :partial => {
      words = read_words(edit scanner, line)
      :mark(:open(parse_opening(words, keyword == :answer, line)), line)
    }
  }
}

// Reads text as far as the next note or mark.
fn read_text(edit scanner: scan.Scanner, lines: scan.LineIndex, first_comment: Size) -> Str {
  claim if succeeds {
    for_client(old scanner.rest) == result + for_client(scanner.rest)
  }

  claim if succeeds { not has_brackets(result) }

  whole = scanner.rest
  loop {
    invariant scanner.rest.size <= whole.size
      and scanner.rest == whole.bytes[whole.size - scanner.rest.size..]
    invariant for_client(whole)
      == whole.bytes[..whole.size - scanner.rest.size] + for_client(scanner.rest)

    invariant every at in 0..whole.size - scanner.rest.size { not has_brackets_at(whole, at) }

    spec from = scanner.rest
    before = scanner.eat_until_one_of(brackets)
    proof no_opening_in(from, before.size)
    rest = scanner.rest
    bracket = typos.Bracket { before, rest }

    // Markdown shows an escaped <!--, so that's no comment here either. It's a typo.
    is_comment = rest.starts_with("<!--") and not bracket.is_escaped()
    if rest.is_empty() or rest.starts_with("\{\{") or is_comment { break }

    if bracket.typo(is_after_comment: scanner.offset() > first_comment) is some(typo) {
      fail Mistake { line: lines.line_at(scanner.offset()), message: typo.message }
    }

    _ = scanner.eat(rest[..1])
    proof no_opening_in(rest, 1)
  }

  whole[..whole.size - scanner.rest.size]
}

pub fn split(draft: Str) -> List<Piece> {
  claim if succeeds { text_of(result) == for_client(draft) }

  // What's left of a damaged note doesn't pass for text, as long as it has any of these brackets.
  claim if succeeds {
    every piece in result { piece is not :text(text, _) or not has_brackets(text) }
  }

  lines = scan.LineIndex.new(draft)
  first_comment = typos.find_first_comment(draft)
  var scanner = scan.new(draft), pieces = List<Piece>()
  while not scanner.is_at_end() {
    invariant text_of(pieces) + for_client(scanner.rest) == for_client(draft)

    line = lines.line_at(scanner.offset())
    if scanner.eat("\{\{") {
      pieces.push(read_mark(edit scanner, line))
    } else if scanner.eat("<!--") {
      skip_comment(edit scanner, line)
      pieces.push(:note)
    } else {
      pieces.push(:text(read_text(edit scanner, lines, first_comment), line))
    }
  }

  pieces
}
