// Finds the words of the clean copy, by the client's rules.
import unicode
import ./counting { Rules }
import ./layout { Line, Place }
import ./links
import ./margins
import ./tags

// A number has a digit and no letter, and a symbol has neither.
pub type Kind = lettered | number | symbol

// `start` and `end` are in bytes, and leave out any punctuation around the word.
pub data Word { start: Size, end: Size, kind: Kind, place: Place, is_template: Bool }

pub spec fn are_in_order(words: [Word]) -> Bool {
  every at, word in words {
    word.start < word.end and every earlier in 0..at { words[earlier].end <= word.start }
  }
}

spec fn end_by(words: [Word], offset: Int) -> Bool {
  are_in_order(words) and every word in words { word.end <= offset }
}

pub fn Word.counts(self, rules: Rules) -> Bool {
  is_skipped = (@kind == :number and rules.numbers == :skip)
    or (@kind == :symbol and rules.symbols == :skip)
    or (@place == :heading and rules.headings == :skip)
    or (@place == :table_row and rules.tables == :skip)
  not is_skipped
}

// Whether it can make a passage a real answer, as the titles, bullets and numbers of an outline
// can't. A table's body or a figure can, even where the client doesn't count its words.
pub fn Word.has_substance(self) -> Bool {
  @kind != :symbol and @place is not :heading | :list_label and not @is_template
}

pub fn is_letter_or_digit(c: Char) -> Bool { unicode.is_letter(c) or unicode.is_digit(c) }

pub fn is_accent(c: Char) -> Bool {
  unicode.category(c) is :nonspacing_mark | :spacing_mark | :enclosing_mark
}

// Where the word begins and ends in the clean copy, with all of its last letter.
pub fn Word.extent(self, clean: Str) -> (Size, Size) {
  (_, after) = unicode.split_prefix_where(clean[tags.past_name(clean, @end)..], is_accent)
  (tags.past_name(clean, @start), clean.size - after.size)
}

fn splits_words(c: Char, rules: Rules) -> Bool {
  match c {
    '—' => true
    '-' | '‐' | '‑' | '–' => rules.hyphens == :split
    '/' => rules.slashes == :split
    else => false
  }
}

// Overwrites what the reader doesn't see, and keeps every byte in its position. A link's address
// becomes punctuation, since it doesn't part the link's text from what follows.
fn without_markup(line: Line) -> Text {
  claim result.size == line.text.size

  var shown = "", rest = line.text
  if rest[..line.margin_size].has('>') {
    shown = rest[..line.margin_size].replace(">", " ")
    rest = rest[line.margin_size..]
  }

  while rest.cut_text("](") is (before, some(link)) {
    invariant shown.size + rest.size == line.text.size

    size = links.address_size(link) else 0
    shown.add("{before}]({")".repeat(size)}")
    rest = link[size..]
  }

  tags.as_shown(shown + rest).replace("|", " ")
}

// Adds the words in a run of text that has no spaces, and begins at byte `start`.
fn add_run(
  edit words: List<Word>,
  run: Str,
  start: Size,
  place: Place,
  is_template: Bool,
  rules: Rules,
) {
  proved require end_by(words, start)
  claim end_by(words, start + run.size)

  size_before = words.size
  var is_in_word = false, at = 0
  for c in run.chars {
    invariant at == run.size - _rest.size and end_by(words, start + at)
    invariant if words.size == size_before {
      words == old words and not is_in_word
    } else {
      words.size > size_before
    }

    if is_letter_or_digit(c) {
      if not is_in_word {
        words.push(Word { start: start + at, end: 0, kind: :number, place, is_template })
      }

      is_in_word = true
      edit word = words[words.size - 1]
      word.end = start + at + c.utf8_size()
      if unicode.is_letter(c) { word.kind = :lettered }
    } else if splits_words(c, rules) or run[at..].starts_with("--") {
      is_in_word = false
    }

    at += c.utf8_size()
  }

  is_visible = run.chars.any(c => c != tags.unseen and not unicode.is_default_ignorable(c))
  if words.size == size_before and is_visible {
    words.push(Word { start, end: start + run.size, kind: :symbol, place, is_template })
  }
}

// Adds the words in some text that's all in one place, and begins at byte `start`.
fn add_runs(
  edit words: List<Word>,
  text: Str,
  start: Size,
  place: Place,
  is_template: Bool,
  rules: Rules,
) {
  proved require end_by(words, start)
  claim end_by(words, start + text.size)

  var rest = text
  while not rest.is_empty() {
    invariant rest.size <= text.size and end_by(words, start + text.size - rest.size)

    (_, from_run) = unicode.split_prefix_where(rest, c => c.is_space())
    (run, after) = unicode.split_prefix_where(from_run, c => not c.is_space())
    add_run(edit words, run, start + text.size - from_run.size, place, is_template, rules)
    rest = after
  }
}

// Returns them in order, including those that the client doesn't count.
pub fn words_of(lines: [Line], rules: Rules) -> List<Word> {
  proved require layout.are_in_order(lines)
  claim are_in_order(result)

  var words = List<Word>()
  for at, line in lines {
    // The words so far end before any line that's left.
    invariant are_in_order(words)
      and every later in at..lines.size { end_by(words, lines[later].start) }

    if line.place == :divider or links.label_defined_by(line.text) is not none { continue }
    shown = without_markup(line)
    labels = if line.place == :body { margins.shown_labels_size(shown) } else { 0 }
    if labels > 0 {
      add_runs(edit words, shown[..labels], line.start, :list_label, line.is_template, rules)
    }

    add_runs(edit words, shown[labels..], line.start + labels, line.place, line.is_template, rules)
  }

  words
}
