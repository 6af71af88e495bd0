// Measures passages against the clean copy: which words they hold, and where a reader finds them.
import scan
import ./counting { Counting, Rules }
import ./draft { Draft, Passage }
import ./leftovers { Leftover }
import ./reading { Reading }
import ./spans { Span }
import ./words { Word, are_in_order }

// The lines are the clean copy's, and the section is the heading above the first of them.
pub data Location { section: Text?, first_line: Int, last_line: Int }

type Heading { start: Size, title: Text }

pub type Proposal {
  pub readonly counted: List<Word>,
  substance: List<Word>,  // the words that can make a real answer
  headings: List<Heading>,
  lines: scan.LineIndex,
}
  claim are_in_order(@counted), are_in_order(@substance)

// A passage holds a word if it has any of it, so a mark in the middle of a word doesn't split it.
pub spec fn holds(passage: Passage, word: Word) -> Bool {
  passage.start != passage.end and passage.start < word.end and word.start < passage.end
}

spec fn is_counted(word: Word, rules: Rules) -> Bool {
  by_kind = match word.kind {
    :lettered => Counting.count
    :number => rules.numbers
    :symbol => rules.symbols
  }

  by_place = match word.place {
    :heading => rules.headings
    :table_row => rules.tables
    else => Counting.count
  }

  by_kind == :count and by_place == :count
}

// The word is no symbol, heading, list's number, bold title or table's head. It isn't in any
// pointer's own text, and holds no part of a leftover.
spec fn can_answer(word: Word, passages: [Passage], left: [Leftover]) -> Bool {
  word.kind != :symbol
    and word.place is not :heading | :list_label
    and not word.is_template
    and not is_in_pointer(word, passages)
    and not touches_leftover(word, left)
}

spec fn touches_leftover(word: Word, left: [Leftover]) -> Bool {
  any leftover in left { leftover.start < word.end and word.start < leftover.end }
}

spec fn is_in_pointer(word: Word, passages: [Passage]) -> Bool {
  any passage in passages { passage.target is not none and holds(passage, word) }
}

pub spec fn Proposal.has_answer_in(self, passage: Passage) -> Bool {
  any word in @substance { holds(passage, word) }
}

pub spec fn is_span_of(span: Span, passage: Passage, words: [Word]) -> Bool {
  span.end <= words.size
    and every at, word in words { (span.start <= at < span.end) == holds(passage, word) }
}

pub fn held_by(passage: Passage, words: [Word]) -> Span {
  proved require are_in_order(words)
  claim is_span_of(result, passage, words)

  start = words.partition_point(word => word.end <= passage.start)
  if passage.start == passage.end { return Span { start, end: start } }

  // Searching all the words again is quicker than searching the rest, since its path is cached.
  Span { start, end: words.partition_point(word => word.start < passage.end) }
}

// "See section 2" answers nothing, even if some wider passage happens to hold it.
fn without_signposts(words: [Word], passages: [Passage]) -> List<Word> {
  proved require are_in_order(words)
  claim result == words.filter(word => not is_in_pointer(word, passages))

  var is_signpost = List.filled(words.size, false)
  for done, passage in passages {
    invariant every at, word in words { is_signpost[at] == is_in_pointer(word, passages[..done]) }

    if passage.target is none { continue }
    span = held_by(passage, words)
    for at in span.start..span.end { is_signpost[at] = true }
  }

  var kept = List<Word>()
  for at, word in words {
    if not is_signpost[at] { kept.push(word) }
  }

  kept
}

fn without_leftovers(words: [Word], left: [Leftover]) -> List<Word> {
  proved require are_in_order(words), leftovers.are_in_order(left)
  claim result == words.filter(word => not touches_leftover(word, left))

  var kept = List<Word>(), passed = 0
  for at, word in words {
    invariant 0 <= passed <= left.size and every later in words[at..] {
      every done in 0..passed { left[done].end <= later.start }
    }

    while passed < left.size and left[passed].end <= word.start { passed += 1 }
    if passed == left.size or word.end <= left[passed].start { kept.push(word) }
  }

  kept
}

fn substance_of(reading: Reading, passages: [Passage]) -> List<Word> {
  finished =
    without_leftovers(reading.words.filter(word => word.has_substance()), reading.leftovers)
  without_signposts(finished, passages)
}

pub fn Proposal.new(reading: Reading, marked: Draft, rules: Rules) -> Proposal {
  claim result.counted == reading.words.filter(word => is_counted(word, rules))
  claim every passage: Passage {
    result.has_answer_in(passage) == any word in reading.words {
      holds(passage, word) and can_answer(word, marked.passages, reading.leftovers)
    }
  }

  substance = substance_of(reading, marked.passages)
  Proposal {
    counted: reading.words.filter(word => word.counts(rules)),
    substance,
    headings: reading.lines
      .filter(line => line.place == :heading)
      .map(line => Heading { start: line.start, title: line.text }),
    lines: scan.LineIndex.new(marked.clean),
  }
}

pub fn Proposal.word_count(self) -> Size { @counted.size }

// The passage's place among the words that count.
pub fn Proposal.span_of(self, passage: Passage) -> Span {
  claim is_span_of(result, passage, @counted)

  held_by(passage, @counted)
}

// Returns none if the passage holds no real answer.
pub fn Proposal.locate(self, passage: Passage) -> Location? {
  claim (result is not none) == @has_answer_in(passage)

  span = held_by(passage, @substance)
  held = @substance[span.start..span.end]
  first = try held.first()
  last = try held.last()
  above = @headings[..@headings.partition_point(heading => heading.start < first.start)]
  Location {
    section: above.last()?.title,
    first_line: @lines.line_at(first.start),
    last_line: @lines.line_at(last.start),
  }
}
