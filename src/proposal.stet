// Measures passages against the clean copy: which words they hold, and where a reader finds them.
import scan
import ./counting { Rules }
import ./draft { Draft, Passage }
import ./layout
import ./spans { Span }
import ./words { Word, words_of }

// The lines are the clean copy's, and the section is the heading above the first of them.
pub data Location { section: Text?, first_line: Int, last_line: Int }

type Heading { start: Size, title: Text }

pub type Proposal {
  counted: List<Word>,
  substance: List<Word>,  // the words that can make a real answer
  headings: List<Heading>,
  lines: scan.LineIndex,
}

// A passage holds a word if it has any of it, so a mark in the middle of a word doesn't split it.
fn held_by(passage: Passage, words: [Word]) -> Span {
  start = words.partition_point(word => word.end <= passage.start)
  if passage.start == passage.end { return Span { start, end: start } }
  Span { start, end: start + words[start..].partition_point(word => word.start < passage.end) }
}

// "See section 2" answers nothing, even if some wider passage happens to hold it.
fn without_signposts(words: [Word], passages: [Passage]) -> List<Word> {
  var is_signpost = List.filled(words.size, false)
  for passage in passages {
    if passage.target is none { continue }
    span = held_by(passage, words)
    for at in span.start..span.end { is_signpost[at] = true }
  }

  var kept = List<Word>()
  for at, word in words {
    if not is_signpost[at] { kept.push(word) }
  }

  kept
}

pub fn Proposal.new(marked: Draft, rules: Rules) -> Proposal {
  lines = layout.lines_of(marked.clean)
  all = words_of(lines, rules)
  Proposal {
    counted: all.filter(word => word.counts(rules)),
    substance: without_signposts(all.filter(word => word.has_substance()), marked.passages),
    headings: lines
      .filter(line => line.place == :heading)
      .map(line => Heading { start: line.start, title: line.text }),
    lines: scan.LineIndex.new(marked.clean),
  }
}

pub fn Proposal.word_count(self) -> Size { @counted.size }

// The passage's place among the words that count.
pub fn Proposal.span_of(self, passage: Passage) -> Span { held_by(passage, @counted) }

// Returns none if the passage holds no real answer.
pub fn Proposal.locate(self, passage: Passage) -> Location? {
  span = held_by(passage, @substance)
  held = @substance[span.start..span.end]
  first = try held.first()
  last = try held.last()
  above = @headings[..@headings.partition_point(heading => heading.start < first.start)]
  Location {
    section: above.last()?.title,
    first_line: @lines.line_at(first.start),
    last_line: @lines.line_at(last.start),
  }
}
