// Reads a draft into its clean copy and the passages that are marked in it.
import ./clean_copy { CleanCopy, Origin, wording }
import ./marks { Opening }
import ./mistake { Mistake }
import ./numbering { levels_of }

// A mark that names several questions makes a passage for each.
pub data Passage {
  number: Text,
  is_full: Bool,
  target: Text?,  // the question that it points to
  line: Int,      // in the draft
  start: Size,    // in bytes of the clean copy
  end: Size,
}

pub data Draft { clean: Text, passages: List<Passage>, origins: List<Origin> }

// The draft's line for the visible character at this byte of the clean copy.
pub fn Draft.line_at(self, offset: Size) -> Int {
  @origins[@origins.partition_point(origin => origin.start <= offset) - 1].line
}

// Both fields are positions in the list of passages.
type Unended { passage: Size, first_of_mark: Size }

// Passages may overlap in any way, so this is not a strict stack.
type Marking { passages: List<Passage> = [], unended: List<Unended> = [] }

fn Marking.open(edit self, opening: Opening, line: Int, offset: Size) {
  first_of_mark = @passages.size
  for number in opening.numbers {
    @unended.push(Unended { passage: @passages.size, first_of_mark })
    @passages.push(Passage {
      number,
      is_full: opening.is_full,
      target: opening.target,
      line,
      start: offset,
      end: offset,
    })
  }
}

fn Marking.end_last_mark(edit self, line: Int, offset: Size) {
  last = @unended.last() else fail Mistake { line, message: "there's no passage to end here" }
  mark = last.first_of_mark
  while @unended.last() is some(latest) and latest.first_of_mark == mark {
    @passages[latest.passage].end = offset
    _ = @unended.pop()
  }
}

fn Marking.end(edit self, number: Str, line: Int, offset: Size) {
  levels = levels_of(number)
  latest = @unended.find_last_where(open => levels_of(@passages[open.passage].number) == levels)
    else fail Mistake { line, message: "there's no passage for {number} to end here" }
  @passages[@unended.remove(latest).passage].end = offset
}

pub fn parse(source: Str) -> Draft {
  // The clean copy has the words that are outside the marks and notes, in order, and no others.
  claim if succeeds { wording(result.clean) == wording(marks.for_client(source)) }

  pieces = marks.split(source)
  for_client = marks.joined_text(pieces)
  var clean = CleanCopy.new(for_client), marking = Marking {}
  for at, piece in pieces {
    invariant clean.given == for_client
      and marks.text_of(pieces[..at]).size + clean.rest.size == for_client.size

    offset = clean.text.size
    if piece is :text(text, line) {
      clean.add(text.size, line, at == pieces.size - 1)
    } else {
      clean.leave_out()
    }

    match piece {
      :text(_, _) | :note => {}
      :mark(:open(opening), line) => marking.open(opening, line, offset)
      :mark(:end(numbers), line) => {
        if numbers.is_empty() { marking.end_last_mark(line, offset) }
        for number in numbers { marking.end(number, line, offset) }
      }
    }
  }

  if marking.unended.first() is some(open) {
    passage = marking.passages[open.passage]
    fail Mistake { line: passage.line, message: "this passage for {passage.number} is never ended" }
  }

  proof clean_copy.has_it_all(clean)
  Draft { clean: clean.text, passages: marking.passages, origins: clean.origins }
}
