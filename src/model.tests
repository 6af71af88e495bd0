// Compares the program, from the text of its inputs onward, with a slow and plain model.
import ./draft
import ./gaps
import ./request
import ./review { Status }

// The client asks all of these but the last.
table Number | text: Str {
  one        | "1"
  one_a      | "1.1"
  one_a_i    | "1.1.1"
  one_b      | "1.2"
  two        | "2"
  three      | "3"
  not_asked  | "9"
}

table Token | source: Str                 | clean: Str {
  word      | "word"                      | "word"
  pair      | "long-term"                 | "long-term"
  number    | "42"                        | "42"
  note      | `{{note {{end}} 7 secret}}` | ""
  gap       | "\n\n"                      | ""
}

type Position = Int where 0 <= it <= 6

// It holds the tokens from one position up to the other.
data Mark { number: Number, is_full: Bool, target: Number?, ends: (Position, Position) }

data Case {
  tokens: [Token; 6],
  marks: List<Mark>,
  optional: List<Number>,
  limited: Number,
  limit: Position,
  splits_hyphens: Bool,
  skips_numbers: Bool,
  skips_pointers: Bool,
}

fn asked() -> List<Number> { Number.all.filter(number => number != :not_asked) }

table parent_of(number: Number) -> Number? {
  :one_a or :one_b => :one
  :one_a_i         => :one_a
  else             => none
}

fn Mark.start(self) -> Int { min(@ends.0, @ends.1) }
fn Mark.end(self) -> Int { max(@ends.0, @ends.1) }
fn Mark.holds(self, at: Int) -> Bool { @start() <= at < @end() }

fn Case.request_text(self) -> Text {
  var text = ""
  if @splits_hyphens { text.add("hyphens: split\n") }
  if @skips_numbers { text.add("numbers: skip\n") }
  if @skips_pointers { text.add("pointers: skip\n") }
  for number in asked() {
    text.add("{number.text} Why?")
    if @optional.has(number) { text.add(`{{optional}}`) }
    if number == @limited { text.add("\{\{limit {@limit}}}") }
    text.add("\n")
  }

  text
}

fn Mark.opening(self) -> Text {
  see = if @target is some(target) { " see {target.text}" } else { "" }
  "\{\{{if @is_full { "answer" } else { "partial" }} {@number.text}{see}}}"
}

// An end closes the latest passage for its number, so two passages for one question can nest but
// can't cross. Where they would, the inner one is cut short.
fn Case.uncross(edit self) {
  @marks.sort_by(mark => (mark.start(), -mark.end()))
  for inner in 0..@marks.size {
    for outer in 0..inner {
      if @marks[outer].number == @marks[inner].number
          and @marks[outer].holds(@marks[inner].start()) {
        @marks[inner].ends =
          (Position(@marks[inner].start()), Position(min(@marks[inner].end(), @marks[outer].end())))
      }
    }
  }
}

fn Case.draft_text(self) -> Text {
  var text = ""
  for at in 0..=6 {
    for mark in @marks {
      if mark.start() < at and mark.end() == at { text.add("\{\{end {mark.number.text}}}") }
    }

    for mark in @marks.filter(mark => mark.start() == at) {
      text.add(mark.opening())
      if mark.end() == at { text.add(`{{end}}`) }
    }

    if @tokens.get(at) is some(token) { text.add("{token.source} ") }
  }

  text
}

fn Case.marks_for(self, number: Number) -> List<Mark> {
  @marks.filter(mark => mark.number == number and number != :not_asked)
}

fn Case.is_real(self, mark: Mark) -> Bool {
  for at, token in @tokens {
    is_signpost = @marks.any(other => other.target is not none and other.holds(at))
    if mark.holds(at) and token.clean != "" and not is_signpost { return true }
  }

  false
}

// `trail` has the questions that are waiting on this one, which can't be used to cover it.
fn Case.is_covered(self, number: Number, trail: [Number] = []) -> Bool {
  if trail.has(number) { return false }
  longer = trail + [number]
  required = asked().filter(part => parent_of(part) == number and not @optional.has(part))
  if not required.is_empty() { return required.all(part => @is_covered(part, longer)) }
  @marks_for(number).any(mark => {
    mark.is_full
      and if mark.target is some(target) { @is_covered(target, longer) } else { @is_real(mark) }
  })
}

// The marks for a question, for its parts, and perhaps for all that they point to.
fn Case.marks_under(self, number: Number, follows_pointers: Bool) -> List<Mark> {
  var seen = Set.of([number])
  for _ in Number.all {
    for other in seen.keys() {
      seen.extend(asked().filter(part => parent_of(part) == other))
      if follows_pointers {
        seen.extend(@marks_for(other).filter_map(mark => mark.target))
      }
    }
  }

  seen.keys().flat_map(other => @marks_for(other))
}

fn Case.status(self, number: Number) -> Status {
  if @is_covered(number) { return :covered }
  if @marks_under(number, true).any(mark => @is_real(mark)) { :partial } else { :missing }
}

fn Case.words(self, number: Number) -> Int {
  marks = @marks_under(number, not @skips_pointers)
  var total = 0
  for at, token in @tokens {
    if not marks.any(mark => mark.holds(at)) { continue }
    total += match token {
      :word => 1
      :pair => if @splits_hyphens { 2 } else { 1 }
      :number => if @skips_numbers { 0 } else { 1 }
      :note | :gap => 0
    }
  }

  total
}

fn Case.is_expected(self, number: Number) -> Bool {
  if @optional.has(number) { return @status(number) != :missing }
  parent_of(number) is not some(parent) or @is_expected(parent)
}

fn Case.is_faulty(self, mark: Mark) -> Bool {
  if mark.number == :not_asked { return true }
  target = mark.target else return not @is_real(mark)
  if mark.is_full { @status(target) != :covered } else { @status(target) == :missing }
}

test "the review agrees with the model" (generated: Case) {
  var case = copy generated
  case.uncross()
  client = request.parse(case.request_text())
  marked = draft.parse(case.draft_text())
  found = review.assess(client, marked)
  all_gaps = gaps.find_gaps(client, found)

  expect marked.clean.words().list()
    == case.tokens.map(token => token.clean).filter(clean => clean != "")
  for at, number in asked() {
    expect found.standings[at].status == case.status(number)
    expect found.standings[at].words == case.words(number)
    expect all_gaps.has(:uncovered(at))
      == (case.is_expected(number) and not case.is_covered(number))
    expect all_gaps.has(:too_long(at, case.limit))
      == (number == case.limited and case.words(number) > case.limit)
  }

  expect all_gaps.count(gap => gap is :faulty(_)) == case.marks.count(mark => case.is_faulty(mark))
}
