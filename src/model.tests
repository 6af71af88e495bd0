// Compares the program, from the text of its inputs onward, with a slow and plain model.
import random
import unicode
import ./answer_table
import ./counting { Counting, Joining, Rules }
import ./draft
import ./gaps { Gap }
import ./leftovers { Quote }
import ./request
import ./review { Fault, FaultyMark, Status }
import ./selection

table Token | pieces: List<Text>                        | leftover: Str? {
  word      | ["wo", "rd"]                              | none
  noted     | ["ca", `{{note {{end}} 7 secret}}`, "fé"] | none
  pair      | ["long", "-", "term"]                     | none
  choice    | ["and", "/", "or"]                        | none
  dashed    | ["so", "—", "on"]                         | none
  years     | ["2026", "–", "27"]                       | none
  price     | ["(", "-£", "4", "2", ")"]                | none
  share     | ["1", "5", "%"]                           | none
  power     | ["2**8"]                                  | none
  link      | ["[", "site", "](http://a.example/b-c)"]  | none
  escaped   | [`\[`, "sic", "]"]                        | none
  symbol    | ["&"]                                     | none
  unknown   | ["TB", "C"]                               | "TBC"
  aside     | ["[", "ask", " ", "Bo", "]"]              | "[ask Bo]"
}

table Form   | prefix: Str              | between: Str        | suffix: Str {
  body       | ""                       | " "                 | ""
  heading    | "## "                    | " "                 | ""
  centered   | "<center><h2>"           | " "                 | "</h2></center>"
  table_row  | "| "                     | "|"                 | " |"
  tabbed     | ""                       | "\t\t"              | ""
  underlined | ""                       | " "                 | "\n==="
  table_head | "|"                      | "<br>"              | "|\n|---|"
  bare_head  | ""                       | " | "               | " |\n---|---"
  bold       | "**"                     | " "                 | "**"
  also_bold  | "__"                     | " "                 | "__"
  quotation  | "> "                     | "\u{a0}"            | ""
  commented  | "<!-- a\n# secret -->\n" | ` {{note secret}} ` | ""
}

fn Form.is_heading(self) -> Bool { self is :heading | :centered | :underlined }

fn Form.is_row(self) -> Bool { self is :table_row | :table_head | :bare_head }

// A Pick chooses among however many things there turn out to be.
type Pick = u8
type Limit = Int where 0 <= it <= 20
type CharacterLimit = Int where 0 <= it <= 100
type Tokens = List<Token> where 1 <= it.size <= 4
data DrawnLine { form: Form, tokens: Tokens, is_spaced: Bool }

data DrawnQuestion {
  parent: Pick?,
  is_optional: Bool,
  word_limit: Limit?,
  character_limit: CharacterLimit?,
}

data DrawnMark { question: Pick, is_partial: Bool, target: Pick?, start: Pick, size: Pick }

type DrawnQuestions = List<DrawnQuestion> where 1 <= it.size <= 7
type Picks = List<Pick> where 1 <= it.size <= 3
type DrawnLines = List<DrawnLine> where it.size <= 10

data Drawn {
  questions: DrawnQuestions,
  lines: DrawnLines,
  marks: List<DrawnMark>,
  rules: Rules,
  total_limit: Limit?,
  uses_crlf: Bool,
  only: Picks,
}

data Question {
  number: Text,
  parent: Int?,
  is_optional: Bool,
  word_limit: Limit?,
  character_limit: CharacterLimit?,
}

data Word { counts: Bool, can_answer: Bool, line: Int, section: Text? }

// The draft is a row of pieces, and a mark can go between any two. Several may make one word. A
// figure's sign is no part of its word, but goes with it into a response.
data Piece { source: Text, word: Int? = none, sign_of: Int? = none, begins_leftover: Text? = none }

// A question's position may be one past the last, for a question that the client didn't ask.
data Mark { question: Int, is_full: Bool, target: Int?, start: Int, end: Int }

data Case {
  rules: Rules,
  questions: List<Question> = [],
  words: List<Word> = [],
  pieces: List<Piece> = [],
  marks: List<Mark> = [],
  last_heading: Text? = none,
  is_below_row: Bool = false,
}

fn Case.add_question(edit self, drawn: DrawnQuestion) {
  at = @questions.size
  parent = if at == 0 { none } else { drawn.parent.map(pick => Int(pick) % at) }
  number = if parent is some(outer) { "{@questions[outer].number}.{at}" } else { "{at + 1}" }
  DrawnQuestion { is_optional, word_limit, character_limit, .. } = drawn
  @questions.push(Question { number, parent, is_optional, word_limit, character_limit })
}

fn Case.new_word(self, first_piece: Str, token: Token, line: DrawnLine) -> Word {
  form = line.form
  counts = (first_piece != "&" or @rules.symbols == :count)
    and (not first_piece[0].is_digit() or @rules.numbers == :count)
    and (not form.is_heading() or @rules.headings == :count)
    and (form is not :table_row | :table_head or @rules.tables == :count)

  // Markdown ends bold type at the stars of 2**8.
  is_bold = form == :also_bold or (form == :bold and not line.tokens.has(:power))
  is_title = is_bold or (form is :table_head | :bare_head and not @is_below_row)
  can_answer =
    first_piece != "&" and token.leftover is none and not form.is_heading() and not is_title
  Word { counts, can_answer, line: clean_text(@pieces).count("\n") + 1, section: @last_heading }
}

fn Case.add_token(edit self, token: Token, line: DrawnLine) {
  var is_in_word = false
  first = @pieces.size
  for source in token.pieces {
    is_outside_word = match source {
      "-" | "–" => @rules.hyphens == :split
      "/" => @rules.slashes == :split
      else => source == "—" or `()[] \`.has(source[0])
    }

    if source is "-£" | "%" {
      @pieces.push(Piece { source, sign_of: @words.size - Int(is_in_word) })
    } else if is_outside_word or source.contains("secret") {
      is_in_word = is_in_word and not is_outside_word
      @pieces.push(Piece { source })
    } else {
      if not is_in_word { @words.push(@new_word(source, token, line)) }
      is_in_word = true
      @pieces.push(Piece { source, word: @words.size - 1 })
    }
  }

  @pieces[first].begins_leftover = token.leftover
}

fn Case.add_line(edit self, line: DrawnLine, next: Form?) {
  after_prefix = @pieces.size + 1
  for at, token in line.tokens {
    @pieces.push(Piece { source: if at == 0 { line.form.prefix } else { line.form.between } })
    @add_token(token, line)
  }

  if line.form.is_heading() { @last_heading = clean_text(@pieces[after_prefix..]) }

  // An underlined heading has to be a paragraph by itself.
  is_spaced = line.is_spaced or (next == :underlined and not line.form.is_heading())
  @pieces.push(Piece { source: line.form.suffix + if is_spaced { "\n\n" } else { "\n" } })
  @is_below_row = line.form.is_row() and not is_spaced

  // "**&" is all one symbol.
  if line.form is :bold | :also_bold {
    for (edge, beside) in [(after_prefix - 1, after_prefix), (@pieces.size - 1, @pieces.size - 2)] {
      if @pieces[beside].source == "&" { @pieces[edge].word = @pieces[beside].word }
    }
  }
}

fn Case.add_mark(edit self, drawn: DrawnMark) {
  choices = @questions.size + 1
  start = Int(drawn.start) % (@pieces.size + 1)
  @marks.push(Mark {
    question: Int(drawn.question) % choices,
    is_full: not drawn.is_partial,
    target: drawn.target.map(pick => Int(pick) % choices),
    start,
    end: start + Int(drawn.size) % (@pieces.size + 1 - start),
  })
}

// An end closes the latest passage for its number, so two passages for one question can nest but
// can't cross. Where they would, the inner one is cut short.
fn Case.uncross(edit self) {
  @marks.sort_by(mark => (mark.start, -mark.end))
  for inner in 0..@marks.size {
    for outer in copy @marks[..inner] {
      edit mark = @marks[inner]
      if outer.question == mark.question and mark.start < outer.end {
        mark.end = min(mark.end, outer.end)
      }
    }
  }
}

fn Case.new(drawn: Drawn) -> Case {
  var case = Case { rules: Rules { ..drawn.rules, total_limit: drawn.total_limit } }
  for question in drawn.questions { case.add_question(question) }
  for at, line in drawn.lines { case.add_line(line, drawn.lines.get(at + 1)?.form) }
  for mark in drawn.marks { case.add_mark(mark) }
  case.uncross()
  case
}

fn Case.request_text(self) -> Text {
  var text = """
    hyphens: {@rules.hyphens.name}
    slashes: {@rules.slashes.name}
    numbers: {@rules.numbers.name}
    symbols: {@rules.symbols.name}
    headings: {@rules.headings.name}
    tables: {@rules.tables.name}
    pointers: {@rules.pointers.name}
    spaces: {@rules.spaces.name}
    """
  if @rules.total_limit is some(limit) { text.add("\ntotal limit: {limit}") }
  for question in @questions {
    text.add("\n{question.number} Why?")
    if question.is_optional { text.add(`{{optional}}`) }
    if question.word_limit is some(limit) { text.add("\{\{limit {limit}}}") }
    if question.character_limit is some(limit) { text.add("\{\{character limit {limit}}}") }
  }

  text
}

fn Case.number(self, question: Int) -> Text { @questions.get(question)?.number else "9" }

fn Case.opening(self, mark: Mark) -> Text {
  see = if mark.target is some(target) { " see {@number(target)}" } else { "" }
  "\{\{{if mark.is_full { "answer" } else { "partial" }} {@number(mark.question)}{see}}}"
}

fn Case.draft_text(self) -> Text {
  var text = ""
  for at in 0..=@pieces.size {
    for mark in @marks {
      if mark.start < at and mark.end == at { text.add("\{\{end {@number(mark.question)}}}") }
    }

    for mark in @marks.filter(mark => mark.start == at) {
      text.add(@opening(mark))
      if mark.end == at { text.add(`{{end}}`) }
    }

    if @pieces.get(at) is some(piece) { text.add(piece.source) }
  }

  text
}

fn shown(source: Str) -> Str {
  if source == Form.commented.between {
    " "
  } else if source.contains("secret") {
    ""
  } else {
    source
  }
}

fn clean_text(pieces: [Piece]) -> Text { pieces.map(piece => shown(piece.source)).join("") }

fn Case.parts(self, question: Int) -> List<Int> {
  List.filled_by(@questions.size, at => Int(at)).filter(at => @questions[at].parent == question)
}

fn Case.marks_for(self, questions: [Int]) -> List<Mark> {
  @marks.filter(mark => questions.has(mark.question) and mark.question < @questions.size)
}

// The positions of the words that these marks hold any piece of, in order.
fn Case.words_in(self, marks: [Mark]) -> List<Int> {
  Set.of(marks.flat_map(mark => @pieces[mark.start..mark.end].filter_map(piece => piece.word)))
    .keys()
    .sorted()
}

fn Case.answer_in(self, mark: Mark) -> List<Int> {
  signposts = @words_in(@marks.filter(other => other.target is not none))
  @words_in([mark]).filter(word => @words[word].can_answer and not signposts.has(word))
}

fn Case.is_real(self, mark: Mark) -> Bool { not @answer_in(mark).is_empty() }

// `trail` has the questions that are waiting on this one, which can't be used to cover it.
fn Case.is_covered(self, question: Int, trail: [Int] = []) -> Bool {
  if trail.has(question) { return false }
  longer = trail + [question]
  required = @parts(question).filter(part => not @questions[part].is_optional)
  if not required.is_empty() { return required.all(part => @is_covered(part, longer)) }
  @marks_for([question]).any(mark => {
    mark.is_full
      and if mark.target is some(target) { @is_covered(target, longer) } else { @is_real(mark) }
  })
}

fn Case.targets(self, questions: [Int]) -> List<Int> {
  @marks_for(questions).filter_map(mark => mark.target)
}

// These questions, their parts, and perhaps all that they point to.
fn Case.under(self, questions: [Int], follows_pointers: Bool = true) -> List<Int> {
  var seen = Set.of(questions)
  for _ in @questions {
    seen.extend(seen.keys().flat_map(other => @parts(other)))
    if follows_pointers { seen.extend(@targets(seen.keys())) }
  }

  seen.keys()
}

fn Case.status(self, question: Int) -> Status {
  if @is_covered(question) { return :covered }
  if @marks_for(@under([question])).any(mark => @is_real(mark)) { :partial } else { :missing }
}

fn Case.word_count(self, question: Int) -> Int {
  marks = @marks_for(@under([question], @rules.pointers == :count))
  @words_in(marks).count(word => @words[word].counts)
}

fn Case.total_words(self) -> Int { @words.count(word => word.counts) }

fn Case.gives_own_text(self, mark: Mark) -> Bool {
  has_letter_or_digit =
    clean_text(@pieces[mark.start..mark.end]).bytes.any(b => { b.is_letter() or b.is_digit() })

  mark.target is none or (@rules.pointers == :skip and has_letter_or_digit)
}

// The marks whose text is in this question's response.
fn Case.marks_taken(self, question: Int) -> List<Mark> {
  var seen = Set.of([question])
  for _ in @questions {
    seen.extend(seen.keys().flat_map(other => @parts(other)))
    pointers = @marks_for(seen.keys()).filter(mark => not @gives_own_text(mark))
    seen.extend(pointers.filter_map(mark => mark.target))
  }

  @marks_for(seen.keys()).filter(mark => @gives_own_text(mark))
}

fn as_pasted(source: Str) -> Text {
  if source == "2**8" { return source }
  var text = "{shown(source)}"
  for markup in ["## ", "===\n", "|---|\n", "---|---\n", "**", `\`] {
    text = text.replace(markup, "")
  }

  text
}

// Only a table's row keeps the tabs that begin it.
fn trimmed(cutting: Str) -> Text {
  text = unicode.trim(cutting)
  first = cutting.lines().first_where(line => not unicode.trim(line).is_empty()) else return ""
  is_row = text.lines()[0].has('\t')
  if is_row and first.starts_with("\t") { "\t\t{text}" } else { text }
}

fn Case.response(self, question: Int) -> Text {
  marks = @marks_taken(question)
  words = @words_in(marks)
  var cuttings: List<Text> = [""], is_begun = false
  for at, piece in @pieces {
    is_taken = marks.any(mark => mark.start <= at < mark.end)
      or ((piece.word else piece.sign_of) is some(word) and words.has(word))
    is_space = unicode.trim(shown(piece.source)).is_empty()
    is_begun = is_taken or (is_space and (is_begun or marks.any(mark => mark.start == at)))
    if is_begun {
      cuttings[cuttings.size - 1].add(as_pasted(piece.source))
    } else {
      cuttings.push("")
    }
  }

  cuttings.map(text => trimmed(text)).filter(text => text != "").join("\n\n")
}

fn Case.characters(self, question: Int) -> Int {
  @response(question).char_list().count(c => {
    @rules.spaces == :count or c is not ' ' | '\t' | '\n' | '\u{a0}'
  })
}

fn Case.responses_file(self) -> Text {
  var text = ""
  for at, question in @questions {
    text.add("=== {question.number}: {@characters(at).with_noun("character", "characters")} ===\n")
    text.add(if @response(at) == "" { "\n" } else { "{@response(at)}\n\n" })
  }

  text
}

fn Case.is_expected(self, question: Int) -> Bool {
  if @questions[question].is_optional { return @status(question) != :missing }
  @questions[question].parent is not some(parent) or @is_expected(parent)
}

fn Case.fault(self, mark: Mark) -> Fault? {
  if mark.question == @questions.size { return :unknown_question }
  target = mark.target else return if @is_real(mark) { none } else { :no_answer }
  if target == @questions.size { return :unknown_target }
  status = @status(target)
  if status == :covered or (status == :partial and not mark.is_full) { return none }
  if @under([target]).has(mark.question) { return :target_in_circle }
  if status == :partial { :target_partial } else { :target_missing }
}

fn Case.quotes(self) -> List<Quote> {
  var quotes = List<Quote>(), line = 1
  for piece in @pieces {
    if piece.begins_leftover is some(text) and quotes.all(quote => quote.line != line) {
      quotes.push(Quote { line, text })
    }

    line += piece.source.count("\n")
  }

  quotes
}

// There's a passage for each mark, in the same order.
fn Case.gaps(self, passages: [draft.Passage]) -> List<Gap> {
  var all = List<Gap>()
  for at, question in @questions {
    if @is_expected(at) and not @is_covered(at) { all.push(:uncovered(at)) }
    if question.word_limit is some(limit) and @word_count(at) > limit {
      all.push(:too_many_words(at, limit))
    }

    if question.character_limit is some(limit) and @characters(at) > limit {
      all.push(:too_many_characters(at, limit))
    }
  }

  if @rules.total_limit is some(limit) and @total_words() > limit {
    all.push(:proposal_too_long(limit))
  }

  for at, mark in @marks {
    if @fault(mark) is some(fault) {
      all.push(:faulty(FaultyMark { passage: passages[at], fault }))
    }
  }

  all + @quotes().map(quote => Gap.leftover(quote))
}

fn Case.has_leftover_on(self, line: Int, mark: Mark) -> Bool {
  for at in mark.start..mark.end {
    if @pieces[at].begins_leftover is none { continue }
    if @pieces[..at].sum(piece => piece.source.count("\n")) + 1 == line { return true }
  }

  false
}

fn Case.belongs_to(self, gap: Gap, question: Int) -> Bool {
  match gap {
    :uncovered(at) | :too_many_words(at, _) | :too_many_characters(at, _) => at == question
    :proposal_too_long(_) => false
    :faulty(mark) => mark.passage.number == @number(question)
    :leftover(quote) => @marks_for([question]).any(mark => @has_leftover_on(quote.line, mark))
  }
}

// Whether the rules in NOTES.md forbid "No gaps", whichever questions are chosen.
fn Case.would_be_rejected(self) -> Bool {
  for at, question in @questions {
    if not question.is_optional and @is_expected(at) and not @is_covered(at) { return true }
    if question.word_limit is some(limit) and @word_count(at) > limit { return true }
    if question.character_limit is some(limit) and @characters(at) > limit { return true }
  }

  (@rules.total_limit is some(limit) and @total_words() > limit)
    or @pieces.any(piece => piece.begins_leftover is not none)
}

// Each line from the first word of an answer to its last, under the heading of the first.
fn Case.answer_lines(self, question: Int) -> List<(Text?, Int)> {
  marks = @marks_for([question] + @under(@targets([question]))).filter(mark => @is_real(mark))
  var lines = List<(Text?, Int)>()
  for answer in marks.map(mark => @answer_in(mark)).sorted() {
    (first, last) = (@words[answer[0]], @words[answer[answer.size - 1]])
    for line in first.line..=last.line { lines.push((first.section, line)) }
  }

  lines
}

fn Case.where_cell(self, question: Int) -> Text {
  var places = List<Text>()
  for section in @answer_lines(question).chunks_by(((title, _)) => title) {
    heading = if section[0].0 is some(title) { "{title}, " } else { "" }
    lines = Set.of(section.map(((_, line)) => line))
    for first in lines.keys().sorted().filter(line => not lines.has(line - 1)) {
      var last = first
      while lines.has(last + 1) { last += 1 }
      places.push(heading + if first == last { "line {first}" } else { "lines {first}–{last}" })
    }
  }

  places.join("; ")
}

fn Case.see_cell(self, question: Int) -> Text {
  var numbers = List<Text>()
  for other in @parts(question) + @targets([question]) {
    if other != question and @status(other) != :missing { numbers.push_unique(@number(other)) }
  }

  numbers.join(", ")
}

fn Case.row(self, at: Int) -> Text {
  question = @questions[at]
  var cells: List<Text> = [
    question.number,
    if question.is_optional { "Why? (optional)" } else { "Why?" },
    @status(at).label,
    @where_cell(at),
    @see_cell(at),
    "{@word_count(at)}",
    question.word_limit.map(limit => "{limit}") else "",
  ]
  if @questions.any(other => other.character_limit is not none) {
    cells += ["{@characters(at)}", question.character_limit.map(limit => "{limit}") else ""]
  }

  "| {cells.join(" | ")} |"
}

fn expect_agreement(drawn: Drawn) {
  case = Case(drawn)
  ending = if drawn.uses_crlf { "\r\n" } else { "\n" }
  client = request.parse(case.request_text().replace("\n", ending))
  marked = draft.parse(case.draft_text().replace("\n", ending))
  found = review.assess(client, marked)

  expect marked.clean == clean_text(case.pieces).replace("\n", ending)
  expect found.total_words == case.total_words()
  rows = answer_table.render(client.questions.all, found).lines()[2..]
  expect rows.size == case.questions.size
  for at, row in rows {
    expect found.standings[at].status == case.status(at)
    expect found.standings[at].words == case.word_count(at)
    expect row == case.row(at)
    expect found.responses.text(at) == case.response(at)
    expect found.standings[at].status != :covered or found.responses.text(at) != ""
  }

  expect found.responses.render(client.questions.all) == case.responses_file()
  all_gaps = gaps.find_gaps(client, marked, found)
  expect all_gaps == case.gaps(marked.passages)

  named = drawn.only.map(pick => Size(Int(pick) % case.questions.size))
  chosen = case.under(named.map(at => Int(at)), false)
  own = selection.gaps_of(named, all_gaps, client.questions, marked, found)
  expect own == all_gaps.filter(gap => chosen.any(question => case.belongs_to(gap, question)))
  verdict = selection.verdict_on(own, all_gaps, client.questions, found)
  expect verdict.is_clear == (own.is_empty() and not case.would_be_rejected())
  expect verdict.is_clear == verdict.report.starts_with("No gaps")
}

test "the review agrees with the model" (drawn: Drawn) { expect_agreement(drawn) }

fn one_in(edit rng: random.Rng, odds: Size) -> Bool { rng.below(odds) == 0 }
fn any_pick(edit rng: random.Rng) -> Pick { u8(rng.below(256)) }
fn any_of<T: Copy>(edit rng: random.Rng, choices: [T]) -> T { choices[rng.below(choices.size)] }
fn any_limit(edit rng: random.Rng) -> Limit? { Limit.of(rng.below(30)) }

// Generated values lean to small numbers and short lists, so their marks seldom meet. These do.
fn busy_draft(edit rng: random.Rng) -> Drawn {
  Drawn {
    questions: List.filled_by(1 + rng.below(7), _ => DrawnQuestion {
      parent: if one_in(edit rng, 3) { none } else { any_pick(edit rng) },
      is_optional: one_in(edit rng, 4),
      word_limit: any_limit(edit rng),
      character_limit: CharacterLimit.of(rng.below(300)),
    }),
    lines: List.filled_by(rng.below(11), _ => DrawnLine {
      form: any_of(edit rng, Form.all),
      tokens: List.filled_by(1 + rng.below(4), _ => any_of(edit rng, Token.all)),
      is_spaced: one_in(edit rng, 3),
    }),
    marks: List.filled_by(rng.below(14), _ => {
      is_pointer = one_in(edit rng, 3)
      DrawnMark {
        question: any_pick(edit rng),
        is_partial: one_in(edit rng, 4),
        target: if is_pointer { any_pick(edit rng) } else { none },
        start: any_pick(edit rng),
        size: u8(rng.below(if is_pointer { 6 } else { 30 })),
      }
    }),
    rules: Rules {
      hyphens: any_of(edit rng, Joining.all),
      slashes: any_of(edit rng, Joining.all),
      numbers: any_of(edit rng, Counting.all),
      symbols: any_of(edit rng, Counting.all),
      headings: any_of(edit rng, Counting.all),
      tables: any_of(edit rng, Counting.all),
      pointers: any_of(edit rng, Counting.all),
      spaces: any_of(edit rng, Counting.all),
    },
    total_limit: any_limit(edit rng),
    uses_crlf: one_in(edit rng, 4),
    only: List.filled_by(1 + rng.below(3), _ => any_pick(edit rng)),
  }
}

test "the review agrees with the model on busy drafts" {
  var rng = random.new(each(0..10))
  for _ in 0..200 { expect_agreement(busy_draft(edit rng)) }
}
