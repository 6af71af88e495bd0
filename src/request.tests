test "rules, comments and questions" {
  request = parse("""
    // Harbour Authority, section 4
    Hyphens: Split
    tables: skip
    total limit: 900 words

    1. Your firm: who are you?
    Q2. Price: how much?
    """)
  expect request.rules == Rules { hyphens: :split, tables: :skip, total_limit: 900 }
  expect request.questions.all.map(q => q.wording)
    == ["Your firm: who are you?", "Price: how much?"]
}

test "each rule sets its own field" {
  expect parse("slashes: split\n1 A").rules == Rules { slashes: :split }
  expect parse("numbers: skip\n1 A").rules == Rules { numbers: :skip }
  expect parse("symbols: skip\n1 A").rules == Rules { symbols: :skip }
  expect parse("headings: skip\n1 A").rules == Rules { headings: :skip }
  expect parse("pointers: skip\n1 A").rules == Rules { pointers: :skip }
  expect parse("spaces: skip\n1 A").rules == Rules { spaces: :skip }
}

test "the total may be stated to have no limit, but not beside one" {
  expect parse("total limit: {each("none", "None")}\n1 A").rules == Rules {}
  expect parse("total limit: 9\ntotal limit: none\n1 A") fails Mistake { line: 2, .. }
}

test "a rule that can't be read is refused" {
  rule = each("hyphen: split", "hyphens: skip", "tables: no", "total limit: x", "numbers: count")
  expect parse("numbers: skip\n{rule}\n1 A") fails Mistake { line: 2, .. }
}

test "a request needs a question" {
  expect parse("// nothing\n") fails Mistake { line: 1, message: "there are no questions" }
}

test "no question is lost to an odd line break, or taken for a comment" {
  line_break = each("\r", "\u{b}", "\n\u{c}", "\u{2028}")
  expect parse("1 Who?{line_break}2 How?").questions.all.map(q => q.number) == ["1", "2"]
  expect parse("1 Who?\n{each("#2", "## 2.")} How?") fails Mistake { line: 2, .. }
}

table LineBreak | text: Str {
  lf            | "\n"
  crlf          | "\r\n"
  cr            | "\r"
  vertical_tab  | "\u{b}"
  form_feed     | "\u{c}"
  next_line     | "\u{85}"
  line          | "\u{2028}"
  paragraph     | "\u{2029}"
  blank_line    | "\n\u{a0}\n"
  comment       | "\n// 7 Old \{\{limit 1}}\n"
}

// 1 and 10 begin alike, but neither is a part of the other.
table Level | digits: Str | letters: Str {
  first     | "1"         | "a"
  second    | "2"         | "b"
  tenth     | "10"        | "aa"
}

type Spelling = dotted | bracketed | tight
type Numbered = List<Level> where 1 <= it.size <= 3

data Listed {
  path: Numbered,
  spelling: Spelling,
  limit: u16?,
  is_optional: Bool,
  ending: LineBreak,
}

fn spelled(path: [Level], spelling: Spelling) -> Text {
  var number = "{path[0].digits}"
  if path.get(1) is some(level) {
    number.add(match spelling {
      :dotted => ".{level.letters}"
      :bracketed => "({level.letters.upper_ascii()})"
      :tight => "{level.letters}"
    })
  }

  if path.get(2) is some(level) { number.add("-{level.digits}") }
  number
}

fn Listed.line(self) -> Text {
  limit = if @limit is some(words) { "\{\{ Limit {words} words }}" } else { "" }
  optional = if @is_optional { `{{optional}}` } else { "" }
  "{spelled(@path, @spelling)}.\tFees: {optional} how much?{limit}{@ending.text}"
}

fn extends(path: [Level], outer: [Level]) -> Bool { path.first_items(outer.size) == outer }

test "every question is read with its limit, under the nearest number that it extends" (
  drawn: List<Listed>,
) {
  var source = "", kept = List<Listed>()
  for listed in drawn {
    if kept.any(earlier => extends(earlier.path, listed.path)) {
      expect parse(source + listed.line()) fails Mistake { .. }
    } else {
      source.add(listed.line())
      kept.push(listed)
    }
  }

  asked = parse(source + "9 Anything else?").questions
  expect asked.all.size == kept.size + 1
  for at, listed in kept {
    question = asked.all[at]
    expect question.number == spelled(listed.path, listed.spelling)
    expect question.wording == "Fees: how much?"
    expect question.word_limit == listed.limit.map(words => Size(words))
    expect question.is_optional == listed.is_optional
    expect question.parent == kept[..at].find_last_where(outer => extends(listed.path, outer.path))
    for spelling in Spelling.all { expect asked.find(spelled(listed.path, spelling)) == at }
  }
}

test "a comment doesn't pass for a question's wording" {
  comment = each("<!-- ask Priya -->", `\<!\-- ask Priya`, "// ask Priya", `// was {{optional}}`)
  expect parse("1 Who?\n2 How? {comment}") fails Mistake { line: 2, .. }
}
