test "rules, comments and questions" {
  request = parse("""
    // Harbour Authority, section 4
    Hyphens: Split
    tables: skip
    total limit: 900 words

    1. Your firm: who are you?
    Q2. Price: how much?
    """)
  expect request.rules == Rules { hyphens: :split, tables: :skip, total_limit: 900 }
  expect request.questions.all.map(q => q.wording)
    == ["Your firm: who are you?", "Price: how much?"]
}

test "each rule sets its own field" {
  expect parse("slashes: split\n1 A").rules == Rules { slashes: :split }
  expect parse("numbers: skip\n1 A").rules == Rules { numbers: :skip }
  expect parse("symbols: skip\n1 A").rules == Rules { symbols: :skip }
  expect parse("headings: skip\n1 A").rules == Rules { headings: :skip }
  expect parse("pointers: skip\n1 A").rules == Rules { pointers: :skip }
}

test "a rule that can't be read is refused" {
  rule = each("hyphen: split", "hyphens: skip", "tables: no", "total limit: x", "numbers: count")
  expect parse("numbers: skip\n{rule}\n1 A") fails Mistake { line: 2, .. }
}

test "a request needs a question" {
  expect parse("// nothing\n") fails Mistake { line: 1, message: "there are no questions" }
}

test "no question is lost to an odd line break, or taken for a comment" {
  line_break = each("\r", "\u{b}", "\n\u{c}", "\u{2028}")
  expect parse("1 Who?{line_break}2 How?").questions.all.map(q => q.number) == ["1", "2"]
  expect parse("1 Who?\n{each("#2", "## 2.")} How?") fails Mistake { line: 2, .. }
}
