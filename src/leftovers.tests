import ./draft
import ./gaps
import ./request
import ./review

// The report on a draft whose one passage is this text, with a second question that points to it.
fn reported(text: Str) -> Text {
  client = request.parse("1\n2")
  found =
    review.assess(client, draft.parse(`{{answer 2 see 1}}{{end}}{{answer 1}}` + text + `{{end}}`))
  gaps.report(gaps.find_gaps(client, found), client.questions.all, found)
}

// `first` is its first leftover, as that's quoted.
table Snippet | source: Str                              | first: Str?          | is_answer: Bool {
  word        | "café"                                   | none                 | true
  near_miss   | "tbc Todo TODOs X XXL 20XX éTBC TBD2"    | none                 | true
  tbc         | "TBC."                                   | "TBC"                | false
  tbd         | "(_TBD_/later)"                          | "TBD"                | false
  todo        | "<b>TODO</b>:"                           | "TODO"               | false
  price       | "£XXX,XX"                                | "XXX"                | false
  joined      | `TB{{note x}}C`                          | "TBC"                | false
  aside       | "[né]"                                   | "[né]"               | false
  spaced      | "[ Note:\t she\u{a0} left ]"             | "[ Note: she left ]" | false
  both        | "[Names TBC]"                            | "[Names TBC]"        | false
  in_word     | "firm[es]"                               | "[es]"               | false
  in_answer   | "Ann [or Bo] leads"                      | "[or Bo]"            | true
  doubled     | "[[Name]]"                               | "[[Name]"            | false
  holds_link  | "[see [this](a.md)]"                     | "[see [this]"        | false
  no_address  | "[Name](ask Ann)"                        | "[Name]"             | true
  undefined   | "[Name][Role]"                           | "[Name]"             | false
  no_picture  | "![chart]"                               | "[chart]"            | false
  no_footnote | "[^ ask Ann]"                            | "[^ ask Ann]"        | false
  backslash   | `\\[sic]`                                | "[sic]"              | false
  link_text   | "[TBC](a.md)"                            | "TBC"                | false
  short       | "[1] [x] [2b] []"                        | none                 | true
  escaped     | `\[sic]`                                 | none                 | true
  link        | `[our site](https://a.example/TBC?a[bc]=XX "Home")` | none      | true
  empty_link  | "[our site]()"                           | none                 | true
  cited_link  | "[see [1] here](<a TBC>)"                | none                 | true
  picture     | "[![our logo](XX.png)](TODO.md)"         | none                 | true
  reference   | "[the survey][our site] [our site][]"    | none                 | true
  shortcut    | "[Our  Site]"                            | none                 | true
  footnote    | "so[^fees]"                              | none                 | true
  autolink    | "<https://a.example/TBC>"                | none                 | true
  html_link   | `<a href="https://a.example/TBC">us</a>` | none                 | true
  note        | `{{note [ask] TBC}}<!-- TODO -->`        | none                 | false
}

table Joint    | source: Str {
  space        | " "
  line         | "\n"
  crlf         | "\r\n"
  paragraph    | "\n\n\n"
  quotation    | "\n> "
  dropped_line | "\n\n<!-- a -->\n\n"
  long_note    | " \{\{note a\n\nb}} "
}

fn expect_reported(row: [(Joint, Snippet)]) {
  var source = "", first_on_line = Map<Int, Str>()
  for (joint, snippet) in row {
    source.add(joint.source + snippet.source)
    line = source.count("\n") + 1
    if snippet.first is some(text) and not first_on_line.has(line) { first_on_line[line] = text }
  }

  is_answer = row.any(((_, snippet)) => snippet.is_answer)
  report = reported("{source}\n\n[our site]: https://a.example/TBD\n")
  expect report.contains("Questions covered: {if is_answer { 2 } else { 0 }} of 2.")

  // With no answer, both questions and both marks are listed first.
  listed = report.lines()[if is_answer { 1 } else { 5 }..]
  expected = first_on_line.map((line, text) => {
    "- Draft line {line}: \"{text}\" looks like a placeholder or a note."
  })

  expect listed.join("\n") == expected.join("\n")
}

test "each line's first leftover is listed, and none answers" (row: List<(Joint, Snippet)>) {
  expect_reported(row)
}

test "each snippet is read the same, whatever is beside it" {
  joint = each(Joint.all)
  for first in Snippet.all {
    for second in Snippet.all { expect_reported([(joint, first), (joint, second)]) }
  }
}
