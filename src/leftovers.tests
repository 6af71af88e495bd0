import ./helpers { reported }

// `first` is its first leftover, as that's quoted.
table Snippet | source: Str                              | first: Str?          | is_answer: Bool {
  word        | "café"                                   | none                 | true
  near_miss   | "tbc Todo TODOs X XXL 20XX éTBC TBD2"    | none                 | true
  tbc         | "TBC."                                   | "TBC"                | false
  tbd         | "(_TBD_/later)"                          | "TBD"                | false
  todo        | "<b>TODO</b>:"                           | "TODO"               | false
  price       | "£XXX,XX"                                | "XXX"                | false
  joined      | `TB{{note x}}C`                          | "TBC"                | false
  aside       | "[né]"                                   | "[né]"               | false
  spaced      | "[ Note:\t she\u{a0} left ]"             | "[ Note: she left ]" | false
  both        | "[Names TBC]"                            | "[Names TBC]"        | false
  in_word     | "firm[es]"                               | "[es]"               | false
  in_answer   | "Ann [or Bo] leads"                      | "[or Bo]"            | true
  doubled     | "[[Name]]"                               | "[[Name]"            | false
  holds_link  | "[see [this](a.md)]"                     | "[see [this]"        | false
  no_address  | "[Name](ask Ann)"                        | "[Name]"             | true
  undefined   | "[Name][Role]"                           | "[Name]"             | false
  no_picture  | "![chart]"                               | "[chart]"            | false
  no_footnote | "[^ ask Ann]"                            | "[^ ask Ann]"        | false
  backslash   | `\\[sic]`                                | "[sic]"              | false
  link_text   | "[TBC](a.md)"                            | "TBC"                | false
  short       | "[1] [x] [2b] []"                        | none                 | true
  escaped     | `\[sic]`                                 | none                 | true
  link        | `[our site](https://a.example/TBC?a[bc]=XX "Home")` | none      | true
  empty_link  | "[our site]()"                           | none                 | true
  cited_link  | "[see [1] here](<a TBC>)"                | none                 | true
  picture     | "[![our logo](XX.png)](TODO.md)"         | none                 | true
  reference   | "[the survey][our site] [our site][]"    | none                 | true
  shortcut    | "[Our  Site]"                            | none                 | true
  footnote    | "so[^fees]"                              | none                 | true
  autolink    | "<https://a.example/TBC>"                | none                 | true
  html_link   | `<a href="https://a.example/TBC">us</a>` | none                 | true
  note        | `{{note [ask] TBC}}<!-- TODO -->`        | none                 | false
}

table Joint    | source: Str {
  space        | " "
  line         | "\n"
  crlf         | "\r\n"
  paragraph    | "\n\n\n"
  quotation    | "\n> "
  dropped_line | "\n\n<!-- a -->\n\n"
  long_note    | " \{\{note a\n\nb}} "
}

fn expect_reported(row: [(Joint, Snippet)]) {
  var source = "", first_on_line = Map<Int, Str>()
  for (joint, snippet) in row {
    source.add(joint.source + snippet.source)
    line = source.count("\n") + 1
    if snippet.first is some(text) and not first_on_line.has(line) { first_on_line[line] = text }
  }

  is_answer = row.any(((_, snippet)) => snippet.is_answer)

  // The snippets are the passage for the first question, and the second points to it.
  passage = "{source}\n\n[our site]: https://a.example/TBD\n"
  report = reported("1\n2", `{{answer 2 see 1}}{{end}}{{answer 1}}` + passage + `{{end}}`)
  expect report.contains("Questions covered: {if is_answer { 2 } else { 0 }} of 2.")

  // With no answer, both questions and both marks are listed first.
  listed = report.lines()[if is_answer { 1 } else { 5 }..]
  expected = first_on_line.map((line, text) => {
    "- Draft line {line}: \"{text}\" looks like a placeholder or a note."
  })

  expect listed.join("\n") == expected.join("\n")
}

test "each line's first leftover is listed, and none answers" (row: List<(Joint, Snippet)>) {
  expect_reported(row)
}

test "each snippet is read the same, whatever is beside it" {
  joint = each(Joint.all)
  for first in Snippet.all {
    for second in Snippet.all { expect_reported([(joint, first), (joint, second)]) }
  }
}

// Each quote as its line and its text.
fn quoted(source: Str) -> List<Text> {
  marked = draft.parse(source)
  found = find(marked.clean, layout.lines_of(marked.clean))
  quote(found, marked).map(first => "{first.line} {first.text}")
}

test "an aside may span lines, but not paragraphs" {
  expect quoted("[ask\n<!-- x -->\nAnn TBD\nand Bo] [or Cy]")
    == ["1 [ask Ann TBD and Bo]", "3 TBD", "4 [or Cy]"]
  expect quoted("[ask:\n- Ann\n- Bo]") == ["1 [ask: - Ann - Bo]"]
  expect quoted("[ask{each("\n\n", "\r\n \r\n", "\n>\n", "\n# ", "\n***\n")}Ann]") == []
  expect quoted("# [ask\nAnn]") == []
}

test "a link may span lines, but not paragraphs" {
  expect quoted("[our\nsite](TBC)") == []
  expect quoted("[our\n\nsite](TBC)") == ["3 TBC"]
}

test "a leftover is found in any kind of line" {
  form = each("# _", "_\n===", "| _ |", "**_**", "```\n_\n```", "~~~_", "<h2>_</h2>", "[^1]: _")
  leftover = each("TBC", "[ask Ann]")
  expect quoted(form.replace("_", leftover)).map(first => first.cut(' ').1) == [leftover]
}

test "only a link's address is exempt" {
  source = each(
    `[a](b "TBC")`,
    `[a]: https://a.example 'TBC'`,
    `<a href=b title="TBC">`,
    `<img src='XX.png' alt='TBC'>`,
    `<a href="b TBC>`,
    `\[a](TBC)`,
    "<TBC>",
    "https://a.example/TBC",
  )
  expect quoted(source) == ["1 TBC"]
}

test "a label is a link only if a line of the clean copy gives its address" {
  other = each("<!-- [site]: https://a.example -->", "[sites]: https://a.example")
  expect quoted("[site]\n\n{other}") == ["1 [site]"]
  expect quoted("[Note]: check") == ["1 [Note]"]
}

table Key   | text: Str {
  open      | "["
  close     | "]"
  link      | "]("
  paren     | ")"
  defines   | "]: a://"
  backslash | `\`
  angle     | "<"
  tag       | "<a href="
  end_tag   | ">"
  quotes    | `"`
  letter    | "é"
  space     | " "
  newline   | "\n"
  heading   | "# "
}

test "no broken link hides a leftover on the next line" (keys: List<Key>) {
  source = keys.map(key => key.text).join("")
  line = source.count("\n") + 2
  for leftover in ["TBC", "[ask Ann]"] {
    expect quoted("{source}\n{leftover}").last() == "{line} {leftover}"
  }
}
