const note = `{{note secret}}`

// Each passage as its number and its text.
fn marked(source: Str) -> List<Text> {
  draft = parse(source)
  draft.passages.map(passage => "{passage.number}:{draft.clean[passage.start..passage.end].trim()}")
}

test "passages nest and overlap" {
  expect marked(`{{answer 1}}a {{partial 2}}b{{end 1}} c{{end 2}}`) == ["1:a b", "2:b c"]
  expect marked(`{{answer 1}}a {{answer 1}}b{{end 1}} c{{end 1}}`) == ["1:a b c", "1:b"]
  expect marked(`{{answer 1, 2b}}a{{end 2(B)}} b{{end 1}}`) == ["1:a b", "2b:a"]
}

test "a bare end closes all that the last mark opened" {
  expect marked(`{{answer 1}}a {{answer 2, 3}}b{{end}} c{{end}}`) == ["1:a b c", "2:b", "3:b"]
}

test "every passage has to be opened and ended" {
  mark = each(`{{answer 1}}`, `{{end}}`, `{{answer 1}}{{end 2}}`, `{{answer 1, 2}}{{end 1}}`)
  expect parse("first\n{mark}\nlast") fails Mistake { line: 2, .. }
}

test "a note leaves no hole in its line" {
  expect parse("a {note} b").clean == "a b"
  expect parse("a{note} b {note}c d{note}e").clean == "a b c de"
  expect parse("{note} a {note} {note}\nb").clean == "a\nb"
  expect parse("10% {note}. Then {note}.5%").clean == "10%. Then .5%"
  expect parse("  - {note} item").clean == "  - item"
}

test "a line that holds only marks and notes is dropped" {
  expect parse("a\n  {note} {note}\nb\n").clean == "a\nb\n"
  expect parse("{note}\n\na\n\n{note}\n\nb\n{note}\n\nc\n").clean == "a\n\nb\n\nc\n"
  expect parse("a\r\n{note}\r\nb {note}\r\n").clean == "a\r\nb\r\n"
}

test "text without marks is copied exactly" {
  text = "\n# Title  \r\n\n\n\tcafé  ,  b\n"
  expect parse(text).clean == text
}

table Fragment | source: Str            | visible: Str {
  word         | "é"                    | "é"
  stop         | "."                    | "."
  space        | " "                    | ""
  newline      | "\n"                   | ""
  crlf         | "\r\n"                 | ""
  note         | `{{note secret}}`      | ""
  long_note    | "\{\{note\nsecret\n}}" | ""
  comment      | "<!-- secret -->"      | ""
  passage      | `{{answer 1}}a{{end}}` | "a"
}

test "the clean copy has all the client's text and nothing else" (fragments: List<Fragment>) {
  clean = parse(fragments.map(fragment => fragment.source).join("")).clean
  expect clean.words().list().join("") == fragments.map(fragment => fragment.visible).join("")
}
