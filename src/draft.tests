// Each passage as its number and its text.
fn marked(source: Str) -> List<Text> {
  draft = parse(source)
  draft.passages.map(passage => "{passage.number}:{draft.clean[passage.start..passage.end].trim()}")
}

test "passages nest and overlap" {
  expect marked(`{{answer 1}}a {{partial 2}}b{{end 1}} c{{end 2}}`) == ["1:a b", "2:b c"]
  expect marked(`{{answer 1}}a {{answer 1}}b{{end 1}} c{{end 1}}`) == ["1:a b c", "1:b"]
  expect marked(`{{answer 1, 2b}}a{{end 2(B)}} b{{end 1}}`) == ["1:a b", "2b:a"]
}

test "a bare end closes all that the last mark opened" {
  expect marked(`{{answer 1}}a {{answer 2, 3}}b{{end}} c{{end}}`) == ["1:a b c", "2:b", "3:b"]
}

test "a mark says the same of each question that it names" {
  first = Passage { number: "1", is_full: false, target: "3", line: 2, start: 2, end: 3 }
  expect parse("a\n" + `{{partial 1, 2 see 3}}b{{end 2, 1}}c`).passages
    == [first, Passage { ..first, number: "2" }]
}

test "every passage has to be opened and ended" {
  mark = each(`{{answer 1}}`, `{{end}}`, `{{answer 1}}{{end 2}}`, `{{answer 1, 2}}{{end 1}}`)
  expect parse("first\n{mark}\nlast") fails Mistake { line: 2, .. }
}
