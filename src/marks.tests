test "text, marks and notes" {
  expect split(`a{{Answer 1, 2(b)}}b{{ note: x }}{{end 1}}<!-- y -->{{end}}`) == [
    :text("a", 1),
    :mark(:open(Opening { is_full: true, numbers: ["1", "2(b)"] }), 1),
    :text("b", 1),
    :note,
    :mark(:end(["1"]), 1),
    :note,
    :mark(:end([]), 1),
  ]
}

test "a pointer, on the line where it begins" {
  expect split("<!--\n-->" + `{{partial 4 see 2.1}}`)
    == [:note, :mark(:open(Opening { is_full: false, numbers: ["4"], target: "2.1" }), 2)]
}

test "whatever is inside a note goes with it" {
  note = each(
    `{{note cut: {{answer 1}}old{{end}} {{note older}} text}}`,
    `{{NOTE {a}}}`,
    `{{note <!-- a}}`,
    `<!-- {{answer 1}} }} -->`,
  )
  expect split("a{note}b") == [:text("a", 1), :note, :text("b", 1)]
}

test "a mistyped mark is refused" {
  mark = each(
    `{answer 1}`,
    `{{answer 1}`,
    `{{answer}}`,
    `{{answer 1?}}`,
    `{{answer see 2}}`,
    `{{answer 1 see}}`,
    `{{answer 1 see 2, 3}}`,
  )
  expect split("first\n{mark}\nlast") fails Mistake { line: 2, .. }
}
