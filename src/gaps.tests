import ./helpers { reported }

test "an answer may reach its limit, but not pass it" {
  asked = "total limit: 3\n" + `1 Who? {{limit 2}}`
  expect reported(asked, `a {{answer 1}}b c{{end}}`)
    == "No gaps. Questions covered: 1 of 1. Words: 3.\n"
  expect reported(asked, `a {{answer 1}}b c d{{end}}`) == """
    2 gaps. Questions covered: 1 of 1. Words: 4.
    - Question 1 has 3 words, which is 1 over its limit of 2.
    - The proposal has 4 words, which is 1 over its limit of 3.

    """
}

test "a question names the parts that it lacks" {
  expect reported("1 How?\n1.1 Plan\n1.2 Cost\n1.3 Risk\n2", `{{answer 1, 1.1}}a{{end}}`) == """
    4 gaps. Questions covered: 1 of 5. Words: 1.
    - Question 1 is partly answered (it needs 1.2, 1.3): How?
    - Question 1.2 is not answered: Cost
    - Question 1.3 is not answered: Risk
    - Question 2 is not answered.

    """
}

test "an optional question may be left out, but not left half done" {
  asked = `1 {{optional}}` + "\n1.1\n1.2"
  expect reported(asked, "") == "No gaps. Questions covered: 0 of 3. Words: 0.\n"
  expect reported(asked, `{{answer 1.1}}a{{end}}`) == """
    2 gaps. Questions covered: 1 of 3. Words: 1.
    - Question 1 is partly answered (it needs 1.2).
    - Question 1.2 is not answered.

    """
}

test "a faulty mark is a gap even if its question is covered" {
  source = [
    `{{answer 1}}a{{end}} {{partial 2}}b{{end}} {{answer 9}}c{{end}}`,
    `{{answer 1}}{{end}} {{answer 1 see 9}}{{end}}`,
    `{{answer 1 see 2}}{{end}} {{answer 1 see 3}}{{end}} {{answer 3 see 3}}{{end}}`,
  ]
  expect reported("1\n2\n3", source.join("\n")) == """
    8 gaps. Questions covered: 1 of 3. Words: 3.
    - Question 2 is partly answered.
    - Question 3 is not answered.
    - Draft line 1: the passage for 9 covers nothing, since the client has no question 9.
    - Draft line 2: the passage for 1 covers nothing, since it holds no answer.
    - Draft line 2: the pointer from 1 to 9 leads to a question that the client didn't ask.
    - Draft line 3: the pointer from 1 to 2 leads to only part of an answer.
    - Draft line 3: the pointer from 1 to 3 leads to no answer.
    - Draft line 3: the pointer from 3 to 3 leads to a question that isn't covered, and back to 3.

    """
}

test "a limit takes in parts such as A1 of A, and 1.01 of 1.00" {
  (outer, part) = each(("A.", "A1"), ("1.00", "1.01"))
  asked = "{outer} Who? \{\{limit 2}}\n{part} Where?"
  source = "\{\{answer {outer}}}a\{\{end}} \{\{answer {part}}}b c\{\{end}}"
  expect reported(asked, source).contains("has 3 words, which is 1 over its limit of 2.")
}

test "a ruled line after a passage's end doesn't hide its last paragraph" {
  asked = "headings: skip\n" + `1 Who? {{limit 3}}`
  source = [`{{answer 1}}`, "We are.", "", "Ann leads us.", `{{end}}`, "---"]
  expect reported(asked, source.join("\n")).contains("has 5 words")
}

test "HTML neither answers a question nor hides an answer's length" {
  page_break = `{{answer 1}}<div style="page-break-after: always"></div>{{end}}`
  expect reported("1", page_break).contains("Question 1 is not answered")
  list = `{{answer 1}}<ul><li>Ann</li><li>Bo</li><li>Cy</li></ul>{{end}}`
  expect reported(`1 {{limit 2}}`, list).contains("has 3 words")
}

test "an empty numbered list answers nothing, even by way of a pointer" {
  source = [`{{answer 1}}`, `1. {{note Priya to write}}`, "2.", `{{end}}{{answer 2 see 1}}{{end}}`]
  expect reported("1\n2", source.join("\n")).contains("Questions covered: 0 of 2.")
}

test "a question with no limit of its own is still under its parent's, and the total" {
  asked = [
    `1. Describe your team. Word limit: 3 {{limit 3}}`,
    `  1(a) Do they use Word 365? {{limit none}}`,
    "2. In your own words, why you?",
    "3. Give 2 keywords.",
  ].join("\n")
  source = [
    `{{answer 1a}}Yes, all five use it.{{end}}`,
    `{{answer 2}}We know ports.{{end}}`,
    `{{answer 3}}Ferries, tides.{{end}}`,
  ].join("\n\n")
  expect reported(asked, source) == """
    1 gap. Questions covered: 4 of 4. Words: 10.
    - Question 1 has 5 words, which is 2 over its limit of 3.

    """
  expect reported("total limit: 9\n{asked}", source).contains("The proposal has 10 words")
}

test "too many characters is a gap, after that question's gap for words" {
  asked = [
    "total limit: none",
    `1. Name your team. (Maximum 20 characters) {{character limit 20}}`,
    `2. State your fee. {{character limit 16}} {{limit 4}}`,
    `3. Why you? {{limit 2}} {{character limit 10}}`,
    `4. Name 2 referees of good character. {{character limit none}}`,
  ]
  source = [
    `{{answer 1}}Ann leads a team of five.{{end}}`,
    `{{answer 2}}Our fee is **£900**.{{end}}`,
    `{{answer 3}}We know ports.{{end}}`,
    `{{answer 4}}Bo and Cy.{{end}}`,
  ]
  expect reported(asked.join("\n"), source.join("\n\n")) == """
    3 gaps. Questions covered: 4 of 4. Words: 16.
    - Question 1 has 25 characters, which is 5 over its limit of 20.
    - Question 3 has 3 words, which is 1 over its limit of 2.
    - Question 3 has 14 characters, which is 4 over its limit of 10.

    """
}

test "spaces and pointers may be skipped" {
  asked = [
    "pointers: skip\nspaces: skip",
    `1. How will you gather evidence? {{character limit 15}}`,
    `2. Who will you ask? {{character limit 8}}`,
    `3. How will you consult? {{character limit 14}}`,
  ]
  source = [
    `{{answer 1}}We survey` + "\n" + `riders.{{end}}`,
    `{{answer 2 see 1}}See above.{{end}}`,
    `{{answer 3 see 1}}{{end}}`,
  ]
  expect reported(asked.join("\n"), source.join("\n\n")) == """
    2 gaps. Questions covered: 3 of 3. Words: 5.
    - Question 2 has 9 characters, which is 1 over its limit of 8.
    - Question 3 has 15 characters, which is 1 over its limit of 14.

    """
}

test "each code point is a character, as is each line break between a question's parts" {
  (spaces, size) = each(("count", 9), ("skip", 5))
  source = "\{\{answer 1.1}}£\u{a0}e\u{301}\r\n🚢\{\{end}} x \{\{answer 1.2}}a\{\{end}}\n"
  for limit in [size - 1, size] {
    report = reported("spaces: {spaces}\n1 \{\{character limit {limit}}}\n1.1\n1.2", source)
    expect report.contains("has {size} characters, which is 1 over") == (limit < size)
    expect report.starts_with("No gaps") == (limit == size)
  }
}
