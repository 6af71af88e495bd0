import ./helpers { reviewed }

fn verdict(numbers: [Str], asked: Str, source: Str) -> Verdict {
  bid = reviewed(asked, source)
  (questions, all_gaps) = (bid.client.questions, bid.all_gaps())
  named = numbers.map(number => questions.find(number) else panic("it's asked"))
  own = gaps_of(named, all_gaps, questions, bid.marked, bid.found)
  verdict_on(own, all_gaps, questions, bid.found)
}

// The gaps that are listed for these questions, without the report's first line.
fn listed(numbers: [Str], asked: Str, source: Str) -> List<Text> {
  verdict(numbers, asked, source).report.lines()[1..].map(line => "{line}")
}

fn leftover(line: Int, text: Str) -> Text {
  "- Draft line {line}: \"{text}\" looks like a placeholder or a note."
}

test "a question brings its parts at any depth, but not its parent or its neighbors" {
  asked = "1\n1.1\n1.2\n10\n1.1.1\n1.1.1.1"
  expected: List<Text> = ["1.1", "1.1.1", "1.1.1.1"]
  for numbers in [["1.1", "1.1"], ["1.1.1.1", "1.1"]] {
    expect listed(numbers, asked, "").map(line => "{line.words().list()[2]}") == expected
  }
}

test "a faulty pointer belongs to the question that it's from, and not to its target" {
  source = `{{answer 1 see 2}}{{end}}`
  expect listed(["1"], "1\n2", source) == [
    "- Question 1 is not answered.",
    "- Draft line 1: the pointer from 1 to 2 leads to no answer.",
  ]
  expect listed(["2"], "1\n2", source) == ["- Question 2 is not answered."]
}

test "a mark for several questions is a gap for each of them by itself" {
  expect listed(["2"], "1\n2", `{{answer 1, 2}}{{end}} {{answer 2}}a{{end}}`)
    == ["- Draft line 1: the passage for 2 covers nothing, since it holds no answer."]
}

test "the total limit, an unknown question and an unmarked leftover belong to no question" {
  source = `{{answer 1}}a{{end}} {{answer 1z}}b TBC{{end}} TODO`
  expect listed(["1"], "total limit: 1\n1", source) == []
}

test "a leftover belongs to a question only if it begins between that question's marks" {
  (source, is_inside) = each(
    (`{{answer 1}}TBC a{{end}}`, true),
    (`{{answer 1}}a T{{end}}BC`, true),
    (`{{answer 1}}a{{end}} {{partial 1 see 2}}See TBC{{end}}`, true),
    (`{{answer 2}}b {{answer 1}}a {{end 2}} TBC{{end}}`, true),
    (`T{{answer 1}}BC a{{end}}`, false),
    (`{{answer 1}}a {{end}}TBC`, false),
    (`{{answer 1}}a -{{end}}TBC`, false),
    (`{{answer 1}}a{{end}} -{{partial 1 see 2}}{{end}}TBC`, false),
    (`{{answer 1 see 2}}{{end}} {{answer 2}}TBC{{end}}`, false),
  )
  expect listed(["1"], "1\n2", source + ` {{answer 2}}b{{end}}`)
    == if is_inside { [leftover(1, "TBC")] } else { [] }
}

test "a line is listed once, with its first leftover, whichever of them is the question's" {
  source = `TODO {{answer 1}}a TBC{{end}} {{answer 2}}b TBD [or so]{{end}}`
  for numbers in [["1", "1"], ["2", "2"], ["1", "2"]] {
    expect listed(numbers, "1\n2", source) == [leftover(1, "TODO")]
  }
}

test "a leftover's line is the draft's, even where a note joins two lines" {
  source = "[ask \{\{note a\n}} \{\{answer 1}}Ann TBC] We do.\{\{end}}"
  expect listed(["1"], "1", source) == [leftover(2, "TBC")]
}

test "it never says No gaps while another question is skipped or too long, or there's a leftover" {
  (asked, source, count) = each(
    ("2", "b c", "1 gap"),
    ("2", `{{partial 2}}b c{{end}}`, "1 gap"),
    ("2\n2.1", "b c", "2 gaps"),
    (`2 {{optional}}` + "\n2.1", `{{answer 2}}b c{{end}}`, "2 gaps"),
    (`2 {{limit 1}}`, `{{answer 2}}b c{{end}}`, "1 gap"),
    (`2 {{character limit 2}}`, `{{answer 2}}b c{{end}}`, "1 gap"),
    ("total limit: 2", "b c", "1 gap"),
    ("", "b TBC", "1 gap"),
  )
  told = verdict(["1"], "1\n{asked}", `{{answer 1}}a{{end}} ` + source)
  expect not told.is_clear and told.report.lines().size == 1
  expect told.report.starts_with("{count} outside the chosen questions. Questions covered: ")
}

test "someone else's faulty mark or half-done optional question still leaves No gaps" {
  source = each(`{{answer 9}}b{{end}}`, `{{answer 2}}{{end}} b`, `{{partial 2}}b{{end}}`)
  expect verdict(["1"], "1\n" + `2 {{optional}}`, `{{answer 1}}a{{end}} ` + source)
    == Verdict { report: "No gaps. Questions covered: 1 of 2. Words: 2.\n", is_clear: true }
}
