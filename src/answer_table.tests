import ./helpers { reviewed }

fn rendered(asked: Str, source: Str) -> Text {
  bid = reviewed(asked, source)
  render(bid.client.questions.all, bid.found)
}

// Leaves out the table's head.
fn rows(asked: Str, source: [Str]) -> List<Text> {
  rendered(asked, source.join("\n")).lines()[2..].map(line => "{line}")
}

test "each question has a row, and a pointer's row says where it ends up" {
  asked = `1 How? {{limit 9}}` + "\n1.1 Plan\n" + `1.2 Tools {{optional}}` + "\n2 Why?\n3 When?"
  source = [
    "# Plan",
    `{{answer 1.1}}a{{end}}`,
    `{{answer 2 see 1}}b{{end}} {{answer 3 see 1.2}}{{end}}`,
  ]
  expect rows(asked, source) == [
    "| 1 | How? | covered |  | 1.1 | 1 | 9 |",
    "| 1.1 | Plan | covered | Plan, line 2 |  | 1 |  |",
    "| 1.2 | Tools (optional) | not answered |  |  | 0 |  |",
    "| 2 | Why? | covered | Plan, line 2 | 1 | 2 |  |",
    "| 3 | When? | not answered |  |  | 0 |  |",
  ]
}

test "passages that touch are listed as one" {
  part = `{{partial 1}}a{{end}}`
  expect rows("1 Who?", [part, part + " " + part, "b", part, "# Team", part])
    == ["| 1 | Who? | partly answered | lines 1–2; line 4; Team, line 6 |  | 5 |  |"]
}

test "a bar doesn't break the table" {
  expect rows("1 A|B", [`# C\|D`, `{{answer 1}}a{{end}}`])
    == [`| 1 | A\|B | covered | C\|D, line 2 |  | 1 |  |`]
}

test "wherever a note is put among the questions, it's refused or the table is unchanged" {
  asked = "hyphens: split\n" + `1 Is https://a.example yours? {{limit 9}}` + "\n  1.1 Fees: why?\n"
  source = [`{{answer 1.1}}a{{end}}`]
  plain = rows(asked, source)
  (opening, closing) = each(("//", "\n"), ("<!--", "-->"), ("!--", "-->"), (`{{note`, `}}`))
  inside = each(" secret ", ` {{optional}} `)
  for at in 0..=asked.size {
    for space in ["", " "] {
      noted = "{asked[..at]}{space}{opening}{inside}{closing}{asked[at..]}"
      shown = rows(noted, source) catch _ { continue }
      expect shown == plain
    }
  }
}

test "there are columns for characters just if some question has a limit in them" {
  source = `{{answer 1}}**Ann** leads.{{end}}`
  (tag, expected) = each(
    (
      `{{character limit 20}}`,
      [
        "| No. | Question | Status | Where | See | Words | Limit | Characters | Character limit |",
        "|---|---|---|---|---|--:|--:|--:|--:|",
        "| 1 | Who? | covered | line 1 |  | 2 |  | 10 |  |",
        "| 2 | How? | not answered |  |  | 0 |  | 0 | 20 |",
      ],
    ),
    (
      `{{character limit none}}`,
      [
        "| No. | Question | Status | Where | See | Words | Limit |",
        "|---|---|---|---|---|--:|--:|",
        "| 1 | Who? | covered | line 1 |  | 2 |  |",
        "| 2 | How? | not answered |  |  | 0 |  |",
      ],
    ),
  )
  expect rendered("1 Who?\n2 How? {tag}", source) == expected.join("\n") + "\n"
}
