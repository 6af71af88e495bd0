import ./helpers { all_sequences }

// The first passage's count and location.
fn measure(source: Str, rules: Rules = Rules {}) -> (Int, Location?) {
  marked = draft.parse(source)
  proposal = Proposal(Reading(marked.clean, rules), marked, rules)
  span = proposal.span_of(marked.passages[0])
  (span.end - span.start, proposal.locate(marked.passages[0]))
}

const first_line = Location { section: none, first_line: 1, last_line: 1 }

test "a passage is found by its section and its lines in the clean copy" {
  source = """
    # Bid
    <!-- two
    lines -->
    \{\{answer 1}}
    ## Team
    Ann leads.

    Bo helps.
    ## Next
    \{\{end}}
    """
  expect measure(source) == (6, Location { section: "Team", first_line: 3, last_line: 5 })
}

test "marks and notes neither split words nor join them" {
  expect measure(`a b{{answer 1}}c d{{note x y}}e {{note z}} f{{end}}g h`) == (3, first_line)
  expect measure(`a {{answer 1}}b{{end}} c`) == (1, first_line)
}

test "some passages hold no real answer" {
  expect measure(`a{{answer 1}}{{end}}b`) == (0, none)
  expect measure(`a{{answer 1}}. {{note write this}}{{end}}`) == (0, none)
  expect measure("\{\{answer 1}}\n# Team\n- ...\n\{\{end}}") == (3, none)
  expect measure(`{{answer 1}}{{answer 2 see 3}}See 3.{{end}}{{end}}`) == (2, none)
}

test "an answer is real even if its words don't count" {
  expect measure(`{{answer 1}}250{{end}}`, Rules { numbers: :skip }) == (0, first_line)
  expect measure(`{{answer 1}}| Ann |{{end}}`, Rules { tables: :skip }) == (0, first_line)
}

fn is_answer(text: Str) -> Bool { measure(`{{answer 1}}` + text + `{{end}}`).1 is not none }

test "a list is an answer only once something is written in it" {
  margin = each("", "  ", "> ", "- ", "1. ")
  label = each("-", "•", "1.", "12)", "(3)", "a.", "(b)", "iv.")
  blank = each("", " ...", ` {{note later}}`, " [ ]")
  outline = "# Plan\n{margin}{label}{blank}\n{margin}{label}{blank}"
  expect not is_answer(outline)
  for written in ["Ann", "7", "a"] { expect is_answer("{outline} {written}") }
}

test "a short answer isn't taken for a list's number" {
  expect is_answer(each("12", "250.", "1998.", "2.5", "£12.", "No.", "B.", "| 1. |"))
}

test "a bold line is an answer only if it has words outside one bold span" {
  (margin, bold) = (each("", "  ", "> "), each("**", "__"))
  for title in ["=Yes=", "=Our *best* team:=  ", "=*Our team*=\u{a0}", `=Our {{note x}} team=`] {
    expect not is_answer(margin + title.replace("=", bold))
  }

  for text in [
    "=Ann= leads", "Lead: =Ann=", "=Ann= and =Bo=", "- =Ann=", "= Ann =", "~~~\n=a=\n~~~",
  ] {
    expect is_answer(margin + text.replace("=", bold).replace("\n", "\n{margin}"))
  }
}

test "a table is an answer only once something is written below its head" {
  above =
    each("", "# A | B\n", "**A | B**\n", "|---|---|\n", "| A |\n|---|\n\n", "A|B\n-|-\n**C**\n")
  head = each("| Name | Role |", "Name | Role", "| Name |", "| | |")
  rule = each("|---|---|", "---|---", "| :-- | --: |")
  template = "{above}{head}\n{rule}\n"
  expect not is_answer(template) and not is_answer("{template}| | ... |")
  for row in ["| Ann | |", "Ann | lead\n{rule}"] { expect is_answer(template + row) }
}

test "only a row with a table's rule just below it is a head" {
  expect is_answer("| Ann | lead |\n" + each("", "| | |", "---", "\n|---|---|"))
  expect is_answer("Ann leads.\n---|---")
  expect is_answer("~~~\na | b\n---|---\n~~~")
}

// Each « is a place just inside an opening sign, and each » just inside a closing one.
table Signed | source: Str                                 | is_answer: Bool {
  bold       | "**«Our team»**"                            | false
  also_bold  | "__«Our team»:»__"                          | false
  both       | "**«*«Our team»*»**\u{a0}"                  | false
  in_quote   | ">**«“«Our team»”»**"                       | false
  heading    | "- ## («Our team»)»?"                       | false
  brackets   | "We comply («see [«1»]»)», in full»; yes»!" | true
  quoted     | `We are "«local»" and '«cheap»'».`          | true
  curly      | "‘«Why»?»’ „«Warum»“ ‹«Pourquoi»›"          | true
}

test "a note just inside a sign changes nothing, though a space sets it off from its text" {
  (signed, hole) = (each(Signed.all), each(`{{note x}}`, "<!-- x -->", `{{partial 2}}{{end}}`))
  ending = each("", "\n", "\r\n", "\r")
  runs = signed.source.replace("«", "|«").replace("»", "|»").split('|').list()
  written = signed.source.replace("«", "").replace("»", "") + ending
  for has_hole in all_sequences([false, true], runs.size - 1) {
    var source = "{runs[0]}"
    for at, run in runs[1..] {
      (inside, outside) = if has_hole[at] { ("{hole} ", " {hole}") } else { ("", "") }
      source.add(run.replace("«", inside).replace("»", outside))
    }

    expect draft.parse(source + ending).clean == written
    expect is_answer(source + ending) == signed.is_answer
  }
}

test "wherever a note or a tab beside it falls in a title, that's no answer" {
  title = each("**Our team**", "> __Our team:__", "## : Our team", "- > # (Our team)", "1. .")
  for at in 0..=title.size {
    expect not is_answer(title[..at] + `{{note x}}` + title[at..])
  }

  expect not is_answer(each("**Our team\t\{\{note x}}**", "**\{\{note x}}\tOur team**"))
}
