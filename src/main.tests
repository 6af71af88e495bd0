// These tests run the real main on a simulated machine. They're grouped by subject.
import tasks
import server/scenarios { CommandResult, check_concurrent, read_file, run_command, write_file }
import ./helpers { reviewed }

const example_questions: [u8] = embed "../example/questions.txt"
const example_draft: [u8] = embed "../example/draft.md"
const example_proposal: [u8] = embed "../example/expected/proposal.md"
const example_answers: [u8] = embed "../example/expected/answers.md"
const example_responses: [u8] = embed "../example/expected/responses.txt"
const example_gaps: [u8] = embed "../example/expected/gaps.txt"
const readme: [u8] = embed "../README.md"
const no_gaps = "No gaps. Questions covered: 1 of 1. Words: 2.\n"

fn with_tool(scene: fn()) {
  files = [("asked", "1. Who?\n"), ("draft", `{{answer 1}}We are. {{note secret}}{{end}}`)]
  scenarios.run(main, autostart: false, files: files.map(x => (x.0, x.1.bytes)), scene)
}

fn run_on(asked: Str, source: Str, options: Str = "--out bid") -> CommandResult {
  write_file("asked", asked)
  write_file("draft", source)
  run_command("asked draft {options}")
}

fn file_of(lines: [Str]) -> Text { lines.join("\n") + "\n" }

fn refusal(message: Str) -> CommandResult {
  CommandResult { exit_code: 2, stderr: "coverage: {message}\n" }
}

// ---- A whole run ----

test "README.md's first run goes as it's shown" with scenarios {
  blocks = readme.utf8_lossy().split_text("```\n").map(block => "{block}")
  [_, asked, _, source, _, command, _, printed, _, clean, _] = blocks else panic("it has 5 blocks")
  with_tool(() => {
    write_file("questions.txt", asked)
    write_file("draft.md", source)
    expect run_command(command.trim().trim_prefix("tmp/main "))
      == CommandResult { exit_code: 1, stdout: printed }
    expect read_file("tmp/bid/proposal.md") == clean
  })
}

test "the example gives a clean proposal, an answer table, responses and a list of gaps"
    with scenarios {
  with_tool(() => {
    write_file("asked", example_questions)
    write_file("draft", example_draft)
    result = run_command("asked draft --out bid/final")
    expect result.exit_code == 1 and result.stdout.bytes == example_gaps
    expect read_file("bid/final/proposal.md")?.bytes == example_proposal
    expect read_file("bid/final/answers.md")?.bytes == example_answers
    expect read_file("bid/final/responses.txt")?.bytes == example_responses
    expect read_file("bid/final/gaps.txt")?.bytes == example_gaps
  })
}

test "it exits with 0 if there are no gaps, and with 1 if there are" with scenarios {
  with_tool(() => {
    expect run_command("asked draft") == CommandResult { stdout: no_gaps }
    write_file("draft", "")
    expect run_command("asked draft") == CommandResult {
      exit_code: 1,
      stdout: "1 gap. Questions covered: 0 of 1. Words: 0.\n- Question 1 is not answered: Who?\n",
    }
  })
}

test "files that were saved on Windows" with scenarios {
  with_tool(() => {
    write_file("asked", "\u{feff}headings: skip\r\n1. Who?\r\n")
    write_file("draft", "\u{feff}# Bid\r\n\{\{answer 1}}\r\nWe are.\r\n\{\{end}}\r\n")
    expect run_command("asked draft") == CommandResult { stdout: no_gaps }
  })
}

// ---- Input that's refused ----

test "input that can't be read is refused with its file and line" with scenarios {
  with_tool(() => {
    expect run_command("asked absent") == refusal("absent: no such file or folder")
    write_file("bad", "1. Who?\n1. \{\{note secret")
    expect run_command("bad draft") == refusal("bad:2: 1. is listed twice")
    expect run_command("asked bad")
      == refusal("bad:2: this note has no }}, or the braces in it aren't in pairs")

    for bytes in [[u8(0xff), 'a'], ['a', 0]] {
      write_file("bad", bytes)
      expect run_command("asked bad")
        == refusal("bad: save this as plain text or Markdown, in UTF-8")
    }

    expect run_command("asked").exit_code == 2
  })
}

test "a limit in the client's wording isn't ignored" with scenarios {
  with_tool(() => {
    source = `{{answer 1}}Ann leads a team of five.{{end}}` + "\n"
    expect run_on("1. Name your team. (Maximum 3 words)\n", source)
      == refusal(`asked:1: this question may state a limit, so add {{limit N}} or {{limit none}}`)
    expect read_file("bid/gaps.txt") is none
  })
}

test "a limit in words doesn't stand in for one in characters" with scenarios {
  with_tool(() => {
    asked = `1. Name your team. (Maximum 200 characters) {{limit 200}}` + "\n"
    advice = `add {{character limit N}} or {{character limit none}}`
    expect run_on(asked, `{{answer 1}}Ann leads.{{end}}` + "\n")
      == refusal("asked:1: this question may state a limit, so {advice}")
  })
}

test "a passage that's never ended is refused" with scenarios {
  with_tool(() => {
    source = `{{answer 1}}Ann leads.{{end}}` + "\n\n" + `{{answer 2}}Our fee is £900.` + "\n"
    expect run_on("1. Name your team.\n2. State your fee.\n", source)
      == refusal("draft:3: this passage for 2 is never ended")
  })
}

test "nothing is written while a note is mistyped" with scenarios {
  with_tool(() => {
    write_file("draft", `{note secret}`)
    expect run_command("asked draft --out bid")
      == refusal("draft:1: a mark or a note needs two braces on each side")
    expect read_file("bid/proposal.md") is none
  })
}

test "a comment that lacks a hyphen is refused" with scenarios {
  with_tool(() => {
    expect run_on(
      "1. State your fee.\n",
      `{{answer 1}}Fee 900 <!- could go to 700 ->{{end}}` + "\n",
    ) == refusal("draft:1: a comment begins with <!-- and its two hyphens")
  })
}

test "a reviewer's comment doesn't reach the client" with scenarios {
  with_tool(() => {
    expect run_on("1. Name your team.\n", `{{answer 1}}Ann leads. {>> weak <<}{{end}}` + "\n")
      == refusal(`draft:1: the client could read this comment, so write it as {{note like this}}`)
    expect read_file("bid/proposal.md") is none
  })
}

test "a comment whose signs were escaped doesn't reach the client" with scenarios {
  with_tool(() => {
    advice = `the client could read this comment, so write it as {{note like this}}`
    converted = ["# Fees\n", `{{answer 1}}Fee 900 \<!\-- could go to 700 \--\>{{end}}`]
    expect run_on("1. State your fee.\n", file_of(converted), "--show 1")
      == refusal("draft:3: {advice}")

    named = [
      `{{note We write &lt;!-- in HTML}}`,
      `{{answer 1}}Fee 900.{{end}} &lt;!-- could go to 700 --&gt;`,
    ]
    expect run_on("1. State your fee.\n", file_of(named)) == refusal("draft:2: {advice}")
    expect read_file("bid/proposal.md") is none
  })
}

fn damaged(source: [u8], edits: [(u16, u8?)]) -> Text {
  var bytes = copy source
  for (position, new_byte) in edits {
    at = Int(position) % source.size
    if at >= bytes.size { continue }
    if new_byte is some(byte) { bytes[at] = byte } else { _ = bytes.remove(at) }
  }

  bytes.utf8_lossy()
}

test "damaged input is refused or reviewed, with no panic or hang" (
  edits: List<(u16, u8?)>,
  is_in_draft: Bool,
) {
  asked = damaged(example_questions, if is_in_draft { [] } else { edits })
  source = damaged(example_draft, if is_in_draft { edits } else { [] })
  _ = tasks.isolated(limits: tasks.Limits { cpu: :total(1s), memory: 1 << 28 }, () => {
    bid = reviewed(asked, source) catch _ { return 0 }
    bid.report().size + bid.found.responses.render(bid.client.questions.all).size
  })
}

// ---- Coverage and counts ----

test "a circle of pointers covers nothing, and nor does a pointer to too little" with scenarios {
  with_tool(() => {
    asked = """
      1. Describe your method.
      2. How will you consult?
      3. State your fee.
      4. Explain your fee.
      5. Who pays expenses?

      """
    source = [
      `{{answer 1 see 2}}See 2.{{end}}`,
      `{{answer 2 see 1}}See 1.{{end}}`,
      `{{partial 3}}About £900.{{end}}`,
      `{{answer 4 see 3}}See 3.{{end}}`,
      `{{answer 5 see 9}}See 9.{{end}}`,
    ]
    report = """
      9 gaps. Questions covered: 0 of 5. Words: 10.
      - Question 1 is not answered: Describe your method.
      - Question 2 is not answered: How will you consult?
      - Question 3 is partly answered: State your fee.
      - Question 4 is partly answered: Explain your fee.
      - Question 5 is not answered: Who pays expenses?
      - Draft line 1: the pointer from 1 to 2 leads to a question that isn't covered, and back to 1.
      - Draft line 2: the pointer from 2 to 1 leads to a question that isn't covered, and back to 2.
      - Draft line 4: the pointer from 4 to 3 leads to only part of an answer.
      - Draft line 5: the pointer from 5 to 9 leads to a question that the client didn't ask.

      """
    expect run_on(asked, file_of(source)) == CommandResult { exit_code: 1, stdout: report }
  })
}

test "an optional question is a gap only once it's begun" with scenarios {
  with_tool(() => {
    asked = """
      1. Name your team.
      2. Describe any social value. \{\{optional}}
        2.1 Local jobs?
        2.2 Training?
      3. Add anything else. \{\{optional}}
        3.1 Awards?

      """
    source = [`{{answer 1}}Ann leads.{{end}}`, `{{answer 2.1}}We hire two apprentices.{{end}}`]
    report = """
      2 gaps. Questions covered: 2 of 6. Words: 6.
      - Question 2 is partly answered (it needs 2.2): Describe any social value.
      - Question 2.2 is not answered: Training?

      """
    expect run_on(asked, source.join("\n\n") + "\n")
      == CommandResult { exit_code: 1, stdout: report }
  })
}

test "words are counted by the client's rules, and once where passages overlap" with scenarios {
  with_tool(() => {
    asked = """
      hyphens: split
      slashes: split
      numbers: skip
      symbols: skip
      total limit: 10
      1. Describe your offer. \{\{limit 7}}

      """
    source = "Our offer:\n\n"
      + `{{answer 1}}Long-term advice {{partial 1}}and/or audits{{end}} & 2 visits for £900.{{end}}`
      + " Thank you.\n"
    report = """
      2 gaps. Questions covered: 1 of 1. Words: 12.
      - Question 1 has 8 words, which is 1 over its limit of 7.
      - The proposal has 12 words, which is 2 over its limit of 10.

      """
    expect run_on(asked, source) == CommandResult { exit_code: 1, stdout: report }
  })
}

test "an empty template is no answer" with scenarios {
  with_tool(() => {
    asked = "headings: skip\n1. Name your team.\n2. List your fees.\n3. Are you insured?\n"
    source = """
      \{\{answer 1}}
      **Our team**

      | Name | Role |
      |---|---|
      | \{\{note ask Ann}} | |
      \{\{end}}

      \{\{answer 2}}
      | Item | Fee |
      |---|---|
      | Survey | £900 |
      \{\{end}}

      \{\{answer 3}}**Yes**, for **£5m**\{\{end}}

      """
    report = """
      2 gaps. Questions covered: 2 of 3. Words: 11.
      - Question 1 is not answered: Name your team.
      - Draft line 1: the passage for 1 covers nothing, since it holds no answer.

      """
    expect run_on(asked, source) == CommandResult { exit_code: 1, stdout: report }
  })
}

test "a heading in a list or among tags is no answer" with scenarios {
  with_tool(() => {
    asked = [
      "1. Name your team.",
      "2. State your fee.",
      "3. Give your plan.",
      `4. Quote a client. {{limit 4}}`,
    ]
    source = [
      "\{\{answer 1}}\n- ## Our team\n\{\{end}}\n",
      "\{\{answer 2}}\n<center><h2>Our fee</h2></center>\n\{\{end}}\n",
      "\{\{answer 3}}\n1. > ## Plan\n\{\{end}}\n",
      "\{\{answer 4}}\n- > Best firm ever\n\{\{end}}\n",
    ]
    report = """
      6 gaps. Questions covered: 1 of 4. Words: 11.
      - Question 1 is not answered: Name your team.
      - Question 2 is not answered: State your fee.
      - Question 3 is not answered: Give your plan.
      - Draft line 1: the passage for 1 covers nothing, since it holds no answer.
      - Draft line 5: the passage for 2 covers nothing, since it holds no answer.
      - Draft line 9: the passage for 3 covers nothing, since it holds no answer.

      """
    expect run_on(file_of(asked), source.join("\n"))
      == CommandResult { exit_code: 1, stdout: report }
  })
}

test "a heading below code in a list or a quotation is no answer" with scenarios {
  with_tool(() => {
    source = [
      "1. ```\n   survey\n   ```\n",
      "\{\{answer 1}}\n## Our team\n\{\{end}}\n",
      "> ```\n> tides\n",
      "\{\{answer 2}}\n## Our fee\n\{\{end}}\n",
    ]
    report = """
      4 gaps. Questions covered: 0 of 2. Words: 7.
      - Question 1 is not answered: Name your team.
      - Question 2 is not answered: State your fee.
      - Draft line 5: the passage for 1 covers nothing, since it holds no answer.
      - Draft line 12: the passage for 2 covers nothing, since it holds no answer.

      """
    expect run_on("1. Name your team.\n2. State your fee.\n", source.join("\n"))
      == CommandResult { exit_code: 1, stdout: report }
  })
}

test "a note doesn't make a title an answer, or add a word" with scenarios {
  with_tool(() => {
    asked = "1. Name your team.\n2. State your fee.\n3. Do you comply? \{\{limit 5}}\n"
    source = [
      "\{\{answer 1}}\n**Our team \{\{note Ann to write this}}**\n\{\{end}}",
      `{{answer 2}}**<!-- Bo --> Our fee**{{end}}`,
      `{{answer 3}}We comply (see Annex A {{note check}}).{{end}}`,
    ]
    report = """
      4 gaps. Questions covered: 1 of 3. Words: 9.
      - Question 1 is not answered: Name your team.
      - Question 2 is not answered: State your fee.
      - Draft line 1: the passage for 1 covers nothing, since it holds no answer.
      - Draft line 5: the passage for 2 covers nothing, since it holds no answer.

      """
    expect run_on(asked, source.join("\n\n") + "\n")
      == CommandResult { exit_code: 1, stdout: report }
    expect read_file("bid/proposal.md")
      == "**Our team**\n\n**Our fee**\n\nWe comply (see Annex A).\n"
  })
}

// ---- Leftovers ----

test "a placeholder covers nothing, even by way of a pointer" with scenarios {
  with_tool(() => {
    source = ["## Team", `{{answer 1}}[Names TBC]{{end}}`, `{{answer 2 see 1}}See above.{{end}}`]
    report = """
      5 gaps. Questions covered: 0 of 2. Words: 5.
      - Question 1 is not answered: Name your team.
      - Question 2 is not answered: Who leads it?
      - Draft line 3: the passage for 1 covers nothing, since it holds no answer.
      - Draft line 5: the pointer from 2 to 1 leads to no answer.
      - Draft line 3: "[Names TBC]" looks like a placeholder or a note.

      """
    expect run_on("1. Name your team.\n2. Who leads it?\n", source.join("\n\n") + "\n")
      == CommandResult { exit_code: 1, stdout: report }
    expect read_file("bid/proposal.md") == "## Team\n\n[Names TBC]\n\nSee above.\n"
  })
}

test "a leftover is a gap, whether it's marked or not" with scenarios {
  with_tool(() => {
    source = """
      \{\{note
      TODO: agree the fee
      }}
      \{\{answer 1}}Our fee is £XX,XXX, with expenses TBD.\{\{end}}

      Ann leads. [Note: she
        may leave]

      """
    report = """
      2 gaps. Questions covered: 1 of 1. Words: 13.
      - Draft line 4: "XX" looks like a placeholder or a note.
      - Draft line 6: "[Note: she may leave]" looks like a placeholder or a note.

      """
    expect run_on("1. State your fee.\n", source) == CommandResult { exit_code: 1, stdout: report }
  })
}

test "links, escaped brackets and notes aren't leftovers" with scenarios {
  with_tool(() => {
    source = [
      `{{answer 1}}Read [our report](https://a.example/TBC) [1] and [the survey][site].`,
      `It covers XXL vessels \[sic]. {{note [check this] TBC}}{{end}}`,
      "\n[site]: https://a.example\n",
    ]
    expect run_on("1. Give your evidence.\n", source.join("\n"))
      == CommandResult { stdout: "No gaps. Questions covered: 1 of 1. Words: 12.\n" }
  })
}

// ---- The clean copy ----

test "a mark doesn't flatten a list" with scenarios {
  with_tool(() => {
    expect run_on("1. Name your deputy.\n", "- Ann\n\{\{answer 1}}  - Bo\{\{end}}\n")
      == CommandResult { stdout: "No gaps. Questions covered: 1 of 1. Words: 4.\n" }
    expect read_file("bid/proposal.md") == "- Ann\n  - Bo\n"
  })
}

test "a mark doesn't take away a line break" with scenarios {
  with_tool(() => {
    expect run_on("1. Who?\n", "\{\{answer 1}}Ann\{\{end}}  \nBo\n").exit_code == 0
    expect read_file("bid/proposal.md") == "Ann  \nBo\n"
  })
}

test "a mark or a note doesn't move a fee to another column" with scenarios {
  with_tool(() => {
    source = [
      "\{\{answer 1}}\tDays\tFee",
      "Survey\t\{\{note ask Ann}}\t900",
      "Report \{\{note check}}\t5\t400\{\{end}}",
    ]
    columns = "\tDays\tFee\nSurvey\t\t900\nReport\t5\t400\n"
    expect run_on("1. State your fee.\n", file_of(source), "--show 1") == CommandResult {
      stdout: columns,
      stderr: "No gaps. Questions covered: 1 of 1. Words: 7.\n",
    }

    expect run_command("asked draft --out bid").exit_code == 0
    expect read_file("bid/proposal.md") == columns
  })
}

test "a note leaves no space inside brackets, quotation marks or emphasis" with scenarios {
  with_tool(() => {
    source = [
      `{{answer 1}}We have *20 years {{note check}}* in ports ({{note which?}} see A).`,
      `Why us {{note Bo}}? We are "local {{note are we?}}" and {{note Cy}}**cheap**.`,
      `*{{note ask her}} Ann leads.{{end}}`,
    ]
    expect run_on("1. Describe your firm.\n", file_of(source), "--show 1") == CommandResult {
      stdout: "We have *20 years* in ports (see A).\nWhy us? We are \"local\" and cheap.\n* Ann leads.\n",
      stderr: "No gaps. Questions covered: 1 of 1. Words: 18.\n",
    }
  })
}

// ---- Responses and --show ----

test "--show prints a response, and sends the gaps to standard error" with scenarios {
  with_tool(() => {
    asked = """
      2. Describe your method.
        2(a) How will you gather evidence?
        2(b) How will you manage risk?
      """
    source = [
      `{{partial 2b}}We keep a risk log.{{end}}`,
      "\nThis is for no question.\n",
      `{{answer 2a}}We study sales {{note if they have any}} and {{answer 2b}}survey riders.`
        + `{{end 2a}} Two seasons cut the risk.{{end 2b}}`,
      `{{partial 2a}}We also ride a ferr{{end}}y daily.`,
    ]
    response = """
      We keep a risk log.

      We study sales and survey riders. Two seasons cut the risk.
      We also ride a ferry

      """
    expect run_on(asked, file_of(source), "--show 2") == CommandResult {
      stdout: response,
      stderr: "No gaps. Questions covered: 3 of 3. Words: 27.\n",
    }
  })
}

test "--show works with --out, but nothing is written for an unknown number" with scenarios {
  with_tool(() => {
    for number in ["7b", "1,1"] {
      expect run_command("asked draft --out bid --show {number}")
        == refusal("asked has no question {number}")
    }

    expect read_file("bid/proposal.md") is none
    expect run_command("asked draft --out bid --show 1")
      == CommandResult { stdout: "We are.\n", stderr: no_gaps }
    expect read_file("bid/gaps.txt") == no_gaps
  })
}

test "an empty response prints nothing" with scenarios {
  with_tool(() => {
    expect run_on(`1 Who? {{optional}}`, file_of(["Hello."]), "--show 1")
      == CommandResult { stderr: "No gaps. Questions covered: 0 of 1. Words: 1.\n" }
  })
}

test "a response follows pointers, and its number matches as in a mark" with scenarios {
  with_tool(() => {
    asked = """
      1. How will you gather evidence?
      2. Who will you ask?
      3. How will you consult?
        3(a) With riders?
      """
    source = [
      `{{answer 1}}We survey riders.{{end}}` + "\n",
      `{{answer 2 see 1}}See question 1.{{end}}` + "\n",
      `{{answer 3a see 2}}See question 2.{{end}} {{partial 3a see 1}}{{end}}` + "\n",
      `{{partial 3a}}We also hold two meetings.{{end}}`,
    ]
    expect run_on(asked, file_of(source), "--show 3A") == CommandResult {
      stdout: "We survey riders.\n\nWe also hold two meetings.\n",
      stderr: "No gaps. Questions covered: 4 of 4. Words: 14.\n",
    }
  })
}

test "a response has no raw Markdown, but keeps its leftovers" with scenarios {
  with_tool(() => {
    source = [
      `{{answer 1}}`,
      "## Our team ##\n",
      `**Ann** leads our C# work \[sic].  `,
      "- Bo\n  - Cy\n\n---\n",
      "| Name | Days |\n|---|---|\n| Ann | TBC |",
      `{{end}}`,
    ]
    response = """
      Our team

      Ann leads our C# work [sic].
      - Bo
        - Cy

      | Name | Days |
      | Ann | TBC |

      """
    report = """
      1 gap. Questions covered: 1 of 1. Words: 10.
      - Draft line 12: "TBC" looks like a placeholder or a note.

      """
    expect run_on("headings: skip\ntables: skip\n1. Name your team.\n", file_of(source), "--show 1")
      == CommandResult { exit_code: 1, stdout: response, stderr: report }
  })
}

test "a response keeps a # in an item's code, but not in the heading below it" with scenarios {
  with_tool(() => {
    source = [
      "\{\{answer 1}}\r\nOur plan\r\n========\r\n\r",
      "1. ```\r\n   # survey\r\n\r",
      "## Savings\r\nCosts change by -**15**\\%.\r\n\{\{end}}\r",
    ]
    expect run_on("1. Give your plan.\r\n", file_of(source), "--show 1") == CommandResult {
      stdout: "Our plan\n\n1. ```\n   # survey\n\nSavings\nCosts change by -15%.\n",
      stderr: "No gaps. Questions covered: 1 of 1. Words: 10.\n",
    }
  })
}

test "a response doesn't change a figure" with scenarios {
  with_tool(() => {
    source = [
      `Fee £48{{answer 1}},000 in all{{end}}.` + "\n",
      `Change: -£{{partial 1}}900, or 15{{end}}% of it.` + "\n",
      `In 2019-{{partial 1}}24 we ran 2**10 **trials**.{{end}}`,
    ]
    expect run_on("hyphens: split\n1. State your fee.\n", file_of(source), "--show 1")
      == CommandResult {
        stdout: "£48,000 in all\n\n-£900, or 15%\n\n24 we ran 2**10 trials.\n",
        stderr: "No gaps. Questions covered: 1 of 1. Words: 17.\n",
      }
  })
}

test "a response that begins partway along a tabbed row begins with its own cell" with scenarios {
  with_tool(() => {
    source = ["Survey\t\{\{answer 1}}2\t900", "Report\t5\t400\{\{end}}"]
    expect run_on("1. State your fee.\n", file_of(source), "--show 1") == CommandResult {
      stdout: "2\t900\nReport\t5\t400\n",
      stderr: "No gaps. Questions covered: 1 of 1. Words: 6.\n",
    }
  })
}

// ---- --only ----

// A bid that several partners have worked on, with every kind of gap.
fn with_shared_bid(scene: fn()) {
  asked = [
    "total limit: 20",
    `1. Describe your firm. {{limit 3}}`,
    `2. Describe your method. {{limit 8}}`,
    `  2(a) How will you gather evidence? {{character limit 20}}`,
    "  2(b) How will you manage risk?",
    "3. How will you consult staff?",
    "4. State your fee.",
  ]
  source = [
    `{{answer 1}}We have advised ports since TBC.{{end}}` + "\n",
    `{{answer 2a}}We will study three years of ticket sales.{{end}}`,
    `{{answer 2b}}[Ask Priya]{{end}}` + "\n",
    `{{answer 3 see 2b}}See above.{{end}}`,
    `{{answer 9}}It costs £900.{{end}}`,
    "TODO",
  ]
  with_tool(() => {
    write_file("asked", file_of(asked))
    write_file("draft", file_of(source))
    scene()
  })
}

test "--only lists the gaps of a question and its parts, once each" with scenarios {
  with_shared_bid(() => {
    report = """
      6 gaps. Questions covered: 2 of 6. Words: 22.
      - Question 2 is partly answered (it needs 2(b)): Describe your method.
      - Question 2 has 10 words, which is 2 over its limit of 8.
      - Question 2(a) has 42 characters, which is 22 over its limit of 20.
      - Question 2(b) is not answered: How will you manage risk?
      - Draft line 4: the passage for 2b covers nothing, since it holds no answer.
      - Draft line 4: "[Ask Priya]" looks like a placeholder or a note.

      """
    for numbers in ["2,2a", "2", "2,2."] {
      expect run_command("asked draft --only {numbers}")
        == CommandResult { exit_code: 1, stdout: report }
    }
  })
}

test "--only keeps the usual order, and its numbers match as in a mark" with scenarios {
  with_shared_bid(() => {
    report = """
      4 gaps. Questions covered: 2 of 6. Words: 22.
      - Question 2(b) is not answered: How will you manage risk?
      - Question 4 is not answered: State your fee.
      - Draft line 4: the passage for 2b covers nothing, since it holds no answer.
      - Draft line 4: "[Ask Priya]" looks like a placeholder or a note.

      """
    for numbers in ["4,2.B", "'4, 2(b),'", "4 --only 2b"] {
      expect run_command("asked draft --only {numbers}")
        == CommandResult { exit_code: 1, stdout: report }
    }
  })
}

test "--only doesn't follow pointers, and --show may show any question" with scenarios {
  with_shared_bid(() => {
    report = """
      2 gaps. Questions covered: 2 of 6. Words: 22.
      - Question 3 is not answered: How will you consult staff?
      - Draft line 6: the pointer from 3 to 2b leads to no answer.

      """
    expect run_command("asked draft --only 3") == CommandResult { exit_code: 1, stdout: report }
    expect run_command("asked draft --only 3 --show 2a") == CommandResult {
      exit_code: 1,
      stdout: "We will study three years of ticket sales.\n",
      stderr: report,
    }
  })
}

test "--only changes none of the files" with scenarios {
  with_shared_bid(() => {
    full = run_command("asked draft --out all")
    expect run_command("asked draft --out mine --only 3").stdout.starts_with("2 gaps")
    expect read_file("mine/gaps.txt") == full.stdout
    for name in ["proposal.md", "answers.md", "responses.txt"] {
      expect read_file("mine/{name}") is some(text) and read_file("all/{name}") == text
    }
  })
}

test "--only refuses an unknown number or an empty list, and writes nothing" with scenarios {
  with_shared_bid(() => {
    expect run_command("asked draft --out bid --only 1,77") == refusal("asked has no question 77")
    expect run_command("asked draft --out bid --only '1 2'") == refusal("asked has no question 1 2")
    for numbers in ["''", ",", "' , '", "1 --only ''"] {
      expect run_command("asked draft --out bid --only {numbers}")
        == refusal("--only needs numbers, as in --only 2,4b")
    }

    expect read_file("bid/proposal.md") is none
  })
}

test "--only lists a shared line with its first leftover" with scenarios {
  with_tool(() => {
    source = [
      `{{answer 1}}Ann leads, with TBC.{{end}} {{answer 2}}Our fee is £XXX,`,
      `with tax.{{end}} TODO`,
      `{{answer 1}}Bo helps [if free].{{end}}`,
    ]
    report = """
      1 gap. Questions covered: 2 of 2. Words: 15.
      - Draft line 1: "TBC" looks like a placeholder or a note.

      """
    expect run_on("1. Name your team.\n2. State your fee.\n", file_of(source), "--only 2")
      == CommandResult { exit_code: 1, stdout: report }
  })
}

test "--only exits with 0 for no gaps, but not while another question is skipped" with scenarios {
  with_tool(() => {
    fee = `{{answer 2}}Our fee is £900.{{end}}` + "\n"
    write_file("asked", "1. Name your team.\n2. State your fee.\n")
    write_file("draft", `{{answer 1}}Ann leads.{{end}}` + "\n\n" + fee)
    expect run_command("asked draft --only 2")
      == CommandResult { stdout: "No gaps. Questions covered: 2 of 2. Words: 6.\n" }

    write_file("draft", fee)
    expect run_command("asked draft --only 2") == CommandResult {
      exit_code: 1,
      stdout: "1 gap outside the chosen questions. Questions covered: 1 of 2. Words: 4.\n",
    }
  })
}

test "--only counts the gaps outside the chosen questions" with scenarios {
  with_tool(() => {
    source = `{{answer 1}}Ann leads.{{end}}` + "\n\nOur fee is TBC.\n"
    expect run_on("1. Name your team.\n2. State your fee.\n", source, "--only 1") == CommandResult {
      exit_code: 1,
      stdout: "2 gaps outside the chosen questions. Questions covered: 1 of 2. Words: 6.\n",
    }
  })
}

// ---- The files that --out writes ----

test "an input is never overwritten" with scenarios {
  name = each("proposal.md", "answers.md", "responses.txt", "gaps.txt")
  arguments = each("{name} draft", "asked {name}")
  with_tool(() => {
    write_file(name, "1. Who?\n")
    expect run_command("{arguments} --out .")
      == refusal("{name} would be overwritten, so choose another --out")
    expect read_file(name) == "1. Who?\n"
  })
}

test "a draft isn't overwritten by the responses" with scenarios {
  with_tool(() => {
    source = `{{answer 1}}We know ports.{{end}}` + "\n"
    write_file("asked", "1. Why you?\n")
    write_file("bid/responses.txt", source)
    expect run_command("asked bid/responses.txt --out bid")
      == refusal("bid/responses.txt would be overwritten, so choose another --out")
    expect read_file("bid/responses.txt") == source and read_file("bid/proposal.md") is none
  })
}

test "it exits with 3 if it can't write" with scenarios {
  with_tool(() => {
    result = run_command("asked draft --out draft")
    expect result.exit_code == 3 and result.stdout == ""
  })
}

test "two runs on one folder act as if one ran after the other" with scenarios {
  with_tool(() => {
    write_file("other", `{{answer 1}}Another longer draft.{{end}}`)
    check_concurrent("asked draft --out bid", "asked other --out bid")
  })
}

test "whatever fails, gaps.txt is only ever beside the files that it describes" with scenarios {
  with_tool(() => {
    expect run_command("asked draft --out bid").exit_code == 0
    write_file("draft", "Unmarked.")
    simulate(() => { _ = run_command("asked draft --out bid") })

    if read_file("bid/gaps.txt") is some(report) {
      is_old = report == no_gaps
      expect read_file("bid/proposal.md") == if is_old { "We are." } else { "Unmarked." }
      expect read_file("bid/answers.md")?.contains("| covered |") == is_old
      expect read_file("bid/responses.txt")
        == if is_old {
          "=== 1: 7 characters ===\nWe are.\n\n"
        } else {
          "=== 1: 0 characters ===\n\n"
        }
    }
  })
}
