# Reviews

## 2027-01-08, at ccc2024

### What I tried
- About 60 drafts by hand: notes inside markup, code fences, links, tables, underlines,
  placeholders, pointers, and odd lists for `--only`.
- 20,000 random drafts under random rules, with `--out`, `--only` and `--show`. There was no panic,
  leaked note or empty response to a covered question. The characters in answers.md matched
  `--show`, and `--only` listed nothing that gaps.txt lacked.
- Outputs that are links to an input, a draft that's cut short or in UTF-16, a full disk on standard
  output, the clean copy as a draft, and 50 pairs of runs into one folder. All were safe.
- Lines of 300,000 words, marks or brackets, and a 16 MB image address, each in under a second. A
  chain of 2,000 pointers takes 0.5 s, and one of 10,000 takes 13 s, which no real bid has.

### Bugs, worst first
Unless another is given, the only question is `1. Name your team.`

**1. A note at the edge of a bold title makes the title an answer.**

    {{answer 1}}
    **Our team {{note Ann to write this}}**
    {{end}}

- Right: question 1 is not answered, and it exits with 1. Outside the note there's only a bold title
  (rules 5 and 9 in NOTES.md), and README.md says that spare spaces around a note are closed up.
  That's what happens without the space before the note, or with the note after the `**`.
- Seen: "No gaps. Questions covered: 1 of 1. Words: 3.", and exit code 0. proposal.md has
  `**Our team **`, which Markdown shows with raw stars. `**<!-- Ann --> Our team**` is also an answer.
- Such a note also adds a word (rule 4). `We have **20 years {{note check}}** in ports.` counts 7
  words, so it's over a limit of 6. Without the note it counts 6.

**2. After a list item that begins with a code fence, headings are taken for answers.**

    1. ```
       survey --all
       ```

    {{answer 1}}
    ## Our team
    {{end}}

- Right: question 1 is not answered, and it exits with 1. In Markdown the code ends on line 3, and
  README.md says that a passage with only headings is no answer. That's what happens if the item
  has a line of text above its fence.
- Seen: "No gaps. Questions covered: 1 of 1. Words: 7.", and exit code 0. The response is
  `## Our team`, with its `#` signs. A bullet in place of "1." does the same, and so does a fence in
  a quotation that ends with the quotation.

**3. A reference link's hidden label counts as words.** The question is
`1. Give your evidence. {{limit 4}}`.

    {{answer 1}}Read [our survey][harbour survey 2024] today.{{end}}

    [harbour survey 2024]: https://a.example

- Right: 4 words and no gaps. The client sees "Read our survey today.", and the label only stands
  for the address, which never counts (NOTES.md). `[our survey](https://a.example)` gives 4.
- Seen: "Question 1 has 6 words, which is 2 over its limit of 4.", and exit code 1. The client's
  answers.md also shows 6 against a limit of 4.
- A label can also answer. If a line gives the address of `logo`, a passage with only `![][logo]`
  gets "No gaps", though one with only `![](https://a.example/l.png)` is no answer.

### For the owner to decide
These follow from README.md or NOTES.md, but could hurt. I ran each one.

"No gaps" and exit code 0, for a question that isn't really answered:
- The passage has only a title such as `**Our team**:`, `- **Name:**`, `<b>Our team</b>` or
  `Our team`, an HTML table's head, `\newpage`, or a number such as `1.1` or `A.`
- It has only a placeholder that isn't a leftover: `tbc`, `£XXk`, `20XX` or `<insert name>`.
  `(check this with Ann)` also reaches the client, as does an aside in `[ ]` with a blank line in it.
- It has only an empty table's head, with just lines of marks between it and the table above.
- In plain text, a title that's underlined with `~~~~~~~` begins code that never ends, so a later
  heading is an answer.
- A question that asks something itself, such as "Name and describe your firm", is covered once its
  one part, "Address?", is.

"No gaps" and exit code 0, for an answer that's too long:
- The limit is "max 2 pages" or "five hundred words", or the answer is in Chinese.
- Under `headings: skip`, an answer's last paragraph is one line, and `==========` follows the line
  with its `{{end}}`. That paragraph becomes a heading and isn't counted. So it does above
  `----------`, if the `{{end}}` is on the paragraph's own line.
- Under `pointers: skip`, an empty pointer counts no words, but its response is the whole of its
  target. A response of 5 words passed a limit of 2.

A response that loses something:
- A table's row of dashes, `| - | - |`, is left out as a ruled line.
- `2**8` becomes `28`, even in backticks, and `\\server` becomes `\server`.
- `-£{{answer 1}}900{{end}}` gives `900`.

Others:
- `--only 1` exits with 1 when just another question is unanswered, though the ticket asks for 0.
  This is the open question in NOTES.md.
- An image or a link whose line gives an address without `://`, such as `[org]: org.png` or
  `[image1]: <data:image/png;base64,…>`, makes two false gaps for leftovers.
- A draft that's piped in can't be recognized. `cat bid/proposal.md | coverage questions.txt
  /dev/stdin --out bid` replaced it with its clean copy, and its marks and notes were lost.

## 2027-01-08, at 0bfdcba

The code is the same as in the review above, so its three bugs still stand. These are new.

### What I tried
- About 130 cases by hand: the questions file (tags, limits, numbering and wrapped lines), the Where
  column, tables in plain text, lists inside lists and quotations, HTML, and escaped text.
- 2,500 random drafts, each run again with CRLF, with a note at a random place, and with a second
  passage at random places. CRLF changed no result. Nor did the note or the marks change the first
  question's row, apart from drafts where they began a line that was otherwise blank, or sat in a
  bullet's indent. The differences that I read there were those that NOTES.md and README.md give.
- Options in any order, a folder as an input, a file as `--out`, an output that's a folder or a link
  out of the folder, and private outputs. No input or outside file was changed.
- 5,000 questions with all their passages open at once, or all pointing to one answer, a circle of
  2,000 pointers, parts 500 deep, 100,000 notes and 50,000 reference links. Each took under a second.

### Bugs, worst first
Unless another is given, the only question is `1. Name your team.`

**1. A note in a plain-text table moves a figure to another column.** Each `→` here is a tab, as in
a table that's pasted from a spreadsheet.

    {{answer 1}}
    Item→Days→Fee
    Survey→{{note ask Ann}}→900
    Report {{note check}}→5→400
    {{end}}

- Right: the rows are `Survey→→900` and `Report→5→400`, which is what the draft gives without its
  notes. README.md lets spare spaces be closed up, but these tabs say which column a figure is in.
- Seen: "No gaps", and exit code 0. proposal.md and responses.txt have `Survey→900` and
  `Report 5→400`, so the client reads both fees under Days.
- A mark does it too. `{{answer 1}}→Year 1→Year 2` loses its first tab, so each year is above the
  wrong column. Columns that are lined up with spaces also collapse after a note.

**2. A heading after a bullet is taken for an answer.**

    {{answer 1}}
    - ## Our team
    {{end}}

- Right: question 1 is not answered, and it exits with 1. In Markdown that's a heading, and
  README.md says that a passage with only headings and symbols is no answer. `1. ## Our team` gets
  that result.
- Seen: "No gaps. Questions covered: 1 of 1. Words: 4.", and exit code 0. The response keeps the
  `##`, and `headings: skip` doesn't skip the title, which can give a false "over its limit".
- `100. ## Team`, `1. > ## Team`, `<center><h2>Our team</h2></center>` and
  `<a name="t"></a><h2>Team</h2>` are answers too.
- NOTES.md says that Markdown's `#` and `>` never count, but after a bullet both do.
  `- > Best firm ever` counts 5 words, and `> - Best firm ever` counts 4.

**3. A note before `)`, `?`, `!` or `:` adds a word, and leaves a space in the client's copy.** This
is like the end of bug 1 above, but needs no markup. The question is `1. Do you comply? {{limit 5}}`.

    {{answer 1}}We comply (see Annex A {{note check}}).{{end}}

- Right: 5 words and no gaps, as without the note, since a note never counts (rule 4 in NOTES.md).
  The space is closed up before `.`, `,` and `;`.
- Seen: "Question 1 has 6 words, which is 1 over its limit of 5.", and exit code 1. proposal.md and
  the response have `We comply (see Annex A ).` A closing quotation mark does the same.

### For the owner to decide
These follow from README.md or NOTES.md, but could hurt. I ran each one.

A note reaches the client, with "No gaps" and exit code 0:
- A comment's signs are escaped, as a converter from a word processor may leave them. For
  `\<!\-- could go to 700 \--\>`, the response has `<!-- could go to 700 -->`. `&lt;!-- … --&gt;`
  gets through too, and so does a placeholder that's escaped, as in `\[insert name\]`.
- It's written as `%% … %%` or `[//]: // (…)`.
- It's in the questions file, as in `1. Team [ask Ann TBC]`, and so in answers.md.

"No gaps" and exit code 0, for an answer that's too long:
- An optional question is wrapped, and its second line begins with a number, as in "1. Describe any
  social value, in at most" above "3 words. `{{limit 3}} {{optional}}`". That line becomes question
  3 and takes the limit with it. Both are in answers.md.
- Unindented parts are numbered 2a and 2ai, or Q1 and 1.1. The second isn't a part of the first, so
  it escapes that limit.
- The limit is written as `[[limit 3]]`, "20 char max" or "wordcount 3", or only in a `//` comment.
- The rest of the answer is in a footnote, whose text is outside the marks. The response has `[^1]`
  and not the footnote.
- Under `headings: skip`, a `# comment` in indented code isn't counted. Where also gives such a
  comment to the client as the section of a later answer, as it does a front matter's `title: Bid`.

"No gaps" and exit code 0, for a question that isn't really answered:
- The passage has only a blank form: `Name: ________`, `- [ ] Yes` above `- [ ] No`, a table with
  numbered but empty rows (`| 1. | |`), or an empty table whose head is above `+====+`.
- It has only `<img src="logo.png">` or `![](a.png){width="6in"}`.
- It has only an underlined title, with just lines of marks between it and the answer above.

Others:
- In a plain-text table with `-----` under each row, every row is a heading, so it's "not answered".
- A run that exits with 2 leaves the last run's files, so gaps.txt may still say "No gaps".
- If the outputs are made private (mode 600), the next run keeps three of them so, but not gaps.txt.
