# Proposal Answer Coverage

Clients often reject a proposal that skips a question or goes over a word limit. `coverage` is a
command that catches this before you send it. You list the client's numbered questions in one file,
and mark the passages that answer them in your draft. It tells you what's missing or too long, and
writes a clean copy for the client, without your marks and internal notes.

## A first run
Save the client's questions as questions.txt:

```
1. Name your team. {{limit 5}}
2. State your fee.
3. Who pays expenses?
4. Give two references.
```

Save your draft as draft.md. Each answer is between a mark and an `{{end}}`, and the third points to
the second.

```
{{answer 1}}Ann leads a team of five.{{end}}

{{answer 2}}Our fee is £900, with expenses. {{note We could go to 700.}}{{end}}

{{answer 3 see 2}}See our fee.{{end}}
```

Run `stet build` in this project, which builds the command as tmp/main. Then run it on your files:

```
tmp/main questions.txt draft.md --out tmp/bid
```

It prints the gaps, which are the things to mend before the proposal goes out:

```
2 gaps. Questions covered: 3 of 4. Words: 15.
- Question 1 has 6 words, which is 1 over its limit of 5.
- Question 4 is not answered: Give two references.
```

It also writes the clean copy to tmp/bid/proposal.md:

```
Ann leads a team of five.

Our fee is £900, with expenses.

See our fee.
```

That's one of four files in the folder:

| File | For | What it holds |
|---|---|---|
| proposal.md | the client | the draft without its marks and notes |
| answers.md | the client | each question's status and word count, and where in proposal.md it's answered |
| responses.txt | a portal | each question's response, under a line such as `=== 2(a): 118 characters ===` |
| gaps.txt | you | what's unanswered, too long or wrongly marked |

Mend the draft and run it again, until it says "No gaps". The folder example/ has a longer bid, with
all four of its files.

## What is proved, and what is only tested
These things are proved for every input that the command accepts:
- The clean copy has exactly the words that are outside your marks and notes, in order. Catching a
  mistyped note is mostly only tested.
- A question is covered only when all its required parts are, and a pointer that leads to no real
  answer covers nothing.
- A word counts once for a question, however many of its passages hold it.
- The command exits with 0 after a review only if every required question is covered, no count is
  over its limit, and no placeholder such as TBC was found.
- No file is replaced until the system has said that it's neither of your two inputs.

Reading the draft is only tested. That means finding where each passage begins and ends, and what is
a word, a heading, a table or a placeholder. A mistake there could give a false "No gaps" while
every proof stays true, and [Limits](#limits) lists the known cases. Printing the gaps and writing
the other three files are also only tested. [The last section](#the-proofs-and-tests-in-detail) says
exactly where each proof stops.

The rest of this page is the fine print.

## Options and exit codes
Without `--out`, the command only prints the gaps. It exits with 0 if there are none and 1 if there
are some. It exits with 2, and writes nothing, if an input can't be understood, and with 3 if it
can't write.

`--show 2a` prints that question's response, or nothing if it's empty, and sends the gaps to
standard error. It works with or without `--out`, and the exit code is the same. The number matches
as in a mark, and for an unknown one it exits with 2 and writes nothing.

`--only 2,4b` lists [just the gaps of those questions](#your-own-gaps).

## The client's questions

    // A comment
    hyphens: split

    1. Describe your firm. {{limit 25}}
    2. Describe your approach. {{limit 35}}
      2(a) How will you gather evidence? {{character limit 200}}
      2(b) Which software will you use? {{optional}}

Each question goes on one line, after its whole number. Questions nest by their numbers, so 2.1 and
2(a) are parts of 2. A question's limit takes in the words of its parts. A comment needs a line of
its own, since the client reads each question's wording in answers.md.

A limit is never guessed from the wording. If the wording, without the question's number, has both a
digit and "word" or "words", in any case and with no letter on either side, the question is refused
until you add `{{limit N}}` or `{{limit none}}`. With `none` it has no limit of its own, though its
parents' limits and the total still apply.

A question may also have one `{{character limit N}}` or `{{character limit none}}`, which is for its
[response](#responses). Wording with a digit and "character", "characters" or "chars" is refused in
the same way until it has one. Neither kind of tag stands in for the other.

The client's counting rules go on lines of their own. The first choice is the default.

| Rule | Choices | What it's about |
|---|---|---|
| `hyphens:` | `join`, `split` | whether "long-term" is one word or two |
| `slashes:` | `join`, `split` | the same for "and/or" |
| `numbers:` | `count`, `skip` | words with digits and no letters, such as "£48,000" |
| `symbols:` | `count`, `skip` | a lone "&", dash or bullet |
| `headings:` | `count`, `skip` | Markdown headings |
| `tables:` | `count`, `skip` | lines that begin with `\|` |
| `pointers:` | `count`, `skip` | whether an answer also counts for a question that points to it |
| `spaces:` | `count`, `skip` | whether white space, line breaks included, counts as characters |
| `total limit:` | `none`, or a number | the words of the whole proposal, marked or not |

## The draft
The draft is Markdown or plain text, in UTF-8, with these marks anywhere in it:

| Mark | Meaning |
|---|---|
| `{{answer 1}}` … `{{end}}` | This passage answers 1 fully. For several questions, write `{{answer 1, 2a}}`. |
| `{{partial 1}}` … `{{end}}` | It answers 1 in part. |
| `{{answer 3 see 1}}` … `{{end}}` | A pointer: the answer to 1 answers 3 too. Put your own "See above" between the marks, or nothing. `partial` can point as well. |
| `{{end 1}}` | Ends the passage for 1, where passages overlap. A bare `{{end}}` ends the latest mark that's still open. |
| `{{note anything}}` or `<!-- anything -->` | An internal note. It can span lines, and hold other marks. |

A question that has required parts is covered when they all are. Any other is covered by a full
answer, or by a full pointer to a covered question. So partial answers never add up to a full one,
and an optional part never covers its question. A passage that holds only headings, symbols, a
list's numbers or notes is no answer, and nor is a pointer's own text. Whether the words are a good
answer is for you to judge.

An empty template is no answer either. That means a line that is wholly one bold span, in `**` or
`__`, and a table's first row when a `---|---` line is just below it, with or without outer bars.
Their words still count. A bold line isn't a heading, so `headings: skip` doesn't skip it, and Where
doesn't name it.

Headings, quotations and code fences are recognized after any bullets, list numbers or `>` that
begin their line. Code in a quotation ends with the quotation. An HTML heading may be among other
tags, as in `<center><h2>Our team</h2></center>`.

To print two braces, write `\{\{` or `\}\}`, and for an arrow after a comment, `--\>`. A `{>>`
outside a note stops the run as a mistyped note. So does `<!` with a hyphen or a dash whose signs a
converter has escaped, as in `\<!\--` or `&lt;!--`.

Spare spaces around a mark or a note are closed up, so `(see A {{note check}}).` gives `(see A).`
These spaces go too:
- Those before it, if only closing signs follow it, up to white space or the line's end. They are
  `) ] ? ! : . , ; * _` and quotation marks.
- Those after it, if only opening signs precede it, back to white space or the line's start. They
  are `( [ * _` and quotation marks.

These are kept for the layout:
- The spaces after a list's bullet or number, or a heading's `#` signs.
- Every tab in a line that has text for the client.
- Where marks or notes begin an unindented line, two or more spaces between the last of them and a
  bullet or a list's number.
- The two or more spaces that end a draft line, outside a note, if it has text for the client.

### Leftovers
These are leftovers, anywhere in the clean copy, marked or not:
- TBC, TBD, TODO, or two or more Xs together, in capitals and with no letter or digit on either
  side.
- A `[` and everything to the next `]` in the same paragraph, if that holds at least two letters.
  Markdown's links, images and footnotes are exempt, as is `\[`, so write `\[sic]`. `[site]` is a
  link only if a line gives its address.

Nothing in a link's address is a leftover. Leftovers stay in proposal.md and count as words, but a
word that holds any part of one is no answer. The passage's other words can still answer. Each draft
line on which a leftover begins is one gap, which quotes the line's first. These follow all other
gaps, in line order:

    - Draft line 3: "[Names TBC]" looks like a placeholder or a note.

## Responses
A question's response is text from the clean copy:
- It takes the passages, full or partial, of the question and of its parts at any depth. A word that
  a mark cuts is taken whole. The rules for counting words leave nothing out.
- Wherever the marks fall, a word that begins with a digit brings a £, $ or € directly before it,
  and a minus (`-` or `−`) before either, unless that follows a letter, a digit, a % or a hyphen.
  One that ends with a digit brings a % directly after it.
- A pointer adds all that its target takes, and not its own text. With `pointers: skip`, a pointer
  whose text has a letter or a digit adds that text instead.
- The text is in the proposal's order, and none comes twice. Passages that overlap, or have only
  white space between them, make one piece. One blank line parts the pieces.
- Portals show Markdown raw, so it leaves out a heading's `#` signs with their spaces, whole ruled
  lines such as `|---|`, a backslash that escapes punctuation, and every `**` that isn't between two
  digits, as in `2**10`. Other markup and leftovers stay as written.
- Each piece is then trimmed, and dropped if it's empty. It keeps the tabs that begin it, if its
  first line has another tab between two words.
- Lines end in LF, with no white space before it, and several blank lines become one. Other line
  breaks and indents stay.

Its characters are its Unicode code points, so `£` and a line break are one each. The newline that's
printed after it isn't counted. Going over a limit is a gap, after that question's gap for words:

    - Question 1 has 25 characters, which is 5 over its limit of 20.

If any question has a limit in characters, answers.md has two more columns, Characters and Character
limit.

## Your own gaps
`--only 2,4b` chooses those questions and their parts at any depth, but not their parents or the
questions that they point to. The numbers are parted by commas, and match as in a mark. For an
unknown number or an empty list, it exits with 2 and writes nothing.

It lists the gaps that belong to the chosen questions, once each, in their usual order and wording.
These belong to a question:
- It's not answered, partly answered, or over its limit in words or characters.
- A passage for it, or a pointer from it, is faulty.
- A draft line's gap for leftovers, if any leftover that begins on that line begins between the
  marks of a passage or pointer for it. The gap still quotes the line's first, which may not be
  yours.

Other gaps, such as the total limit's, belong to no question. The first line counts the gaps that
are listed, and the exit code goes with it. Its other figures are for the whole proposal.

There's one exception. You're never told "No gaps" while any required question or part is skipped,
any limit is passed, or there's a leftover. If none of the gaps is yours, it then lists nothing,
exits with 1, and says:

    3 gaps outside the chosen questions. Questions covered: 5 of 6. Words: 22.

With `--show`, which may show any question, the list goes to standard error. The files that `--out`
writes are the same with or without `--only`, so gaps.txt has the full list.

## Limits
You can be told "No gaps" although a question isn't really answered. Each of these counts as an
answer:
- A title that's neither a heading nor wholly bold, such as `Our team`, `**Our team**:`,
  `- **Name:**` or `<b>Our team</b>`, and a number such as `1.1` or `A.`
- An HTML heading that's spread over several lines, or is in a line that begins with text.
- An underlined title or a table's head, if only lines of marks part it from the text or the table
  above. Leave a blank line there.
- Any heading below a title that's underlined with `~~~~~~~`, since that begins a block of code.
- A placeholder that isn't a leftover, such as `tbc`, `£XXk`, `20XX`, `<insert name>` or
  `\[insert name\]`.
- A blank form, such as `Name: ____`, `- [ ] Yes`, a table's numbered but empty rows, or a table's
  head that's in HTML or above `+====+`.
- Bare markup, such as `\newpage`, `<img src="a.png">`, `![][logo]` or `![](a.png){width="6in"}`.
- The answers to a question's required parts, even if the question asks for more. List what it asks
  as another part.

You can also be told "No gaps" although an answer is too long:
- A limit goes unnoticed if it's spelt out in letters, given in pages, written as `[[limit 3]]`,
  "20 char max" or "wordcount 3", or only in a `//` comment.
- If a question is wrapped, and its second line begins with a number, that line becomes another
  question and takes the tags with it.
- 2ai isn't a part of 2a, nor 1.1 of Q1, so it escapes that question's limit.
- A footnote's text that's outside the marks isn't counted, and isn't in the response.
- Under `headings: skip`, a one-line paragraph above `=====` or `-----` isn't counted, and nor is a
  `# comment` in indented code.
- Under `pointers: skip`, an empty pointer counts no words, though its response is all its target's.
- Languages without spaces, such as Chinese, Japanese and Thai, are undercounted.
- A portal may count a line break or an emoji as two characters, so leave some room.

And you can be told "No gaps" although a note reaches the client:
- `%% … %%`, `/* … */`, `[//]: // (…)`, `(check this)` and an aside in `[ ]` with a blank line in it
  are all text.
- Leftovers aren't looked for in the questions, so `1. Team [ask Ann]` goes into answers.md.
- A run that exits with 2 leaves the last run's files, so gaps.txt may be out of date.

Some gaps are false:
- A lone `**Yes**` or `12.` is no answer, so write `Yes` or `12`.
- `- # of staff: 12` is a heading, and so is each row of a plain-text table that has `-----` under
  every row.
- A reference link's label counts as words, so `[our survey][harbour survey]` has more than two.
  `[our survey](https://a.example)` has just two.
- A line gives an address only if that has `://`, so `[org]: org.png` and `![org]` are leftovers.
- `1-3` in a mark means question 1.3, and not a range.

Some text is changed, and some files aren't protected:
- A response turns `2**-3` into `2-3` and `\\server` into `\server`, even in backticks. It leaves
  out a row of dashes, such as `| - | - |`.
- In a response, a tabbed table's first row shifts left if the passage begins partway along it, or
  if it has just one cell.
- Columns that are lined up with spaces may shift at a mark or a note, so use tabs or `|`.
- The Where column may name a `# comment` in indented code, or a front matter's `title: Bid`, as an
  answer's heading.
- A draft that's piped in isn't recognized, so `--out` can replace the file that it came from.
- If you make the four files private, the next run keeps three of them so, but not gaps.txt.
- A chain of 10,000 pointers takes several seconds.

## The proofs and tests in detail
The proofs hold for all inputs that are accepted, and don't rule out a panic or a hang. That good
input is accepted is only tested. So are two jobs that several of the rules below rely on:
- **Reading the draft's text.** That's what each mark says and where its passage begins and ends,
  what's a word, a number, a symbol or a leftover, and what's a heading, a bold line, a list's
  number, a table or its head. A mistake there can give a wrong count or a false "No gaps" with
  every proof still true. [Limits](#limits) has the known cases.
- **Writing the results.** That's the gaps as they're printed, and all of gaps.txt, answers.md and
  responses.txt, including their statuses and counts.

**The clean copy**
- It's proved that proposal.md has exactly the words that are outside `{{ }}` and `<!-- -->`, in
  order, with none joined or split. Only that text is counted, so a note's words neither show nor
  count. A draft with a stray `}}` or `<!-` is never accepted.
- Only tests check the spaces beside opening and closing signs and `>`, and the tabs, indents, line
  breaks and paragraphs. A mistake there can change a count, a status or a figure's column.
- Refusing escaped comments and other mistyped notes is also only tested. Each of a comment's
  opening signs is escaped in eight ways, and every slip of one key is tried in five kinds of note.
  One that looks nothing like a note, such as `(check this)`, is text.

**The client's questions**
- It's proved that each line that isn't blank, a comment or a rule becomes one question, in order,
  with the limits that its tags give, and is optional only if it says so. Each stated rule is kept.
  A question is among its parent's parts, and no other's. One whose wording seems to state a limit
  in words or in characters has a tag of that kind.
- Only tests check the splitting of the file into lines and a rule into its name and choice, the
  default rules, a question's number and wording, which wordings seem to state a limit, which
  question a number names, which is its parent, and that no comment reaches answers.md.

**Coverage**
- It's proved that a question with required parts is covered exactly when they all are. Any other is
  covered exactly when it has a full and real answer, or a full pointer to a covered question.
  Questions can't cover each other in a circle. A real answer needs a word that isn't a symbol or a
  list's number, and isn't in a heading, a bold line, a table's head, a pointer or a leftover.
- Only tests check whether a question that isn't covered is "partly answered" or "not answered".

**Word counts**
- It's proved that a question's count has the words of its own passages, of its parts, and of all
  that they point to, unless pointers are skipped. It has each word once, and none that the client
  skips. The total has every word that the client counts.
- Only tests check that words are parted at hyphens and slashes as the client's rules say.

**Responses**
- It's proved that the right passages are chosen for a response, and cut out whole, in order, with
  no text twice. For a covered question they include a real answer or, under `pointers: skip`, a
  pointer's own text. The characters that are held against a limit are those of the response that
  `--show` prints, less any white space that's skipped.
- Only tests check how much is taken beyond a passage's marks, such as a figure's signs, whether a
  pointer's text has a letter or a digit, and how the markup is left out and the pieces are tidied
  and joined. So it's only tested that the finished response has just the passages' words, and is
  never empty for a covered question.

**Gaps**
- It's proved that if the full list has no gaps, every required question is covered at any depth,
  none is partly answered, no count of words or characters is over its limit, and no leftover was
  found in the clean copy. A review exits with 0 only if all that is so, except that with `--only`
  an optional question may be partly answered. A question that's listed as not covered or too long
  really is.
- Only tests check that the list is complete when there are gaps, which marks are faulty, each gap's
  line in the draft, and the other exit codes.

**Your own gaps**
- It's proved that the gaps that are picked from the full list are exactly those that belong to the
  chosen questions or their parts, once each and in order. gaps.txt is made from the full list,
  whichever questions are chosen.
- Only tests check how the numbers after `--only` are read, which line a leftover is on, that the
  first line and the exit code go with the gaps that are listed, and that the other files and
  `--show` don't change.

**The answer table**
- It's proved that the places chosen for the Where column are just those of the question's own
  answers and of all that its pointers lead to. Joining them adds and loses no line. The questions
  chosen for See are its parts and the others that it points to, less any that's "not answered".
- Only tests check an answer's heading and line numbers.

**Your files**
- It's proved that no file is replaced or removed until the system has said that it's neither input.
  The system can't tell where piped text came from, so that doesn't protect a file that you pipe in.
- Only tests check that the system knows an input through a link, and that two runs at once, a crash
  or a failing disk never leave gaps.txt beside files from another run.

The clean copy, the responses, the gaps, those that `--only` picks and each row of the table are
also compared with a plain model, on thousands of generated outlines and drafts. A script runs a
million words under 10,000 questions, which take under a second.
