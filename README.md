# Proposal Answer Coverage

`coverage` checks that a proposal answers each of the client's numbered questions within their word
limits. It writes a clean proposal, an answer table and a list of gaps.

Build it with `stet build`, which writes tmp/main, and try the example:

    tmp/main example/questions.txt example/draft.md --out tmp/bid

That prints the gaps, and writes three files, which you can also see in example/expected:

| File | For | What it holds |
|---|---|---|
| proposal.md | the client | the draft without its marks and notes |
| answers.md | the client | each question's status and word count, and where in proposal.md it's answered |
| gaps.txt | you | what's unanswered, too long or wrongly marked |

Without `--out` it only prints the gaps. It exits with 0 if there are none and 1 if there are some.
It exits with 2, and writes nothing, if an input can't be understood, and with 3 if it can't write.

## The client's questions

    // A comment
    hyphens: split

    1. Describe your firm. {{limit 25}}
    2. Describe your approach. {{limit 35}}
      2(a) How will you gather evidence?
      2(b) Which software will you use? {{optional}}

Each question goes on one line, after its whole number. Questions nest by their numbers, so 2.1 and
2(a) are parts of 2. A question's limit takes in the words of its parts.

The client's counting rules go on lines of their own. The first choice is the default.

| Rule | Choices | What it's about |
|---|---|---|
| `hyphens:` | `join`, `split` | whether "long-term" is one word or two |
| `slashes:` | `join`, `split` | the same for "and/or" |
| `numbers:` | `count`, `skip` | words with digits and no letters, such as "£48,000" |
| `symbols:` | `count`, `skip` | a lone "&", dash or bullet |
| `headings:` | `count`, `skip` | Markdown headings |
| `tables:` | `count`, `skip` | lines that begin with `\|` |
| `pointers:` | `count`, `skip` | whether an answer also counts for a question that points to it |
| `total limit:` | none, or a number | the whole proposal, marked or not |

## The draft
It's Markdown or plain text, in UTF-8, with these marks anywhere in it:

| Mark | Meaning |
|---|---|
| `{{answer 1}}` … `{{end}}` | This passage answers 1 fully. For several questions, write `{{answer 1, 2a}}`. |
| `{{partial 1}}` … `{{end}}` | It answers 1 in part. |
| `{{answer 3 see 1}}` … `{{end}}` | A pointer: the answer to 1 answers 3 too. Put your own "See above" between the marks, or nothing. `partial` can point as well. |
| `{{end 1}}` | Ends the passage for 1, where passages overlap. A bare `{{end}}` ends the latest mark that's still open. |
| `{{note anything}}` or `<!-- anything -->` | An internal note. It can span lines, and hold other marks. |

A question that has required parts is covered when they all are. Any other is covered by a full
answer, or by a full pointer to a covered question. A passage that holds only headings, symbols or
notes is no answer, and nor is a pointer's own text. Whether the words are a good answer is for you
to judge. To print two braces, write `\{\{` or `\}\}`, and for an arrow after a comment, `--\>`.

## How sure it is
Proved, for every input:
- Given how the questions nest, none is judged covered unless each of its required parts is.
- Given what each passage holds, a question is covered exactly when the rule above says so, and
  a chain or circle of pointers that reaches no real answer covers nothing.
- Given the passages that count for a question, its total has each of their words exactly once.
- If no gaps are listed, every required top-level question is covered, and no count is over its
  limit.
- The step that saves the outputs only replaces or removes a file after it has asked whether that
  file is an input.

Only tested:
- Reading the two files, and so that notes never count or reach the clean copy, and that the clean
  copy keeps all the other text.
- Finding words, deciding which passages are real answers, and gathering those that count for a
  question. These are also compared with a plain model on generated drafts.
- Recognizing an input by another name, the wording of the table and the gaps, and the exit codes.
- Two runs at once, a crash or a failing disk never leave gaps.txt beside files from another run.
- A million words under 10,000 questions, which take under a second.
