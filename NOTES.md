# Notes

## Rules that must always hold
1. A question is covered only when all its required parts are.
2. A pointer that leads to no real answer covers nothing.
3. Headings, bold titles, table heads and leftovers never cover a question, directly or through a
   pointer, and a note never makes a title an answer.
4. A word counts once for a question, however many of its passages hold that word.
5. An internal note never counts, and never reaches the clean copy, even as a comment whose signs
   were escaped.
6. I'm never told there are no gaps while a required question is skipped, a limit in words or
   characters is passed, or the clean copy has a leftover.
7. The clean copy has every word that I wrote for the client, in order.
8. My draft and the client's questions are never overwritten.
9. A response has every word of the passages that it takes, once and in order, and no other words.
   A covered question's is never empty.
10. The characters counted are exactly those of the response that I'm given.
11. No mark or note strips a figure's currency, minus or % from a response, or moves a figure out of
    its tabbed column. The one exception is the first row of a piece of a response, which shifts
    left if the passage begins partway along it, or if it has a single cell.
12. With `--only`, every gap that belongs to a chosen question is listed once, and nothing is listed
    that the full list lacks. Choosing questions changes no status, count, response or file.

## Other rules that a user would notice
These are the ones that neither SPEC.md nor README.md gives.

### Questions and coverage
- Numbers match whatever their case and punctuation: 2(B), 2.b and 2b are one question, as are A1
  and A-1, or 3.00, 3.0 and 3. Q1 and 1 are different, and so are 2(a)(i) and 2ai.
- A part belongs to the nearest listed number that it extends, which has to come before it. With
  none, as for 1.1 without 1, it's a top-level question.
- A question that's indented below another has to be a part of it.
- `{{character limit 20 characters}}` is accepted, as `{{limit 20 words}}` is.
- An optional question may be left out, but once it's begun, what's missing from it is a gap.
- A part can't be covered by pointing to its own question, which needs that part. Mark the passage
  for both, as in `{{answer 2, 2a}}`.
- A mark for an unknown question, a passage with no answer, and a pointer to less than it promises
  are gaps, even if the question is covered some other way.
- A table's body or a number is a real answer even where the client doesn't count its words.

### Mistyped marks and notes
- An unknown or unclosed mark, a stray `}}`, an empty note, a mark in single braces or in `[[ ]]`,
  and a comment such as `[//]: # (text)` stop the run. To print `[[note`, write `\[[note`.
- So does `<!` with one hyphen or a dash, and a stray `-->` anywhere after a comment or something
  like one (`<!`, `!-`, `<--`, `<1--`), since it may be where a note was meant to end.
- A comment's opening is escaped if any of its signs is named, as in `&#60;` or `&ndash;`, or has a
  backslash before it. So `\<!-- a -->` stops the run too, and so does such a comment in a question.

### The clean copy
- A line that holds only marks and notes is left out. Between text and a `---` it stays as a blank
  line, so as not to make a heading.
- Where the white space around a mark or a note has a tab, after some text, only its tabs stay.
- Any quotation mark, straight, curly or angled, is both an opening and a closing sign. A
  quotation's `>` is like the line's start.

### Words
- Words are counted in the clean copy. A passage holds a word if it has any part of it.
- A pointer's own text counts toward its question, whatever the `pointers` rule says.
- Spaces, `|`, an em dash and `--` part words, and an en dash is like a hyphen. A link's address,
  Markdown's `#` and `>` and its ruled lines never count. A list's "1." is a number.
- Common HTML tags that fit on a line aren't words, and those such as `<br>` and `<td>` part words.
  `&amp;` is the character that it names. Anything else in angle brackets is text.
- Several words in parentheses after a `]` aren't an address. A line such as
  `[site]: https://a.example` only gives an address, so it neither counts nor answers.

### Headings, code and tables
- An underlined heading is one line that begins a paragraph, with two or more `=` or `-` below it.
  It may have a number, and a bullet too if its underline is indented into the item.
- A `#` begins a heading at any indent. The bullets and numbers before a heading are part of it, and
  there, as before a quotation or a code fence, a number may have up to nine digits.
- In a line that begins with a tag, other text beside a heading can answer. Tags that are alone
  beside it neither count nor answer, whatever their names.
- Code that begins on an item's first line ends with the item, at a line that isn't indented into
  it, unless its closing fence comes with no blank line between. A fence after a further `>` is
  code, and `~~~ a ~~~` isn't a fence.
- A bold line is no answer at any indent or in a quotation, but is one after a bullet or a list's
  number, or in a code fence. A tab just inside its `**` doesn't undo it, though a space does.
- A table goes on until a line of the clean copy has no `|`.
- A CR alone ends a heading, a table's row or a response's line, but lines are numbered by LF.

### Leftovers
- An address is also what's in `<https://…>`, or in the `href` or `src` of `<a>` or `<img>`. A
  link's text and title aren't, and nor is a bare `https://…`, as the client sees them.
- `[text][site]` needs a line that gives its address, as `[site]` does, in any case or spacing. A
  footnote is `[^name]`, with no spaces.
- A paragraph ends at a blank line, a heading, a ruled line or a code fence, but not between a
  list's items or a table's rows.
- A leftover inside another is one too, so it's a gap of its own if it begins on a later line.

### Responses
- A word that a mark cuts comes without the punctuation around it, and it's a word by the client's
  rules. So `long{{end}}-term` gives "long" under `hyphens: split`.
- A figure brings its signs past markup, as in `-**15**\%`, and if they're named, as in `&pound;9`.
  It also brings those of `£-900` and `-£.50`. A digit may be of any script.
- The tabs that begin a piece include its line's indent, even before the mark, but not a tab between
  earlier text and the mark. A lone `-` is a word there, as it may stand for an empty cell.
- A passage keeps all its text, even where a pointer's own text lies inside it.
- Markup is read in the whole clean copy, so a mark doesn't change what's a heading or a ruled line.
  A heading's underline is a ruled line, as is a row with no text, such as `| | |`. A code fence
  isn't. In code, `#` and ruled lines stay, but `**` and escapes are left out as they are elsewhere.
- A backslash escapes only ASCII punctuation, and an escaped `*` is no part of a `**`.
- White space is Unicode's, and a heading keeps its indent.

### Options and files
- With `--only`, rule 6 takes in the required parts of an optional question that's begun. If the
  other gaps are just faulty marks or partly answered optional questions, it says "No gaps".
- In `--only`, spaces around a number and spare commas are ignored, but a space doesn't part two
  numbers. If the option is given twice, both lists count.
- A mark for an unknown number, such as 2(z), belongs to no question, and not to 2.
- Where gives the lines from an answer's first word that can answer to its last. So it leaves out a
  heading, a bold title, a table's head or a leftover at either end.
- In responses.txt, a count is written as in the gaps: "1 character" or "1,200 characters".
- The outputs are written even if there are gaps, and replace those of an earlier run. If a run is
  cut short while it writes, gaps.txt is missing.
