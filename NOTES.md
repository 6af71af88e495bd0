# Notes

## Open questions about the spec
- Should a response keep a row's place when its passage begins partway along the row, or when its
  first line has just one cell? Rule 16 suggests so, but the ticket keeps only the tabs that begin a
  piece whose first line has another tab. It does as the ticket says, and README.md's Limits warn
  of it. proposal.md keeps every column either way.

## Rules that must always hold
1. A question is covered only when all its required parts are.
2. A pointer that leads to no real answer covers nothing.
3. A word counts once for a question, however many of its passages hold that word.
4. An internal note never counts, and never reaches the clean copy.
5. I'm never told there are no gaps while a required question is skipped or an answer is too long.
6. The clean copy has every word that I wrote for the client, in order.
7. My draft and the client's questions are never overwritten.
8. I'm never told there are no gaps while the clean copy has a leftover.
9. Leftovers, bold titles and table heads never cover a question, directly or through a pointer.
10. A response has every word of the passages that it takes, once and in order, and no other words.
11. The characters counted are exactly those of the response that I'm given, and I'm never told
    there are no gaps while one is over its limit.
12. A covered question's response is never empty.
13. With `--only`, every gap that belongs to a chosen question is listed once, and nothing is listed
    that the full list lacks.
14. Choosing questions changes no status, count, response or file.
15. A comment never reaches the client because its signs were escaped.
16. No mark or note moves a figure out of its tabbed column, or strips its currency, minus or %
    from a response.
17. A heading never covers a question, and a note never makes a title an answer.

## Other rules that a user would notice
- Numbers match whatever their case and punctuation: 2(B), 2.b and 2b are one question, as are A1
  and A-1, or 3.00, 3.0 and 3. Q1 and 1 are different, and so are 2(a)(i) and 2ai.
- A part belongs to the nearest listed number that it extends, which has to come before it. With
  none, as for 1.1 without 1, it's a top-level question.
- A question that's indented below another has to be a part of it.
- A question with required parts needs no answer of its own. If it asks something beyond them, list
  that as another part.
- Partial answers never add up to a full one.
- An optional question may be left out, but once it's begun, what's missing from it is a gap.
- An optional part doesn't cover its question, even if the question has no other parts.
- A part can't be covered by pointing to its own question, which needs that part. Mark the passage
  for both, as in `{{answer 2, 2a}}`.
- A mark for an unknown question, a passage with no answer, and a pointer to less than it promises
  are gaps, even if the question is covered some other way.
- An unknown or unclosed mark, a stray `}}`, an empty note, a mark in single braces or in `[[ ]]`,
  and a comment such as `[//]: # (text)` stop the run. To print `[[note`, write `\[[note`.
- So does `<!` with one hyphen or a dash, and a stray `-->` anywhere after a comment or something
  like one (`<!`, `!-`, `<--`, `<1--`), since it may be where a note was meant to end.
- A comment's opening is escaped if any of its signs is named, as in `&#60;` or `&ndash;`, or has a
  backslash before it. So `\<!-- a -->` stops the run too, and so does such a comment in a question.
- Words are counted in the clean copy. A passage holds a word if it has any part of it.
- Spaces, `|`, an em dash and `--` part words, and an en dash is like a hyphen. A link's address,
  Markdown's `#` and `>` and its ruled lines never count. A list's "1." is a number.
- Common HTML tags that fit on a line aren't words, and those such as `<br>` and `<td>` part words.
  `&amp;` is the character that it names, and a line such as `<h2>Team</h2>` is a heading. Anything
  else in angle brackets is text, including `<img>`.
- Several words in parentheses after a `]` aren't an address, and `~~~ a ~~~` isn't a code fence. A
  line such as `[site]: https://a.example` only gives an address, so it neither counts nor answers.
- For leftovers, an address is also what's in `<https://…>`, or in the `href` or `src` of `<a>` or
  `<img>`. A link's text and title aren't, and nor is a bare `https://…`, as the client sees them.
- `[text][site]` needs a line that gives its address, as `[site]` does, in any case or spacing. That
  address has to have `://`. A footnote is `[^name]`, with no spaces.
- A `[` is closed only in its own paragraph, which ends at a blank line, a heading, a ruled line or
  a code fence, but not between a list's items or a table's rows.
- A leftover inside another is one too, so it's a gap of its own if it begins on a later line.
- An underlined heading is one line that begins a paragraph, with two or more `=` or `-` below it.
  It may have a number, and a bullet too if its underline is indented into the item.
- A `#` begins a heading at any indent. The bullets and numbers before a heading are part of it, and
  there, as before a quotation or a code fence, a number may have up to nine digits.
- Code that begins on an item's first line ends with the item, at a line that isn't indented into
  it, unless its closing fence comes with no blank line between. A fence after a further `>` is
  code.
- In a line that begins with a tag, other text beside a heading can answer. Tags that are alone
  beside it neither count nor answer, whatever their names.
- A CR alone ends a heading or a table's row, but lines are numbered by LF.
- A pointer's own text counts toward its question, whatever the `pointers` rule says.
- A table's body or a number is a real answer even where the client doesn't count its words.
- A bold line is no answer at any indent or in a quotation, but is one after a bullet or a list's
  number, or in a code fence. A tab just inside its `**` doesn't undo it, though a space does.
- A table goes on until a line of the clean copy has no `|`. So two tables need a blank line between
  them, and not just a mark, or the second one's head is a row of the first.
- Where gives the lines from an answer's first word that can answer to its last. So it leaves out a
  heading, a bold title, a table's head or a leftover at either end.
- A line that holds only marks and notes is left out of the clean copy, and spare spaces around a
  mark are closed up, so put a line break's two spaces after the line's last mark. Between text and
  a `---` such a line stays as a blank one, so as not to make a heading.
- A bullet, a list's number or a heading's `#` keeps its spaces even before a stop, so
  `1. {{note x}}.` gives `1. .` and is no answer. A quotation's `>` is like the line's start.
- Any quotation mark, straight, curly or angled, is both an opening and a closing sign.
- Where the white space around a mark or a note has a tab, after some text, only its tabs stay.
- The tabs that begin a piece include its line's indent, even before the mark, but not a tab between
  earlier text and the mark. A lone `-` is a word there, as it may stand for an empty cell.
- A word that a mark cuts comes into a response without the punctuation around it, and it's a word
  by the client's rules. So `long{{end}}-term` gives "long" under `hyphens: split`.
- A figure brings its signs past markup, as in `-**15**\%`, and if they're named, as in `&pound;9`.
  It also brings those of `£-900` and `-£.50`. A digit may be of any script.
- A passage keeps all its text in a response, even where a pointer's own text lies inside it.
- Markup is read in the whole clean copy, so a mark doesn't change what's a heading or a ruled line.
  A heading's underline is a ruled line, as is a row with no text, such as `| | |`. A code fence
  isn't. In code, `#` and ruled lines stay, but `**` and escapes are left out as they are elsewhere.
- A backslash escapes only ASCII punctuation, and an escaped `*` is no part of a `**`.
- In a response, white space is Unicode's, a CR alone ends a line, and a heading keeps its indent.
- In responses.txt, a count is written as in the gaps: "1 character" or "1,200 characters".
- `{{character limit 20 characters}}` is accepted, as `{{limit 20 words}}` is.
- If the questions that `--only` chooses have no gaps, it still doesn't say "No gaps" while rule 5,
  8 or 11 forbids it. Rule 5 takes in the total limit, and the required parts of an optional
  question that's begun. It then lists nothing, begins "3 gaps outside the chosen questions." and
  exits with 1. If the other gaps are just faulty marks or partly answered optional questions, it
  says "No gaps".
- In `--only`, spaces around a number and spare commas are ignored, but a space doesn't part two
  numbers. If the option is given twice, both lists count.
- A mark for an unknown number, such as 2(z), belongs to no question, and not to 2.
- The outputs are written even if there are gaps, and replace those of an earlier run. If a run is
  cut short while it writes, gaps.txt is missing.
