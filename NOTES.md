# Notes

## Open questions about the spec
- **What is the draft written in?** Taken as Markdown or plain text, with marks in `{{ }}`. Word
  files aren't read.
- **Does a question with required parts need an answer of its own too?** Taken as no: it's covered
  once those parts are. If it asks something beyond them, list that as another part.
- **Do partial answers add up to a full one?** Taken as no, since only a partner can tell. One of
  the passages has to be marked as a full answer.
- **Do the words that a pointer leads to count toward the pointing question's limit?** Taken as yes
  unless the client's rules say otherwise, since counting too few is what gets a proposal rejected.
- **May an optional question be answered in part?** Taken as no: it may be left out, but once it's
  begun, what's missing from it is a gap.

## Rules that must always hold
1. A question is covered only when all its required parts are.
2. A pointer that leads to no real answer covers nothing.
3. A word counts once for a question, however many of its passages hold that word.
4. An internal note never counts, and never reaches the clean copy.
5. I'm never told there are no gaps while a required question is skipped or an answer is too long.
6. The clean copy has every word that I wrote for the client, in order.
7. My draft and the client's questions are never overwritten.
