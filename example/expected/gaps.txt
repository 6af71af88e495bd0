4 gaps. Questions covered: 4 of 8. Words: 58.
- Question 2 is partly answered (it needs 2(b)): Describe your approach.
- Question 2(b) is partly answered: How will you manage risk?
- Question 5 is not answered: Give two references.
- Draft line 29: the pointer from 5 to 6 leads to a question that the client didn't ask.
