// Harbour Authority: ferry timetable review
hyphens: split
headings: skip
total limit: 200

1. Describe your firm. {{limit 25}}
2. Describe your approach. {{limit 35}}
  2(a) How will you gather evidence?
  2(b) How will you manage risk?
  2(c) Which software will you use? {{optional}}
3. How will you consult passengers?
4. What will the work cost?
5. Give two references.
