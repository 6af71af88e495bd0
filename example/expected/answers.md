| No. | Question | Status | Where | See | Words | Limit |
|---|---|---|---|---|--:|--:|
| 1 | Describe your firm. | covered | Who we are, lines 5–6 |  | 15 | 25 |
| 2 | Describe your approach. | partly answered |  | 2(a), 2(b) | 27 | 35 |
| 2(a) | How will you gather evidence? | covered | Our approach, lines 10–12 |  | 18 |  |
| 2(b) | How will you manage risk? | partly answered | Our approach, lines 11–13 |  | 18 |  |
| 2(c) | Which software will you use? (optional) | not answered |  |  | 0 |  |
| 3 | How will you consult passengers? | covered | Our approach, lines 10–12 | 2(a) | 24 |  |
| 4 | What will the work cost? | covered | Fees, line 21 |  | 5 |  |
| 5 | Give two references. | not answered |  |  | 5 |  |
