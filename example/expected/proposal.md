# Ferry timetable review

## Who we are

Marsh & Vale has advised ports for twenty years.
We have redrawn eleven ferry timetables.

## Our approach

We will study three years of ticket sales, and
survey passengers on board in both summer and
winter. A long-running survey guards against one odd
season.

## Consultation

See our answer to question 2(a).

## Fees

Our fixed fee is £48,000.

References are in the appendix.
