=== 1: 89 characters ===
Marsh & Vale has advised ports for twenty years.
We have redrawn eleven ferry timetables.

=== 2: 153 characters ===
We will study three years of ticket sales, and
survey passengers on board in both summer and
winter. A long-running survey guards against one odd
season.

=== 2(a): 100 characters ===
We will study three years of ticket sales, and
survey passengers on board in both summer and
winter.

=== 2(b): 106 characters ===
survey passengers on board in both summer and
winter. A long-running survey guards against one odd
season.

=== 2(c): 0 characters ===

=== 3: 100 characters ===
We will study three years of ticket sales, and
survey passengers on board in both summer and
winter.

=== 4: 25 characters ===
Our fixed fee is £48,000.

=== 5: 0 characters ===

