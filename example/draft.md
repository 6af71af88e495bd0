# Ferry timetable review

## Who we are

{{answer 1}}
Marsh & Vale has advised ports for twenty years. {{note: Priya, is it 19?}}
We have redrawn eleven ferry timetables.
{{end}}

## Our approach

{{answer 2a}}We will study three years of ticket sales, and
{{partial 2b}}survey passengers on board in both summer and
winter.{{end 2a}} A long-running survey guards against one odd
season.{{end 2b}}

{{note
  Don't mention the Westport overrun.
}}

## Consultation

{{answer 3 see 2a}}See our answer to question 2(a).{{end}}

## Fees

{{answer 4}}Our fixed fee is £48,000 {{note we could go to 41}}.{{end}}

{{answer 5 see 6}}References are in the appendix.{{end}}
