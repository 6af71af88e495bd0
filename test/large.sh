#!/bin/sh
# Runs $PROGRAM on inputs far larger than any real proposal, and checks its exact totals.
set -eu

expect_line() {
  grep -qxF -- "$2" "$1" || { echo "expected '$2' in $1, but got: $(head -n 5 "$1")"; exit 1; }
}

# A million words, under 100 questions of 100 parts. Each part overlaps its question's own passage.
awk 'BEGIN {
  for (q = 1; q <= 100; q++) {
    print q " Why? {{limit 10000}}" > "asked"
    print "{{answer " q "}}" > "draft"
    for (p = 1; p <= 100; p++) {
      print q "." p " How? {{limit 100}}" > "asked"
      print "{{answer " q "." p "}}" > "draft"
      for (l = 0; l < 10; l++) print "a b c d e {{note secret}} f g h i j" > "draft"
      print "{{end}}" > "draft"
    }
    print "{{end}}" > "draft"
  }
}'
"$PROGRAM" asked draft --out wide > /dev/null
expect_line wide/gaps.txt 'No gaps. Questions covered: 10100 of 10100. Words: 1000000.'
expect_line wide/answers.md '| 100.100 | How? | covered | lines 99991–100000 |  | 100 | 100 |'
[ "$(wc -w < wide/proposal.md)" -eq 1000000 ]
expect_line wide/responses.txt '=== 100: 19,999 characters ==='

# The same, with a limit in characters on each, which the questions just miss.
sed 's/{{limit 10000}}/{{character limit 19998}}/; s/{{limit 100}}/{{character limit 199}}/' \
  asked > portal
"$PROGRAM" portal draft --out wide --show 100 > shown 2> /dev/null || [ $? -eq 1 ]
expect_line wide/gaps.txt '100 gaps. Questions covered: 10100 of 10100. Words: 1000000.'
expect_line wide/gaps.txt \
  '- Question 100 has 19,999 characters, which is 1 over its limit of 19998.'
tail -n 1000 wide/proposal.md | diff - shown

# Every question but the first is chosen by name, and so is each of their parts.
"$PROGRAM" portal draft --only "$(awk 'NR > 101 { printf "%s,", $1 }' portal)" > own || [ $? -eq 1 ]
expect_line own '99 gaps. Questions covered: 10100 of 10100. Words: 1000000.'

# A chain of 2,000 pointers, in the order that takes the most passes to follow.
awk 'BEGIN {
  print "1 Why?" > "asked"
  print "{{answer 1}}Because.{{end}}" > "draft"
  for (q = 2; q <= 2000; q++) {
    print q " Why?" > "asked"
    print "{{answer " q " see " q - 1 "}}Ditto.{{end}}" > "draft"
  }
}'
"$PROGRAM" asked draft --out chain > /dev/null
expect_line chain/answers.md '| 2000 | Why? | covered | line 1 | 1999 | 2000 |  |'
[ "$(grep -cxF Because. chain/responses.txt)" -eq 2000 ]

# A million brackets on one line. Each could begin a note or a tag, and none does.
echo '1 Why?' > asked
awk 'BEGIN {
  printf "{{answer 1}}"
  for (i = 0; i < 500000; i++) printf "["
  for (i = 0; i < 250000; i++) printf " <a]("
  print "{{end}}"
}' > draft
"$PROGRAM" asked draft > brackets
expect_line brackets 'No gaps. Questions covered: 1 of 1. Words: 250001.'

# A quarter of a million asides, each inside the last, and as many lines with a placeholder.
awk 'BEGIN {
  printf "{{answer 1}}TBD "
  for (i = 0; i < 250000; i++) printf "[ab "
  for (i = 0; i < 250000; i++) printf "]"
  for (i = 0; i < 250000; i++) printf "\n{{note x}}  - TBC"
  print "{{end}}"
}' > draft
"$PROGRAM" asked draft > leftovers || [ $? -eq 1 ]
expect_line leftovers '250,003 gaps. Questions covered: 0 of 1. Words: 750002.'
expect_line leftovers '- Draft line 250001: "TBC" looks like a placeholder or a note.'

# One response of 200,000 pieces, each full of markup and with a word that its marks cut.
awk 'BEGIN {
  for (i = 0; i < 200000; i++) print "{{answer 1}}## **a** #\r\n---\r\n\\[b{{end}}c d"
}' > draft
"$PROGRAM" asked draft --show 1 > shown 2> /dev/null
awk 'BEGIN { for (i = 0; i < 200000; i++) print (i ? "\n" : "") "a\n[bc" }' | cmp - shown

# Two partners share 200,000 lines. Each line has a passage for both, and a leftover for just one.
printf '1 Why?\n2 How?\n' > asked
awk 'BEGIN {
  for (i = 0; i < 200000; i++) {
    print "TODO {{answer " 1 + i % 2 "}}a TBC{{end}} {{answer " 2 - i % 2 "}}b{{end}}"
  }
}' > draft
"$PROGRAM" asked draft --only 2 > own || [ $? -eq 1 ]
expect_line own '100,000 gaps. Questions covered: 2 of 2. Words: 800000.'
expect_line own '- Draft line 200000: "TODO" looks like a placeholder or a note.'

# Long lines of signs that notes part from their words, of tabbed figures and of HTML headings, and
# 200,000 items whose code is never closed.
echo '1 Why?' > asked
awk 'BEGIN {
  printf "{{answer 1}}"
  for (i = 0; i < 200000; i++) printf "({{note x}} "
  printf "a"
  for (i = 0; i < 200000; i++) printf " {{note x}})"
  print "{{end}}\n"
  for (i = 0; i < 200000; i++) printf "-${{partial 1}}9{{end}}%% {{note x}}\t"
  print "\n"
  for (i = 0; i < 200000; i++) printf "<p><h2>a</h2></p>"
  for (i = 0; i < 200000; i++) printf "\n- ```\n# a"
}' > draft
"$PROGRAM" asked draft --show 1 > shown 2> signs
expect_line signs 'No gaps. Questions covered: 1 of 1. Words: 800001.'
awk 'BEGIN {
  for (i = 0; i < 400001; i++) printf "%s", i < 200000 ? "(" : i == 200000 ? "a" : ")"
  print "\n"
  for (i = 0; i < 200000; i++) printf "%s-$9%%", i ? "\t" : ""
  print ""
}' | cmp - shown
