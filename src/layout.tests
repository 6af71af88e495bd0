import ./counting { Rules }
import ./helpers { all_sequences, answering, counted }

fn places(clean: Str) -> List<Place> { lines_of(clean).map(line => line.place) }

expect lines_of("a\r\n> ## b \n") == [
  Line { place: :body, start: 0, text: "a" },
  Line { place: :heading, start: 8, text: "b", hashes: (3, 0) },
]

expect places("#1 firm\n| a |\n|---|") == [:body, :table_row, :divider]
expect places("Title\n===\n\na\nb\n---") == [:heading, :divider, :body, :body, :body, :divider]
expect places("```sh\n# a\n```\n# b") == [:divider, :body, :divider, :heading]
expect places("# a\nb\n===\nc\n---") == [:heading, :heading, :divider, :heading, :divider]
expect places("###### a\n####### b") == [:heading, :body]
expect places("~~~\n# a\n~~~\n```b``` c") == [:divider, :body, :divider, :body]
expect places("a\n***\n___\n+--+") == [:body, :divider, :divider, :divider]
expect places("| a |\n---") == [:table_row, :divider]

test "only headings are skipped as headings, and all of them are" {
  rules = Rules { headings: :skip, symbols: :skip }
  expect counted("- Ann leads\n---", rules) == "Ann leads"
  expect counted("> Ann leads\n---", rules) == "Ann leads"
  expect counted("Ann\n\n***\nTeam\n====", rules) == "Ann"
  expect counted("Q1\n--", rules) == ""
  expect counted("1. ## Team", rules) == ""
  expect counted("```\n~~~\n```\n# Team", rules) == ""
  expect counted("## Team ##") == "Team"
}

// Every h is in a heading and every b isn't. Any block may follow straight after a closed one.
table Block    | source: Str           | words: Str | unskipped: Str | is_closed: Bool {
  paragraph    | "b"                   | "b"        | "b"            | false
  hashed       | "## h"                | "h"        | ""             | true
  hashes_round | "## h# ##"            | "h"        | ""             | true
  in_list      | "1. ## h"             | "1 h"      | ""             | true
  underlined   | "h\n==="              | "h"        | ""             | true
  short        | "h\n--"               | "h"        | ""             | true
  numbered     | "1. h\n---"           | "1 h"      | ""             | true
  quoted       | "> h\n> ---"          | "h"        | ""             | true
  html         | "<H2 id='a'>h</H2>"   | "h"        | ""             | true
  rule         | "***"                 | ""         | ""             | true
  ruled_bullet | "- b\n---"            | "- b"      | "- b"          | true
  ruled_quote  | "> b\n---"            | "b"        | "b"            | true
  ruled_table  | "b|b\n-|-\nb|b\n---"  | "b b b b"  | "b b b b"      | true
  code         | "```x\n# b\n```"      | "# b"      | "# b"          | true
  other_fence  | "```\n~~~\nb\n```"    | "~~~ b"    | "~~~ b"        | true
  short_fence  | "~~~~\n~~~\nb\n~~~~~" | "~~~ b"    | "~~~ b"        | true
  worded_fence | "```\n``` b\n```"     | "``` b"    | "``` b"        | true
}

test "each block is read the same, whichever blocks are around it" {
  (first, gap) = (each(Block.all), each("\n", "\n\n", "\r\n"))
  for second in Block.all {
    for third in Block.all {
      blocks = [first, second, third]
      clean =
        blocks.map(block => block.source + if block.is_closed { gap } else { "\n\n" }).join("")
      expect counted(clean) == blocks.flat_map(block => block.words.words().list()).join(" ")
      expect counted(clean, Rules { headings: :skip })
        == blocks.flat_map(block => block.unskipped.words().list()).join(" ")
    }
  }
}

// What begins a block's first line and its later ones, and the words in that.
table Container | first: Str | later: Str | words: Str {
  bare          | ""         | ""         | ""
  quotation     | "> "       | "> "       | ""
  tight         | ">"        | ">"        | ""
  bullet        | "- "       | "  "       | "-"
  tabbed        | "•\t"      | "\t\t"     | "•"
  numbered      | "1. "      | "   "      | "1"
  lettered      | "(a) "     | "    "     | "a"
}

// As above, every h is in a heading and every b isn't.
table Nested | source: Str                                 | words: Str        | answering: Str {
  paragraph  | "b"                                         | "b"               | "b"
  hashed     | "## h"                                      | "h"               | ""
  underlined | "h\n==="                                    | "h"               | ""
  html       | "<h2>h</h2>"                                | "h"               | ""
  centered   | "<center><h2>h</h2></center>"               | "h"               | ""
  anchored   | `<a name="t"></a> <H2><b>h</b></H2><br>`    | "h"               | ""
  any_tags   | "<header><h1>h</h1><h2>h</h2></header>"     | "h h"             | ""
  with_text  | "<p>b</p><h2>h</h2> b"                      | "b h b"           | "b b"
  code       | "```\n# b\n\n- ```\n> ```\n<h2>b</h2>\n```" | "# b - ``` ``` b" | "b b"
  open_code  | "~~~\n# b"                                  | "# b"             | "b"
}

test "a long number begins an item only before a heading, a quotation or code" {
  expect answering(each("100. ## h", "1234) ```\n      ```", "100. <h2>h</h2>")) == ""
  expect counted("100. > b") == "100 b" and answering("100. b") == "100 b"
}

test "only a margin has quotations, and only a line of HTML has its headings" {
  expect counted("- a > b\n## - > c\n```\n- > d") == "- a > b - > c - > d"
  expect answering("Write `<h2>b</h2>`.\n<h2>h</h2> <https://b>") == "Write b https://b"
}

test "a block is read the same in any lists and quotations, and ends with them" {
  (block, gap) = (each(Nested.all), each("\n", "\n\n", "\r\n"))
  for around in all_sequences(Container.all, 3) {
    (first, later) = (around.map(it => it.first).join(""), around.map(it => it.later).join(""))
    if first.is_empty() and block == :open_code { continue }
    clean = first + block.source.replace("\n", "\n{later}") + "{gap}## h\nb"
    labels = around.flat_map(container => container.words.words().list())
    expect counted(clean) == (labels + [block.words, "h b"]).join(" ")
    expect answering(clean) == "{block.answering} b".trim()
  }
}

test "a label that only the reader sees at the line's start is no answer either" {
  expect answering(each("<p>1.</p>", "\u{a0}1.", "1.&nbsp;", "- 1.|", "```\n1.\n```")) == ""
}
