import ./helpers { all_sequences }

// The words that count, with a space between each two.
fn counted(clean: Str, rules: Rules = Rules {}) -> Text {
  words = words_of(layout.lines_of(clean), rules).filter(word => word.counts(rules))
  words.map(word => clean[word.start..word.end]).join(" ")
}

test "words are parted by any space, and by dashes" {
  expect counted("We're **très**\u{a0}good,\r\n\t(really).") == "We're très good really"
  expect counted("one—two--three \u{200b}") == "one two three"
  expect counted("") == ""
}

test "hyphens and slashes" {
  text = "long-term and/or 2026–27 - x"
  expect counted(text) == text
  expect counted(text, Rules { hyphens: :split }) == "long term and/or 2026 27 - x"
  expect counted(text, Rules { slashes: :split }) == "long-term and or 2026–27 - x"
}

test "every kind of gap and hyphen parts two words" {
  gap = each("|", "&nbsp;", "<br>", "<br/>", "<br />", "‐", "‑")
  expect counted("a{gap}b", Rules { hyphens: :split }) == "a b"
}

test "numbers and symbols" {
  text = "- £1,200.50 & 15% Q3"
  expect counted(text) == "- 1,200.50 & 15 Q3"
  expect counted(text, Rules { numbers: :skip }) == "- & Q3"
  expect counted(text, Rules { symbols: :skip }) == "1,200.50 15 Q3"
}

test "headings and tables" {
  text = "## Our team\n> We\n\n|Name|Role|\n|---|:-:|\n| Ann<br>Bo | lead |\n"
  expect counted(text) == "Our team We Name Role Ann Bo lead"
  expect counted(text, Rules { headings: :skip }) == "We Name Role Ann Bo lead"
  expect counted(text, Rules { tables: :skip }) == "Our team We"
}

test "a link counts by its text" {
  rules = Rules { hyphens: :split, slashes: :split }
  expect counted("See [our site](https://a.example/é-c \"A title\"), now", rules)
    == "See our site now"
}

test "words don't go uncounted for looking like markup" {
  expect counted("a [1](see page two) b [c](d)") == "a 1](see page two b c"
  expect counted("[a](<my file>) [b](c 'A title')") == "a b"
  expect counted("~~~ Our promise ~~~", Rules { symbols: :skip }) == "Our promise"
  expect counted("# Team\rAnn leads\r| x |\rBo", Rules { headings: :skip, tables: :skip })
    == "Ann leads Bo"
}

test "words are in order and never overlap" (clean: Text, rules: Rules) {
  var last_end = 0
  for word in words_of(layout.lines_of(clean), rules) {
    expect last_end <= word.start < word.end <= clean.size
    last_end = word.end
  }
}

test "only headings are skipped as headings, and all of them are" {
  rules = Rules { headings: :skip, symbols: :skip }
  expect counted("- Ann leads\n---", rules) == "Ann leads"
  expect counted("> Ann leads\n---", rules) == "Ann leads"
  expect counted("Ann\n\n***\nTeam\n====", rules) == "Ann"
  expect counted("Q1\n--", rules) == ""
  expect counted("1. ## Team", rules) == ""
  expect counted("```\n~~~\n```\n# Team", rules) == ""
  expect counted("## Team ##") == "Team"
}

// Every h is in a heading and every b isn't. Any block may follow straight after a closed one.
table Block    | source: Str           | words: Str | unskipped: Str | is_closed: Bool {
  paragraph    | "b"                   | "b"        | "b"            | false
  hashed       | "## h"                | "h"        | ""             | true
  hashes_round | "## h# ##"            | "h"        | ""             | true
  in_list      | "1. ## h"             | "1 h"      | ""             | true
  underlined   | "h\n==="              | "h"        | ""             | true
  short        | "h\n--"               | "h"        | ""             | true
  numbered     | "1. h\n---"           | "1 h"      | ""             | true
  quoted       | "> h\n> ---"          | "h"        | ""             | true
  html         | "<H2 id='a'>h</H2>"   | "h"        | ""             | true
  rule         | "***"                 | ""         | ""             | true
  ruled_bullet | "- b\n---"            | "- b"      | "- b"          | true
  ruled_quote  | "> b\n---"            | "b"        | "b"            | true
  ruled_table  | "b|b\n-|-\nb|b\n---"  | "b b b b"  | "b b b b"      | true
  code         | "```x\n# b\n```"      | "# b"      | "# b"          | true
  other_fence  | "```\n~~~\nb\n```"    | "~~~ b"    | "~~~ b"        | true
  short_fence  | "~~~~\n~~~\nb\n~~~~~" | "~~~ b"    | "~~~ b"        | true
  worded_fence | "```\n``` b\n```"     | "``` b"    | "``` b"        | true
}

test "each block is read the same, whichever blocks are around it" {
  (first, gap) = (each(Block.all), each("\n", "\n\n", "\r\n"))
  for second in Block.all {
    for third in Block.all {
      blocks = [first, second, third]
      clean =
        blocks.map(block => block.source + if block.is_closed { gap } else { "\n\n" }).join("")
      expect counted(clean) == blocks.flat_map(block => block.words.words().list()).join(" ")
      expect counted(clean, Rules { headings: :skip })
        == blocks.flat_map(block => block.unskipped.words().list()).join(" ")
    }
  }
}

test "words in parentheses count, and addresses don't" {
  expect counted(`[1](the "Smith" report says so)`) == "1](the Smith report says so"
  expect counted("[2](<5 days at most)") == "2](<5 days at most"
  expect counted("[a](b_(c)/d/e)", Rules { slashes: :split }) == "a"
  expect counted("[site]: https://a.example") == ""
}

test "no word of an aside goes uncounted, whatever punctuation is in it" {
  words = ["w", `"w"`, "'w", "<w", "w>", "(w)"]
  for sequence in all_sequences(words, 3) {
    aside = sequence.join(" ")
    expect counted("[a]({aside} w)").count("w") == 4
    expect counted("[a]: {aside} w").count("w") == 4
  }
}

test "no part of a link's address or title counts" {
  address = each("https://w/w-w", "https://w_(w)/w", "<https://w w>")
  title = each("", ` "w w"`, " 'w (w)'")
  rules = Rules { hyphens: :split, slashes: :split }
  expect counted("[a]({address}{title}) b", rules) == "a b"
  expect counted("a\n\n[w w]: {address}{title}\n\nb", rules) == "a b"
}

test "a tag is no word, and parts words only if the reader sees them apart" {
  (name, is_apart) = each(("br", true), ("BR", true), ("td", true), ("b", false), ("a", false))
  tag = each("<{name}>", "</{name}>", "<{name}/>", "<{name}  />", `<` + name + ` id="w w-1">`)
  expect counted("{tag} {tag}{tag}") == ""
  expect counted("a{tag}b") == if is_apart { "a b" } else { "a{tag}b" }
  expect counted("{tag}1{tag}", Rules { numbers: :skip }) == ""
}

test "a character counts the same whether it's typed or named" (rules: Rules) {
  named = [
    ("&", "&amp;"),
    ("—", "&mdash;"),
    ("é", "&eacute;"),
    ("\u{a0}", "&#160;"),
    ("-", "&#x2d;"),
  ]
  for (typed, name) in named {
    for text in ["_", "a_b", "1_2", "a _ b"] {
      (plain, spelled) = (text.replace("_", typed), text.replace("_", name))
      expect counted(spelled, rules).words().count() == counted(plain, rules).words().count()
    }
  }
}

test "text that only looks like HTML is counted" {
  expect counted("<5 days, <insert name> R&D; a <b and c") == "5 days insert name R&D a b and c"
  expect counted("<a few more words> <https://a.example>") == "a few more words https://a.example"
}

// What begins a block's first line and its later ones, and the words in that.
table Container | first: Str | later: Str | words: Str {
  bare          | ""         | ""         | ""
  quotation     | "> "       | "> "       | ""
  tight         | ">"        | ">"        | ""
  bullet        | "- "       | "  "       | "-"
  tabbed        | "•\t"      | "\t\t"     | "•"
  numbered      | "1. "      | "   "      | "1"
  lettered      | "(a) "     | "    "     | "a"
}

// As above, every h is in a heading and every b isn't.
table Nested | source: Str                                 | words: Str        | answering: Str {
  paragraph  | "b"                                         | "b"               | "b"
  hashed     | "## h"                                      | "h"               | ""
  underlined | "h\n==="                                    | "h"               | ""
  html       | "<h2>h</h2>"                                | "h"               | ""
  centered   | "<center><h2>h</h2></center>"               | "h"               | ""
  anchored   | `<a name="t"></a> <H2><b>h</b></H2><br>`    | "h"               | ""
  any_tags   | "<header><h1>h</h1><h2>h</h2></header>"     | "h h"             | ""
  with_text  | "<p>b</p><h2>h</h2> b"                      | "b h b"           | "b b"
  code       | "```\n# b\n\n- ```\n> ```\n<h2>b</h2>\n```" | "# b - ``` ``` b" | "b b"
  open_code  | "~~~\n# b"                                  | "# b"             | "b"
}

fn answering(clean: Str) -> Text {
  words = words_of(layout.lines_of(clean), Rules {}).filter(word => word.has_substance())
  words.map(word => clean[word.start..word.end]).join(" ")
}

test "an item's code ends at its fence, even if the indent was lost" {
  code = each("b\n```", "# b\n  ```", "  b\n```")
  expect answering("- ```\n{code}\n# h") == "b"
}

test "code that's left open in an item isn't closed by later code" {
  later =
    each("\n```\nb\n```", "- ```\n  b\n  ```", "# h\n\n```\nb\n```", "> # h\n\nb", "h\n===\nb")
  expect answering("- ```\n  b\n{later}\n# h") == "b b"
}

test "a long number begins an item only before a heading, a quotation or code" {
  expect answering(each("100. ## h", "1234) ```\n      ```", "100. <h2>h</h2>")) == ""
  expect counted("100. > b") == "100 b" and answering("100. b") == "100 b"
}

test "only a margin has quotations, and only a line of HTML has its headings" {
  expect counted("- a > b\n## - > c\n```\n- > d") == "- a > b - > c - > d"
  expect answering("Write `<h2>b</h2>`.\n<h2>h</h2> <https://b>") == "Write b https://b"
}

test "a block is read the same in any lists and quotations, and ends with them" {
  (block, gap) = (each(Nested.all), each("\n", "\n\n", "\r\n"))
  for around in all_sequences(Container.all, 3) {
    (first, later) = (around.map(it => it.first).join(""), around.map(it => it.later).join(""))
    if first.is_empty() and block == :open_code { continue }
    clean = first + block.source.replace("\n", "\n{later}") + "{gap}## h\nb"
    labels = around.flat_map(container => container.words.words().list())
    expect counted(clean) == (labels + [block.words, "h b"]).join(" ")
    expect answering(clean) == "{block.answering} b".trim()
  }
}

test "a label that only the reader sees at the line's start is no answer either" {
  expect answering(each("<p>1.</p>", "\u{a0}1.", "1.&nbsp;", "- 1.|", "```\n1.\n```")) == ""
}

test "code that ends with its quotation also ends its paragraph and its table" {
  expect answering("> ```\n> b\n===") == "b"
  expect answering("> ```\n> b\nh\n===") == "b"
  expect answering("> ```\n> | b |\n|---|") == "b"
  expect answering("> ```\n> | b |\n| h |\n|---|") == "b"
}
