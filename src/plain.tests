fn pasted(clean: Str) -> Text { tidied(mask_markup(clean, layout.lines_of(clean))) }

// Each may follow any other, after a blank line.
table Block  | source: Str                 | plain: Str {
  hashed     | "## Our team ##"            | "Our team"
  sharp      | "#\tWe use C#"              | "We use C#"
  bold_title | "### **Fees** #  "          | "Fees"
  numbered   | "1. ## Team"                | "1. Team"
  bulleted   | "- > ## Team"               | "- > Team"
  among_tags | "<hr> <h2>Team</h2> <br>"   | "<hr> <h2>Team</h2> <br>"
  quoted     | "> # Team"                  | "> Team"
  untitled   | "## #"                      | ""
  no_heading | "#1 firm ##\n####### x"     | "#1 firm ##\n####### x"
  html       | "<h2># Team</h2>"           | "<h2># Team</h2>"
  underlined | "Team #\n==\nAnn"           | "Team #\nAnn"
  rule       | "  * * *  "                 | ""
  quote_rule | "> a\n> b\n> ---\n> c"      | "> a\n> b\n> c"
  grid       | "| A |\n|:-:|\n| |\n| 1 |"  | "| A |\n| 1 |"
  dashes     | "a --- b\n- c"              | "a --- b\n- c"
  code       | "```sh\n# a\n---\n**b\n```" | "```sh\n# a\n---\nb\n```"
  bold       | "**A** ***b*** *c* __d__"   | "A *b* *c* __d__"
  escapes    | `\[a] \{\{ --\> \\\# \\**`  | `[a] {{ --> \# \`
  stars      | `\*\* *5\**`                | "** *5**"
  backslash  | `C:\new \é \ a\`            | `C:\new \é \ a\`
  others     | "[a](b) &amp; TBC [ask Bo]" | "[a](b) &amp; TBC [ask Bo]"
  spaced     | "a  b \t\u{a0}\n  - c **"   | "a  b\n  - c"
  blanks     | "a\n \n\u{a0}\n**\n\nb"     | "a\n\nb"
}

test "each block loses just its own markup, whatever is around it and however lines end" {
  (first, ending) = (each(Block.all), each("\n", "\r\n", "\r"))
  for second in Block.all {
    clean = "{first.source}\n\n{second.source}\n\n{first.source}".replace("\n", ending)
    kept = [first.plain, second.plain, first.plain].filter(plain => not plain.is_empty())
    expect pasted(clean) == kept.join("\n\n")
  }
}

test "a piece is trimmed, and only its first line loses its indent" {
  expect pasted("\n\u{a0} - a\n  - b\n\t## c\n\n---\n") == "- a\n  - b\n\tc"
}

test "a CR and an LF stay two line breaks when what's between them is left out" {
  expect pasted(each("a\r**\nb", "a\r#\nb", "a\r***\r\n\nb")) == "a\n\nb"
}

table Scrap | text: Str {
  letter    | "é"
  digit     | "1"
  space     | " "
  hard      | "\u{a0}"
  lf        | "\n"
  cr        | "\r"
  hash      | "#"
  star      | "*"
  backslash | "\\"
  rule      | "---"
  bar       | "|"
  quote     | ">"
  item      | "1. "
  fence     | "```"
}

// Each run between spaces that has letters or digits, less all else.
fn spellings(text: Str) -> List<List<Char>> {
  unicode.words(text)
    .map(run => run.char_list().filter(c => c is 'é' | '1'))
    .filter(run => { not run.is_empty() })
}

test "no word is lost, joined or made up, and no spare white space is left" (scraps: List<Scrap>) {
  clean = scraps.map(scrap => scrap.text).join("")
  text = pasted(clean)
  expect spellings(text) == spellings(clean)
  expect text == unicode.trim(text)
  for spare in ["\r", " \n", "\u{a0}\n", "\n\n\n", "{tags.unseen}"] {
    expect not text.contains(spare)
  }
}
