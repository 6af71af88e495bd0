import ./helpers { all_sequences, counted }

test "words are parted by any space, and by dashes" {
  expect counted("We're **très**\u{a0}good,\r\n\t(really).") == "We're très good really"
  expect counted("one—two--three \u{200b}") == "one two three"
  expect counted("") == ""
}

test "hyphens and slashes" {
  text = "long-term and/or 2026–27 - x"
  expect counted(text) == text
  expect counted(text, Rules { hyphens: :split }) == "long term and/or 2026 27 - x"
  expect counted(text, Rules { slashes: :split }) == "long-term and or 2026–27 - x"
}

test "every kind of gap and hyphen parts two words" {
  gap = each("|", "&nbsp;", "<br>", "<br/>", "<br />", "‐", "‑")
  expect counted("a{gap}b", Rules { hyphens: :split }) == "a b"
}

test "numbers and symbols" {
  text = "- £1,200.50 & 15% Q3"
  expect counted(text) == "- 1,200.50 & 15 Q3"
  expect counted(text, Rules { numbers: :skip }) == "- & Q3"
  expect counted(text, Rules { symbols: :skip }) == "1,200.50 15 Q3"
}

test "headings and tables" {
  text = "## Our team\n> We\n\n|Name|Role|\n|---|:-:|\n| Ann<br>Bo | lead |\n"
  expect counted(text) == "Our team We Name Role Ann Bo lead"
  expect counted(text, Rules { headings: :skip }) == "We Name Role Ann Bo lead"
  expect counted(text, Rules { tables: :skip }) == "Our team We"
}

test "a link counts by its text" {
  rules = Rules { hyphens: :split, slashes: :split }
  expect counted("See [our site](https://a.example/é-c \"A title\"), now", rules)
    == "See our site now"
}

test "words don't go uncounted for looking like markup" {
  expect counted("a [1](see page two) b [c](d)") == "a 1](see page two b c"
  expect counted("[a](<my file>) [b](c 'A title')") == "a b"
  expect counted("~~~ Our promise ~~~", Rules { symbols: :skip }) == "Our promise"
  expect counted("# Team\rAnn leads\r| x |\rBo", Rules { headings: :skip, tables: :skip })
    == "Ann leads Bo"
}

test "words are in order and never overlap" (clean: Text, rules: Rules) {
  var last_end = 0
  for word in words_of(layout.lines_of(clean), rules) {
    expect last_end <= word.start < word.end <= clean.size
    last_end = word.end
  }
}

test "words in parentheses count, and addresses don't" {
  expect counted(`[1](the "Smith" report says so)`) == "1](the Smith report says so"
  expect counted("[2](<5 days at most)") == "2](<5 days at most"
  expect counted("[a](b_(c)/d/e)", Rules { slashes: :split }) == "a"
  expect counted("[site]: https://a.example") == ""
}

test "no word of an aside goes uncounted, whatever punctuation is in it" {
  words = ["w", `"w"`, "'w", "<w", "w>", "(w)"]
  for sequence in all_sequences(words, 3) {
    aside = sequence.join(" ")
    expect counted("[a]({aside} w)").count("w") == 4
    expect counted("[a]: {aside} w").count("w") == 4
  }
}

test "no part of a link's address or title counts" {
  address = each("https://w/w-w", "https://w_(w)/w", "<https://w w>")
  title = each("", ` "w w"`, " 'w (w)'")
  rules = Rules { hyphens: :split, slashes: :split }
  expect counted("[a]({address}{title}) b", rules) == "a b"
  expect counted("a\n\n[w w]: {address}{title}\n\nb", rules) == "a b"
}

test "a tag is no word, and parts words only if the reader sees them apart" {
  (name, is_apart) = each(("br", true), ("BR", true), ("td", true), ("b", false), ("a", false))
  tag = each("<{name}>", "</{name}>", "<{name}/>", "<{name}  />", `<` + name + ` id="w w-1">`)
  expect counted("{tag} {tag}{tag}") == ""
  expect counted("a{tag}b") == if is_apart { "a b" } else { "a{tag}b" }
  expect counted("{tag}1{tag}", Rules { numbers: :skip }) == ""
}

test "a character counts the same whether it's typed or named" (rules: Rules) {
  named = [
    ("&", "&amp;"),
    ("—", "&mdash;"),
    ("é", "&eacute;"),
    ("\u{a0}", "&#160;"),
    ("-", "&#x2d;"),
  ]
  for (typed, name) in named {
    for text in ["_", "a_b", "1_2", "a _ b"] {
      (plain, spelled) = (text.replace("_", typed), text.replace("_", name))
      expect counted(spelled, rules).words().count() == counted(plain, rules).words().count()
    }
  }
}

test "text that only looks like HTML is counted" {
  expect counted("<5 days, <insert name> R&D; a <b and c") == "5 days insert name R&D a b and c"
  expect counted("<a few more words> <https://a.example>") == "a few more words https://a.example"
}
