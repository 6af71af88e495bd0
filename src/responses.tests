import random
import ./helpers { Reviewed, reviewed }
import ./words

fn response(source: Str, asked: Str = "1\n2\n3") -> Text {
  reviewed(asked, source).found.responses.text(0)
}

test "a response takes its parts at any depth, in the proposal's order, and nothing twice" {
  asked = "1\n1.1\n1.1.1 \{\{optional}}\n1.2\n2"
  source = [
    `{{partial 1.2}}a{{end}} {{answer 2}}x{{end}} {{answer 1.1.1, 1}}b {{partial 1.1}}c{{end 1}}`,
    `{{end 1.1.1}}d{{end}} {{answer 9}}y{{end}}`,
  ]
  expect response(source.join("\n"), asked) == "a\n\nb c\nd"
}

test "only white space joins two passages, and it stays as it's written" {
  for (between, joined) in [
    ("", "ab"),
    (" \u{a0}", "a \u{a0}b"),
    (` {{note x}} `, "a b"),
    ("\r\n  ", "a\n  b"),
    ("\n\n\n", "a\n\nb"),
    (", ", "a\n\nb"),
    ("\n## ", "a\n\nb"),
  ] {
    expect response(`{{answer 1}}a{{end}}` + between + `{{answer 1}}b{{end}}`) == joined
  }
}

test "a piece with nothing left in it is dropped" {
  empty = each("", " ", "**", "\n---\n", "\n##\n")
  source = ["a", empty, "b", empty].map(text => "\{\{answer 1}}{text}\{\{end}}").join(" x\n\ny ")
  expect response(source) == "a\n\nb"
}

// The draft is `text` with its « and » for the marks.
fn cut(text: Str, rules: Str = "") -> Text {
  response(text.replace("«", `{{answer 1}}`).replace("»", `{{end}}`), "{rules}\n1")
}

test "a word that a mark cuts is taken whole, and once" {
  expect cut("an (un«fair ferr»y).") == "unfair ferry"
  expect cut("a «t»ime«t»able«s» b") == "timetables"
  expect cut("a ti«»me b") == ""
  expect cut("«long»-term") == "long-term"
  expect cut("«long»-term", "hyphens: split") == "long"
  expect cut("«Ann»—Bo|«Cy»|Di") == "Ann\n\nCy"
}

test "a whole word has its last accent, and no piece of a named character" {
  for word in ["caf&eacute;", "cafe\u{301}", "ca&#x66;", "caनी"] {
    expect cut("«ca»{word[2..]}, b") == word
  }

  expect cut("a&nbsp;«& b»") == "& b"
  expect cut("a &«mdash; b»") == "&mdash; b"
}

test "the rules for counting words leave nothing out" {
  rules = "numbers: skip\nsymbols: skip\nheadings: skip\ntables: skip"
  expect cut("# Te«am\n& 12\n| An»n |", rules) == "Team\n& 12\n| Ann"
  expect cut("1«2 ..».", rules) == "12 ..."
}

test "a mark doesn't change what is markup" {
  expect cut("a «# b» c «---» d") == "# b\n\n---"
  expect cut("#«# a #»#\n\nb\n|-«--|\nc»") == "a\n\nc"
  expect cut(`*«*a*»* «b \»[`) == "a\n\nb ["
}

test "a pointer adds what its target takes, or its own text if pointers are skipped" {
  (own, skipped) = each(("See 2.", "See 2."), ("2", "2"), ("é", "é"), ("→", "a"), ("", "a"))
  source = "\{\{answer 3}}a\{\{end}} x \{\{answer 2 see 3}}\{\{end}} "
    + "\{\{{each("answer", "partial")} 1 see 2}}{own}\{\{end}}"
  expect response(source) == "a"
  expect response(source, "pointers: skip\n1\n2\n3") == skipped
}

test "pointers in a circle, or to nothing, add nothing more" {
  circle = `{{answer 1 see 2}}x{{end}} {{answer 2 see 1}}y{{end}} {{partial 2}}a{{end}}`
  expect response(circle + ` {{answer 1 see 9}}z{{end}}`) == "a"
}

test "a passage keeps the text of a pointer that's inside it" {
  expect response(`{{answer 1}}a {{answer 1 see 2}}b{{end}} c{{end}}`) == "a b c"
}

const scraps: [Str] = [
  "a",
  "é",
  "7",
  "\u{301}",
  " ",
  "\u{a0}",
  "\n",
  "\r",
  "# ",
  "**",
  "*",
  "\\",
  "---",
  "|",
  "> ",
  "1. ",
  "```",
  "&eacute;",
  "&nbsp;",
  "&",
  "<b>",
  "<br>",
  "[a](é)",
  "—",
  "\t",
  "-£",
  "%",
]

fn letters_of(text: Str) -> Text {
  text.char_list().filter(c => words.is_letter_or_digit(c)).map(c => "{c}").join("")
}

test "wherever its marks fall, a response loses no letter, and isn't empty if it covers" {
  var rng = random.new(each(0..10))
  for _ in 0..1000 {
    var chars = List
      .filled_by(rng.below(12), _ => scraps[rng.below(scraps.size)])
      .flat_map(scrap => scrap.char_list().map(c => "{c}"))
    start = rng.below(chars.size + 1)
    chars.insert(start + rng.below(chars.size + 1 - start), `{{end}}`)
    chars.insert(start, if rng.below(4) == 0 { `{{answer 1 see 2}}` } else { `{{answer 1}}` })
    source = chars.join("") + "\n\n" + `{{answer 2}}z{{end}}`
    Reviewed { marked, found, .. } = reviewed("pointers: skip\n1\n2", source)
    (passage, shown) = (marked.passages[0], letters_of(found.responses.text(0)))
    expect shown.contains(letters_of(marked.clean[passage.start..passage.end]))
    expect letters_of(marked.clean).contains(shown)
    expect found.standings[0].status != :covered or shown != ""
  }
}

test "a response keeps its rows' columns, wherever their first word is marked" {
  (above, indent) = (each("", "Fees\n", "Fees\r\n\r\n"), each("", "\t", "\t\t", " \t "))
  for row in ["Days\tFee", "2024\t\t900", "**Days**\t-"] {
    text = "{indent}{row}\nSurvey\t\t900"
    expected = "{indent.replace(" ", "")}{row.replace("**", "")}\nSurvey\t\t900"
    for at in 0..indent.size + 4 { expect cut("{above}{text[..at]}«{text[at..]}»") == expected }

    expect cut("Fees«\n{text}»") == expected
  }
}

test "a piece begins with no tab that's another passage's, or only an indent" {
  expect cut(each("a\t«\tb\tc»", "a\t«»\t«b\tc»")) == "\tb\tc"
  expect cut(each("a\t«b\tc»", "a \t «b\tc»", "a\t«b\tc\t»")) == "b\tc"
  expect cut("«\ta b\t\n\tc\td»") == "a b\n\tc\td"
}

// Each figure is its signs before, its digits, and its signs after, as they're typed in a draft.
table Figure | before: Str      | digits: Str | after: Str | shown: Str {
  price      | "£"              | "48,000"    | ""         | "£48,000"
  dollars    | "$"              | "9m"        | ""         | "$9m"
  refund     | "-€"             | "9.50"      | ""         | "-€9.50"
  true_minus | "−£"             | "900"       | ""         | "−£900"
  late_minus | "£-"             | "900"       | ""         | "£-900"
  pence      | "-£."            | "50"        | ""         | "-£.50"
  fall       | "-"              | "15"        | "%"        | "-15%"
  power      | ""               | "2**10"     | ""         | "2**10"
  arabic     | "−"              | "٢**٣"      | "%"        | "−٢**٣%"
  escaped    | `\-\$`           | "900"       | `\%`       | "-$900%"
  bold       | "-**"            | "15"        | "**%"      | "-15%"
  named      | "&minus;&pound;" | "9"         | "&#37;"    | "&minus;&pound;9&#37;"
}

test "a figure is the same in a response, wherever the marks fall in it" {
  (left, right) =
    each(("", ""), ("a ", " b"), ("(", ")."), ("a—", "—b"), ("|", "|"), ("a\n", "\nb"))
  rules = each("", "hyphens: split\nnumbers: skip")
  for figure in Figure.all {
    chars = "{figure.before}{figure.digits}{figure.after}".char_list().map(c => "{c}")
    first = figure.before.char_count()
    for start in 0..first + figure.digits.char_count() {
      for end in max(start, first) + 1..=chars.size {
        text = chars[..start] + ["«"] + chars[start..end] + ["»"] + chars[end..]
        expect cut(left + text.join("") + right, rules) == figure.shown
      }
    }
  }
}

test "a hyphen is no minus, and a sign that's not a figure's stays behind" {
  before = each("a", "é", "e\u{301}", "2019", "5%", "-", "‐", "**a**", "&eacute;")
  expect cut("{before}-«24»", "hyphens: split") == "24"
  expect cut("{before}-£«24»", "hyphens: split") == "£24"
  expect cut(each("£ «9» %", "- «9»", "%«9»£", "...«9»", "£(«9»)%")) == "9"
  expect cut("-£«a9b»%") == "a9b"
  expect cut("**2** **«10** a**2**b»") == "10 a2b"
}
