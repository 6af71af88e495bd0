import ./marks { split }
import ./mistake { Mistake }

test "ordinary braces and arrows are text" {
  text = each(`{a} < b --> c`, `\{\{note\}\}`, `{notebook}`, "é\{é", "a <--> b <-- c")
  expect split(text) == [:text(text, 1)]
}

test "ordinary square brackets are text" {
  text = each(`[Note: net of VAT]`, `[[1]](a.md)`, `\[[note]]`, "[1]: #fees", "[2]: # of staff")
  expect split(text) == [:text(text, 1)]
}

test "an arrow is text before a comment, or if it's escaped" {
  expect split(`a --> b<!-- c -->d --\> e`) == [:text("a --> b", 1), :note, :text(`d --\> e`, 1)]
}

test "a mistyped note is refused" {
  note = each(
    `{{note secret`,
    `{{note secret}`,
    `{{note secret} and {{note more}}`,
    `{note secret}}`,
    `{ Note: secret}`,
    `{{notes secret}}`,
    `{{secret}}`,
    `{{note}} secret {{end}}`,
    `{{note a}} secret}}`,
    `{{note :-{ secret}}`,
    `<!-- secret`,
    `<!-- a <!-- b --> secret -->`,
    `<!-- 48 --> 41 is secret -->`,
    `!-- secret -->`,
    `<-- secret -->`,
    `<1-- secret -->`,
    `<¡-- secret -->`,
    `<!- secret ->`,
    `<!— secret →`,
    `{[note secret]}`,
    `[[note secret]]`,
    `[//]: # (secret)`,
    "\{\u{a0}note secret}",
  )
  expect split("first\n{note}\nlast") fails Mistake { line: 2, .. }
}

// Each note says "secret" twice, so that one typo can't hide the word from the test.
table Note | source: Str {
  plain    | `{{note secret secret}}`
  nested   | `{{Note: secret {{answer 1}}secret{{end}} secret}}`
  long     | "\{\{note\nsecret\n\nsecret\n}}"
  comment  | "<!-- secret secret -->"
  tight    | "<!--secret\n\nsecret-->"
}

type Slip = drop | swap | insert(Char) | overtype(Char)

fn mistyped(text: Str, position: Size, slip: Slip) -> Text {
  at = position % text.size
  (before, after) = (text[..at], text[at + 1..])
  match slip {
    :drop => before + after
    :swap => "{before}{after.first_bytes(1)}{text[at..at + 1]}{after[min(1, after.size)..]}"
    :insert(key) => "{before}{key}{text[at..]}"
    :overtype(key) => "{before}{key}{after}"
  }
}

// Returns none if the draft is refused.
fn text_in(draft: Str) -> Text? {
  pieces = split(draft) catch _ { return none }
  pieces.map(piece => if piece is :text(text, _) { text } else { "" }).join("")
}

test "no slip of one key shows a note, or hides the text around it" {
  note = each(Note.all)
  neighbor = each("", Note.plain.source, Note.comment.source)
  var slips: List<Slip> = [:drop, :swap]
  for key in u8(9)..127 { slips.extend([:insert(Char(key)), :overtype(Char(key))]) }
  for at in 0..note.source.size {
    for slip in slips {
      draft = "{neighbor} first {mistyped(note.source, at, slip)} last {neighbor}"
      text = text_in(draft) else continue
      expect not text.contains("secret")
      expect text.starts_with(" first ") and text.ends_with(" last ")
    }
  }
}

test "typos in several notes don't make up for each other" (notes: [(Note, u8, Slip?); 3]) {
  draft = notes.map(((note, at, drawn)) => {
    if drawn is some(slip) { mistyped(note.source, at, slip) } else { "{note.source}" }
  })

  expect text_in(draft.join(" word ")) is not some(text) or not text.contains("secret")
}

test "no note shows for want of the Shift key" {
  (opening, closing) = (each(`{{`, `{[`, `[{`, `[[`), each(`}}`, `}]`, `]}`, `]]`))
  note = each(Note.plain, Note.nested, Note.long).source
  draft = "first {note.replace(`{{`, opening).replace(`}}`, closing)} last"
  expect text_in(draft) is none | some("first  last")
}

// It's written as the definition of a link that leads nowhere.
test "no comment in Markdown's own style shows" {
  label = each("//", "comment", "", "a secret")
  address = each("#", "<>", " #", "\t<>")
  title = each("", " (secret)", ` "secret"`, "  'secret'")
  ending = each("", "\nlast", " \r\nlast")
  expect text_in("first\n\n[{label}]:{address}{title}{ending}") is none
}

test "a reviewer's comment is refused wherever it is, unless it's in a note" {
  comment = `{>>` + each("", " secret ", "secret\n\nsecret") + each("<<}", "}", "")
  before = each("", "word", `\`, "[a](", `{==word==}`, `{{answer 1}}`, "<!-- a -->")
  expect split("first\n{before}{comment}\nlast") fails Mistake { line: 2, .. }
  expect text_in("a<!-- {comment} -->b") == "ab"
  if comment.ends_with("}") { expect text_in("a\{\{note {comment}}}b") == "ab" }
}

// Ways that a converter may write a sign, beginning with the sign itself.
fn spellings(sign: Char, name: Str) -> List<Text> {
  [
    "{sign}",
    "\\{sign}",
    "\\\\\\{sign}",
    "&{name};",
    "\\&{name};",
    "&amp;{name};",
    "&#{Int(sign)};",
    "&#x{Int(sign).hex(2)};",
  ]
}

test "no comment shows, however its signs are escaped" {
  (dash, name) = each(('-', "#45"), ('‐', "hyphen"), ('–', "ndash"), ('—', "mdash"), ('−', "minus"))
  before = each("", "a & b", "<!-- a -->", `{{answer 1}}`)
  for angle in spellings('<', "lt") {
    for bang in spellings('!', "excl") {
      for hyphen in spellings(dash, name) {
        opening = "{angle}{bang}{hyphen}{hyphen}"
        if opening == "<!--" { continue }
        for closing in ["-->", `\--\>`, "--&gt;", ""] {
          expect split("first\n{before}{opening} secret {closing}") fails Mistake { line: 2, .. }
        }

        expect text_in("a\{\{note {opening}}}b") == "ab"
      }
    }
  }
}

test "escaped signs that begin no comment are text" {
  text = each(`\<5`, `&lt;5 &amp; more`, `\<\!DOCTYPE`, `&lt;- a`, `Yes\!\- a`, `&lt;! - a`, `<\`)
  expect split(text) == [:text(text, 1)]
}

test "a comment is told to have two hyphens just if it's unescaped, and has one or a dash" {
  (opening, typo) = each(
    ("<!-", Typo.one_dash),
    ("<!–", Typo.one_dash),
    ("<!—", Typo.one_dash),
    ("<!−", Typo.readable_comment),
    (`\<!-`, Typo.readable_comment),
    (`\<!--`, Typo.readable_comment),
    ("&lt;!-", Typo.readable_comment),
  )
  expect split("{opening} secret -->") fails Mistake { line: 1, message: "{typo.message}" }
}
