import unicode
import ./draft { parse }
import ./helpers { all_sequences }

const note = `{{note secret}}`

test "a note leaves no hole in its line" {
  expect parse("a {note} b").clean == "a b"
  expect parse("a{note} b {note}c d{note}e").clean == "a b c de"
  expect parse("{note} a {note} {note}\nb").clean == "a\nb"
  expect parse("10% {note}. Then {note}.5%").clean == "10%. Then .5%"
  expect parse("Then {note}.{note}5% {note}.{note} So").clean == "Then .5%. So"
  expect parse("  - {note} item").clean == "  - item"
}

test "a line that holds only marks and notes is dropped" {
  expect parse("a\n  {note} {note}\nb\n").clean == "a\nb\n"
  expect parse("{note}\n\na\n\n{note}\n\nb\n{note}\n\nc\n").clean == "a\n\nb\n\nc\n"
  expect parse("a\r\n{note}\r\nb {note}\r\n").clean == "a\r\nb\r\n"
}

test "text without marks is copied exactly" {
  text = "\n# Title  \r\n\n\n\tcafé  ,  b\n"
  expect parse(text).clean == text
}

table Fragment | source: Str            | visible: Str {
  word         | "é"                    | "é"
  stop         | "."                    | "."
  space        | " "                    | ""
  newline      | "\n"                   | ""
  crlf         | "\r\n"                 | ""
  note         | `{{note secret}}`      | ""
  long_note    | "\{\{note\nsecret\n}}" | ""
  comment      | "<!-- secret -->"      | ""
  passage      | `{{answer 1}}a{{end}}` | "a"
}

test "the clean copy has all the client's text and nothing else" (fragments: List<Fragment>) {
  clean = parse(fragments.map(fragment => fragment.source).join("")).clean
  expect clean.words().list().join("") == fragments.map(fragment => fragment.visible).join("")
}

// Whatever is drawn for a note is made to fit inside it, and text is kept from looking like a note.
type Chunk = fragment(Fragment) | text(Text) | note(Text, nested: Fragment) | comment(Text)

fn Chunk.source(self) -> Text {
  match self {
    :fragment(fragment) => fragment.source
    :text(text) => {
      bare = text.split_in(ascii_set("\{}<>")).list().join("").replace("&", "& ")
      bare.replace("[", `\[`).replace("#", `\#`) + if bare.ends_with("\\") { "a" } else { "" }
    }
    :note(text, nested) => "\{\{note: x{Chunk.text(text).source()}{nested.source}}}"
    :comment(text) => "<!--{text.replace("--", "- ")} -->"
  }
}

fn Chunk.for_client(self) -> Text {
  match self {
    :fragment(:note | :long_note | :comment) | :note(_, _) | :comment(_) => ""
    :fragment(:passage) => "a"
    else => @source()
  }
}

// The words of each line that has some.
fn words_by_line(text: Str) -> List<List<Str>> {
  text.split('\n').map(line => line.words().list()).filter(words => not words.is_empty())
}

const quotation_marks = `"'‘’‚‛“”„«»‹›「」『』` + "\u{201f}"

fn has_only(word: Str, signs: Str) -> Bool {
  word.chars.all(c => signs.contains("{c}") or quotation_marks.contains("{c}"))
}

fn may_close_up(left: Str, right: Str) -> Bool {
  (_, opening) = unicode.split_suffix_where(left, c => not c.is_space())
  (closing, _) = unicode.split_prefix_where(right, c => not c.is_space())
  has_only(opening.trim_start_chars(">"), "([*_") or has_only(closing, ")]?!:.,;*_")
}

// All that may change is that signs which stood alone are closed up to the word that they're for.
fn are_same_words(copied: [Str], written: [Str]) -> Bool {
  line = " {copied.join(" ")}"
  var rest = line[..]
  for at, word in written {
    is_closed_up = at > 0 and may_close_up(written[at - 1], word) and not rest.starts_with(" ")
    rest = rest.strip_prefix(if is_closed_up { "{word}" } else { " {word}" }) else return false
  }

  rest.is_empty()
}

fn expect_same_words(chunks: [Chunk]) {
  clean = parse(chunks.map(chunk => chunk.source()).join("")).clean
  for_client = chunks.map(chunk => chunk.for_client()).join("")
  (copied, written) = (words_by_line(clean), words_by_line(for_client))
  expect copied.size == written.size
  for at, line in copied { expect are_same_words(line, written[at]) }
}

test "no words or lines are joined or split, whatever the notes hold" (chunks: List<Chunk>) {
  expect_same_words(chunks)
}

test "no words or lines are joined or split in any short draft" {
  kinds: [Fragment; 6] = [:word, :stop, :space, :newline, :note, :passage]
  for fragments in all_sequences(kinds, 6) {
    expect_same_words(fragments.map(fragment => Chunk.fragment(fragment)))
  }
}

test "paragraphs are parted just where the draft has a blank line" (is_blank: List<Bool>) {
  between = is_blank.map(blank => if blank { "\n" } else { " {note}\n" }).join("")
  expect parse("a\n{between}b").clean.contains("\n\n") == is_blank.has(true)
}

table Row | source: Str {
  text    | "a"
  blank   | ""
  rule    | "---"
  long    | " ------ "
  noted   | `{{note x}}---`
  marks   | `{{answer 1}}{{end}}`
  comment | "<!-- x -->"
}

test "text is a heading only if it's underlined on the draft's very next line" {
  ending = each("\n", "\r\n")
  for rows in all_sequences(Row.all, 5) {
    clean = parse(rows.map(row => row.source).join(ending)).clean
    expect clean.count("\n") == clean.count(ending)

    var copied = layout.lines_of(clean).filter(line => line.text == "a")
    for at, row in rows {
      if row == :text and copied.remove(0).place == :heading {
        expect rows[at + 1] is :rule | :long | :noted
      }
    }
  }
}

test "each character is traced to its line in the draft" (fragments: List<Fragment>) {
  var source = "", lines = List<Int>()
  for fragment in fragments {
    source.add(fragment.source)
    lines.grow_by(fragment.visible.size, source.count("\n") + 1)
  }

  marked = parse(source)
  for at, byte in marked.clean.bytes {
    if not byte.is_space() { expect marked.line_at(at) == lines.remove(0) }
  }
}

// Each _ becomes a mark or a note.
fn cleaned(pattern: Str) -> Text {
  parse(pattern.replace("_", each(note, "<!-- x -->", `{{answer 1}}{{end}}`))).clean
}

test "an indent after the marks that begin a line keeps its spaces just if it's a list's" {
  (indent, is_indent) = each(("", false), (" ", false), ("  ", true), ("\t", true), (" \t  ", true))
  (text, is_item) = each(
    ("- Bo", true),
    ("•\tBo", true),
    ("(iv) Bo", true),
    ("*", true),
    ("-_ Bo", true),
    ("1_2_. Bo", true),
    ("Bo", false),
    ("*Bo*", false),
    ("-_5", false),
    ("1._5 days", false),
  )
  kept = if is_indent and is_item { indent } else { indent.trim_chars(" ") }
  expect cleaned("- Ann\n{each("_", "__", "_   _")}{indent}{text}\n")
    == "- Ann\n{kept}{text.replace("_", "")}\n"
}

test "any other gap before a bullet is closed up" {
  (pattern, clean) = each((" _  - a", " - a"), ("a_  _  - b", "a  - b"), ("_  \n- a", "- a"))
  expect cleaned(pattern) == clean
}

test "a line that has text keeps the two or more spaces that it ends in" {
  (text, line_break) = (each("a", "_a", "a_", "a _", "a  _ _"), each("  ", "    "))
  rest = each("\nb", "\r\nb", "")
  expect cleaned(text + line_break + rest) == "a" + line_break + rest
}

test "no line break is made up from the spaces around marks and notes" {
  source =
    each("a_ \n", "a _ \n", "a  _\n", "a\n_\t\n", "a\n_  \n", "a <!--  \n-->\n", "a<!--\n-->  \n")
  expect cleaned("{source}b") == "a\nb"
}

test "beside a mark or a note, a tab stays and the spaces go" {
  (pattern, clean) = each(
    ("a_\t\nb", "a\t\nb"),
    ("a \t _ \t b", "a\t\tb"),
    ("a\t_ _ b", "a\tb"),
    ("a\t_.", "a\t."),
    ("a _\t  \nb", "a\t  \nb"),
    ("a\t  _\nb", "a\t\nb"),
    ("\t _ a \t b", "\t a \t b"),
  )
  expect cleaned(pattern) == clean
}

// Every text that has `size` of these keys.
fn all_texts(keys: [Str], size: Size) -> List<Text> {
  all_sequences(keys, size).map(sequence => sequence.join(""))
}

fn cells(row: Str) -> List<Text> { row.split('\t').map(cell => cell.replace(" ", "")) }

test "all that's in a line stays in its tabbed column" {
  ending = each("\n", "\r\n", "")
  for pattern in all_texts(["\t", " ", "_", "9", "-", "."], 6) {
    written = pattern.replace("_", "") + ending
    if written.is_blank() { continue }
    expect cells(parse(pattern.replace("_", note) + ending).clean) == cells(written)
  }
}

// The words of a line once it's closed up, where each § is a note.
fn closed_up(pattern: Str) -> List<Text> {
  var words = List<Text>(), is_after_note = false
  for run in pattern.words() {
    word = run.replace("§", "")
    if word.is_empty() { continue }
    is_closed_up = not words.all(earlier => earlier == "*")
      and ((run.starts_with("§") and has_only(word, ")*"))
        or (is_after_note and has_only(words[words.size - 1], "(*")))
    if is_closed_up { words[words.size - 1].add(word) } else { words.push(word) }
    is_after_note = run.ends_with("§")
  }

  words
}

test "signs are closed up just where a note parts them from their word" {
  start = each("", "é ", "* ")
  for pattern in all_texts(["é", " ", "§", "(", ")", "*"], 6) {
    clean = parse((start + pattern).replace("§", note)).clean
    expect clean.words().list().join(" ") == closed_up(start + pattern).join(" ")
  }
}

test "a bullet, a list's number or a # keeps its spaces, on any line" {
  above = each("", "a\n", "a\r\n", "a\r", "_\n")
  line = each("*_ a", "> - *_  a", "*_ 100. a", "- _: a", "1. _.", "(a)  _, b", "## _? a")
  expect cleaned(above + line).ends_with(line.replace("_", ""))
}

test "what only looks like a bullet or a list's number is closed up" {
  (pattern, clean) = each(
    ("a - _: b", "a -: b"),
    ("2024) _.", "2024)."),
    ("> _, a", ">, a"),
    ("## *_ a*", "## *a*"),
    ("a >_ 5", "a > 5"),
  )
  expect cleaned(pattern) == clean
}
