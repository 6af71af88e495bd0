import ./helpers { all_sequences }

fn outline(text: Str) -> Questions {
  var listed = Outline.new()
  for index, line in text.lines() { listed.add(line, index + 1) }
  listed.finish()
}

test "questions nest by their numbers" {
  questions = outline("1. Who?\n2. How?\n  2.1 Plan\n    2.1(a) Dates\n  2.10 Cost\n20 Why?")
  expect questions.all.map(q => q.number) == ["1", "2", "2.1", "2.1(a)", "2.10", "20"]
  expect questions.all.map(q => q.parent) == [none, none, 1, 2, 1, none]
  expect questions.all[1].parts == [2, 4]
  expect questions.find("2.1A") == 3
  expect questions.find("3") is none
}

test "a level that isn't listed is passed over" {
  expect outline("1.1 Who?\nA. How?\nA.1.1 When?").all.map(q => q.parent) == [none, none, 1]
}

test "limits and optional questions" {
  expect outline(`1. Who {{Optional}} are you? {{limit 50 words}}`).all
    == [Question { number: "1", wording: "Who are you?", word_limit: 50, is_optional: true }]
}

test "a limit that can't be read is refused, and never dropped" {
  tag = each(
    `{limit 5}`,
    `{{limit 5}`,
    `{limit 5}}`,
    `{{limt 5}}`,
    `{{limit}}`,
    `{{limit -5}}`,
    `{{limit 5 pages}}`,
    `{{limit 999999999999999999}}`,
    `{{limit 99999999999999999999}}`,
    `{{limit 5}} {{limit 6}}`,
    `{{limit 5}} {{limit none}}`,
    `{{limit none}} {{limit 5}}`,
  )
  expect outline("1. Who?\n2. How? {tag}") fails Mistake { line: 2, .. }
}

test "a line that would nest wrongly is refused" {
  line = each("2 Again", "(a) Who?", "(1) Who?", "a. Who?", "Please explain", "  3. Why?")
  expect outline("2. How?\n{line}") fails Mistake { line: 2, .. }
  expect outline("2.1 Plan\n2 How?") fails Mistake {
    line: 2,
    message: "2 has to be listed before its parts",
  }
}

test "a mistyped number among a question's parts is refused" {
  expect outline("2 How?\n  2.1 Plan\n  3.2 Cost") fails Mistake { line: 3, .. }
  expect outline("2 How?\n\u{a0}\u{a0}3.1 Plan") fails Mistake { line: 2, .. }
}

const numbers: [Str; 6] = ["1", "1.1", "1.2", "1.1.1", "2", "2.1"]

// Each line is a number and how far it's indented.
fn is_indented_truly(lines: [(Str, Int)]) -> Bool {
  for at, (number, indent) in lines {
    above = lines[..at].last_where(((_, outer)) => outer < indent) else continue
    if not number.starts_with("{above.0}.") { return false }
  }

  true
}

fn is_accepted(lines: [(Str, Int)], space: Str) -> Bool {
  text = lines.map(((number, indent)) => space.repeat(indent) + number).join("\n")
  _ = outline(text) catch _ { return false }
  true
}

test "any short outline is accepted just if each question is a part of the one it's under" {
  space = each("  ", "\t", "\u{a0}")
  choices = numbers.flat_map(number => List.filled_by(3, indent => (number, Int(indent))))
  for lines in all_sequences(choices, 4) {
    if is_accepted(lines, "") { expect is_accepted(lines, space) == is_indented_truly(lines) }
  }
}

// Every way to write `level` after `outer`. It needs no punctuation where digits meet letters.
fn spellings(outer: Str, level: Str) -> List<Text> {
  apart: List<Text> = ["{outer}.{level}", "{outer}-{level}", "{outer}({level})"]
  last = outer[outer.size - 1]
  would_merge = if level[0].is_digit() { last.is_digit() } else { last.is_letter() }
  if would_merge { apart } else { apart + ["{outer}{level}"] }
}

test "a part is found and nested however its number is punctuated" {
  (top, middle, bottom) = (each("A", "3"), each("b", "10"), each("ii", "2"))
  zeros = each("", ".0", ".00", ".0.0")
  for part in spellings(top, middle) {
    for inner in spellings(part, bottom) {
      questions = outline("{top}{zeros}.\n{part}.\n{inner}.")
      expect questions.all.map(q => q.parent) == [none, 0, 1]
      expect questions.find("{top}.{middle}.{bottom}") == 2
    }
  }
}

test "Q0 is a question beside Q1, and not above it" {
  expect outline("Q0 Who?\nQ1 How?\n1 Why?").all.map(q => q.parent) == [none, none, none]
}

table Phrase | text: Str      | has_digit: Bool | names_words: Bool {
  plain      | "Who?"         | false           | false
  spelt      | "fifty"        | false           | false
  digits     | "(1,500"       | true            | false
  wide       | "５"           | true            | false
  singular   | "Word:"        | false           | true
  plural     | "WORDS)"       | false           | true
  emphasised | "_wOrds_"      | false           | true
  hyphenated | "200-word"     | true            | true
  tight      | "200words"     | true            | true
  suffix     | "keywords"     | false           | false
  prefix     | "wordsmith"    | false           | false
  accented   | "éword"        | false           | false
  tag        | `{{optional}}` | false           | false
}

test "a question needs a limit tag just if its wording has a digit and speaks of words" {
  phrases = [each(Phrase.all), each(Phrase.all), each(Phrase.all)]
  asked = `1. Who? {{limit 9}}` + "\n1.2 " + phrases.map(phrase => phrase.text).join(" ")
  if phrases.any(phrase => phrase.has_digit) and phrases.any(phrase => phrase.names_words) {
    expect outline(asked) fails Mistake { line: 2, .. }
  } else {
    expect outline(asked).all[1].word_limit is none
  }

  expect outline(asked + `{{limit 7}}`).all[1].word_limit == 7
  expect outline(asked + `{{ Limit  None }}`).all[1].word_limit is none
}

test "a question may have a limit in characters, with or without one in words" {
  (word_tag, limit) = each(("", none), (`{{limit none}}`, none), (`{{limit 5}}`, some(Size(5))))
  (character_tag, character_limit) = each(
    (`{{character limit none}}`, none),
    (`{{character limit 0}}`, some(Size(0))),
    (`{{ Character Limit  20 characters }}`, some(Size(20))),
  )
  for tags in [word_tag + character_tag, character_tag + word_tag] {
    expect outline("1. Who? {tags}").all
      == [Question { number: "1", wording: "Who?", word_limit: limit, character_limit }]
  }
}

test "a limit in characters that can't be read is refused, and never dropped" {
  tag = each(
    `{character limit 5}`,
    `{{character limit}}`,
    `{{characters limit 5}}`,
    `{{character limit -5}}`,
    `{{character limit 5 words}}`,
    `{{limit 5 characters}}`,
    `{{character limit 999999999999999999}}`,
    `{{character limit 5}} {{character limit 5}}`,
    `{{character limit none}} {{character limit 5}}`,
  )
  expect outline("1. Who?\n2. How? {tag}") fails Mistake { line: 2, .. }
}

test "wording with a digit needs a tag for each unit that it names, and no other will do" {
  (phrase, names_characters) = each(
    ("Characters)", true),
    ("-character", true),
    ("CHARS.", true),
    ("char", false),
    ("characteristics", false),
    ("échars", false),
  )
  (digit, words) = (each("", "20"), each("", " words"))
  (word_tag, character_tag) = (each("", `{{limit 9}}`), each("", `{{character limit none}}`))
  lacks_tag = (words != "" and word_tag == "") or (names_characters and character_tag == "")
  expect is_accepted([("1. Who? {digit}{phrase}{words} {word_tag}{character_tag}", 0)], "")
    == (digit == "" or not lacks_tag)
}
