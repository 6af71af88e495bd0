// Reads the client's request: their rules for counting words, and their questions.
import unicode
import ./counting { RuleName, Rules }
import ./mistake { Mistake }
import ./questions { Outline, Questions }

pub data Request { rules: Rules, questions: Questions }

// A rule looks like "total limit: 500". No question does, since its number has a digit or a stop.
fn split_rule(text: Str) -> (Text, Text)? {
  (label, value) = text.cut(':')
  if not label.bytes.all(b => b.is_letter() or b.is_space()) { return none }
  (label.trim().lower_ascii(), (try value).trim().lower_ascii())
}

fn find_rule(label: Str, line: Int) -> RuleName {
  if RuleName.all.first_where(name => name.label == label) is some(name) { return name }
  known = RuleName.all.map(name => name.label).join(", ")
  fail Mistake { line, message: "there's no such rule. The rules are: {known}" }
}

// Text that's pasted from a word processor or a PDF has other line breaks than LF. If one were
// missed, the question after it would pass for the wording of the one before.
fn is_line_break(c: Char) -> Bool { c is '\u{a}'..='\u{d}' | '\u{85}' | '\u{2028}' | '\u{2029}' }

// The numbers are those that an editor shows, which go by LF.
fn numbered_lines(source: Str) -> List<(Int, Str)> {
  var numbered = List<(Int, Str)>()
  for index, line in source.lines() {
    for text in unicode.split_where(line, is_line_break) { numbered.push((index + 1, text)) }
  }

  numbered
}

pub fn parse(source: Str) -> Request {
  var rules = Rules {}, stated = List<RuleName>(), outline = Outline.new()
  for (line, text) in numbered_lines(source) {
    trimmed = unicode.trim(text)
    if trimmed.is_empty() or trimmed.starts_with("//") { continue }

    if split_rule(trimmed) is some((label, value)) {
      name = find_rule(label, line)
      if stated.has(name) { fail Mistake { line, message: "this rule is stated twice" } }
      stated.push(name)
      rules.set(name, value, line)
    } else {
      outline.add(text, line)
    }
  }

  questions = outline.finish()

  // Any draft at all would pass against an empty list.
  if questions.all.is_empty() { fail Mistake { line: 1, message: "there are no questions" } }
  Request { rules, questions }
}
