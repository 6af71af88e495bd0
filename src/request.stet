// Reads the client's request: their rules for counting, and their questions.
import unicode
import ./counting { RuleName, Rules }
import ./mistake { Mistake }
import ./questions { Outline, Question, Questions }

pub data Request { rules: Rules, questions: Questions }

// A rule looks like "total limit: 500". No question does, since its number has a digit or a stop.
fn split_rule(text: Str) -> (Text, Text)? {
  claim never panics

  (label, value) = text.cut(':')
  if not label.bytes.all(b => b.is_letter() or b.is_space()) { return none }
  (label.trim().lower_ascii(), (try value).trim().lower_ascii())
}

fn find_rule(label: Str, line: Int) -> RuleName {
  if RuleName.all.first_where(name => name.label == label) is some(name) { return name }
  known = RuleName.all.map(name => name.label).join(", ")
  fail Mistake { line, message: "there's no such rule. The rules are: {known}" }
}

// Text that's pasted from a word processor or a PDF has other line breaks than LF. If one were
// missed, the question after it would pass for the wording of the one before.
fn is_line_break(c: Char) -> Bool { c is '\u{a}'..='\u{d}' | '\u{85}' | '\u{2028}' | '\u{2029}' }

// The numbers are those that an editor shows, which go by LF.
fn numbered_lines(source: Str) -> List<(Int, Str)> {
  var numbered = List<(Int, Str)>()
  for index, line in source.lines() {
    for text in unicode.split_where(line, is_line_break) { numbered.push((index + 1, text)) }
  }

  numbered
}

spec fn is_comment(text: Str) -> Bool {
  unicode.trim(text).is_empty() or unicode.trim(text).starts_with("//")
}

spec fn rule_on(text: Str) -> (Text, Text)? {
  if is_comment(text) { none } else { split_rule(unicode.trim(text)) }
}

spec fn question_lines(lines: [(Int, Str)]) -> List<Str> {
  (_, text) = lines.last() else return []
  question_lines(lines[..lines.size - 1])
    + if is_comment(text) or rule_on(text) is not none { [] } else { [text] }
}

// Every line that isn't blank, a comment or a rule is a question, in the same order.
spec fn has_every_question(all: [Question], lines: [(Int, Str)]) -> Bool {
  all.size == question_lines(lines).size
    and every at, text in question_lines(lines) { all[at].is_read_from(text) }
}

spec fn has_every_rule(rules: Rules, lines: [(Int, Str)]) -> Bool {
  every line in lines {
    rule_on(line.1) is not some((label, value)) or rules.follow(label, value)
  }
}

pub fn parse(source: Str) -> Request {
  claim if succeeds {
    has_every_question(result.questions.all, numbered_lines(source))
  }

  claim if succeeds { has_every_rule(result.rules, numbered_lines(source)) }

  var rules = Rules {}, stated = List<RuleName>(), outline = Outline.new()
  lines = numbered_lines(source)
  for at, (line, text) in lines {
    invariant has_every_question(outline.all, lines[..at])
    invariant has_every_rule(rules, lines[..at])
    invariant every done in lines[..at] {
      rule_on(done.1) is not some((label, _)) or any name in stated { name.label == label }
    }

    trimmed = unicode.trim(text)
    if trimmed.is_empty() or trimmed.starts_with("//") { continue }

    if split_rule(trimmed) is some((label, value)) {
      name = find_rule(label, line)
      if stated.has(name) { fail Mistake { line, message: "this rule is stated twice" } }
      stated.push(name)
      rules.set(name, value, line)
    } else {
      outline.add(text, line)
    }
  }

  questions = outline.finish()

  // Any draft at all would pass against an empty list.
  if questions.all.is_empty() { fail Mistake { line: 1, message: "there are no questions" } }
  Request { rules, questions }
}
