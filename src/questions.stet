// The client's nested questions, which are written one to a line:
//
//     2. Describe your approach. {{limit 500}}
//       2.1 What is your method? {{character limit 2000}}
//       2.2 Which tools do you use? {{optional}}
import unicode
import ./marks
import ./mistake { Mistake }
import ./numbering { Levels, levels_of }

pub data Question {
  number: Text,  // as the client spells it
  wording: Text,
  word_limit: Size? = none,
  character_limit: Size? = none,
  is_optional: Bool = false,
  parent: Size? = none,  // always an earlier question
  parts: List<Size> = [],
}

// Each question is among its parent's parts, and no other's, and comes after that parent.
spec fn is_nested(all: [Question]) -> Bool {
  every at, question in all {
    (question.parent is not some(parent) or (parent < at and all[parent].parts.has(at)))
      and every part in question.parts { at < part < all.size and all[part].parent == at }
  }
}

// Other modules refer to a question by its position in `all`, which is in the client's order.
pub type Questions { pub readonly all: List<Question>, positions: Map<Levels, Size> }
  claim is_nested(@all)
  claim every _, at in @positions { at < @all.size }

pub fn Questions.find(self, number: Str) -> Size? {
  claim if result is some(at) { at < @all.size }

  @positions.get(try levels_of(number))
}

// Neither this question nor any that it's a part of is optional.
pub spec fn Questions.requires(self, at: Size) -> Bool {
  decreases at

  question = @all.get(at) else return false
  not question.is_optional and (question.parent is not some(parent) or @requires(parent))
}

// What a limit is measured in.
pub table Unit | tag: Str          | singular: Str | plural: Str  | abbreviation: Str? {
  words        | "limit"           | "word"        | "words"      | none
  characters   | "character limit" | "character"   | "characters" | "chars"
}

pub fn Unit.describe(self, amount: Size) -> Text { amount.with_noun(@singular, @plural) }

// The 50 of "50" or "50 words".
pub spec fn amount_in(text: [u8], unit: Unit) -> Int? {
  (text.trim().strip_suffix(unit.plural) else text.trim()).trim().parse_digits(10)
}

// Whether `text` gives this limit, or says that there's none.
pub spec fn gives_limit(text: [u8], unit: Unit, limit: Size?) -> Bool {
  opaque
  if limit is some(amount) { amount_in(text, unit) == amount } else { text.trim() == "none" }
}

// What's between each {{ and its }}, in lower case.
spec fn tags_in(text: Str) -> List<Text> {
  decreases text.size

  (_, some(opened)) = text.cut_text("\{\{") else return []
  (tag, some(after)) = opened.cut_text("}}") else return []
  [tag.trim().lower_ascii()] + tags_in(after)
}

spec fn has_tag_for(unit: Unit, tags: [Text]) -> Bool {
  any tag in tags { tag.starts_with(unit.tag) }
}

spec fn is_limit_in(tags: [Text], unit: Unit, limit: Size?) -> Bool {
  (limit is none or has_tag_for(unit, tags)) and every tag in tags {
    if tag.starts_with(unit.tag) { gives_limit(tag.bytes[unit.tag.size..], unit, limit) }
  }
}

// It has all that these tags say, and no limit or exemption that they don't.
spec fn Question.follows(self, tags: [Text]) -> Bool {
  @is_optional == tags.has("optional")
    and is_limit_in(tags, :words, @word_limit)
    and is_limit_in(tags, :characters, @character_limit)
    and every tag in tags {
      tag == "optional" or tag.starts_with("limit") or tag.starts_with("character limit")
    }
}

pub spec fn Question.is_read_from(self, line: Str) -> Bool {
  @follows(tags_in(line))
    and (not may_state_limit(@wording, :words) or has_tag_for(:words, tags_in(line)))
    and (not may_state_limit(@wording, :characters) or has_tag_for(:characters, tags_in(line)))
}

fn Unit.is_called(self, run: Str) -> Bool {
  run.equals_no_case_ascii(@singular)
    or run.equals_no_case_ascii(@plural)
    or (@abbreviation is some(short) and run.equals_no_case_ascii(short))
}

// Which number is the limit, if any is, is for the user to say.
fn may_state_limit(wording: Str, unit: Unit) -> Bool {
  wording.chars.any(c => unicode.is_digit(c))
    and unicode.split_where(wording, c => not unicode.is_letter(c)).any(run => unit.is_called(run))
}

fn missing_tag(unit: Unit, line: Int) -> Mistake {
  choices = "\{\{{unit.tag} N}} or \{\{{unit.tag} none}}"
  Mistake { line, message: "this question may state a limit, so add {choices}" }
}

pub fn parse_limit(text: Str, unit: Unit, line: Int) -> Size? {
  claim if succeeds { gives_limit(text, unit, result) }

  if text.trim() == "none" { return none }
  digits = text.trim().trim_suffix(unit.plural).trim()
  limit = digits.parse_digits(10)
    else fail Mistake { line, message: "a limit has to be a number of {unit.plural}, such as 1500" }
  Size.of(limit) else fail Mistake { line, message: "this limit is too large" }
}

// The slashes of a web address begin no comment.
fn has_comment(wording: Str) -> Bool {
  parts = wording.split_text("//")
  for at in 1..parts.size {
    has_host = parts[at].get(0) is some(first) and (first.is_letter() or first.is_digit())
    if not (parts[at - 1].ends_with(":") and has_host) { return true }
  }

  pieces = marks.split(wording) catch _ { return true }  // It's a mistyped one.
  pieces.has(:note)
}

// Reads the wording from the question's whole line, and takes out the tags that may be anywhere in
// it.
fn Question.read_wording(edit self, text: Str, line: Int) {
  require @word_limit is none and @character_limit is none and not @is_optional
  claim if succeeds { @is_read_from(text) }

  var rest = text, wording = "", has_word_tag = false, has_character_tag = false
  spec var tags = List<Text>()
  while rest.cut_text("\{\{") is (before, some(opened)) {
    invariant tags + tags_in(rest) == tags_in(text) and @follows(tags)
    invariant has_word_tag == has_tag_for(:words, tags)
    invariant has_character_tag == has_tag_for(:characters, tags)

    (tag, some(after)) = opened.cut_text("}}")
      else fail Mistake { line, message: `this {{ has no }}` }
    name = tag.trim().lower_ascii()
    if name == "optional" {
      @is_optional = true
    } else if name.strip_prefix(Unit.words.tag) is some(amount) and not has_word_tag {
      has_word_tag = true
      @word_limit = parse_limit(amount, :words, line)
    } else if name.strip_prefix(Unit.characters.tag) is some(amount) and not has_character_tag {
      has_character_tag = true
      @character_limit = parse_limit(amount, :characters, line)
    } else {
      fail Mistake {
        line,
        message: `a question may have one {{limit N}}, one {{character limit N}}, and {{optional}}`,
      }
    }

    wording.add("{before} ")
    rest = after
    spec tags += [name]
  }

  wording.add(rest)

  // A mistyped limit must not pass for wording.
  if wording.has('{') or wording.has('}') {
    fail Mistake { line, message: `write {{limit N}} or {{optional}} with two braces on each side` }
  }

  // The client reads the wording in the answer table.
  if has_comment(wording) {
    fail Mistake { line, message: "a comment goes on a line of its own, which begins with //" }
  }

  @wording = unicode.words(wording)[1..].join(" ")
  if not has_word_tag and may_state_limit(@wording, :words) { fail missing_tag(:words, line) }
  if not has_character_tag and may_state_limit(@wording, :characters) {
    fail missing_tag(:characters, line)
  }
}

// A line such as "(a) Who?" or "Please explain." would otherwise become a question by itself.
fn levels_if_whole(number: Str) -> Levels? {
  has_digit = number.bytes.any(b => b.is_digit())
  is_lettered = number.has('.') and number[0] is 'A'..='Z'
  if (has_digit or is_lettered) and not number.starts_with("(") { levels_of(number) } else { none }
}

type Indented { indent: Size, levels: Levels }

// Collects the questions a line at a time.
pub type Outline {
  pub readonly all: List<Question> = [],
  positions: Map<Levels, Size> = Map(),
  // The numbers that some question could have been a part of, had they been listed before it.
  passed_over: Set<Levels> = Set(),
  // The last question, after each one that it's indented below.
  trail: List<Indented> = [],
}
  claim is_nested(@all)
  claim every _, at in @positions { at < @all.size }

pub fn Outline.new() -> Outline { Outline {} }

// The parent is the nearest listed number that this one extends. It may have none, since clients
// often list 1.1 and 1.2 under a heading that isn't a question.
fn Outline.find_parent(edit self, levels: Levels) -> Size? {
  for depth in reverse 1..levels.size {
    outer = copy levels[..depth]
    if @positions.get(outer) is some(parent) { return parent }
    @passed_over.add(outer)
  }

  none
}

// A part whose number is mistyped would escape its question, and that question's limit.
fn follow_indent(edit trail: List<Indented>, text: Str, levels: Levels, line: Int) {
  (margin, _) = unicode.split_prefix_where(text, c => c.is_space())
  indent = margin.char_count()
  trail.retain(outer => outer.indent < indent)
  if trail.last() is some(outer) and levels.first_items(outer.levels.size) != outer.levels {
    fail Mistake { line, message: "this question is indented below one that it isn't a part of" }
  }

  trail.push(Indented { indent, levels })
}

pub fn Outline.add(edit self, text: Str, line: Int) {
  claim if succeeds {
    @all.size == old @all.size + 1 and @all[@all.size - 1].is_read_from(text)
  }

  claim every at, earlier in old @all {
    at < @all.size
      and @all[at].wording == earlier.wording
      and @all[at].word_limit == earlier.word_limit
      and @all[at].character_limit == earlier.character_limit
      and @all[at].is_optional == earlier.is_optional
  }

  (number, _) = unicode.split_prefix_where(unicode.trim(text), c => not c.is_space())
  levels = levels_if_whole(number) else fail Mistake {
    line,
    message: "a question goes on one line, which begins with its whole number, such as 2.1 or 2(a)",
  }

  if @positions.has(levels) { fail Mistake { line, message: "{number} is listed twice" } }
  if @passed_over.has(levels) {
    fail Mistake { line, message: "{number} has to be listed before its parts" }
  }

  follow_indent(edit @trail, text, levels, line)
  position = @all.size
  parent = @find_parent(levels)
  var question = Question { number: number.trim_suffix("."), wording: "", parent }
  question.read_wording(text, line)
  if parent is some(outer) { @all[outer].parts.push(position) }
  @all.push(question)
  @positions[levels] = position
}

pub fn Outline.finish(take self) -> Questions { Questions { all: @all, positions: @positions } }
