// The client's rules for counting words and characters. Unless they say otherwise, all that a word
// processor would count is counted.
import ./mistake { Mistake }
import ./questions { gives_limit, parse_limit }

pub type Joining = join | split
pub type Counting = count | skip

pub data Rules {
  hyphens: Joining = :join,    // "long-term"
  slashes: Joining = :join,    // "and/or"
  numbers: Counting = :count,  // "2026", "15%"
  symbols: Counting = :count,  // a lone "&" or bullet
  headings: Counting = :count,
  tables: Counting = :count,
  pointers: Counting = :count,  // the words of the answer that a pointer leads to
  spaces: Counting = :count,    // white space, among a response's characters
  total_limit: Size? = none,    // for the whole proposal
}

pub table RuleName | label: Str {
  hyphens          | "hyphens"
  slashes          | "slashes"
  numbers          | "numbers"
  symbols          | "symbols"
  headings         | "headings"
  tables           | "tables"
  pointers         | "pointers"
  spaces           | "spaces"
  total_limit      | "total limit"
}

fn joining(value: Str, line: Int) -> Joining {
  Joining.from_name(value) else fail Mistake { line, message: "this rule is either join or split" }
}

fn counting(value: Str, line: Int) -> Counting {
  Counting.from_name(value) else fail Mistake { line, message: "this rule is either count or skip" }
}

// Whether these rules agree with the line "label: value".
pub spec fn Rules.follow(self, label: [u8], value: [u8]) -> Bool {
  (label == "hyphens" and value == @hyphens.name)
    or (label == "slashes" and value == @slashes.name)
    or (label == "numbers" and value == @numbers.name)
    or (label == "symbols" and value == @symbols.name)
    or (label == "headings" and value == @headings.name)
    or (label == "tables" and value == @tables.name)
    or (label == "pointers" and value == @pointers.name)
    or (label == "spaces" and value == @spaces.name)
    or (label == "total limit" and gives_limit(value, :words, @total_limit))
}

pub fn Rules.set(edit self, name: RuleName, value: Str, line: Int) {
  claim if succeeds { @follow(name.label, value) }

  match name {
    :hyphens => @hyphens = joining(value, line)
    :slashes => @slashes = joining(value, line)
    :numbers => @numbers = counting(value, line)
    :symbols => @symbols = counting(value, line)
    :headings => @headings = counting(value, line)
    :tables => @tables = counting(value, line)
    :pointers => @pointers = counting(value, line)
    :spaces => @spaces = counting(value, line)
    :total_limit => @total_limit = parse_limit(value, :words, line)
  }
}
