// The client's rules for counting words. Unless they say otherwise, all that a word processor would
// count is counted.
import ./mistake { Mistake }
import ./questions { parse_limit }

pub type Joining = join | split
pub type Counting = count | skip

pub data Rules {
  hyphens: Joining = :join,    // "long-term"
  slashes: Joining = :join,    // "and/or"
  numbers: Counting = :count,  // "2026", "15%"
  symbols: Counting = :count,  // a lone "&" or bullet
  headings: Counting = :count,
  tables: Counting = :count,
  pointers: Counting = :count,  // the words of the answer that a pointer leads to
  total_limit: Size? = none,    // for the whole proposal
}

pub table RuleName | label: Str {
  hyphens          | "hyphens"
  slashes          | "slashes"
  numbers          | "numbers"
  symbols          | "symbols"
  headings         | "headings"
  tables           | "tables"
  pointers         | "pointers"
  total_limit      | "total limit"
}

fn joining(value: Str, line: Int) -> Joining {
  Joining.from_name(value) else fail Mistake { line, message: "this rule is either join or split" }
}

fn counting(value: Str, line: Int) -> Counting {
  Counting.from_name(value) else fail Mistake { line, message: "this rule is either count or skip" }
}

pub fn Rules.set(edit self, name: RuleName, value: Str, line: Int) {
  match name {
    :hyphens => @hyphens = joining(value, line)
    :slashes => @slashes = joining(value, line)
    :numbers => @numbers = counting(value, line)
    :symbols => @symbols = counting(value, line)
    :headings => @headings = counting(value, line)
    :tables => @tables = counting(value, line)
    :pointers => @pointers = counting(value, line)
    :total_limit => @total_limit = parse_limit(value, line)
  }
}
