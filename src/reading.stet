// The lines, words and leftovers of the clean copy. They're found once, since several jobs use
// them.
import ./counting { Rules }
import ./layout { Line, lines_of }
import ./leftovers { Leftover }
import ./words { Word, words_of }

pub type Reading {
  pub readonly lines: List<Line>,
  pub readonly words: List<Word>,  // including those that the client doesn't count
  pub readonly leftovers: List<Leftover>,
}
  claim words.are_in_order(@words), leftovers.are_in_order(@leftovers)

pub fn Reading.new(clean: Str, rules: Rules) -> Reading {
  claim result.lines == lines_of(clean) and result.words == words_of(lines_of(clean), rules)
  claim result.leftovers == leftovers.find(clean, lines_of(clean))

  lines = lines_of(clean)
  Reading { words: words_of(lines, rules), leftovers: leftovers.find(clean, lines), lines }
}
