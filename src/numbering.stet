// The client's question numbers, such as 2, 2.1, Q3(b)(ii) or A-4.

const separators = ascii_set(".-()")

// The levels of a number, outermost first, so that 2(B), 2.b and 2b are all ["2", "b"].
pub type Levels = List<Text>

// Some clients write 3.0 or 3.00 for the question that has the parts of 3. But Q0 isn't above Q1.
fn without_zeros(number: Str) -> Str {
  var rest = number.trim_chars(separators)
  while rest.trim_end_chars("0").bytes.last() is some(before) and separators.has(before) {
    rest = rest.trim_end_chars("0").trim_end_chars(separators)
  }

  rest
}

// Returns none if `number` isn't a question's number.
pub fn levels_of(number: Str) -> Levels? {
  if not number.bytes.all(b => b.is_letter() or b.is_digit() or separators.has(b)) { return none }

  var levels = List<Text>()
  for piece in without_zeros(number).lower_ascii().split_in(separators) {
    // A new level also begins where digits meet letters, as in 2b or A1.
    var start = 0
    for at in 1..piece.size {
      if piece[at - 1].is_digit() != piece[at].is_digit() {
        levels.push(piece[start..at])
        start = at
      }
    }

    if not piece.is_empty() { levels.push(piece[start..]) }
  }

  if levels.is_empty() { none } else { levels }
}

expect levels_of("2.10") == ["2", "10"]
expect levels_of("Q3(b)(ii)") == ["q", "3", "b", "ii"]
expect levels_of("A-4.") == ["a", "4"]
expect levels_of("2b") == levels_of("2(B)")
expect levels_of("3.0") == ["3"]
expect levels_of("0") == ["0"]
expect levels_of("") is none and levels_of("(.)") is none and levels_of("2,1") is none
