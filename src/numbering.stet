// The client's question numbers, such as 2, 2.1, Q3(b)(ii) or A-4.

const separators = ascii_set(".-()")

// The levels of a number, outermost first, so that 2(B), 2.b and 2b are all ["2", "b"].
pub type Levels = List<Text>

// Returns none if `number` isn't a question's number.
pub fn levels_of(number: Str) -> Levels? {
  if not number.bytes.all(b => b.is_letter() or b.is_digit() or separators.has(b)) { return none }

  var levels = List<Text>()
  for piece in number.lower_ascii().split_in(separators) {
    // A letter after a digit begins a new level. A digit after a letter, as in Q1, doesn't.
    var start = 0
    for at in 1..piece.size {
      if piece[at - 1].is_digit() and piece[at].is_letter() {
        levels.push(piece[start..at])
        start = at
      }
    }

    if not piece.is_empty() { levels.push(piece[start..]) }
  }

  // Some clients write 3.0 for the question whose parts are 3.1 and 3.2.
  if levels.size > 1 and levels[levels.size - 1] == "0" { _ = levels.pop() }
  if levels.is_empty() { none } else { levels }
}

expect levels_of("2.10") == ["2", "10"]
expect levels_of("Q3(b)(ii)") == ["q3", "b", "ii"]
expect levels_of("A-4.") == ["a", "4"]
expect levels_of("2b") == levels_of("2(B)")
expect levels_of("3.0") == ["3"]
expect levels_of("0") == ["0"]
expect levels_of("") is none and levels_of("(.)") is none and levels_of("2,1") is none
