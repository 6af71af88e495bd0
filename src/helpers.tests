// What the tests of several modules share.
import ./counting { Rules }
import ./draft { Draft }
import ./gaps { Gap }
import ./layout
import ./request { Request }
import ./review { Review }
import ./words { words_of }

pub data Reviewed { client: Request, marked: Draft, found: Review }

// Reviews the text of a draft against the text of the client's questions.
pub fn reviewed(asked: Str, source: Str) -> Reviewed {
  (client, marked) = (request.parse(asked), draft.parse(source))
  Reviewed { found: review.assess(client, marked), client, marked }
}

pub fn Reviewed.all_gaps(self) -> List<Gap> { gaps.find_gaps(@client, @marked, @found) }

pub fn Reviewed.report(self) -> Text { gaps.report(@all_gaps(), @client.questions.all, @found) }

pub fn reported(asked: Str, source: Str) -> Text { reviewed(asked, source).report() }

// The words that count, with a space between each two.
pub fn counted(clean: Str, rules: Rules = Rules {}) -> Text {
  words = words_of(layout.lines_of(clean), rules).filter(word => word.counts(rules))
  words.map(word => clean[word.start..word.end]).join(" ")
}

// The words that can make a real answer, in the same way.
pub fn answering(clean: Str) -> Text {
  words = words_of(layout.lines_of(clean), Rules {}).filter(word => word.has_substance())
  words.map(word => clean[word.start..word.end]).join(" ")
}

// Every list of `size` of these choices, with repeats. Each list's position is read as a number in
// base `choices.size`, whose digits pick its items.
pub fn all_sequences<T: Copy>(choices: [T], size: Size) -> List<List<T>> {
  base = choices.size
  List.filled_by(base.pow(size), number => {
    List.filled_by(size, place => choices[number / base.pow(place) % base])
  })
}

expect all_sequences([1, 2], 2) == [[1, 1], [2, 1], [1, 2], [2, 2]]
