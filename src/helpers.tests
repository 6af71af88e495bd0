// What the tests of several modules share.
import ./draft { Draft }
import ./gaps { Gap }
import ./request { Request }
import ./review { Review }

pub data Reviewed { client: Request, marked: Draft, found: Review }

// Reviews the text of a draft against the text of the client's questions.
pub fn reviewed(asked: Str, source: Str) -> Reviewed {
  (client, marked) = (request.parse(asked), draft.parse(source))
  Reviewed { found: review.assess(client, marked), client, marked }
}

pub fn Reviewed.all_gaps(self) -> List<Gap> { gaps.find_gaps(@client, @marked, @found) }

pub fn Reviewed.report(self) -> Text { gaps.report(@all_gaps(), @client.questions.all, @found) }

pub fn reported(asked: Str, source: Str) -> Text { reviewed(asked, source).report() }

// Every list of `size` of these choices, with repeats. Each list's position is read as a number in
// base `choices.size`, whose digits pick its items.
pub fn all_sequences<T: Copy>(choices: [T], size: Size) -> List<List<T>> {
  base = choices.size
  List.filled_by(base.pow(size), number => {
    List.filled_by(size, place => choices[number / base.pow(place) % base])
  })
}

expect all_sequences([1, 2], 2) == [[1, 1], [2, 1], [1, 2], [2, 2]]
