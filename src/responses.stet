// Cuts each question's response out of the clean copy, to be pasted into a portal.
import ./bid { Bid }
import ./counting { Counting }
import ./draft { Passage }
import ./plain
import ./questions { Question, Unit }
import ./reach { Links, reached_from }
import ./spans { Span }

// A response is only put together when it's asked for, since many may share one long answer.
pub type Responses {
  source: Text,                 // the clean copy, with its markup blanked out
  stretches: List<List<Span>>,  // the bytes that each question's own passages add
  links: Links,                 // the questions whose responses each takes in
  pub readonly spaces: Counting,
}

fn adds_own_text(passage: Passage, bid: Bid) -> Bool {
  passage.target is none or (bid.rules.pointers == :skip and bid.text.is_worded(passage))
}

pub fn Responses.new(bid: Bid) -> Responses {
  Bid { asked, passages, text, .. } = bid
  var stretches = List.filled(asked.all.size, List<Span>())
  var links = asked.all.map(question => question.parts)
  for position, passage in passages {
    at = asked.find(passage.number) else continue
    if adds_own_text(passage, bid) {
      stretches[at].push(text.stretches[position])
    } else if passage.target is some(number) and asked.find(number) is some(target) {
      links[at].push(target)
    }
  }

  Responses { source: text.plain, stretches, links, spaces: bid.rules.spaces }
}

fn Responses.pieces(self, at: Size) -> List<Span> {
  spans.joined(reached_from([at], @links).keys().flat_map(other => @stretches[other]))
}

pub fn Responses.text(self, at: Size) -> Text {
  @pieces(at)
    .map(piece => plain.tidied(@source[piece.start..piece.end]))
    .filter(piece => not piece.is_empty())
    .join("\n\n")
}

pub fn count_characters(response: Str, spaces: Counting) -> Size {
  match spaces {
    :count => response.char_count()
    :skip => response.char_list().count(c => not c.is_space())
  }
}

pub fn Responses.characters(self, at: Size) -> Size { count_characters(@text(at), @spaces) }

// A response as it's printed.
pub fn with_newline(response: Str) -> Text {
  if response.is_empty() { "" } else { "{response}\n" }
}

// Every question's response, under its number and its count.
pub fn Responses.render(self, asked: [Question]) -> Text {
  var text = ""
  for at, question in asked {
    response = @text(at)
    size = Unit.characters.describe(count_characters(response, @spaces))
    text.add("=== {question.number}: {size} ===\n{with_newline(response)}\n")
  }

  text
}
