// Cuts each question's response out of the clean copy, to be pasted into a portal.
part proofs/responses

import ./bid { Bid }
import ./counting { Counting }
import ./draft { Passage }
import ./plain
import ./questions { Question, Unit }
import ./reach { Links, is_closed, is_reached_from, reached_from }
import ./spans { Span }

// A response is only put together when it's asked for, since many may share one long answer.
pub type Responses {
  masked: Text,                 // the clean copy, as `plain.mask_markup` gives it
  stretches: List<List<Span>>,  // the bytes that each question's own passages add
  links: Links,                 // the questions whose responses each takes in
  pub readonly spaces: Counting,
}

pub fn Responses.new(bid: Bid) -> Responses {
  claim result.are_for(bid)

  Bid { asked, passages, excerpts, .. } = bid
  var stretches = List.filled(asked.all.size, List<Span>())
  var links = asked.all.map(question => question.parts)
  for position, passage in passages {
    invariant has_stretches(stretches, bid, passages[..position])
    invariant has_links(links, bid, passages[..position])

    at = asked.find(passage.number) else continue
    excerpt = excerpts.all[position]
    if passage.target is none or (bid.rules.pointers == :skip and excerpt.is_worded_pointer) {
      stretches[at].push(excerpt.stretch)
    } else if passage.target is some(number) and asked.find(number) is some(target) {
      links[at].push(target)
    }
  }

  Responses { masked: excerpts.masked, stretches, links, spaces: bid.rules.spaces }
}

fn Responses.pieces(self, at: Size) -> List<Span> {
  // They hold just what the response takes, once and in order.
  claim spans.are_apart(result)
  claim every bid: Bid {
    if @are_for(bid) {
      every byte: Int { spans.is_held(result, byte) == bid.is_in_response(at, byte) }
    }
  }

  reached = reached_from([at], @links)
  taken = reached.keys().flat_map(other => @stretches[other])
  prove every bid: Bid {
    if @are_for(bid) {
      every byte: Int { spans.is_held(taken, byte) == bid.is_in_response(at, byte) }
    }
  } by {
    if @are_for(bid) { held_if_taken(self, bid, at, reached, taken) }
  }

  spans.joined(taken)
}

pub fn Responses.text(self, at: Size) -> Text {
  @pieces(at)
    .map(piece => plain.tidied(@masked[plain.before_tabs(@masked, piece.start)..piece.end]))
    .filter(piece => not piece.is_empty())
    .join("\n\n")
}

pub fn count_characters(response: Str, spaces: Counting) -> Size {
  match spaces {
    :count => response.char_count()
    :skip => response.char_list().count(c => not c.is_space())
  }
}

pub fn Responses.characters(self, at: Size) -> Size {
  claim result == @text(at).char_list().count(c => @spaces == :count or not c.is_space())

  count_characters(@text(at), @spaces)
}

// A response as it's printed.
pub fn with_newline(response: Str) -> Text {
  if response.is_empty() { "" } else { "{response}\n" }
}

// Every question's response, under its number and its count.
pub fn Responses.render(self, asked: [Question]) -> Text {
  var text = ""
  for at, question in asked {
    response = @text(at)
    size = Unit.characters.describe(count_characters(response, @spaces))
    text.add("=== {question.number}: {size} ===\n{with_newline(response)}\n")
  }

  text
}
