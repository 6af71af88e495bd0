part of responses

spec fn has_stretches(stretches: [List<Span>], bid: Bid, passages: [Passage]) -> Bool {
  stretches.size == bid.asked.all.size and every at, own in stretches {
    every span: Span {
      own.has(span) == any position, passage in passages {
        bid.is_for(passage, at)
          and (passage.target is none or bid.is_quoted_pointer(position))
          and bid.excerpts.all.get(position)?.stretch == span
      }
    }
  }
}

spec fn has_links(links: Links, bid: Bid, passages: [Passage]) -> Bool {
  links.size == bid.asked.all.size and every from, next in links {
    every to: Size {
      next.has(to)
        == (bid.asked.all[from].parts.has(to) or any position, passage in passages {
          bid.is_for(passage, from)
            and not bid.is_quoted_pointer(position)
            and bid.target_of(passage) == to
        })
    }
  }
}

pub spec fn Responses.are_for(self, bid: Bid) -> Bool {
  opaque
  @masked == bid.excerpts.masked
    and @spaces == bid.rules.spaces
    and has_stretches(@stretches, bid, bid.passages)
    and has_links(@links, bid, bid.passages)
}

proof fn reach_is_what_it_takes(bid: Bid, links: Links, at: Size, reached: Set<Size>) {
  require has_links(links, bid, bid.passages), is_reached_from(reached, [at], links)
  require is_closed(reached, links), reached.has(at)
  claim bid.is_self_contained(reached)
  claim every other: Size { reached.has(other) == bid.responds_with(at, other) }

  prove every group: Set<Size> { is_closed(group, links) == bid.is_self_contained(group) }
  prove bid.is_self_contained(reached)
  prove every other: Size { reached.has(other) == bid.responds_with(at, other) } by {
    unfold bid.responds_with(at, other)
  }
}

proof fn held_if_taken(
  responses: Responses,
  bid: Bid,
  at: Size,
  reached: Set<Size>,
  taken: [Span],
) {
  require responses.are_for(bid), is_reached_from(reached, [at], responses.links)
  require is_closed(reached, responses.links), reached.has(at)
  require every other, own in responses.stretches {
    if reached.has(other) {
      every span in own { taken.has(span) }
    }
  }

  require every span in taken {
    any other, own in responses.stretches { reached.has(other) and own.has(span) }
  }

  claim every byte: Int { spans.is_held(taken, byte) == bid.is_in_response(at, byte) }

  unfold responses.are_for(bid)
  reach_is_what_it_takes(bid, responses.links, at, reached)
  prove every other, own in responses.stretches {
    every byte: Int { spans.is_held(own, byte) == bid.gives_byte(other, byte) }
  }
}

pub proof fn covered_has_something_to_say(
  responses: Responses,
  bid: Bid,
  is_covered: [Bool],
  at: Size,
) {
  require responses.are_for(bid), bid.covers_just(is_covered), is_covered.get(at) == true
  claim if reached_from([at], responses.links) returns _ { bid.has_something_to_say(at) }

  unfold responses.are_for(bid)
  if reached_from([at], responses.links) returns reached {
    reach_is_what_it_takes(bid, responses.links, at, reached)
    prove bid.has_something_to_say(at) or bid.is_unfounded(reached)
  }
}
