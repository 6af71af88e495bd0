part of review

spec fn answer_in(passage: Passage, bid: Bid) -> Answer {
  content = if bid.target_of(passage) is some(target) {
    Content.pointer(target)
  } else if bid.is_real_answer(passage) {
    :real_answer
  } else {
    :no_answer
  }

  Answer { is_full: passage.is_full, content }
}

spec fn has_answers(marked: [Marked], bid: Bid, passages: [Passage]) -> Bool {
  marked.size == bid.asked.all.size and every at, own in marked {
    (every passage in passages {
      if bid.is_for(passage, at) { own.answers.has(answer_in(passage, bid)) }
    })
      and every answer in own.answers {
        any passage in passages {
          bid.is_for(passage, at) and answer == answer_in(passage, bid)
        }
      }
  }
}

spec fn are_entries_for(entries: [Entry], marked: [Marked], bid: Bid) -> Bool {
  entries.size == marked.size == bid.asked.all.size and every at, entry in entries {
    entry.answers == marked[at].answers and every part: Size {
      entry.required_parts.has(part)
        == (bid.asked.all[at].parts.has(part) and bid.is_required(part))
    }
  }
}

proof fn rules_agree(
  bid: Bid,
  marked: [Marked],
  entries: [Entry],
  covered: Set<Size>,
  is_covered: [Bool],
  at: Size,
) {
  require has_answers(marked, bid, bid.passages), are_entries_for(entries, marked, bid)
  require at < entries.size == is_covered.size
  require every other, flag in is_covered { flag == covered.has(other) }
  claim bid.deserves_cover(at, is_covered) == coverage.deserves_cover(entries[at], covered)

  prove (entries[at].required_parts.size > 0)
    == any part in bid.asked.all[at].parts { bid.is_required(part) }
  prove every passage in bid.passages {
    bid.target_of(passage) is not some(target) or target < is_covered.size
  }
}

spec fn has_spans(marked: [Marked], bid: Bid, passages: [Passage]) -> Bool {
  marked.size == bid.asked.all.size and every at, own in marked {
    (every passage in passages {
      if bid.is_for(passage, at) {
        any span in own.spans { is_span_of(span, passage, bid.text.counted) }
      }
    })
      and every span in own.spans {
        any passage in passages {
          bid.is_for(passage, at) and is_span_of(span, passage, bid.text.counted)
        }
      }
  }
}

spec fn has_targets(marked: [Marked], bid: Bid, passages: [Passage]) -> Bool {
  marked.size == bid.asked.all.size and every at, own in marked {
    every to: Size {
      own.targets.has(to)
        == any passage in passages { bid.is_for(passage, at) and bid.target_of(passage) == to }
    }
  }
}

spec fn has_locations(marked: [Marked], bid: Bid, passages: [Passage]) -> Bool {
  marked.size == bid.asked.all.size and every at, own in marked {
    every place: Location {
      own.locations.has(place) == any passage in passages {
        bid.is_for(passage, at) and bid.text.locate(passage) == place
      }
    }
  }
}

spec fn are_links_for(links: Links, bid: Bid, follows_pointers: Bool) -> Bool {
  links.size == bid.asked.all.size and every from, next in links {
    every to: Size { next.has(to) == bid.is_next(from, to, follows_pointers) }
  }
}

proof fn reach_is_where_it_leads(
  bid: Bid,
  links: Links,
  follows_pointers: Bool,
  starts: [Size],
  reached: Set<Size>,
) {
  require are_links_for(links, bid, follows_pointers), is_reached_from(reached, starts, links)
  require is_closed(reached, links), every start in starts { reached.has(start) }
  claim every other: Size {
    reached.has(other) == bid.leads(starts, other, follows_pointers)
  }

  prove every group: Set<Size> {
    is_closed(group, links) == bid.has_no_way_out(group, follows_pointers)
  }

  prove bid.has_no_way_out(reached, follows_pointers)
  prove every other: Size {
    reached.has(other) == bid.leads(starts, other, follows_pointers)
  } by {
    unfold bid.leads(starts, other, follows_pointers)
  }
}

proof fn held_if_it_counts(
  bid: Bid,
  marked: [Marked],
  at: Size,
  reached: Set<Size>,
  counted: [Span],
  position: Size,
) {
  require has_spans(marked, bid, bid.passages), position < bid.text.counted.size
  require every other: Size { reached.has(other) == bid.takes_in(at, other) }

  require every other, own in marked {
    if reached.has(other) {
      every span in own.spans { counted.has(span) }
    }
  }

  require every span in counted {
    any other, own in marked { reached.has(other) and own.spans.has(span) }
  }

  claim spans.is_held(counted, position) == bid.counts_for(bid.text.counted[position], at)

  word = bid.text.counted[position]
  prove every passage in bid.passages {
    if proposal.holds(passage, word)
        and bid.asked.find(passage.number) is some(owner)
        and bid.takes_in(at, owner) {
      spans.is_held(counted, position)
    }
  } by {
    if bid.asked.find(passage.number) is some(found) {
      prove found < marked.size and reached.has(found) and bid.is_for(passage, found)
    }
  }
}

proof fn places_agree(
  bid: Bid,
  marked: [Marked],
  at: Size,
  reached: Set<Size>,
  pointed_to: [Location],
) {
  require has_locations(marked, bid, bid.passages), at < marked.size
  require every other: Size {
    reached.has(other) == bid.leads(marked[at].targets, other, true)
  }

  require every other, own in marked {
    if reached.has(other) {
      every place in own.locations { pointed_to.has(place) }
    }
  }

  require every place in pointed_to {
    any other, own in marked { reached.has(other) and own.locations.has(place) }
  }

  claim bid.are_places_for(marked[at].locations + pointed_to, at, marked[at].targets)

  prove every other, own in marked {
    every place: Location { own.locations.has(place) == bid.is_answered_at(other, place) }
  }
}

// The prover doesn't see this in the middle of `assess`.
proof fn same_places(bid: Bid, given: Bid, standings: [Standing]) {
  require identical(bid, given)
  require every at, standing in standings {
    bid.are_places_for(standing.locations, at, standing.targets)
  }

  claim every at, standing in standings {
    given.are_places_for(standing.locations, at, standing.targets)
  }
}
