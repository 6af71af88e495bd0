part of review

spec fn answer_in(passage: Passage, bid: Bid) -> Answer {
  content = if bid.target_of(passage) is some(target) {
    Content.pointer(target)
  } else if bid.is_real_answer(passage) {
    :real_answer
  } else {
    :no_answer
  }

  Answer { is_full: passage.is_full, content }
}

spec fn has_answers(marked: [Marked], bid: Bid, passages: [Passage]) -> Bool {
  marked.size == bid.asked.all.size and every at, own in marked {
    (every passage in passages {
      if bid.is_for(passage, at) { own.answers.has(answer_in(passage, bid)) }
    })
      and every answer in own.answers {
        any passage in passages {
          bid.is_for(passage, at) and answer == answer_in(passage, bid)
        }
      }
  }
}

spec fn are_entries_for(entries: [Entry], marked: [Marked], bid: Bid) -> Bool {
  entries.size == marked.size == bid.asked.all.size and every at, entry in entries {
    entry.answers == marked[at].answers and every part: Size {
      entry.required_parts.has(part)
        == (bid.asked.all[at].parts.has(part) and bid.is_required(part))
    }
  }
}

proof fn rules_agree(
  bid: Bid,
  marked: [Marked],
  entries: [Entry],
  covered: Set<Size>,
  is_covered: [Bool],
  at: Size,
) {
  require has_answers(marked, bid, bid.passages), are_entries_for(entries, marked, bid)
  require at < entries.size == is_covered.size
  require every other, flag in is_covered { flag == covered.has(other) }
  claim bid.deserves_cover(at, is_covered) == coverage.deserves_cover(entries[at], covered)

  prove (entries[at].required_parts.size > 0)
    == any part in bid.asked.all[at].parts { bid.is_required(part) }
  prove every passage in bid.passages {
    bid.target_of(passage) is not some(target) or target < is_covered.size
  }
}
