// The terms in which the review's claims are written. They speak only of the client's questions
// and the draft's passages, and none of them runs.
import ./draft { Passage }
import ./proposal { Proposal }
import ./questions { Questions }

pub spec data Bid { asked: Questions, passages: List<Passage>, text: Proposal }

pub spec fn Bid.is_for(self, passage: Passage, at: Int) -> Bool {
  @asked.find(passage.number) is some(found) and found == at
}

pub spec fn Bid.target_of(self, passage: Passage) -> Size? { @asked.find(try passage.target) }

pub spec fn Bid.is_real_answer(self, passage: Passage) -> Bool {
  passage.target is none and @text.has_answer_in(passage)
}

pub spec fn Bid.is_required(self, part: Size) -> Bool {
  @asked.all.get(part) is some(question) and not question.is_optional
}

// The rule for coverage, given the other questions that are covered.
pub spec fn Bid.deserves_cover(self, at: Size, is_covered: [Bool]) -> Bool {
  question = @asked.all.get(at) else return false
  if any part in question.parts { @is_required(part) } {
    return every part in question.parts { not @is_required(part) or is_covered.get(part) == true }
  }

  any passage in @passages {
    @is_for(passage, at)
      and passage.is_full
      and (@is_real_answer(passage)
        or (@target_of(passage) is some(target) and is_covered.get(target) == true))
  }
}

// Whether each question in `group` could only be covered by way of another in it. A circle of
// pointers is such a group, and so is a chain that ends short of a full and real answer.
pub spec fn Bid.is_unfounded(self, group: Set<Size>) -> Bool {
  every at, question in @asked.all {
    if not group.has(at) {
      true
    } else if any part in question.parts { @is_required(part) } {
      any part in question.parts { @is_required(part) and group.has(part) }
    } else {
      every passage in @passages {
        if @is_for(passage, at) and passage.is_full {
          not @is_real_answer(passage)
            and (@target_of(passage) is not some(target) or group.has(target))
        }
      }
    }
  }
}

// Only one choice of covered questions can meet both halves of this.
pub spec fn Bid.covers_just(self, is_covered: [Bool]) -> Bool {
  is_covered.size == @asked.all.size
    and (every at, covered in is_covered { covered == @deserves_cover(at, is_covered) })
    and every group: Set<Size> {
      if @is_unfounded(group) {
        every at, covered in is_covered { not (covered and group.has(at)) }
      }
    }
}
