// A draft beside the request that it answers. The spec functions are the terms of the review's
// claims. They say what the rules mean, and share none of the review's code.
import ./counting { Rules }
import ./draft { Draft, Passage }
import ./excerpts { Excerpts }
import ./leftovers { Leftover }
import ./proposal { Location, Proposal, holds }
import ./questions { Questions }
import ./reading { Reading }
import ./request { Request }
import ./words { Word }

pub data Bid {
  asked: read Questions,
  rules: Rules,
  passages: [Passage],
  text: Proposal,
  excerpts: Excerpts,
  leftovers: List<Leftover>,
}

pub fn Bid.new(client: Request, marked: Draft) -> Bid {
  // The review's claims start from this too, so they wouldn't notice if it left something out.
  spec whole = Reading(marked.clean, client.rules)
  claim identical(result.asked, client.questions) and result.rules == client.rules
  claim result.passages == marked.passages
    and identical(result.text, Proposal(whole, marked, client.rules))
    and result.excerpts == Excerpts(whole, marked)
    and result.leftovers == whole.leftovers

  reading = Reading(marked.clean, client.rules)
  Bid {
    asked: client.questions,
    rules: client.rules,
    passages: marked.passages,
    excerpts: Excerpts(reading, marked),
    text: Proposal(reading, marked, client.rules),
    leftovers: reading.leftovers,
  }
}

pub spec fn Bid.is_for(self, passage: Passage, at: Int) -> Bool {
  @asked.find(passage.number) is some(found) and found == at
}

pub spec fn Bid.target_of(self, passage: Passage) -> Size? { @asked.find(try passage.target) }

pub spec fn Bid.is_real_answer(self, passage: Passage) -> Bool {
  passage.target is none and @text.has_answer_in(passage)
}

pub spec fn Bid.is_required(self, part: Size) -> Bool {
  @asked.all.get(part) is some(question) and not question.is_optional
}

// The rule for coverage, given the other questions that are covered.
pub spec fn Bid.deserves_cover(self, at: Size, is_covered: [Bool]) -> Bool {
  question = @asked.all.get(at) else return false
  if any part in question.parts { @is_required(part) } {
    return every part in question.parts { not @is_required(part) or is_covered.get(part) == true }
  }

  any passage in @passages {
    @is_for(passage, at)
      and passage.is_full
      and (@is_real_answer(passage)
        or (@target_of(passage) is some(target) and is_covered.get(target) == true))
  }
}

// Whether each question in `group` could only be covered by way of another in it. A circle of
// pointers is such a group, and so is a chain that ends short of a full and real answer.
pub spec fn Bid.is_unfounded(self, group: Set<Size>) -> Bool {
  every at, question in @asked.all {
    if not group.has(at) {
      true
    } else if any part in question.parts { @is_required(part) } {
      any part in question.parts { @is_required(part) and group.has(part) }
    } else {
      every passage in @passages {
        if @is_for(passage, at) and passage.is_full {
          not @is_real_answer(passage)
            and (@target_of(passage) is not some(target) or group.has(target))
        }
      }
    }
  }
}

// Only one choice of covered questions can meet both halves of this.
pub spec fn Bid.covers_just(self, is_covered: [Bool]) -> Bool {
  is_covered.size == @asked.all.size
    and (every at, covered in is_covered { covered == @deserves_cover(at, is_covered) })
    and every group: Set<Size> {
      if @is_unfounded(group) {
        every at, covered in is_covered { not (covered and group.has(at)) }
      }
    }
}

pub spec fn Bid.points(self, from: Size, to: Size) -> Bool {
  any passage in @passages { @is_for(passage, from) and @target_of(passage) == to }
}

pub spec fn Bid.is_next(self, from: Size, to: Size, follows_pointers: Bool) -> Bool {
  (@asked.all.get(from) is some(question) and question.parts.has(to))
    or (follows_pointers and @points(from, to))
}

pub spec fn Bid.has_no_way_out(self, group: Set<Size>, follows_pointers: Bool) -> Bool {
  every from in group {
    every to: Size {
      if @is_next(from, to, follows_pointers) { group.has(to) }
    }
  }
}

// Whether `to` is one of `starts`, or is reached from one through parts, and perhaps pointers.
pub spec fn Bid.leads(self, starts: [Size], to: Size, follows_pointers: Bool) -> Bool {
  opaque
  every group: Set<Size> {
    if @has_no_way_out(group, follows_pointers) and every start in starts { group.has(start) } {
      group.has(to)
    }
  }
}

// Whether the words of `other` count toward the limit of `at`.
pub spec fn Bid.takes_in(self, at: Size, other: Size) -> Bool {
  opaque
  @leads([at], other, @rules.pointers == :count)
}

pub spec fn Bid.counts_for(self, word: Word, at: Size) -> Bool {
  opaque
  any passage in @passages {
    holds(passage, word) and @asked.find(passage.number) is some(owner) and @takes_in(at, owner)
  }
}

// It goes through the proposal's words, so none can be counted twice.
pub spec fn Bid.word_count(self, at: Size) -> Int {
  @text.counted.count(word => @counts_for(word, at))
}

pub spec fn Bid.is_answered_at(self, at: Size, place: Location) -> Bool {
  opaque
  any passage in @passages { @is_for(passage, at) and @text.locate(passage) == place }
}

// `places` has the answers to this question, and to all that `targets` lead to, and no others.
pub spec fn Bid.are_places_for(self, places: [Location], at: Size, targets: [Size]) -> Bool {
  opaque
  every place: Location {
    places.has(place)
      == (@is_answered_at(at, place) or any other in 0..@asked.all.size {
        @leads(targets, other, true) and @is_answered_at(other, place)
      })
  }
}

// Whether the passage at this position is a pointer whose own text goes into a response.
pub spec fn Bid.is_quoted_pointer(self, position: Int) -> Bool {
  @rules.pointers == :skip and @excerpts.all.get(position)?.is_worded_pointer == true
}

pub spec fn Bid.draws_on(self, from: Size, to: Size) -> Bool {
  (@asked.all.get(from) is some(question) and question.parts.has(to))
    or any position, passage in @passages {
      @is_for(passage, from) and @target_of(passage) == to and not @is_quoted_pointer(position)
    }
}

pub spec fn Bid.is_self_contained(self, group: Set<Size>) -> Bool {
  every from in group {
    every to: Size {
      if @draws_on(from, to) { group.has(to) }
    }
  }
}

// Whether the response to `at` takes the passages of `other`.
pub spec fn Bid.responds_with(self, at: Size, other: Size) -> Bool {
  opaque
  every group: Set<Size> {
    if @is_self_contained(group) and group.has(at) { group.has(other) }
  }
}

// Whether one of the question's own passages gives this byte of the clean copy.
pub spec fn Bid.gives_byte(self, at: Size, byte: Int) -> Bool {
  any position, passage in @passages {
    @is_for(passage, at)
      and (passage.target is none or @is_quoted_pointer(position))
      and @excerpts.all.get(position)?.stretch is some(stretch)
      and stretch.start <= byte < stretch.end
  }
}

pub spec fn Bid.is_in_response(self, at: Size, byte: Int) -> Bool {
  any other in 0..@asked.all.size { @responds_with(at, other) and @gives_byte(other, byte) }
}

// The response takes a real answer, or a pointer's text that has a letter or a digit.
pub spec fn Bid.has_something_to_say(self, at: Size) -> Bool {
  any position, passage in @passages {
    @asked.find(passage.number) is some(owner)
      and @responds_with(at, owner)
      and (@is_real_answer(passage) or @is_quoted_pointer(position))
  }
}
