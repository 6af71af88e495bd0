// Decides which questions are covered. A question is named by its position in the client's list.

// What a marked passage offers.
pub type Content =
  | real_answer
  | no_answer  // It's empty, or it points to a question that the client didn't ask.
  | pointer(target: Size)

pub data Answer { is_full: Bool, content: Content }

// What one question needs, and what has been marked for it.
pub data Entry { required_parts: List<Size>, answers: List<Answer> }

fn Answer.settles(self, covered: Set<Size>) -> Bool {
  match @content {
    :real_answer => @is_full
    :no_answer => false
    :pointer(target) => @is_full and covered.has(target)
  }
}

fn Entry.is_met(self, covered: Set<Size>) -> Bool {
  if @required_parts.is_empty() {
    @answers.any(answer => answer.settles(covered))
  } else {
    @required_parts.all(part => covered.has(part))
  }
}

// The rule, given the other questions that are covered.
pub spec fn deserves_cover(question: Entry, covered: Set<Size>) -> Bool {
  (every part in question.required_parts { covered.has(part) })
    and (question.required_parts.size > 0 or any answer in question.answers {
      answer.is_full
        and (answer.content is :real_answer
          or (answer.content is :pointer(target) and covered.has(target)))
    })
}

spec fn all_deserve_cover(questions: [Entry], covered: Set<Size>) -> Bool {
  every at, question in questions {
    if covered.has(at) { deserves_cover(question, covered) }
  }
}

// Whether each question in `group` could only be covered by way of another in it. A circle of
// pointers is such a group, even if its questions are half answered, and so is a chain that ends at
// a question that nobody answered.
pub spec fn is_unfounded(questions: [Entry], group: Set<Size>) -> Bool {
  every at, question in questions {
    if group.has(at) {
      (any part in question.required_parts { group.has(part) })
        or (question.required_parts.size == 0 and every answer in question.answers {
          not answer.is_full
            or answer.content is :no_answer
            or (answer.content is :pointer(target) and group.has(target))
        })
    }
  }
}

// It starts from nothing and adds what has been earned, so pointers can't vouch for each other.
pub fn find_covered(questions: [Entry]) -> Set<Size> {
  claim every at, question in questions { result.has(at) == deserves_cover(question, result) }
  claim every group: Set<Size> {
    if is_unfounded(questions, group) {
      every at in group { not result.has(at) }
    }
  }

  var covered = Set<Size>()
  loop {
    invariant all_deserve_cover(questions, covered)

    var has_grown = false

    // Parts come after their question, so going backward settles a whole tree in one pass.
    for at, question in reverse questions {
      invariant all_deserve_cover(questions, covered)
      invariant has_grown or every done in at..questions.size {
        covered.has(done) or not deserves_cover(questions[done], covered)
      }

      if not covered.has(at) and question.is_met(covered) {
        covered.add(at)
        has_grown = true
      }
    }

    if not has_grown { return covered }
  }
}
