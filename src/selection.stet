// Picks out the gaps that belong to some of the questions. It only reads the finished review.
import ./draft { Draft, Passage }
import ./gaps { Gap }
import ./leftovers { Leftover }
import ./questions { Questions }
import ./review { Review }
import ./spans { Span }

// The question is named, or is a part of one that is, at any depth.
spec fn is_chosen(at: Size, named: [Size], asked: Questions) -> Bool {
  decreases at

  question = asked.all.get(at) else return false
  named.has(at) or (question.parent is some(parent) and is_chosen(parent, named, asked))
}

spec fn is_chosen_passage(passage: Passage, named: [Size], asked: Questions) -> Bool {
  asked.find(passage.number) is some(at) and is_chosen(at, named, asked)
}

spec fn belongs(gap: Gap, named: [Size], asked: Questions, marked: Draft, found: Review) -> Bool {
  match gap {
    :uncovered(at) | :too_many_words(at, _) | :too_many_characters(at, _) =>
      is_chosen(at, named, asked)
    :proposal_too_long(_) => false
    :faulty(mark) => is_chosen_passage(mark.passage, named, asked)
    :leftover(quote) => any leftover in found.leftovers {
      marked.line_at(leftover.start) == quote.line and any passage in marked.passages {
        is_chosen_passage(passage, named, asked) and passage.start <= leftover.start < passage.end
      }
    }
  }
}

fn with_parts(named: [Size], asked: Questions) -> List<Bool> {
  claim result.size == asked.all.size
  claim every at, flag in result { flag == is_chosen(at, named, asked) }

  is_named = Set.of(named)
  var chosen = List<Bool>()
  for at, question in asked.all {
    chosen.push(is_named.has(at) or (question.parent is some(parent) and chosen[parent]))
  }

  chosen
}

fn is_for_chosen(passage: Passage, chosen: [Bool], asked: Questions) -> Bool {
  asked.find(passage.number) is some(at) and chosen[at]
}

// The draft's lines on which a leftover begins between the marks of one of these passages.
fn lines_with_leftovers(passages: [Passage], marked: Draft, found: [Leftover]) -> Set<Int> {
  claim every line: Int {
    result.has(line) == any leftover in found {
      marked.line_at(leftover.start) == line
        and any passage in passages { passage.start <= leftover.start < passage.end }
    }
  }

  between_marks = passages.map(passage => Span { start: passage.start, end: passage.end })
  inside = spans.joined(between_marks)
  prove every start: Int {
    spans.is_held(inside, start) == any passage in passages { passage.start <= start < passage.end }
  }

  var lines = Set<Int>()
  for done, leftover in found {
    invariant every line: Int {
      lines.has(line) == any earlier in found[..done] {
        marked.line_at(earlier.start) == line and spans.is_held(inside, earlier.start)
      }
    }

    if spans.has_position(inside, leftover.start) { lines.add(marked.line_at(leftover.start)) }
  }

  lines
}

pub fn gaps_of(
  named: [Size],
  all_gaps: [Gap],
  asked: Questions,
  marked: Draft,
  found: Review,
) -> List<Gap> {
  claim result == all_gaps.filter(gap => belongs(gap, named, asked, marked, found))

  chosen = with_parts(named, asked)
  passages = marked.passages.filter(passage => is_for_chosen(passage, chosen, asked))
  lines = lines_with_leftovers(passages, marked, found.leftovers)
  all_gaps.filter(gap => match gap {
    :uncovered(at) | :too_many_words(at, _) | :too_many_characters(at, _) => chosen[at]
    :proposal_too_long(_) => false
    :faulty(mark) => is_for_chosen(mark.passage, chosen, asked)
    :leftover(quote) => lines.has(quote.line)
  })
}

// What the user is told. It's clear if the report says "No gaps".
pub data Verdict { report: Text, is_clear: Bool }

// `own` has those of `all_gaps` that are to be listed.
pub fn verdict_on(own: [Gap], all_gaps: [Gap], asked: Questions, found: Review) -> Verdict {
  claim result.is_clear == (own.is_empty() and gaps.are_minor(all_gaps, asked.all))
  claim if result.is_clear or not own.is_empty() {
    result.report == gaps.report(own, asked.all, found)
  }

  if own.is_empty() and all_gaps.any(gap => gaps.rules_out_no_gaps(gap, asked.all)) {
    opening = "{gaps.count_of(all_gaps)} outside the chosen questions"
    return Verdict { report: gaps.first_line(opening, asked.all, found), is_clear: false }
  }

  Verdict { report: gaps.report(own, asked.all, found), is_clear: own.is_empty() }
}
